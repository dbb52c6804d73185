#!/bin/sh
# Tests the output and exit codes of the built program, $PROGRAM. It runs in an empty folder.
set -eu

# Runs a command, saves what it prints in the files out and err, and checks its exit code.
expect_exit() {
  expected_code=$1
  shift
  code=0
  "$@" > out 2> err || code=$?
  if [ "$code" != "$expected_code" ]; then
    echo "$*: expected exit code $expected_code, but got $code: $(cat err)"
    exit 1
  fi
}

expect_text() {
  grep -qF -- "$2" "$1" || { echo "expected '$2' in $1, but got: $(cat "$1")"; exit 1; }
}

expect_exit 0 "$PROGRAM" put db pear green
expect_exit 0 "$PROGRAM" checkpoint db
expect_exit 0 "$PROGRAM" put db apple red
expect_exit 0 "$PROGRAM" scan db
printf 'apple\tred\npear\tgreen\n' | diff - out

expect_exit 1 "$PROGRAM" get db plum
expect_exit 2 "$PROGRAM" get missing pear
expect_text err "there's no store"

# Keys and values are the bytes that were typed, even if those aren't UTF-8.
latin1=$(printf 'caf\351')
private_use=$(printf '\364\217\273\251')
expect_exit 0 "$PROGRAM" put bytes "$latin1" "$latin1"
expect_exit 0 "$PROGRAM" put bytes "caf$private_use" "$private_use"
expect_exit 0 "$PROGRAM" get bytes "$latin1"
printf '%s\n' "$latin1" | cmp - out
expect_exit 0 "$PROGRAM" get bytes "caf$private_use"
printf '%s\n' "$private_use" | cmp - out
expect_exit 0 "$PROGRAM" delete bytes "caf$private_use"
expect_exit 0 "$PROGRAM" scan bytes
printf 'caf\\xe9\tcaf\\xe9\n' | diff - out

# A key's limit counts those bytes.
key=$(head -c 1000 /dev/zero | LC_ALL=C tr '\0' '\351')
expect_exit 0 "$PROGRAM" put bytes "$key" value
expect_exit 2 "$PROGRAM" put bytes "${key}k" value

# Several writers at once lose nothing.
for i in 1 2 3 4 5 6 7 8; do "$PROGRAM" put crowd "key$i" "$i" & done
wait
expect_exit 0 "$PROGRAM" scan crowd
[ "$(wc -l < out)" -eq 8 ]
