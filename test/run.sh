#!/bin/sh
# Tests the output and exit codes of the built program, $PROGRAM. It runs in an empty folder.
set -eu

# Runs a command, saves what it prints in the files out and err, and checks its exit code.
expect_exit() {
  expected_code=$1
  shift
  code=0
  "$@" > out 2> err || code=$?
  if [ "$code" != "$expected_code" ]; then
    echo "$*: expected exit code $expected_code, but got $code: $(cat err)"
    exit 1
  fi
}

expect_text() {
  grep -qF -- "$2" "$1" || { echo "expected '$2' in $1, but got: $(cat "$1")"; exit 1; }
}

expect_exit 0 "$PROGRAM" put db pear green
expect_exit 0 "$PROGRAM" checkpoint db
expect_exit 0 "$PROGRAM" put db apple red
expect_exit 0 "$PROGRAM" scan db
printf 'apple\tred\npear\tgreen\n' | diff - out

expect_exit 1 "$PROGRAM" get db plum
expect_exit 2 "$PROGRAM" get missing pear
expect_text err "there's no store"

# Several writers at once lose nothing.
for i in 1 2 3 4 5 6 7 8; do "$PROGRAM" put crowd "key$i" "$i" & done
wait
expect_exit 0 "$PROGRAM" scan crowd
[ "$(wc -l < out)" -eq 8 ]
