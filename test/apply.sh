#!/bin/sh
# Runs apply on large inputs, through real pipes, and with a real kill.
set -eu

awk 'BEGIN { for (i = 1; i <= 400000; i++) printf "key%07d\told \\xff value %d\n", i, i }' > entries
[ "$("$PROGRAM" apply db entries)" = "committed through line 400000" ]
"$PROGRAM" scan db | cmp - entries

# That commit filled the log, so a checkpoint followed it.
[ "$("$PROGRAM" log db | wc -l)" -eq 1 ]

# The scan is far longer than a pipe holds, and keeps writers out until it ends.
"$PROGRAM" scan db | sed 's/old/new/' | "$PROGRAM" apply db --report > report
grep -q '^400,000 operations in 1 commit made 400,000 page changes and 1 checkpoint$' report
[ "$("$PROGRAM" check db)" = "$(tail -n 1 report)" ]
sed 's/old/new/' entries > expected
"$PROGRAM" scan db | cmp - expected

# Every line is switched off, and then all of them make one comment of 13 MB.
{ sed 's/^/#/' entries; printf '#'; tr '\n' '\0' < entries; printf '\na\t1\n'; } > comments
[ "$("$PROGRAM" apply noted comments)" = "committed through line 400002" ]
[ "$("$PROGRAM" scan noted)" = "$(printf 'a\t1')" ]

# The longest keys, in falling order among shorter ones, take at most a page each.
{ seq -f %0900g 0 8999; seq -f "$(printf %0900d 4096)%0100g" 100000 -1 1; } |
  awk '{ print $0 "\tv" }' | "$PROGRAM" apply falling > /dev/null
"$PROGRAM" check falling | grep -q '^sound: 109,000 keys'
[ "$(wc -c < falling/pages)" -le $((109000 * 4096)) ]
rm -r falling

# FILE may be a pipe, and needn't be UTF-8.
mkfifo pipe
printf 'caf\351\t\377\177\n' > pipe &
"$PROGRAM" apply bytes pipe > /dev/null
[ "$("$PROGRAM" scan bytes)" = "$(printf 'caf\\xe9\t\\xff\\x7f')" ]

# It stops if it can't warn of a dropped end.
printf torn >> bytes/log
cp bytes/log torn
code=0
printf 'a\t1\n' | "$PROGRAM" apply bytes 2>&- || code=$?
[ "$code" -eq 2 ]
cmp bytes/log torn

# Each commit adds 50 keys, so the keys say how far a killed run got.
awk '{ print } NR % 50 == 0 { print "commit" }' entries > commits
"$PROGRAM" apply killed --log-limit 100000 < commits > printed &
writer=$!
while [ ! -s killed/pages ] && kill -0 "$writer"; do sleep 0.01; done
kill -9 "$writer"
wait "$writer" || true

"$PROGRAM" scan killed > recovered
keys=$(($(wc -l < recovered)))
unprinted=$((keys - 50 * $(wc -l < printed)))
[ "$unprinted" -eq 0 ] || [ "$unprinted" -eq 50 ]
head -n "$keys" entries | cmp - recovered
