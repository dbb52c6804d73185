#!/bin/sh
# Runs each workload at its full size, with and without the faulty operations.
set -eu

for pattern in sequential random update mixed; do
  "$PROGRAM" workload "sound-$pattern" --pattern "$pattern" > sound
  "$PROGRAM" workload "faulty-$pattern" --pattern "$pattern" --all-faults > faulty

  # The faults change what's logged, and never what's stored.
  "$PROGRAM" scan "sound-$pattern" > expected
  "$PROGRAM" scan "faulty-$pattern" | cmp - expected
  [ -s expected ]

  # The report's size for the log is the file's, if there was no checkpoint.
  if grep -q ' 0 checkpoints' faulty; then
    reported=$(awk '/^whole log/ { gsub(",", ""); print $4 }' faulty)
    [ "$reported" -eq "$(wc -c < "faulty-$pattern/log")" ]
  fi
done

# The mixed workload, which ran last, brings out all eight faults, and no mismatch without them.
[ "$(grep -c ' page [0-9]*, generation ' faulty)" -eq 8 ]
[ "$(grep -c ' page [0-9]*, generation ' sound)" -eq 0 ]

"$PROGRAM" workload large --pattern random --operations 300000 --keys 1000000 --batch 1000 > report
[ "$("$PROGRAM" check large)" = "$(tail -n 1 report)" ]
[ "$("$PROGRAM" scan large | wc -l)" -eq 258899 ]

# This is about the longest argument that Linux passes to a program.
value=$(head -c 130000 /dev/zero | tr '\0' v)
"$PROGRAM" put large long "$value"
[ "$("$PROGRAM" get large long)" = "$value" ]

# A large store refuses an older copy of a page too.
"$PROGRAM" checkpoint large
last=$(($(wc -c < large/pages) / 4096 - 1))
dd if=large/pages of=older bs=4096 skip="$last" 2> /dev/null
"$PROGRAM" delete large long
"$PROGRAM" checkpoint large
dd if=older of=large/pages bs=4096 seek="$last" 2> /dev/null
"$PROGRAM" check large 2>&1 | grep -q "page $last isn't the one that this store last wrote"

# A put takes a checkpoint first if the log has reached 8 MiB, and not before.
log_size_after_put() {
  "$PROGRAM" workload "$1" --pattern sequential --operations "$2" --log-limit 100000000 > /dev/null
  "$PROGRAM" put "$1" key value
  wc -c < "$1/log"
}

[ "$(log_size_after_put below 52000)" -gt 8000000 ]
size=$(log_size_after_put above 54000)
checksums=$((4 * ($(wc -c < above/pages) / 4096 - 1)))
[ $((size - checksums)) -lt 10000 ]
