#!/bin/sh
# Checks that real readers let a writer in, and that a waiting writer doesn't hang a pipeline.
set -eu

awk 'BEGIN { for (i = 1; i <= 400000; i++) printf "key%010d\t%055d\n", i, i }' |
  "$PROGRAM" apply db > /dev/null

for _ in 1 2 3 4 5 6 7 8; do
  (until [ -e stop ]; do "$PROGRAM" scan db > /dev/null; done) &
done
sleep 1
code=0
timeout 30 "$PROGRAM" put db x 1 || code=$?
touch stop
wait
[ "$code" -eq 0 ]

# The scan can't end until the gets have, and the put can't begin until the scan has ended.
timeout 60 "$PROGRAM" scan db | {
  read -r _
  "$PROGRAM" put db x 2 &
  sleep 0.2
  for _ in $(seq 200); do [ "$(timeout 30 "$PROGRAM" get db x)" = 1 ]; done
  cat > /dev/null
  wait $!
}
[ "$("$PROGRAM" get db x)" = 2 ]
