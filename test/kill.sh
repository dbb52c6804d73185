#!/bin/sh
# Kills a faulty workload in mid-run, and checks that the store recovers to the end of a commit.
set -eu

options="--pattern sequential --batch 50 --log-limit 100000 --all-faults"
for delay in 0.05 0.13 0.21 0.34; do
  rm -rf killed model
  "$PROGRAM" workload killed --operations 2000000 $options > /dev/null &
  writer=$!
  while [ ! -s killed/pages ] && kill -0 "$writer"; do sleep 0.01; done
  sleep "$delay"
  kill -9 "$writer"
  wait "$writer" || true

  # Each operation of this pattern adds a key, so the keys say how far it got.
  "$PROGRAM" check killed > /dev/null
  "$PROGRAM" scan killed > recovered
  keys=$(($(wc -l < recovered)))
  [ $((keys % 50)) -eq 0 ]
  "$PROGRAM" workload model --operations "$keys" $options > /dev/null
  "$PROGRAM" scan model | cmp - recovered
done
