#!/bin/sh
# Runs the built program, $PROGRAM, with a margin at every budget from 0.1% to 2%. A design that
# failed its vetting would panic.
set -eu

ticks_after() { sed -n "s/^ *$1 *\([0-9,]*\) ticks.*/\1/p" out | tr -d ,; }

# The first argument is how many worst waits a replayed dropout may take.
expect_plan() {
  waits=$1
  shift
  "$PROGRAM" "$@" --loss 0 --trials 100 > out &&
    [ "$(ticks_after longest)" -le $((waits * $(ticks_after 'Worst wait:'))) ] ||
    { echo "with $*, got: $(cat out)"; exit 1; }
}

for hundredths in $(seq 10 200); do
  budget=$(printf %d.%02d $((hundredths / 100)) $((hundredths % 100)))
  for channels in $(seq $((1 + hundredths % 8)) 8 40); do
    beacon=$((100 + (37 * hundredths + 101 * channels) % 900))

    # Each is of any size from a few ticks up to its limit.
    wake=$(((7919 * hundredths + 613 * channels) % 100001 >> hundredths % 11))
    hop=$(((4241 * hundredths + 977 * channels) % 100001 >> hundredths % 13))
    margin=$(((6007 * hundredths + 389 * channels) % 100001 >> hundredths % 7))
    radio="--budget $budget --beacon $beacon --channels $channels --margin $margin"
    expect_plan 3 $radio --wake $wake --hop $hop --drift 20
  done

  expect_plan 1 $radio --drift 0
done
