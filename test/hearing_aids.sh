#!/bin/sh
# Runs the built program, $PROGRAM, at every budget from 0.1% to 2%, with up to 40 channels and
# beacons of 100 to 999 ticks, with and without wakes, hops and margins. A design that failed its
# vetting would panic.
#
# Each budget gets every STRIDE-th channel count, and the next budget gets other ones.
set -eu
stride=${1:-8}

ticks_after() { sed -n "s/^ *$1 *\([0-9,]*\) ticks.*/\1/p" out | tr -d ,; }

# With true clocks, no replayed dropout may take longer than the worst wait.
expect_plan() {
  "$PROGRAM" "$@" --drift 0 --loss 0 --trials 100 > out &&
    grep -qxF '  0 took longer than the worst wait.' out &&
    [ "$(ticks_after longest)" -le "$(ticks_after 'Worst wait:')" ] ||
    { echo "with $*, got: $(cat out)"; exit 1; }
}

# With drift, it may take three times as long.
expect_plan_with_drift() {
  "$PROGRAM" "$@" --drift 20 --loss 0 --trials 100 > out &&
    [ "$(ticks_after longest)" -le $((3 * $(ticks_after 'Worst wait:'))) ] ||
    { echo "with $* at 20 ppm, got: $(cat out)"; exit 1; }
}

# Sets $beacon, $wake, $hop and $margin from $hundredths and $channels, in place of random numbers.
# The multipliers are arbitrary primes, which scatter each length over its range. Each shift halves
# a length more or fewer times, so that short ones are tried as well as long ones.
choose_lengths() {
  beacon=$((100 + (37 * hundredths + 101 * channels) % 900))
  wake=$(((7919 * hundredths + 613 * channels) % 100001 >> hundredths % 11))
  hop=$(((4241 * hundredths + 977 * channels) % 100001 >> hundredths % 13))
  margin=$(((6007 * hundredths + 389 * channels) % 100001 >> hundredths % 7))
}

for hundredths in $(seq 10 200); do
  budget=$(printf %d.%02d $((hundredths / 100)) $((hundredths % 100)))
  for channels in $(seq $((1 + hundredths % stride)) "$stride" 40); do
    choose_lengths
    radio="--budget $budget --beacon $beacon --channels $channels"
    delays="--wake $wake --hop $hop"
    expect_plan $radio
    expect_plan_with_drift $radio
    expect_plan_with_drift $radio $delays
    expect_plan_with_drift $radio --margin $margin $delays
  done

  expect_plan $radio --margin $margin

  # At low budgets a difference set is only swept if it's asked for or hops are long, and each
  # channel is slow.
  channels=$((hundredths < 80 ? 1 + hundredths % 3 : 1 + hundredths % 40))
  radio="--budget $budget --beacon $beacon --channels $channels"
  expect_plan $radio --family difference-set
  expect_plan $radio $delays
done
