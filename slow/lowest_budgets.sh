#!/bin/sh
# Sweeps a difference set at each budget below 0.1%, where the sets are largest. Run `stet build`
# first.
set -eu
program="$(dirname "$0")/../tmp/main"

expect_plan() {
  "$program" "$@" --beacon 100000 --family difference-set --drift 0 --loss 0 |
    grep -qxF '  0 took longer than the worst wait.' || { echo "failed with $*"; exit 1; }
}

for hundredths in $(seq 1 9); do
  expect_plan --budget "0.0$hundredths" --channels 2
done

expect_plan --budget 0.09 --channels 100

# With long hops, the largest set wins without being asked for.
"$program" --budget 0.01 --beacon 1 --channels 2 --hop 100000 --drift 0 |
  grep -qF 'Recommended: a difference set' || { echo "failed with long hops"; exit 1; }
