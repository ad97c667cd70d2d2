#!/bin/sh
# Runs every channel count at every budget of test/hearing_aids.sh, and then the longest sweep in
# that range. Run `stet build` first.
set -eu
project=$(cd "$(dirname "$0")/.." && pwd)
export PROGRAM="$project/tmp/main"
scratch=$(mktemp -d)
trap 'rm -r "$scratch"' EXIT
cd "$scratch"

sh "$project/test/hearing_aids.sh" 1
"$PROGRAM" --budget 0.1 --beacon 999 --channels 40 --family difference-set --drift 0 --loss 0 > out
grep -xF '  0 took longer than the worst wait.' out
