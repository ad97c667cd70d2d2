#!/bin/sh
# Runs the built program, $PROGRAM, at the ends of its ranges, where its numbers are largest.
set -eu

expect_line() {
  grep -qF -- "$1" out || { echo "expected '$1', but got: $(cat out)"; exit 1; }
}

"$PROGRAM" --budget 0.01 --beacon 100000 --channels 100 --drift 0 --loss 100 --trials 20 > out
expect_line 'Worst wait: 4,008,003,000,399,999 ticks'
expect_line '20 gave up'

# The longest wake and hop double that wait.
"$PROGRAM" --budget 0.01 --beacon 100000 --channels 100 --wake 100000 --hop 100000 \
  --drift 0 --loss 100 --trials 20 > out
expect_line 'Worst wait: 8,016,006,000,699,999 ticks'
expect_line '20 gave up'

# The longest margin adds a little more.
"$PROGRAM" --budget 0.01 --beacon 100000 --channels 100 --wake 100000 --hop 100000 \
  --margin 100000 --drift 0 --loss 100 --trials 20 > out
expect_line 'Worst wait: 8,019,610,431,483,243 ticks'
expect_line '20 gave up'

# With drift, a span can come close to its limit of 10^16 ticks.
"$PROGRAM" --budget 0.01 --beacon 89926 --channels 100 --drift 4 --loss 100 --trials 20 > out
expect_line 'Worst wait: 9,999,9'
expect_line '20 gave up'

# This is the most drift that any design stands.
"$PROGRAM" --budget 100 --beacon 100000 --channels 97 --drift 66666 --loss 100 --trials 20 > out
expect_line '20 gave up'

for budget in 0.01 100; do
  for beacon in 1 100000; do
    for channels in 1 100; do
      for delays in '' '--wake 100000' '--wake 100000 --hop 100000' '--margin 100000'; do
        "$PROGRAM" --budget $budget --beacon $beacon --channels $channels $delays \
          --drift 0 --loss 0 > out
        expect_line '  0 took longer than the worst wait'
      done
    done
  done
done

# If a burst is nearly all hops, a difference set wins even at a low budget, and has to be swept.
# slow/lowest_budgets.sh tries lower ones.
"$PROGRAM" --budget 0.3 --beacon 1 --channels 100 --hop 100000 --drift 0 --loss 0 > out
expect_line 'Recommended: a difference set'
expect_line '  0 took longer than the worst wait'

# This sweeps about 50 million intervals, in many blocks.
"$PROGRAM" --budget 0.1 --beacon 80 --channels 3 --family difference-set --drift 0 > out
expect_line 'Worst wait: 1,280,792,406 ticks'

# A refusal comes at once, though the plan for steady clocks would take half an hour.
code=0
timeout 20 "$PROGRAM" --budget 0.01 --beacon 100000 --channels 100 --family difference-set \
  --drift 1 2> out || code=$?
[ $code -eq 3 ] || { echo "a refusal exited with $code: $(cat out)"; exit 1; }
expect_line 'A higher budget, steadier clocks or dropping --family would help.'

# Lost output isn't a success.
if [ -w /dev/full ]; then
  code=0
  "$PROGRAM" --budget 2 --beacon 80 > /dev/full 2> err || code=$?
  [ $code -eq 1 ] || { echo "writing to a full disk exited with $code: $(cat err)"; exit 1; }
fi
