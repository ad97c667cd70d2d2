# Notes

## Open questions
- **Does "can miss forever" cover clocks that drift?** Not here: the spec only replays the winner with drift, so drift doesn't help to choose it. But at low budgets, a steady drift can lock the recommended coprime pair out of step for good. With `--budget 0.1 --beacon 80 --channels 3`, if the left's clock is faster by 1 part in 84,419 (12 ppm), the right never hears it at about 40% of offsets, and errors near that one give very long waits. The alternative is to prefer shorter periods. There, 10 and 11 slots in place of 70 and 71 add 7% to the worst wait, and cut the 99th percentile with 20 ppm and no loss from 23,717 s to 1,586 s.
- **Does "find each other" mean one way or both?** Both, here: the wait ends when each aid has heard a beacon of the other's. A protocol that answers the first beacon could finish sooner.
- **What is the energy budget measured in?** Here it's the percentage of ticks for which a radio is on, over one cycle of its schedule, for each aid separately. Sending and listening cost the same, and waking up or changing channel costs no time or energy.
- **What are the channels for?** One channel would be quickest if nothing interfered, so here they're taken as a guard against interference. The aids have to meet on every one of them, and the winner is chosen by its wait when all are clear.
- **May the two aids have different schedules?** They do. Two radios on one schedule, exactly in step, would send at the same moments and never hear each other.

## Rules that must always hold
1. Without loss or drift, the aids never wait longer than the printed worst wait, whatever their clocks read when the link drops.
2. The printed worst wait really happens, for some pair of clock readings. So do each direction's wait and the one-channel wait.
3. A schedule that can miss forever without loss or drift is never recommended, even if only one channel is clear.
4. A schedule that exceeds the energy budget is never recommended.
5. A beacon counts only when it falls wholly inside a listening window on its own channel.
6. A radio is never asked to do two things at once, or to use a channel that it doesn't have.
7. The winner is of the family that was asked for, and no design in the families considered has a shorter worst wait, whether it was swept, skipped or never found.

## Other rules
- A wait runs from the dropout to the end of the beacon that's heard. A beacon that began before the dropout doesn't count, but a window that opened before it does.
- Every window is one tick longer than whole-tick offsets need, so that clocks a fraction of a tick apart can't miss forever.
- The budget holds over a whole cycle. A shorter stretch, such as one window, can use more.
- Seconds and the percentage of time that a radio is on are rounded up.
- A design that can't beat the leader isn't swept, so its wait is shown as "at least".
- The runner-up is the design in the other family whose wait could be lowest. Nothing in that family beats the wait that's shown, but if it says "at least", another design there may really be the quicker.
- The runner-up is a design that can be built, so the difference set of 3 in 7 slots is never offered.
- In each replayed dropout, both clocks start at a random whole tick and get a steady error, drawn evenly from within the drift. Each beacon is lost independently, and all channels are clear. Its waits are in true ticks.
- A replayed dropout gives up after 100 times the worst wait. It then counts as late and as the longest, and the exit code is still 0.
- The same options always print the same output, on any number of cores.
