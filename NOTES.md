# Notes

## Rules that must always hold
They hold for any `--wake`, `--hop` and `--margin`.
1. Without loss or drift, the aids never wait longer than the printed worst wait, whatever their clocks read when the link drops.
2. The printed worst wait really happens, for some pair of clock readings. So do each direction's wait and the one-channel wait.
3. A schedule that can miss forever without loss or drift is never recommended, even if only one channel is clear.
4. A schedule that exceeds the energy budget, with every wake and hop counted, is never recommended.
5. A beacon counts only when it falls wholly inside a listening window on its own channel.
6. A radio is never asked to do two things at once, or to use a channel that it doesn't have.
7. The winner is of the family that was asked for, and no design that's considered has a shorter worst wait, whether it was swept, skipped or never found.
8. With all channels clear and no loss, and each clock steadily off by any amount within `--drift`, a recommended pair hear each other within three times the printed worst wait, whatever their clocks read at the dropout.
9. A design is considered, as the winner or the runner-up, only if its span times `--drift` is at most 400,000 and its span lasts at most 10^16 ticks. The program refuses valid options only when there's none to consider.
10. Every burst and every window has its whole wake just before it, and each later beacon of a burst has its whole hop. None overlaps anything else that the radio does, even across the end of a cycle.
11. Every window of a recommended schedule has its whole margin. A difference set's double window is one window, with one margin.
12. A margin of 0 changes no report, CSV or refusal.
13. If a report has no jamming warning, then with any one channel clear, no loss, and each clock steadily off by any amount within `--drift`, the aids hear each other within three times the one-channel wait, whatever their clocks read at the dropout.
14. A design never counts on its margin to meet, since the margin is for timers that fire early or late.
15. Each remedy that a refusal names can lift that refusal by itself.

## Other rules
- The budget is each radio's own time on. Sending, listening, waking and hopping all cost the same.
- A radio sends and hears nothing during a wake or a hop. A window has its wake even if it comes straight after a burst, and needs no hop.
- Channels guard against jamming, so the aids have to meet on every one. The winner is chosen by its wait when all are clear.
- The two aids may have different schedules.
- A design's slot is the shortest that's at least 2 ticks longer than the margin, keeps to the budget and leaves room. A difference set's slot holds a wake, a burst and a margin. For coprime periods, the left's period less one slot holds two wakes, two bursts and a margin.
- A burst's wake begins at the start of its slot. On channel 0, a window's wake begins as the burst ends for coprime periods, and at the start of its slot for a difference set. On channel c, it's c × (beacon + hop) ticks later.
- A wait runs from the dropout to the end of the beacon that's heard. A beacon that began before the dropout doesn't count, but a window that opened before it does, and so does a beacon whose wake or hop began before it.
- Apart from its margin, every window is one tick longer than whole-tick offsets need, so that clocks a fraction of a tick apart can't miss forever.
- The budget holds over a whole cycle. A shorter stretch, such as one window, can use more.
- Seconds and the percentage of time that a radio is on are rounded up.
- A design that can't beat the leader isn't swept, so its wait is shown as "at least".
- The runner-up is the design in the other family whose wait could be lowest. Nothing in that family beats the wait that's shown, but if it says "at least", another design there may really be the quicker.
- The runner-up is a design that can be built, so the difference set of 3 in 7 slots is never offered.
- In each replayed dropout, both clocks start at a random whole tick and get a steady error, drawn evenly from within the drift. Each beacon is lost independently, and all channels are clear. Its waits are in true ticks.
- A replayed dropout gives up after 100 times the worst wait. It then counts as late and as the longest, and the exit code is still 0.
- The same options always print the same output, on any number of cores.
