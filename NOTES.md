# Notes

## Rules that must always hold
They hold for any `--wake`, `--hop` and `--margin`.
1. The printed worst wait is exact. Without loss or drift, the aids never wait longer, whatever their clocks read when the link drops, and some pair of clock readings takes that long. Each direction's wait and the one-channel wait are exact too.
2. A schedule that can miss forever without loss or drift is never recommended, even if only one channel is clear.
3. A schedule that exceeds the energy budget, with every wake and hop counted, is never recommended.
4. A beacon counts only when it falls wholly inside a listening window on its own channel.
5. A radio can carry out its schedule. It's never asked to use a channel that it doesn't have, or to do two things at once, even across the end of a cycle. Every burst and every window has its whole wake just before it, and each later beacon of a burst has its whole hop.
6. Every window has its whole margin, and a design never counts on that margin to meet, since it's for timers that fire early or late. A difference set's double window is one window, with one margin.
7. A design is considered, as the winner or the runner-up, only if its span times `--drift` is at most 400,000 and its span lasts at most 10^16 ticks.
8. The winner is of the family that was asked for, and no design that's considered has a shorter worst wait, whether it was swept, skipped or never found.
9. The program refuses valid options only when there's no design to consider. Each remedy that a refusal names can lift that refusal by itself.
10. Drift at most triples a wait, if no beacon is lost and each clock is steadily off by any amount within `--drift`. Whatever their clocks read at the dropout, the aids hear each other within three times the printed worst wait with all channels clear. If the report has no jamming warning, they also do so within three times the one-channel wait with any one channel clear.

## Other rules
- Sending, listening, waking and hopping all cost the same.
- A window has its wake even if it comes straight after a burst, and needs no hop.
- The winner is chosen by its wait when all channels are clear.
- The two aids may have different schedules.
- A slot has to leave room. A difference set's slot holds a wake, a burst and a margin. For coprime periods, the left's period less one slot holds two wakes, two bursts and a margin.
- A burst's wake begins at the start of its slot. On channel 0, a window's wake begins as the burst ends for coprime periods, and at the start of its slot for a difference set. On channel c, it's c × (beacon + hop) ticks later.
- A wait runs from the dropout to the end of the beacon that's heard. A beacon that began before the dropout doesn't count, but a window that opened before it does, and so does a beacon whose wake or hop began before it.
- Apart from its margin, every window is one tick longer than whole-tick offsets need, so that clocks a fraction of a tick apart can't miss forever.
- Seconds and the percentage of time that a radio is on are rounded up.
- A design that can't beat the leader isn't swept, so its wait is shown as "at least".
- The runner-up is the design in the other family whose wait could be lowest. Nothing in that family beats the wait that's shown, but if it says "at least", another design there may really be the quicker.
- The runner-up is a design that can be built, so the difference set of 3 in 7 slots is never offered.
- In each replayed dropout, both clocks start at a random whole tick and get a steady error, drawn evenly from within the drift. Each beacon is lost independently, and all channels are clear. Its waits are in true ticks.
- A replayed dropout gives up after 100 times the worst wait. It then counts as late and as the longest, and the exit code is still 0.
- The same options always print the same output, on any number of cores.
