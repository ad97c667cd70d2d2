# Notes

## Rules that must always hold
They hold for any `--wake`, `--hop` and `--margin`.
1. The printed worst wait is exact. Without loss or drift, the aids never wait longer, whatever their clocks read when the link drops, and some pair of clock readings takes that long. Each direction's wait and the one-channel wait are exact too.
2. A schedule that can miss forever without loss or drift is never recommended, even if only one channel is clear.
3. A schedule that exceeds the energy budget, with every wake and hop counted, is never recommended.
4. A beacon counts only when it falls wholly inside a listening window on its own channel.
5. A radio can carry out its schedule. It's never asked to use a channel that it doesn't have, or to do two things at once, even across the end of a cycle. Every burst and every window has its whole wake just before it, and each later beacon of a burst has its whole hop.
6. Every window has its whole margin, and a design never counts on that margin to meet, since it's for timers that fire early or late. A difference set's double window is one window, with one margin.
7. A design is considered, as the winner or the runner-up, only if its span times `--drift` is at most 400,000 and its span lasts at most 10^16 ticks.
8. The winner is of the family that was asked for, and no design that's considered has a shorter worst wait, whether it was swept, skipped or never found.
9. The program refuses valid options only when there's no design to consider. Each remedy that a refusal names can lift that refusal by itself.
10. Drift at most triples a wait, if no beacon is lost and each clock is steadily off by any amount within `--drift`. Whatever their clocks read at the dropout, the aids hear each other within three times the printed worst wait with all channels clear. If the report has no jamming warning, they also do so within three times the one-channel wait with any one channel clear.

## Other rules
### Designs
- The designs are a difference set for each odd prime, and any coprime periods that visit every channel. So the set of 3 in 7 slots, which can't be built, is never offered, even as the runner-up.
- The two aids may have different schedules, but they have the same slot, and the same number of bursts for each window.
- A design's slot is the shortest that's at least 2 ticks longer than the margin, keeps to the budget and leaves room. A difference set's slot holds a wake, a burst and a margin. For coprime periods, the left's period less one slot holds two wakes, two bursts and a margin.
- Sending, listening, waking and hopping all cost the same.
- A radio sends and hears nothing during a wake or a hop. A window has its wake even if it comes straight after a burst, and needs no hop.
- A burst's wake begins at the start of its slot. On channel 0, a window's wake begins as the burst ends for coprime periods, and at the start of its slot for a difference set. On channel c, it's c × (beacon + hop) ticks later.
- A window lasts for a slot (two, for a double window), a beacon and the margin, and has no limit on its length. Apart from the margin, that's one tick longer than whole-tick offsets need, so that clocks a fraction of a tick apart can't miss forever. A beacon can be heard in the margin.

### Waits and the choice of design
- A wait runs to the end of the beacon that's heard. A beacon that began before the dropout doesn't count, but a window that opened before it does, and so does a beacon whose wake or hop began before it.
- The winner is chosen by its wait when all channels are clear.
- A design that can't beat the leader isn't swept, so its wait is shown as "at least". A long sweep is neither refused nor warned of.
- The runner-up is the design in the other family whose wait could be lowest. If it says "at least", another design there may really be the quicker. If that family has none to consider, there's no runner-up.
- A refusal prints nothing on standard output. It always names steadier clocks. It names a higher budget if `--budget 100` would leave a design to consider, and dropping `--family` if that would.

### Output
- Seconds and each percentage of time that a radio is on are rounded up.
- The longest window is the CSV's longest `listen` row, for either aid. Such a row includes the margin, and not the wake.
- If `--wake` or `--hop` is above 0, the report shows the shares of all the time that go to sending, listening, waking and hopping. The margin counts as listening.
- The report warns of jamming if the winner's span × `--channels` × `--drift` is over 400,000.
- In the CSV, each `wake` or `hop` row is directly above the beacon or window that it leads to, and has that row's period and channel. Rows of length 0 are left out.
- The same options always print the same output, on any number of cores.
- If a pipe is closed, the program exits quietly with 141.

### The replay
- In each replayed dropout, both clocks start at a random whole tick and get a steady error, drawn evenly from within the drift. Each beacon is lost independently, all channels are clear, and timers fire on time. Its waits are in true ticks.
- A dropout that gives up counts as late and as the longest, and the exit code is still 0.
