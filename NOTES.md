# Notes

## Open questions
- **Does "find each other" mean one way or both?** Both, here: the wait ends when each aid has heard a beacon of the other's. A protocol that answers the first beacon could finish sooner.
- **What is the energy budget measured in?** Here it's the percentage of ticks for which a radio is on, over one cycle of its schedule, for each aid separately. Sending and listening cost the same, and waking up or changing channel costs no time or energy.
- **What are the channels for?** One channel would be quickest if nothing interfered, so here they're taken as a guard against interference. The aids have to meet on every one of them, and the winner is chosen by its wait when all are clear.
- **May the two aids have different schedules?** They do. Two radios on one schedule, exactly in step, would send at the same moments and never hear each other.

## Rules that must always hold
1. Without loss or drift, the aids never wait longer than the printed worst wait, whatever their clocks read when the link drops.
2. The printed worst wait really happens, for some pair of clock readings.
3. A schedule that can miss forever is never recommended, even if only one channel is clear.
4. A schedule that exceeds the energy budget is never recommended.
5. A beacon counts only when it falls wholly inside a listening window on its own channel.
6. A radio is never asked to do two things at once.

## Other rules
- A wait runs from the dropout to the end of the beacon that's heard. A beacon that began before the dropout doesn't count, but a window that opened before it does.
