# Sleepy Radio Rendezvous Planner

A left and a right hearing aid have to find each other again after their link drops, while their radios mostly sleep to save the battery. Given an energy budget, this command designs a schedule for each aid, and works out the longest that they can wait. It then replays random dropouts with drifting clocks and lost messages.

## Terms
- A *tick* is one step of an aid's clock. All lengths are in ticks, and by default there are a million in a second.
- A *beacon* is a short message, and a *burst* is one beacon on each radio channel.
- A *window* is a stretch in which an aid listens on one channel. A beacon is heard only if it falls wholly inside a window on its channel.
- A *slot* is a fixed number of ticks. A *design* says how long a slot is, and which slots have bursts and windows. Its *span* is the number of slots from one meeting to the next.
- A *cycle* is the time after which an aid's whole schedule repeats.
- A *wait* runs from a dropout until each aid has heard the other.
- *Drift* is how far a clock runs fast or slow, in parts per million (ppm).

Designs come in two families. With *coprime periods*, the aids send at intervals that share no factor, so each one's beacons step through the other's slots until they land in a window. With a *difference set*, they use a pattern of slots that overlaps any shift of itself.

## Running it
`stet build` writes the program to tmp/main. This plans for radios that may be on 2% of the time, with beacons of 80 ticks on three channels:

```
$ tmp/main --budget 2 --beacon 80 --channels 3
Recommended: coprime periods of 22 and 23 slots of 1,067 ticks
  left   on for 2.000%  3 beacons every 23,474 ticks  3 windows every 352,110 ticks
  right  on for 1.913%  3 beacons every 24,541 ticks  3 windows every 368,115 ticks
  The longest window lasts 1,147 ticks (0.002 s).

Worst wait: 2,699,749 ticks (2.700 s)
  It follows a dropout at tick 1,068 of the left's cycle and 49,083 of the right's.
  right hears left                   2,699,669 ticks  2.700 s
  left hears right                   2,699,749 ticks  2.700 s
  both, with only one channel clear  8,098,609 ticks  8.099 s

Runner-up: a difference set of 102 in 10,303 slots of 313 ticks
  Its worst wait is at least 3,224,918 ticks (3.225 s).

Replay: 1,000 dropouts, each clock within 20 ppm, 5% of beacons lost
  median           1,979,356 ticks  1.980 s
  99th percentile  5,134,782 ticks  5.135 s
  longest          9,155,008 ticks  9.156 s
  105 took longer than the worst wait.
```

The runner-up is the most promising design in the other family. Add `--csv` to get the recommended schedules themselves. Each row is something that an aid does, starting `start` ticks into every `period`.

| Option | Meaning | Range | Default |
|-|-|-|-|
| `--budget` | The percentage of the time that each radio may be on | 0.01 to 100 | required |
| `--beacon` | A beacon's length | 1 to 100,000 | required |
| `--channels` | The channels to meet on, in case all but one are jammed | 1 to 100 | 1 |
| `--wake` | The time to wake before each burst and each window | 0 to 100,000 | 0 |
| `--hop` | The time to change channel between the beacons of a burst | 0 to 100,000 | 0 |
| `--margin` | How much later each window closes, for timers that fire early or late | 0 to 100,000 | 0 |
| `--family` | Consider only `coprime` or `difference-set` | | both |
| `--drift` | How far each clock may be off, in ppm | 0 to 100,000 | 20 |
| `--tick-rate` | Ticks in a second, only used to show seconds | 1 or more | 1,000,000 |
| `--loss` | The percentage of beacons lost in the replay | 0 to 100 | 5 |
| `--trials` | How many dropouts to replay | 1 to 10,000,000 | 1,000 |
| `--seed` | Chooses the replay's dropouts | | 1 |

Wakes, hops and margins all count against the budget. The program exits with 2 for a bad option, 3 for a refusal, and 1 if its output couldn't be written.

### Refusals
A design is *considered* only if its span times `--drift` is at most 400,000, and its span lasts at most 10^16 ticks. If there's none to consider, the program refuses, and says what would help:

```
$ tmp/main --budget 0.01 --beacon 80
rendezvous: no design stands this drift. A higher budget or steadier clocks would help.
```

Near a refusal, this rule costs a lot. `--budget 0.06 --beacon 80 --channels 30` waits over five times as long as with `--drift 0`. One more channel can shorten the wait or lift a refusal: `--budget 0.05 --beacon 80` is refused with 30 channels, and gets a plan with 31.

### Slow runs
Most runs take well under a second. A replay is far slower if most of its dropouts give up, which they do after 100 worst waits. With `--drift 0` and a very low budget, working out a difference set's wait can take up to half an hour and 3.3 GB. A long `--hop` can bring that on without `--family`, and `--family coprime` then answers at once.

## Before you trust a schedule
1. **Check that the battery can supply the longest window.** The budget is an average over a cycle, and one window can last for seconds.
2. **Set `--margin` to four times the most that a timer may be off either way,** such as 128 for 32 ticks. A wait can still be longer than the printed one by twice the timer's error. Nothing is proved about timer errors together with drift or jamming.
3. **Check that the radio copes with a late timer.** A schedule leaves no gap for one, so a late burst can run into the same aid's next window.
4. **Allow three times the worst wait for drift.** That bound is for clocks with a steady error. Clocks whose error wanders can take longer.
5. **Look for the warning "With only one channel clear, drift may keep the aids apart."** They could then miss forever when jammed. Only the report warns, and the CSV doesn't. To stand jamming, plan with the real drift times the channel count, such as `--drift 60` for 20 ppm on three channels. Any warning is then about the larger drift.
6. **Read the replay for what lost beacons cost.** No bound on a wait allows for them.

## What's proved
These hold for every recommendation. src/rules.stet has the exact terms, and src/proofs/ has the reasoning.

**The waits,** if no beacon is lost and timers fire on time:
- Without drift, the worst wait is exact over all whole-tick readings of the two clocks: no dropout takes longer, and the one that the report names takes that long. Each direction's wait and the one-channel wait are exact too.
- The worst wait would hold even with the margin cut off every window.
- With all channels clear and each clock steadily off within `--drift`, the aids meet within three times the worst wait.
- With any one channel clear, such clocks meet within three times the one-channel wait, unless the report warns. Clocks within `--drift` divided by the channel count, rounded down, always do.

**Early and late timers** add at most half the margin to the worst wait, if each is off by whole ticks, up to a quarter of the margin. This assumes clear channels, no loss or drift, and that each beacon and window keeps its whole length.

**The schedules** keep to the budget over a cycle, and have every wake, hop and margin in full. Neither aid does two things at once, or uses a channel that it doesn't have.

**The choice of design:**
- The recommendation is a considered design, of the family that was asked for, and no other such design has a shorter worst wait. A better schedule may exist outside those designs, which NOTES.md describes.
- Any runner-up is a considered design of the other family, and is no quicker. Its wait is exact, or a true lower bound where the report says "at least".
- The planner refuses exactly when there's no design to consider, which is never with `--drift 0`. Of its three remedies, it names just those that can leave a design by themselves.

**The replay** draws no clock with more error than the drift that it's given.

**Some rules are checked on every run.** The program checks that a design's aids meet, that it fits the budget, that it has room for everything, and that its worst wait is shorter than its span, a beacon and a burst together. The proofs rest on those checks. If one failed, or a number overflowed, the program would panic and recommend nothing.

## What's only tested
- The designs pass those checks, and at 20 ppm every budget from 0.1% to 2% gets a plan with up to 40 channels.
- The schedules are those of the design that's named, and its set is a perfect difference set.
- The runner-up is reported and can be built, and nothing in its family beats the wait that's given for it.
- The one-channel wait doesn't rely on the margin, and clocks that are half a tick apart wait less than a tick longer.
- The replay is given `--drift`, draws its dropouts fairly, and gets their waits right.
- The options are read correctly, and the report, the CSV, the messages and the exit codes are right. Apart from the jamming warning, the proofs are about the planner's numbers, and not the printed text.

`stet prove` checks the proofs, and `stet test --scripts` runs the tests. The scripts in slow/ are run by hand, after `stet build`.
