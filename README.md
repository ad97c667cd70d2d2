# Sleepy Radio Rendezvous Planner

Designs the beacon and listening schedules with which a left and a right hearing aid find each other after a dropout, while their radios mostly sleep. It builds schedules from coprime periods and from difference sets, works out the exact worst wait over every whole-tick offset between the two clocks, and replays the winner with drift and loss.

Build it with `stet build`, which writes tmp/main. For radios that may be on 2% of the time, with beacons of 80 ticks on three channels:

```
$ tmp/main --budget 2 --beacon 80 --channels 3
Recommended: coprime periods of 22 and 23 slots of 1,067 ticks
  left   on for 2.000%  3 beacons every 23,474 ticks  3 windows every 352,110 ticks
  right  on for 1.913%  3 beacons every 24,541 ticks  3 windows every 368,115 ticks
  The longest window lasts 1,147 ticks (0.002 s).

Worst wait: 2,699,749 ticks (2.700 s)
  It follows a dropout at tick 1,068 of the left's cycle and 49,083 of the right's.
  right hears left                   2,699,669 ticks  2.700 s
  left hears right                   2,699,749 ticks  2.700 s
  both, with only one channel clear  8,098,609 ticks  8.099 s

Runner-up: a difference set of 102 in 10,303 slots of 313 ticks
  Its worst wait is at least 3,224,918 ticks (3.225 s).

Replay: 1,000 dropouts, each clock within 20 ppm, 5% of beacons lost
  median           1,979,356 ticks  1.980 s
  99th percentile  5,134,782 ticks  5.135 s
  longest          9,155,008 ticks  9.156 s
  105 took longer than the worst wait.
```

A wait lasts until each aid has heard the other. Add `--csv` to get the schedules themselves, with a row for each beacon, window, wake and hop. Each row starts `start` ticks into its `period`, and repeats.

The budget is an average over a whole cycle, so check that the battery can supply the *longest window*. That's the longest `listen` row in the CSV, for either aid. It includes the margin but not the wake, and a difference set's double window counts as one. There's no limit on its length: `--budget 0.1 --beacon 80 --channels 40 --wake 400 --hop 140` listens for over two seconds at a time.

| Option | Meaning | Range | Default |
|-|-|-|-|
| `--budget` | The percentage of the time that each radio may be on | 0.01 to 100 | required |
| `--beacon` | A beacon's length in ticks | 1 to 100,000 | required |
| `--channels` | The channels to meet on. Any one of them is enough if the rest are jammed | 1 to 100 | 1 |
| `--wake` | The ticks that a radio takes to wake, before each burst and each window | 0 to 100,000 | 0 |
| `--hop` | The ticks that it takes to change channel, between the beacons of a burst | 0 to 100,000 | 0 |
| `--margin` | The extra ticks for which each window stays open | 0 to 100,000 | 0 |
| `--family` | Consider only `coprime` or `difference-set` | | both |
| `--tick-rate` | Ticks in a second, only used to show seconds | 1 or more | 1,000,000 |
| `--drift` | How far each clock may be off, in ppm. It limits the designs, and is used in the replay | 0 to 100,000 | 20 |
| `--loss` | The percentage of beacons lost in the replay | 0 to 100 | 5 |
| `--trials` | How many dropouts to replay | 1 to 10,000,000 | 1,000 |
| `--seed` | Chooses the replay's dropouts | | 1 |

It exits with 2 for a bad option, with 3 if no design stands the drift, with 1 if the report or the CSV couldn't be written, and quietly with 141 if a pipe was closed.

## Waking and hopping
A *burst* is one beacon on each channel. Every burst and every window has a *wake* just before it, and within a burst there's a *hop* between each beacon and the next, so one channel needs no hops. During either, the radio is on and uses its budget, but it sends and hears nothing. A beacon that starts at or after the dropout counts, even if its wake began before.

The designs are chosen with these costs, and "on for" includes them. If either option is above 0, the report also shows where the energy goes. Each share is of all the time, and is rounded up by itself:

```
$ tmp/main --budget 2 --beacon 80 --channels 3 --wake 400 --hop 140
Recommended: coprime periods of 16 and 17 slots of 5,581 ticks
  left   on for 2.000%  3 beacons every 89,296 ticks  3 windows every 1,875,216 ticks
  right  on for 1.883%  3 beacons every 94,877 ticks  3 windows every 1,992,417 ticks
  The longest window lasts 5,661 ticks (0.006 s).

Time on:
  left   sending 0.269%  listening 0.906%  waking 0.512%  hopping 0.314%
  right  sending 0.253%  listening 0.853%  waking 0.482%  hopping 0.296%

Worst wait: 10,626,743 ticks (10.627 s)
...
```

In the CSV, each `wake` or `hop` row is directly above the beacon or window that it leads to, and has that row's period and channel. Rows of length 0 are left out.

## A margin on each window
A real timer fires a little early or late. With `--margin`, every window opens at the same place in its slot, and closes that many ticks later. A difference set's double window is one window, with one margin.

**Choose four times the most that a timer may be off either way,** such as 128 for a timer that may be 32 ticks early or late. The sender's timer and the listener's can each be off, so a beacon can land twice that far to either side of its place in a window. With that margin no meeting is lost, though a wait can be up to twice the timer's error longer than the printed one.

The margin is ordinary listening. A beacon can be heard in it, and it counts against the budget, in "on for" and in the "listening" share. In the CSV, it's part of each `listen` row's length. The replay plays the longer windows, with timers that fire on time. The designs are chosen with this cost, so the winner may change:

```
$ tmp/main --budget 2 --beacon 80 --channels 3 --margin 32
Recommended: coprime periods of 16 and 17 slots of 1,446 ticks
  left   on for 2.000%  3 beacons every 23,136 ticks  3 windows every 485,856 ticks
  right  on for 1.882%  3 beacons every 24,582 ticks  3 windows every 516,222 ticks
  The longest window lasts 1,558 ticks (0.002 s).

Worst wait: 2,753,423 ticks (2.754 s)
...
```

**A slot is always at least 2 ticks longer than the margin.** The margin is for those timers, so a design may not count on it to meet, and with a shorter slot the worst wait could. So a very long margin makes for long slots, and a long wait.

## Drift
The printed waits are exact for clocks that don't drift. With all channels clear and no loss, and each clock steadily off by any amount within `--drift`, the aids hear each other within three times the worst wait. Jammed channels need steadier clocks, as the next section says.

A design's *span* is its number of slots between meetings. For coprime periods, that's the two periods times the bursts for each window, and for a difference set it's the slots in a frame. A design *stands the drift* if its span times `--drift` is at most 400,000. Only designs that stand the drift, and whose span lasts at most 10^16 ticks, are considered for the winner and the runner-up. This simple rule turns away some designs that would have met.

If the other family has none to consider, the report has no runner-up. If there's none at all, the program prints nothing on standard output, and exits with 3:

```
$ tmp/main --budget 0.01 --beacon 80
rendezvous: no design stands this drift. A higher budget or steadier clocks would help.
```

A refusal names only remedies that can lift it by themselves:
- *a higher budget*, if the same options with `--budget 100` have a design to consider
- *steadier clocks*, always, since `--drift 0` always has one
- *dropping `--family`*, if the same options without it have one

At 20 ppm, the program refuses a budget of 0.01%, some channel counts at budgets up to 0.05%, and `--family difference-set` below 0.72%. No design stands more than 66,666 ppm.

## Jamming and drift together
With only one channel clear, the aids may meet just once in as many spans as there are channels. Drift can then keep them apart for days, or forever, even within the default 20 ppm. So if the winner's span × `--channels` × `--drift` is over 400,000, the report warns of it. The CSV never does.

```
$ tmp/main --budget 0.1 --beacon 80 --channels 3
...
  both, with only one channel clear  3,209,233,249 ticks  3209.234 s
  With only one channel clear, drift may keep the aids apart.
...
```

If a report has no warning, then with any one channel clear, no loss, and each clock steadily off by any amount within `--drift`, the aids hear each other within three times the one-channel wait. The rule is cautious, and warns of some pairs that would have met.

**To stand jamming, plan with the real drift times the channel count,** such as `--drift 60` for 20 ppm on three channels. That gives a pair that stands jamming at the real drift, or a refusal. (A product over 100,000 is refused as a bad option, and no design would stand it.) The report may still have the warning, which is then about the larger drift.

## How it works
- **Coprime periods** (src/coprime.stet). The aids send at coprime intervals, so each one's beacons step through the other's period until they land in its window.
- **Difference sets** (src/difference.stet). One aid sends and the other listens in the slots of a Singer set, which overlaps any shift of itself.
- **The sweep** (src/hits.stet, src/sweep.stet). A beacon and a window meet over an interval of offsets. The sweep sorts those intervals and jumps from the end of one to the next, so the number of ticks doesn't matter.

Most runs take well under a second on four cores. Sweeping a difference set takes time in proportion to channels / budget², which shows if you force one at a low budget with `--drift 0`: 0.1% takes 0.5 s with 3 channels and 10 s with 40, and 0.01% takes 24 s with one. The largest, 0.01% with 100 channels, takes about half an hour and 3.3 GB of memory. **A long `--hop` can bring on the same sweep without `--family`,** since a difference set wins even at low budgets if a burst is many times as long as a wake, a beacon and a margin: about 500 times at 0.1%, and 5,000 times at 0.01%. `--family coprime` then answers at once, with a slightly longer wait. Such a sweep is neither refused nor warned of. Even 1 ppm rules out the large sets, and the longest sweep then takes a few seconds.

## What's proved
These hold for every recommendation, with any wake, hop and margin. A beacon counts only if it falls wholly inside a window on its channel. src/rules.stet has the exact terms.

**The waits,** if no beacon is lost and every timer fires on time:
- With all channels clear and no drift, each aid hears the other within the worst wait, whatever whole ticks the two clocks read at the dropout.
- The worst wait is exact: the dropout that the report names takes that long. Each direction's wait is exact too.
- The worst wait doesn't rely on the margin. It would hold even if every window closed that much early.
- With just one channel clear and no drift, they hear each other within the report's one-channel wait, whichever channel it is. On some channel, some dropout takes that long.
- With all channels clear, and each clock steadily off by any amount within `--drift`, they hear each other within three times the worst wait, as timed by a true clock. That holds whatever the clocks read at the dropout, down to any fraction of a tick. src/proofs/timing/drift.stet says why.
- If the report's text has no jamming warning, then with those clocks and any one channel clear, they hear each other within three times the one-channel wait. With or without a warning, they do so if each clock is within `--drift` divided by the channel count, rounded down. src/proofs/timing/jamming.stet says why.

**Early and late timers,** with all channels clear and no loss or drift: if each beacon and each window is moved either way by a whole number of ticks, up to a quarter of the margin, each aid hears the other within the worst wait plus half the margin. src/proofs/timing/margin.stet says why.

**The schedules:**
- Over its whole cycle, neither aid exceeds the budget, with every wake, hop and margin counted. A shorter stretch can use more.
- Neither aid is asked to use a channel that it doesn't have, or to do two things at once. No beacon, window, wake or hop overlaps another, even across the end of a cycle.
- Every window, and every beacon on channel 0, has its whole wake just before it. Every other beacon starts a whole hop after the one before it ends.
- Every window has its whole margin. The window lasts for one or two of the design's slots, plus a beacon, plus the margin.

**The choice of design:**
- The winner is of the family that was asked for, it stands the drift, and its span lasts at most 10^16 ticks.
- No design that's considered has a shorter worst wait. That includes those that are skipped without a sweep, and those that the search never reaches.
- If there's a runner-up, it's a design that's considered in the other family, and its wait is no shorter than the winner's. That wait is exact, or a true lower bound where the report says "at least".
- The planner refuses when there's no design to consider, and only then. With no drift, there's always a design in each family.
- When it refuses, it offers each of the three remedies if that one alone leaves a design to consider, and only then. The budget may have to go as high as 100, or the drift as low as 0.

**The replay** draws no clock with more error than the drift that it's given. That it's given `--drift` is only tested.

### Where the proofs stop
- **If the report warns of jamming, the aids may miss forever** with one channel clear and clocks that are within `--drift`.
- **Nothing is proved about early or late timers together with drift or jamming.** The proof about timers also takes each beacon and window to keep its whole length. A schedule leaves no gap for a timer's error between one radio's own jobs, so a late burst can run into the window that follows it.
- **Some rules are checked on every run.** Before a design can be recommended, the program checks that its aids meet, that it fits the budget, and that it has room for its wakes, hops and margins. That check is proved to let no bad design through. The program also checks that the worst wait is shorter than the span, a beacon and a burst together. The proofs that no design is quicker, and that drift at most triples the wait, rest on that. If a design failed a check, or a number overflowed, the program would panic and recommend nothing.
- **A better schedule may exist outside the designs that are considered.** Those come from a difference set for each odd prime, and from any coprime periods that visit every channel. Each gets the shortest slot that fits the budget, leaves room, and is at least 2 ticks longer than the margin. Both aids have the same slot, and the same number of bursts for each window. `is_eligible` in each family's file has the exact terms.
- **The proofs are about the planner's numbers,** and not how the options are read or the text that's printed, apart from that warning. The plan that's handed to the report or the CSV is proved to be for the budget, beacon, channels, wake, hop, margin and drift that were read.

## What's only tested
- That the designs pass the checks above, so that every input gets a recommendation with `--drift 0`. At 20 ppm, so does every budget from 0.1% to 2% with 1 to 40 channels, for any wake, hop and margin. Generated radios cover the whole range for coprime periods. With the longest beacon, wake, hop and margin, tests find a design for each of those budgets and channel counts, and one in each family for every channel count at 0.01% with no drift. test/hearing_aids.sh runs each of those budgets at 0 and 20 ppm, with samples of the channel counts, of wakes and hops, and of beacons from 100 to 999 ticks, and forces a difference set at each with no drift. test/margins.sh runs each of those budgets with samples of margins too. slow/every_hearing_aid.sh, which you run by hand, tries all 40 channel counts at each. slow/lowest_budgets.sh sweeps a difference set at each budget below 0.1%, with two channels, and with 100 at 0.09%.
- That the schedules are those of the design that's named, with each window opening at its place in its slot, and that its set is a perfect difference set.
- That the runner-up is reported and can be built, and that nothing in its family beats the wait that's given for it.
- That a margin of 0 changes no report, CSV or refusal, and that the one-channel wait doesn't rely on the margin either.
- That clocks which differ by half a tick wait less than a tick more than the worst wait.
- The replay's waits, against a model that steps through every tick. Its random draws are counted: each clock's error is spread evenly over both signs, whatever the other's is, and drift and loss make as many dropouts late as they should.
- Reading the options, printing the report and the CSV, and the message and exit code of a refusal. test/printed.py plays the printed schedules, at budgets from 0.1% to 100%, and checks the report's design, its worst wait, its dropout, each direction's wait, the one-channel wait, the longest window and the time on, with each of its shares, against them. It also checks when and where the jamming warning is printed, each `wake` and `hop` row, and each `listen` row's place and length.
