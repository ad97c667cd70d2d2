# Reviews

## 2027-01-08, after `--margin` (29b5393)
**No bug found.**

### What was tried
- About 59,000 random radios over the whole range of every design option, against a separate search of both families. They agreed on refusals, on the winner's wait to within a burst, and on whether there's a runner-up. Nothing in a runner-up's family beat its wait, nothing panicked, and no loss-free replay broke its bound. Another 584 were left out, as they needed the long sweeps that README.md describes.
- For 7,288 small ones, the CSV was played at every offset. The report's waits, dropout and shares of time on were all exact, no tick had two jobs, and cutting the margin off changed no wait.
- The replay, against a separate one, for five radios with up to 66,666 ppm and 80% loss. The median, the 99th percentile and the share that were late agreed to within 2%.
- Malformed, repeated and huge options, the edges of the drift rule, 10,000,000 trials, a full disk, a closed output, the 24 given cases and README.md's examples.

### For the owner to decide
None of these breaks a stated rule, but each could hurt a user. The worst is first.

1. **With jamming and drift together, a recommended pair can miss forever. Should the report say so?** `--budget 0.1 --beacon 80 --channels 3` prints 3,209 s for "both, with only one channel clear". Play its CSV with only channel 0 clear, no loss, both clocks at 0, the left 12 ppm fast and the right 11 ppm slow, and the aids take 971,803 s, or 11 days. If the right counts exactly 43,439 ticks to the left's 43,440 (11.02 ppm slow), they never meet, after that dropout and about a quarter of all others. With random clocks within 20 ppm, 2% of dropouts took over three times the printed wait, and 13% did for `--budget 1 --beacon 80 --channels 40`. The drift ticket left this case out of the promise. But the report has no hint of it, and the replay never jams a channel.
2. **The margin covers early and late timers together, and not each. Should `--help` say so?** `--budget 5 --beacon 80 --margin 32` has a worst wait of 182,019 ticks. That held in 50,000 dropouts with each window moved 16 ticks early or late at random. With 32 ticks early or late, 2% took longer, and the longest took 1,095,783 ticks. So a timer that's off by 32 ticks either way needs `--margin 64`.
3. **Near a refusal, the drift rule can cost far more than the report shows. Should it mention that?** `--budget 0.72 --beacon 80 --family difference-set` waits 3,644 s, against 12 s with `--drift 0`. Without `--family`, `--budget 0.06 --beacon 80 --channels 30` waits 147,160 s, against 26,907 s.
4. **May a slot be shorter than the margin?** This is the open question in NOTES.md, and its first example is right. `--budget 5 --beacon 80 --margin 200` waits 212,819 ticks. Periods of 43 and 44 slots of 96 ticks, with three bursts for each window, would wait 189,967, but 544,975 with the margin cut off.
5. **A refusal can give advice that can't help.** `--budget 100 --beacon 80 --drift 66667` suggests a higher budget, though no budget stands that drift.
6. **A replay in which every dropout gives up is slow, and README.md gives no time for it.** `--budget 2 --beacon 80 --channels 3 --trials 10000000` takes 2 s, and 94 s with `--loss 100`. With that loss, a forced difference set at 1% took 9 s for just 100,000 trials.

## 2027-01-08, a second review, of what the first left out (e32fdfa)
**No bug found.**

### What was tried
- Large schedules, by a separate sweep of the CSV over every offset: 3,582 from coprime periods, with waits of up to 6.7 × 10^15 ticks, and 192 from difference sets of up to 3,360 places. The report's waits, dropout, shares of time on and seconds were all exact, with tick rates and seeds up to the ends of their ranges. Cutting the margin off changed no wait. For 500 smaller ones, half-tick offsets added just half a tick, even with one channel clear.
- The long sweeps. Both scripts in slow/ pass, and README.md's times are fair. The largest sweep, with the longest beacon, wake, hop and margin, answered in 34 minutes with 3.3 GB.
- 5,000 radios against builds from before `--margin` and before `--wake` and `--hop`, and those with `--drift 0` against one from before the drift rule. With the newer options at 0, every report, CSV and refusal was the same. The reports were also the same on fewer cores.
- The same radios with one option raised by a step. More budget never lengthened the wait, and more beacon, wake, hop, margin or drift never shortened it. More channels often did, as in 2 below.
- Drift with the margin cut off, which isn't proved. In 500 dropouts for each of 373 radios, none took twice the worst wait.
- That the printed sets of 111 orders from 3 to 631 are perfect, and what README.md says is refused at 20 ppm, for every channel count at budgets up to 0.15%.

### For the owner to decide
The first review's six are still open. These four break no stated rule either. The worst is first.

1. **README.md's advice on the margin is too low by half if bursts also start early or late. Should it say 128?** It suggests 64 for a timer that may be 32 ticks off either way, but the first review moved only the windows. `--budget 5 --beacon 80 --margin 64` has a worst wait of 187,959 ticks. With each window and each beacon moved 32 ticks early or late at random, 1% of 50,000 dropouts took longer, and the longest took 874,174 ticks. With `--margin 128`, none was more than 50 ticks over the printed wait.
2. **One more channel can shorten the wait, or turn a refusal into a plan. Should the refusal or README.md say so?** `--budget 0.05 --beacon 80` is refused with 30 channels, and gets a plan with 31. `--budget 0.1 --beacon 80` waits 15,805 s with 40 channels, and 14,580 s with 41. One more channel helped 537 of the 5,000 radios. Counts with small factors do worst, since they rule out many periods.
3. **A single window can last for seconds, and the report doesn't show its length. Should it, or should there be a limit?** `--budget 0.1 --beacon 80 --channels 40 --wake 400 --hop 140` says "on for 0.100%", and its CSV has the radio listen for 2.2 s without a break, against 0.07 s with `--drift 0`. That could matter to a small battery.
4. **The bound of three waits does need steady clocks. Is that enough?** For `--budget 0.1 --beacon 80 --channels 3`, with all channels clear and no loss, draw each clock's error afresh within 20 ppm once a minute. Then 10 of 100,000 dropouts took over three times the worst wait, and the longest took 3.9 times. That's a harsh model of a wandering clock, and every dropout did end.
