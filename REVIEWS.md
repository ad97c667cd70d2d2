# Reviews

## 2027-01-08, after `--margin` (29b5393)
**No bug found.**

### What was tried
- About 59,000 random radios over the whole range of every design option, against a separate search of both families. They agreed on refusals, on the winner's wait to within a burst, and on whether there's a runner-up. Nothing in a runner-up's family beat its wait, nothing panicked, and no loss-free replay broke its bound. Another 584 were left out, as they needed the long sweeps that README.md describes.
- For 7,288 small ones, the CSV was played at every offset. The report's waits, dropout and shares of time on were all exact, no tick had two jobs, and cutting the margin off changed no wait.
- The replay, against a separate one, for five radios with up to 66,666 ppm and 80% loss. The median, the 99th percentile and the share that were late agreed to within 2%.
- Malformed, repeated and huge options, the edges of the drift rule, 10,000,000 trials, a full disk, a closed output, the 24 given cases and README.md's examples.

### For the owner to decide
None of these breaks a stated rule, but each could hurt a user. The worst is first.

1. **With jamming and drift together, a recommended pair can miss forever. Should the report say so?** `--budget 0.1 --beacon 80 --channels 3` prints 3,209 s for "both, with only one channel clear". Play its CSV with only channel 0 clear, no loss, both clocks at 0, the left 12 ppm fast and the right 11 ppm slow, and the aids take 971,803 s, or 11 days. If the right counts exactly 43,439 ticks to the left's 43,440 (11.02 ppm slow), they never meet, after that dropout and about a quarter of all others. With random clocks within 20 ppm, 2% of dropouts took over three times the printed wait, and 13% did for `--budget 1 --beacon 80 --channels 40`. The drift ticket left this case out of the promise. But the report has no hint of it, and the replay never jams a channel.
2. **The margin covers early and late timers together, and not each. Should `--help` say so?** `--budget 5 --beacon 80 --margin 32` has a worst wait of 182,019 ticks. That held in 50,000 dropouts with each window moved 16 ticks early or late at random. With 32 ticks early or late, 2% took longer, and the longest took 1,095,783 ticks. So a timer that's off by 32 ticks either way needs `--margin 64`.
3. **Near a refusal, the drift rule can cost far more than the report shows. Should it mention that?** `--budget 0.72 --beacon 80 --family difference-set` waits 3,644 s, against 12 s with `--drift 0`. Without `--family`, `--budget 0.06 --beacon 80 --channels 30` waits 147,160 s, against 26,907 s.
4. **May a slot be shorter than the margin?** This is the open question in NOTES.md, and its first example is right. `--budget 5 --beacon 80 --margin 200` waits 212,819 ticks. Periods of 43 and 44 slots of 96 ticks, with three bursts for each window, would wait 189,967, but 544,975 with the margin cut off.
5. **A refusal can give advice that can't help.** `--budget 100 --beacon 80 --drift 66667` suggests a higher budget, though no budget stands that drift.
6. **A replay in which every dropout gives up is slow, and README.md gives no time for it.** `--budget 2 --beacon 80 --channels 3 --trials 10000000` takes 2 s, and 94 s with `--loss 100`. With that loss, a forced difference set at 1% took 9 s for just 100,000 trials.
