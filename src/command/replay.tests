// The report's last section, and the options that only affect it.
import server/scenarios
import ../main { expect_output, run }

with scenarios

test "a dropout that gives up counts as late, and as the longest" {
  arguments = "--budget 50 --beacon 3 --channels 1 --loss 97.5 --trials 200 --seed 7"
  expected = """
    Recommended: a difference set of 4 in 13 slots of 9 ticks
      left   on for 48.718%  4 beacons every 117 ticks  3 windows every 117 ticks
      right  on for 48.718%  4 beacons every 117 ticks  3 windows every 117 ticks
      The longest window lasts 21 ticks (0.001 s).

    Worst wait: 119 ticks (0.001 s)
      It follows a dropout at tick 28 of the left's cycle and 29 of the right's.
      right hears left  119 ticks  0.001 s
      left hears right  119 ticks  0.001 s

    Runner-up: coprime periods of 4 and 5 slots of 6 ticks
      Its worst wait is at least 122 ticks (0.001 s).

    Replay: 200 dropouts, each clock within 20 ppm, 97.5% of beacons lost
      median           5,673 ticks  0.006 s
      99th percentile      gave up
      longest              gave up
      200 took longer than the worst wait.
      31 gave up after 100 times the worst wait.

    """
  expect_output(arguments, expected)
}

test "a replay that never ends says so" {
  ending = """
    Replay: 3 dropouts, each clock within 0 ppm, 100% of beacons lost
      median           gave up
      99th percentile  gave up
      longest          gave up
      3 took longer than the worst wait.
      3 gave up after 100 times the worst wait.

    """
  expect run("--budget 50 --beacon 3 --drift 0 --loss 100 --trials 3").stdout.ends_with(ending)
}

test "a replay of one dropout, which gives up" {
  arguments = "--budget 2 --beacon 80 --channels 1 --loss 100 --trials 1"
  expected = """
    Recommended: coprime periods of 9 and 10 slots of 980 ticks
      left   on for 2.000%  1 beacon every 8,820 ticks  1 window every 97,020 ticks
      right  on for 1.800%  1 beacon every 9,800 ticks  1 window every 107,800 ticks
      The longest window lasts 1,060 ticks (0.002 s).

    Worst wait: 970,279 ticks (0.971 s)
      It follows a dropout at tick 44,101 of the left's cycle and 981 of the right's.
      right hears left  970,279 ticks  0.971 s
      left hears right  970,279 ticks  0.971 s

    Runner-up: a difference set of 98 in 9,507 slots of 170 ticks
      Its worst wait is at least 1,616,269 ticks (1.617 s).

    Replay: 1 dropout, each clock within 20 ppm, 100% of beacons lost
      median           gave up
      99th percentile  gave up
      longest          gave up
      1 took longer than the worst wait.
      1 gave up after 100 times the worst wait.

    """
  expect_output(arguments, expected)
}

test "the seed chooses the dropouts" {
  reports = [7, 7, 8].map(seed => run("--budget 20 --beacon 50 --trials 20 --seed {seed}").stdout)
  expect reports[0] == reports[1] and reports[0] != reports[2]
}
