// Which design is the runner-up, and how its wait is given.
import server/scenarios
import ../main { expect_output, run }

with scenarios

// The coprime design is swept first, since it has 72,576 ticks between meetings to the set's
// 72,757.
test "the most promising design can lose, and then its wait is given exactly" {
  arguments = "--budget 32.15 --beacon 198 --channels 7"
  expected = """
    Recommended: a difference set of 6 in 31 slots of 2,347 ticks
      left   on for 32.146%  42 beacons every 72,757 ticks  35 windows every 509,299 ticks
      right  on for 32.146%  42 beacons every 72,757 ticks  35 windows every 509,299 ticks
      The longest window lasts 4,892 ticks (0.005 s).

    Worst wait: 73,152 ticks (0.074 s)
      It follows a dropout at tick 28,165 of the left's cycle and 28,166 of the right's.
      right hears left                    73,152 ticks  0.074 s
      left hears right                    73,152 ticks  0.074 s
      both, with only one channel clear  509,496 ticks  0.510 s

    Runner-up: coprime periods of 8 and 9 slots of 1,008 ticks
      Its worst wait is 73,169 ticks (0.074 s).

    Replay: 1,000 dropouts, each clock within 20 ppm, 5% of beacons lost
      median            54,088 ticks  0.055 s
      99th percentile  138,377 ticks  0.139 s
      longest          289,787 ticks  0.290 s
      88 took longer than the worst wait.

    """
  expect_output(arguments, expected)
}

test "the runner-up has to stand the drift too" {
  expected = """
    Recommended: coprime periods of 22 and 23 slots of 2,286 ticks
      left   on for 1.000%  3 beacons every 50,292 ticks  3 windows every 1,357,884 ticks
      right  on for 0.957%  3 beacons every 52,578 ticks  3 windows every 1,419,606 ticks
      The longest window lasts 2,366 ticks (0.003 s).

    Worst wait: 10,410,683 ticks (10.411 s)
      It follows a dropout at tick 2,287 of the left's cycle and 1,051,561 of the right's.
      right hears left                   10,410,603 ticks  10.411 s
      left hears right                   10,410,683 ticks  10.411 s
      both, with only one channel clear  31,231,411 ticks  31.232 s

    Runner-up: a difference set of 140 in 19,461 slots of 819 ticks
      Its worst wait is at least 15,938,638 ticks (15.939 s).

    Replay: 1,000 dropouts, each clock within 20 ppm, 5% of beacons lost
      median            7,668,136 ticks   7.669 s
      99th percentile  20,117,166 ticks  20.118 s
      longest          33,041,336 ticks  33.042 s
      102 took longer than the worst wait.

    """
  expect_output("--budget 1 --beacon 80 --channels 3", expected)
}

test "there's no runner-up if nothing in the other family stands the drift" {
  expected = """
    Recommended: coprime periods of 37 and 38 slots of 2,629 ticks
      left   on for 0.500%  3 beacons every 97,273 ticks  3 windows every 3,210,009 ticks
      right  on for 0.487%  3 beacons every 99,902 ticks  3 windows every 3,296,766 ticks
      The longest window lasts 2,709 ticks (0.003 s).

    Worst wait: 40,660,353 ticks (40.661 s)
      It follows a dropout at tick 2,630 of the left's cycle and 1,998,041 of the right's.
      right hears left                    40,660,273 ticks   40.661 s
      left hears right                    40,660,353 ticks   40.661 s
      both, with only one channel clear  121,980,421 ticks  121.981 s
      With only one channel clear, drift may keep the aids apart.

    Replay: 1,000 dropouts, each clock within 20 ppm, 5% of beacons lost
      median            30,162,581 ticks   30.163 s
      99th percentile   81,108,694 ticks   81.109 s
      longest          151,936,008 ticks  151.937 s
      149 took longer than the worst wait.

    """
  expect_output("--budget 0.5 --beacon 80 --channels 3", expected)
}
