// When the report warns of jamming.
import server/scenarios
import ../main { expect_output, run }
import ./report { three_channel_winner }

with scenarios

test "the report warns that drift and jamming together may keep the aids apart" {
  arguments = "--budget 0.1 --beacon 80 --channels 3"
  expected = """
    Recommended: coprime periods of 10 and 11 slots of 53,729 ticks
      left   on for 0.100%  3 beacons every 537,290 ticks  3 windows every 291,748,470 ticks
      right  on for 0.091%  3 beacons every 591,019 ticks  3 windows every 320,923,317 ticks
      The longest window lasts 53,809 ticks (0.054 s).

    Worst wait: 1,069,744,629 ticks (1069.745 s)
      It follows a dropout at tick 53,730 of the left's cycle and 233,452,506 of the right's.
      right hears left                   1,069,744,549 ticks  1069.745 s
      left hears right                   1,069,744,629 ticks  1069.745 s
      both, with only one channel clear  3,209,233,249 ticks  3209.234 s
      With only one channel clear, drift may keep the aids apart.

    Replay: 1,000 dropouts, each clock within 20 ppm, 5% of beacons lost
      median             774,621,287 ticks   774.622 s
      99th percentile  2,026,874,189 ticks  2026.875 s
      longest          4,472,946,750 ticks  4472.947 s
      132 took longer than the worst wait.

    """
  expect_output(arguments, expected)
}

test "a span of 2,530 slots on three channels is warned of at 53 ppm, and not at 52" {
  arguments = "--budget 2 --beacon 80 --channels 3"
  runner_up = """
    Runner-up: a difference set of 84 in 6,973 slots of 484 ticks
      Its worst wait is at least 3,375,011 ticks (3.376 s).
    """
  at_limit = """
    {three_channel_winner}

    {runner_up}

    Replay: 1,000 dropouts, each clock within 52 ppm, 5% of beacons lost
      median           2,001,041 ticks  2.002 s
      99th percentile  5,259,594 ticks  5.260 s
      longest          9,155,110 ticks  9.156 s
      131 took longer than the worst wait.

    """
  past_limit = """
    {three_channel_winner}
      With only one channel clear, drift may keep the aids apart.

    {runner_up}

    Replay: 1,000 dropouts, each clock within 53 ppm, 5% of beacons lost
      median           2,003,586 ticks  2.004 s
      99th percentile  5,332,764 ticks  5.333 s
      longest          9,155,114 ticks  9.156 s
      135 took longer than the worst wait.

    """
  expect_output("{arguments} --drift 52", at_limit)
  expect_output("{arguments} --drift 53", past_limit)
}

test "there's no warning if the span, the channels and the drift make exactly 400,000" {
  report = run("--budget 40 --beacon 80 --family coprime --drift 20000").stdout
  expect report.starts_with("Recommended: coprime periods of 4 and 5 slots of 267 ticks\n")
  expect not report.contains("one channel")
}
