// The layout of the report and the CSV, and the longest window.
import server/scenarios
import ../main { expect_output, run }

with scenarios

// The report for `--budget 2 --beacon 80 --channels 3`, as far as its last wait.
pub const three_channel_winner = """
  Recommended: coprime periods of 22 and 23 slots of 1,067 ticks
    left   on for 2.000%  3 beacons every 23,474 ticks  3 windows every 352,110 ticks
    right  on for 1.913%  3 beacons every 24,541 ticks  3 windows every 368,115 ticks
    The longest window lasts 1,147 ticks (0.002 s).

  Worst wait: 2,699,749 ticks (2.700 s)
    It follows a dropout at tick 1,068 of the left's cycle and 49,083 of the right's.
    right hears left                   2,699,669 ticks  2.700 s
    left hears right                   2,699,749 ticks  2.700 s
    both, with only one channel clear  8,098,609 ticks  8.099 s
  """

test "the report for three channels" {
  expected = """
    {three_channel_winner}

    Runner-up: a difference set of 102 in 10,303 slots of 313 ticks
      Its worst wait is at least 3,224,918 ticks (3.225 s).

    Replay: 1,000 dropouts, each clock within 20 ppm, 5% of beacons lost
      median           1,979,356 ticks  1.980 s
      99th percentile  5,134,782 ticks  5.135 s
      longest          9,155,008 ticks  9.156 s
      105 took longer than the worst wait.

    """
  expect_output("--budget 2 --beacon 80 --channels 3", expected)
  expect_output("--budget 2 --beacon 80 --channels 3 --wake 0 --hop 0", expected)
}

test "one family, one channel and a slow clock" {
  report = run("--budget 20 --beacon 3 --family difference-set --tick-rate 32768").stdout
  expect report.starts_with("Recommended: a difference set of 12 in 133 slots of 5 ticks\n")
  expect report.contains("Worst wait: 667 ticks (0.021 s)\n")
  expect not report.contains("Runner-up") and not report.contains("one channel")
}

test "the schedules as CSV" {
  expected = """
    aid,action,period,start,length,channel
    left,send,23474,0,80,0
    left,send,23474,80,80,1
    left,send,23474,160,80,2
    left,listen,352110,240,1147,0
    left,listen,352110,117690,1147,1
    left,listen,352110,235140,1147,2
    right,send,24541,0,80,0
    right,send,24541,80,80,1
    right,send,24541,160,80,2
    right,listen,368115,240,1147,0
    right,listen,368115,123025,1147,1
    right,listen,368115,245810,1147,2

    """
  expect_output("--budget 2 --beacon 80 --channels 3 --csv", expected)
}

test "the report shows that a window lasts for seconds" {
  arguments = "--budget 0.1 --beacon 80 --channels 40 --wake 400 --hop 140"
  expected = """
    Recommended: coprime periods of 9 and 11 slots of 2,237,898 ticks
      left   on for 0.100%  40 beacons every 20,141,082 ticks  40 windows every 162,739,942,560 ticks
      right  on for 0.082%  40 beacons every 24,616,878 ticks  40 windows every 198,904,374,240 ticks
      The longest window lasts 2,237,978 ticks (2.238 s).

    Time on:
      left   sending 0.016%  listening 0.056%  waking 0.002%  hopping 0.028%
      right  sending 0.013%  listening 0.046%  waking 0.002%  hopping 0.023%

    Worst wait: 44,753,486,703 ticks (44753.487 s)
      It follows a dropout at tick 28,481,729,787 of the left's cycle and 28,481,729,787 of the right's.
      right hears left                      44,753,486,263 ticks    44753.487 s
      left hears right                      44,753,486,703 ticks    44753.487 s
      both, with only one channel clear  1,790,139,368,239 ticks  1790139.369 s
      With only one channel clear, drift may keep the aids apart.

    Replay: 1,000 dropouts, each clock within 20 ppm, 5% of beacons lost
      median            34,354,802,071 ticks   34354.803 s
      99th percentile   97,560,932,670 ticks   97560.933 s
      longest          188,228,135,922 ticks  188228.136 s
      159 took longer than the worst wait.

    """
  expect_output(arguments, expected)
}

test "the longest window is a double one, with its margin and without its wake" {
  arguments = "--budget 60 --beacon 10 --channels 2 --wake 25 --margin 8 --family difference-set --drift 15385 --tick-rate 32768"
  expected = """
    Recommended: a difference set of 4 in 13 slots of 82 ticks
      left   on for 59.757%  8 beacons every 1,066 ticks  6 windows every 2,132 ticks
      right  on for 59.757%  8 beacons every 1,066 ticks  6 windows every 2,132 ticks
      The longest window lasts 182 ticks (0.006 s).

    Time on:
      left   sending 7.505%  listening 35.835%  waking 16.417%  hopping 0.000%
      right  sending 7.505%  listening 35.835%  waking 16.417%  hopping 0.000%

    Worst wait: 1,085 ticks (0.034 s)
      It follows a dropout at tick 272 of the left's cycle and 281 of the right's.
      right hears left                   1,085 ticks  0.034 s
      left hears right                   1,085 ticks  0.034 s
      both, with only one channel clear  2,141 ticks  0.066 s
      With only one channel clear, drift may keep the aids apart.

    Replay: 1,000 dropouts, each clock within 15,385 ppm, 5% of beacons lost
      median             748 ticks  0.023 s
      99th percentile  2,034 ticks  0.063 s
      longest          4,019 ticks  0.123 s
      79 took longer than the worst wait.

    """
  expect_output(arguments, expected)
}
