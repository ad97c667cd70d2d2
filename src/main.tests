// These tests run the real main on a simulated machine.
import server/scenarios { CommandResult, run_command }
import ./samples { SmallRadio }

with scenarios

// Each command gets a new machine, since the program keeps nothing between runs.
fn run(arguments: Str) -> CommandResult {
  var ended: CommandResult? = none
  scenarios.run(main, autostart: false, () => { ended = run_command(arguments) })
  ended else panic("the scene runs the command")
}

fn expect_output(arguments: Str, expected: Str) {
  expect run(arguments) == CommandResult { stdout: expected }
}

fn expect_bad_option(arguments: Str, message: Str) {
  expect run(arguments)
    == CommandResult { exit_code: 2, stderr: "rendezvous: {message} (see --help)\n" }
}

fn expect_no_design(arguments: Str, remedies: Str) {
  expect run(arguments) == CommandResult {
    exit_code: 3,
    stderr: "rendezvous: no design stands this drift. {remedies} would help.\n",
  }
}

test "the report for three channels" {
  expected = """
    Recommended: coprime periods of 22 and 23 slots of 1,067 ticks
      left   on for 2.000%  3 beacons every 23,474 ticks  3 windows every 352,110 ticks
      right  on for 1.913%  3 beacons every 24,541 ticks  3 windows every 368,115 ticks
      The longest window lasts 1,147 ticks (0.002 s).

    Worst wait: 2,699,749 ticks (2.700 s)
      It follows a dropout at tick 1,068 of the left's cycle and 49,083 of the right's.
      right hears left                   2,699,669 ticks  2.700 s
      left hears right                   2,699,749 ticks  2.700 s
      both, with only one channel clear  8,098,609 ticks  8.099 s

    Runner-up: a difference set of 102 in 10,303 slots of 313 ticks
      Its worst wait is at least 3,224,918 ticks (3.225 s).

    Replay: 1,000 dropouts, each clock within 20 ppm, 5% of beacons lost
      median           1,979,356 ticks  1.980 s
      99th percentile  5,134,782 ticks  5.135 s
      longest          9,155,008 ticks  9.156 s
      105 took longer than the worst wait.

    """
  expect_output("--budget 2 --beacon 80 --channels 3", expected)
  expect_output("--budget 2 --beacon 80 --channels 3 --wake 0 --hop 0", expected)
}

test "one family, one channel and a slow clock" {
  report = run("--budget 20 --beacon 3 --family difference-set --tick-rate 32768").stdout
  expect report.starts_with("Recommended: a difference set of 12 in 133 slots of 5 ticks\n")
  expect report.contains("Worst wait: 667 ticks (0.021 s)\n")
  expect not report.contains("Runner-up") and not report.contains("one channel")
}

// The coprime design is swept first, since it has 72,576 ticks between meetings to the set's
// 72,757.
test "the most promising design can lose, and then its wait is given exactly" {
  report = run("--budget 32.15 --beacon 198 --channels 7").stdout
  expect report.starts_with("Recommended: a difference set of 6 in 31 slots of 2,347 ticks\n")
  expect report.contains("Worst wait: 73,152 ticks")
  expect report.contains("8 and 9 slots of 1,008 ticks\n  Its worst wait is 73,169 ticks")
}

test "the schedules as CSV" {
  expected = """
    aid,action,period,start,length,channel
    left,send,23474,0,80,0
    left,send,23474,80,80,1
    left,send,23474,160,80,2
    left,listen,352110,240,1147,0
    left,listen,352110,117690,1147,1
    left,listen,352110,235140,1147,2
    right,send,24541,0,80,0
    right,send,24541,80,80,1
    right,send,24541,160,80,2
    right,listen,368115,240,1147,0
    right,listen,368115,123025,1147,1
    right,listen,368115,245810,1147,2

    """
  expect_output("--budget 2 --beacon 80 --channels 3 --csv", expected)
}

test "clocks that drift get shorter periods than true ones" {
  drifting = """
    aid,action,period,start,length,channel
    left,send,537290,0,80,0
    left,send,537290,80,80,1
    left,send,537290,160,80,2
    left,listen,291748470,240,53809,0
    left,listen,291748470,97249810,53809,1
    left,listen,291748470,194499380,53809,2
    right,send,591019,0,80,0
    right,send,591019,80,80,1
    right,send,591019,160,80,2
    right,listen,320923317,240,53809,0
    right,listen,320923317,106974759,53809,1
    right,listen,320923317,213949278,53809,2

    """
  steady = """
    aid,action,period,start,length,channel
    left,send,478450,0,80,0
    left,send,478450,80,80,1
    left,send,478450,160,80,2
    left,listen,41625150,240,6915,0
    left,listen,41625150,13875370,6915,1
    left,listen,41625150,27750500,6915,2
    right,send,485285,0,80,0
    right,send,485285,80,80,1
    right,send,485285,160,80,2
    right,listen,42219795,240,6915,0
    right,listen,42219795,14073585,6915,1
    right,listen,42219795,28146930,6915,2

    """
  expect_output("--budget 0.1 --beacon 80 --channels 3 --csv", drifting)
  expect_output("--budget 0.1 --beacon 80 --channels 3 --drift 0 --csv", steady)
}

test "a span of 20 slots stands 20,000 ppm, and no more" {
  at_limit = """
    aid,action,period,start,length,channel
    left,send,1068,0,80,0
    left,listen,1068,80,347,0
    right,send,1335,0,80,0
    right,listen,1335,80,347,0

    """
  past_limit = """
    aid,action,period,start,length,channel
    left,send,2400,0,80,0
    left,listen,2400,80,880,0
    right,send,3200,0,80,0
    right,listen,3200,80,880,0

    """
  expect_output(
    "--budget 40 --beacon 80 --channels 1 --family coprime --drift 20000 --csv",
    at_limit,
  )
  expect_output(
    "--budget 40 --beacon 80 --channels 1 --family coprime --drift 20001 --csv",
    past_limit,
  )
}

test "the runner-up has to stand the drift too" {
  expected = """
    Recommended: coprime periods of 22 and 23 slots of 2,286 ticks
      left   on for 1.000%  3 beacons every 50,292 ticks  3 windows every 1,357,884 ticks
      right  on for 0.957%  3 beacons every 52,578 ticks  3 windows every 1,419,606 ticks
      The longest window lasts 2,366 ticks (0.003 s).

    Worst wait: 10,410,683 ticks (10.411 s)
      It follows a dropout at tick 2,287 of the left's cycle and 1,051,561 of the right's.
      right hears left                   10,410,603 ticks  10.411 s
      left hears right                   10,410,683 ticks  10.411 s
      both, with only one channel clear  31,231,411 ticks  31.232 s

    Runner-up: a difference set of 140 in 19,461 slots of 819 ticks
      Its worst wait is at least 15,938,638 ticks (15.939 s).

    Replay: 1,000 dropouts, each clock within 20 ppm, 5% of beacons lost
      median            7,668,136 ticks   7.669 s
      99th percentile  20,117,166 ticks  20.118 s
      longest          33,041,336 ticks  33.042 s
      102 took longer than the worst wait.

    """
  expect_output("--budget 1 --beacon 80 --channels 3", expected)
}

test "there's no runner-up if nothing in the other family stands the drift" {
  expected = """
    Recommended: coprime periods of 37 and 38 slots of 2,629 ticks
      left   on for 0.500%  3 beacons every 97,273 ticks  3 windows every 3,210,009 ticks
      right  on for 0.487%  3 beacons every 99,902 ticks  3 windows every 3,296,766 ticks
      The longest window lasts 2,709 ticks (0.003 s).

    Worst wait: 40,660,353 ticks (40.661 s)
      It follows a dropout at tick 2,630 of the left's cycle and 1,998,041 of the right's.
      right hears left                    40,660,273 ticks   40.661 s
      left hears right                    40,660,353 ticks   40.661 s
      both, with only one channel clear  121,980,421 ticks  121.981 s
      With only one channel clear, drift may keep the aids apart.

    Replay: 1,000 dropouts, each clock within 20 ppm, 5% of beacons lost
      median            30,162,581 ticks   30.163 s
      99th percentile   81,108,694 ticks   81.109 s
      longest          151,936,008 ticks  151.937 s
      149 took longer than the worst wait.

    """
  expect_output("--budget 0.5 --beacon 80 --channels 3", expected)
}

test "the report warns that drift and jamming together may keep the aids apart" {
  arguments = "--budget 0.1 --beacon 80 --channels 3"
  expected = """
    Recommended: coprime periods of 10 and 11 slots of 53,729 ticks
      left   on for 0.100%  3 beacons every 537,290 ticks  3 windows every 291,748,470 ticks
      right  on for 0.091%  3 beacons every 591,019 ticks  3 windows every 320,923,317 ticks
      The longest window lasts 53,809 ticks (0.054 s).

    Worst wait: 1,069,744,629 ticks (1069.745 s)
      It follows a dropout at tick 53,730 of the left's cycle and 233,452,506 of the right's.
      right hears left                   1,069,744,549 ticks  1069.745 s
      left hears right                   1,069,744,629 ticks  1069.745 s
      both, with only one channel clear  3,209,233,249 ticks  3209.234 s
      With only one channel clear, drift may keep the aids apart.

    Replay: 1,000 dropouts, each clock within 20 ppm, 5% of beacons lost
      median             774,621,287 ticks   774.622 s
      99th percentile  2,026,874,189 ticks  2026.875 s
      longest          4,472,946,750 ticks  4472.947 s
      132 took longer than the worst wait.

    """
  expect_output(arguments, expected)
}

test "a span of 2,530 slots on three channels is warned of at 53 ppm, and not at 52" {
  arguments = "--budget 2 --beacon 80 --channels 3"
  at_limit = """
    Recommended: coprime periods of 22 and 23 slots of 1,067 ticks
      left   on for 2.000%  3 beacons every 23,474 ticks  3 windows every 352,110 ticks
      right  on for 1.913%  3 beacons every 24,541 ticks  3 windows every 368,115 ticks
      The longest window lasts 1,147 ticks (0.002 s).

    Worst wait: 2,699,749 ticks (2.700 s)
      It follows a dropout at tick 1,068 of the left's cycle and 49,083 of the right's.
      right hears left                   2,699,669 ticks  2.700 s
      left hears right                   2,699,749 ticks  2.700 s
      both, with only one channel clear  8,098,609 ticks  8.099 s

    Runner-up: a difference set of 84 in 6,973 slots of 484 ticks
      Its worst wait is at least 3,375,011 ticks (3.376 s).

    Replay: 1,000 dropouts, each clock within 52 ppm, 5% of beacons lost
      median           2,001,041 ticks  2.002 s
      99th percentile  5,259,594 ticks  5.260 s
      longest          9,155,110 ticks  9.156 s
      131 took longer than the worst wait.

    """
  past_limit = """
    Recommended: coprime periods of 22 and 23 slots of 1,067 ticks
      left   on for 2.000%  3 beacons every 23,474 ticks  3 windows every 352,110 ticks
      right  on for 1.913%  3 beacons every 24,541 ticks  3 windows every 368,115 ticks
      The longest window lasts 1,147 ticks (0.002 s).

    Worst wait: 2,699,749 ticks (2.700 s)
      It follows a dropout at tick 1,068 of the left's cycle and 49,083 of the right's.
      right hears left                   2,699,669 ticks  2.700 s
      left hears right                   2,699,749 ticks  2.700 s
      both, with only one channel clear  8,098,609 ticks  8.099 s
      With only one channel clear, drift may keep the aids apart.

    Runner-up: a difference set of 84 in 6,973 slots of 484 ticks
      Its worst wait is at least 3,375,011 ticks (3.376 s).

    Replay: 1,000 dropouts, each clock within 53 ppm, 5% of beacons lost
      median           2,003,586 ticks  2.004 s
      99th percentile  5,332,764 ticks  5.333 s
      longest          9,155,114 ticks  9.156 s
      135 took longer than the worst wait.

    """
  expect_output("{arguments} --drift 52", at_limit)
  expect_output("{arguments} --drift 53", past_limit)
}

test "there's no warning if the span, the channels and the drift make exactly 400,000" {
  report = run("--budget 40 --beacon 80 --family coprime --drift 20000").stdout
  expect report.starts_with("Recommended: coprime periods of 4 and 5 slots of 267 ticks\n")
  expect not report.contains("one channel")
}

test "if no design stands the drift, it says what would help" {
  for arguments in [
    "--budget 0.01 --beacon 80",
    "--budget 0.01 --beacon 80 --csv",
    "--budget 0.01 --beacon 80 --channels 1 --margin 32",
    "--budget 0.01 --beacon 100000 --channels 97 --drift 13",
  ] {
    expect_no_design(arguments, "A higher budget or steadier clocks")
  }

  expect_no_design(
    "--budget 0.1 --beacon 80 --channels 3 --family difference-set --csv",
    "A higher budget, steadier clocks or dropping --family",
  )
}

test "a refusal names only the remedies that can help" {
  (arguments, remedies) = each(
    ("--budget 100 --beacon 80 --drift 66667", "Steadier clocks"),
    ("--budget 100 --beacon 1 --drift 66667", "Steadier clocks"),
    ("--budget 50 --beacon 80 --drift 66667 --family coprime", "Steadier clocks"),
    ("--budget 0.01 --beacon 80 --family difference-set", "A higher budget or steadier clocks"),
    (
      "--budget 50 --beacon 80 --channels 2 --drift 30000 --family coprime",
      "Steadier clocks or dropping --family",
    ),
  )
  expect_no_design(arguments, remedies)
}

// A small radio is often refused if the drift allows no more than this.
type ShortSpan = Int where 4 <= it <= 60

test "a refusal names a remedy if following it gets a plan, and only then" (
  small: SmallRadio,
  longest_span: ShortSpan,
  family: Family?,
) {
  radio = "--beacon {small.beacon_length} --channels {small.channels} --wake {small.wake} --hop {small.hop} --margin {small.margin} --csv"
  budget = "--budget {small.budget}"
  drift = "--drift {400_000 / longest_span}"
  only = family.map(asked => " --family {asked.name.replace("_", "-")}") else ""
  refusal = run("{radio} {budget} {drift}{only}")
  if refusal.exit_code == 0 { return }
  expect refusal.exit_code == 3
  for (remedy, followed) in [
    ("a higher budget", "{radio} --budget 100 {drift}{only}"),
    ("steadier clocks", "{radio} {budget} --drift 0{only}"),
    ("dropping --family", "{radio} {budget} {drift}"),
  ] {
    expect refusal.stderr.lower_ascii().contains(remedy) == (run(followed).exit_code == 0)
  }
}

test "the CSV has a row for each wake and hop" {
  arguments = "--budget 2 --beacon 80 --channels 3 --wake 400 --hop 140 --csv"
  expected = """
    aid,action,period,start,length,channel
    left,wake,89296,0,400,0
    left,send,89296,400,80,0
    left,hop,89296,480,140,1
    left,send,89296,620,80,1
    left,hop,89296,700,140,2
    left,send,89296,840,80,2
    left,wake,1875216,920,400,0
    left,listen,1875216,1320,5661,0
    left,wake,1875216,626212,400,1
    left,listen,1875216,626612,5661,1
    left,wake,1875216,1251504,400,2
    left,listen,1875216,1251904,5661,2
    right,wake,94877,0,400,0
    right,send,94877,400,80,0
    right,hop,94877,480,140,1
    right,send,94877,620,80,1
    right,hop,94877,700,140,2
    right,send,94877,840,80,2
    right,wake,1992417,920,400,0
    right,listen,1992417,1320,5661,0
    right,wake,1992417,665279,400,1
    right,listen,1992417,665679,5661,1
    right,wake,1992417,1329638,400,2
    right,listen,1992417,1330038,5661,2

    """
  expect_output(arguments, expected)
}

test "with one channel, there are no hops" {
  arguments = "--budget 0.1 --beacon 80 --channels 1 --wake 400 --hop 140 --csv"
  expected = """
    aid,action,period,start,length,channel
    left,wake,969714,0,400,0
    left,send,969714,400,80,0
    left,wake,214306794,480,400,0
    left,listen,214306794,880,107826,0
    right,wake,1077460,0,400,0
    right,send,1077460,400,80,0
    right,wake,238118660,480,400,0
    right,listen,238118660,880,107826,0

    """
  expect_output(arguments, expected)
}

test "wakes that take no time have no rows" {
  arguments = "--budget 1 --beacon 80 --channels 2 --hop 40 --csv"
  expected = """
    aid,action,period,start,length,channel
    left,send,41673,0,80,0
    left,hop,41673,80,40,1
    left,send,41673,120,80,1
    left,listen,583422,200,1517,0
    left,listen,583422,292031,1517,1
    right,send,44547,0,80,0
    right,hop,44547,80,40,1
    right,send,44547,120,80,1
    right,listen,623658,200,1517,0
    right,listen,623658,312149,1517,1

    """
  expect_output(arguments, expected)
}

test "at a high budget, the room for two wakes and two bursts sets a coprime slot" {
  arguments = "--budget 100 --beacon 80 --channels 3 --wake 400 --hop 140 --family coprime --csv"
  expected = """
    aid,action,period,start,length,channel
    left,wake,2456,0,400,0
    left,send,2456,400,80,0
    left,hop,2456,480,140,1
    left,send,2456,620,80,1
    left,hop,2456,700,140,2
    left,send,2456,840,80,2
    left,wake,7368,920,400,0
    left,listen,7368,1320,694,0
    left,wake,7368,3596,400,1
    left,listen,7368,3996,694,1
    left,wake,7368,6272,400,2
    left,listen,7368,6672,694,2
    right,wake,3070,0,400,0
    right,send,3070,400,80,0
    right,hop,3070,480,140,1
    right,send,3070,620,80,1
    right,hop,3070,700,140,2
    right,send,3070,840,80,2
    right,wake,9210,920,400,0
    right,listen,9210,1320,694,0
    right,wake,9210,4210,400,1
    right,listen,9210,4610,694,1
    right,wake,9210,7500,400,2
    right,listen,9210,7900,694,2

    """
  expect_output(arguments, expected)
}

test "a difference set's double window has one wake" {
  arguments = "--budget 60 --beacon 10 --channels 2 --wake 25 --hop 5 --family difference-set --csv"
  expected = """
    aid,action,period,start,length,channel
    left,wake,1053,243,25,0
    left,send,1053,268,10,0
    left,hop,1053,278,5,1
    left,send,1053,283,10,1
    left,wake,1053,567,25,0
    left,send,1053,592,10,0
    left,hop,1053,602,5,1
    left,send,1053,607,10,1
    left,wake,1053,648,25,0
    left,send,1053,673,10,0
    left,hop,1053,683,5,1
    left,send,1053,688,10,1
    left,wake,1053,810,25,0
    left,send,1053,835,10,0
    left,hop,1053,845,5,1
    left,send,1053,850,10,1
    left,wake,2106,0,25,0
    left,listen,2106,25,172,0
    left,wake,2106,405,25,0
    left,listen,2106,430,91,0
    left,wake,2106,891,25,0
    left,listen,2106,916,91,0
    left,wake,2106,1068,25,1
    left,listen,2106,1093,172,1
    left,wake,2106,1473,25,1
    left,listen,2106,1498,91,1
    left,wake,2106,1959,25,1
    left,listen,2106,1984,91,1
    right,wake,1053,405,25,0
    right,send,1053,430,10,0
    right,hop,1053,440,5,1
    right,send,1053,445,10,1
    right,wake,1053,567,25,0
    right,send,1053,592,10,0
    right,hop,1053,602,5,1
    right,send,1053,607,10,1
    right,wake,1053,648,25,0
    right,send,1053,673,10,0
    right,hop,1053,683,5,1
    right,send,1053,688,10,1
    right,wake,1053,972,25,0
    right,send,1053,997,10,0
    right,hop,1053,1007,5,1
    right,send,1053,1012,10,1
    right,wake,2106,0,25,0
    right,listen,2106,25,172,0
    right,wake,2106,243,25,0
    right,listen,2106,268,91,0
    right,wake,2106,729,25,0
    right,listen,2106,754,91,0
    right,wake,2106,1068,25,1
    right,listen,2106,1093,172,1
    right,wake,2106,1311,25,1
    right,listen,2106,1336,91,1
    right,wake,2106,1797,25,1
    right,listen,2106,1822,91,1

    """
  expect_output(arguments, expected)
}

test "at a high budget, a difference set's slot is a wake and a burst" {
  arguments = "--budget 100 --beacon 80 --channels 2 --wake 400 --family difference-set --csv"
  expected = """
    aid,action,period,start,length,channel
    left,wake,7280,1680,400,0
    left,send,7280,2080,80,0
    left,send,7280,2160,80,1
    left,wake,7280,3920,400,0
    left,send,7280,4320,80,0
    left,send,7280,4400,80,1
    left,wake,7280,4480,400,0
    left,send,7280,4880,80,0
    left,send,7280,4960,80,1
    left,wake,7280,5600,400,0
    left,send,7280,6000,80,0
    left,send,7280,6080,80,1
    left,wake,14560,0,400,0
    left,listen,14560,400,1200,0
    left,wake,14560,2800,400,0
    left,listen,14560,3200,640,0
    left,wake,14560,6160,400,0
    left,listen,14560,6560,640,0
    left,wake,14560,7360,400,1
    left,listen,14560,7760,1200,1
    left,wake,14560,10160,400,1
    left,listen,14560,10560,640,1
    left,wake,14560,13520,400,1
    left,listen,14560,13920,640,1
    right,wake,7280,2800,400,0
    right,send,7280,3200,80,0
    right,send,7280,3280,80,1
    right,wake,7280,3920,400,0
    right,send,7280,4320,80,0
    right,send,7280,4400,80,1
    right,wake,7280,4480,400,0
    right,send,7280,4880,80,0
    right,send,7280,4960,80,1
    right,wake,7280,6720,400,0
    right,send,7280,7120,80,0
    right,send,7280,7200,80,1
    right,wake,14560,0,400,0
    right,listen,14560,400,1200,0
    right,wake,14560,1680,400,0
    right,listen,14560,2080,640,0
    right,wake,14560,5040,400,0
    right,listen,14560,5440,640,0
    right,wake,14560,7360,400,1
    right,listen,14560,7760,1200,1
    right,wake,14560,9040,400,1
    right,listen,14560,9440,640,1
    right,wake,14560,12400,400,1
    right,listen,14560,12800,640,1

    """
  expect_output(arguments, expected)
}

test "with a wake and a hop, the report shows where the energy goes" {
  beginning = """
    Recommended: coprime periods of 16 and 17 slots of 5,581 ticks
      left   on for 2.000%  3 beacons every 89,296 ticks  3 windows every 1,875,216 ticks
      right  on for 1.883%  3 beacons every 94,877 ticks  3 windows every 1,992,417 ticks
      The longest window lasts 5,661 ticks (0.006 s).

    Time on:
      left   sending 0.269%  listening 0.906%  waking 0.512%  hopping 0.314%
      right  sending 0.253%  listening 0.853%  waking 0.482%  hopping 0.296%

    Worst wait: 10,626,743 ticks (10.627 s)

    """
  expect run("--budget 2 --beacon 80 --channels 3 --wake 400 --hop 140").stdout
    .starts_with(beginning)
}

test "either option alone shows the time on, in columns that line up" {
  only_wake = """
    Time on:
      left   sending 6.061%  listening 11.213%  waking 12.728%  hopping 0.000%
      right  sending 4.041%  listening 7.475%   waking 8.485%   hopping 0.000%

    """
  unused_hop = """
    Time on:
      left   sending 11.696%  listening 12.232%  waking 0.000%  hopping 0.000%
      right  sending 9.357%   listening 9.786%   waking 0.000%  hopping 0.000%

    """
  expect run("--budget 30 --beacon 80 --wake 140").stdout.contains(only_wake)
  expect run("--budget 24 --beacon 80 --hop 140").stdout.contains(unused_hop)
}

test "a margin is part of each window, and the design is chosen with it" {
  arguments = "--budget 2 --beacon 80 --channels 3 --margin 32 --csv"
  expected = """
    aid,action,period,start,length,channel
    left,send,23136,0,80,0
    left,send,23136,80,80,1
    left,send,23136,160,80,2
    left,listen,485856,240,1558,0
    left,listen,485856,162272,1558,1
    left,listen,485856,324304,1558,2
    right,send,24582,0,80,0
    right,send,24582,80,80,1
    right,send,24582,160,80,2
    right,listen,516222,240,1558,0
    right,listen,516222,172394,1558,1
    right,listen,516222,344548,1558,2

    """
  expect_output(arguments, expected)
}

test "a margin goes with wakes and hops" {
  arguments = "--budget 2 --beacon 80 --channels 3 --wake 400 --hop 140 --margin 200 --csv"
  expected = """
    aid,action,period,start,length,channel
    left,wake,91872,0,400,0
    left,send,91872,400,80,0
    left,hop,91872,480,140,1
    left,send,91872,620,80,1
    left,hop,91872,700,140,2
    left,send,91872,840,80,2
    left,wake,1929312,920,400,0
    left,listen,1929312,1320,6022,0
    left,wake,1929312,644244,400,1
    left,listen,1929312,644644,6022,1
    left,wake,1929312,1287568,400,2
    left,listen,1929312,1287968,6022,2
    right,wake,97614,0,400,0
    right,send,97614,400,80,0
    right,hop,97614,480,140,1
    right,send,97614,620,80,1
    right,hop,97614,700,140,2
    right,send,97614,840,80,2
    right,wake,2049894,920,400,0
    right,listen,2049894,1320,6022,0
    right,wake,2049894,684438,400,1
    right,listen,2049894,684838,6022,1
    right,wake,2049894,1367956,400,2
    right,listen,2049894,1368356,6022,2

    """
  expect_output(arguments, expected)
}

test "a margin at a budget where drift limits the span" {
  arguments = "--budget 0.1 --beacon 80 --channels 1 --margin 16 --csv"
  expected = """
    aid,action,period,start,length,channel
    left,send,161766,0,80,0
    left,listen,35750286,80,18070,0
    right,send,179740,0,80,0
    right,listen,39722540,80,18070,0

    """
  expect_output(arguments, expected)
}

test "a difference set's double window has one margin" {
  arguments = "--budget 60 --beacon 80 --channels 1 --margin 8 --family difference-set --csv"
  expected = """
    aid,action,period,start,length,channel
    left,send,2002,462,80,0
    left,send,2002,1078,80,0
    left,send,2002,1232,80,0
    left,send,2002,1540,80,0
    left,listen,2002,0,396,0
    left,listen,2002,770,242,0
    left,listen,2002,1694,242,0
    right,send,2002,770,80,0
    right,send,2002,1078,80,0
    right,send,2002,1232,80,0
    right,send,2002,1848,80,0
    right,listen,2002,0,396,0
    right,listen,2002,462,242,0
    right,listen,2002,1386,242,0

    """
  expect_output(arguments, expected)
}

test "a margin at a high budget" {
  arguments = "--budget 20 --beacon 80 --channels 3 --margin 16 --csv"
  expected = """
    aid,action,period,start,length,channel
    left,send,2332,0,80,0
    left,send,2332,80,80,1
    left,send,2332,160,80,2
    left,listen,20988,240,679,0
    left,listen,20988,7316,679,1
    left,listen,20988,14392,679,2
    right,send,2915,0,80,0
    right,send,2915,80,80,1
    right,send,2915,160,80,2
    right,listen,26235,240,679,0
    right,listen,26235,9065,679,1
    right,listen,26235,17890,679,2

    """
  expect_output(arguments, expected)
}

test "a margin of 0 changes nothing in the report" {
  arguments = "--budget 2 --beacon 80 --channels 3 --wake 400 --hop 140 --margin 0"
  expected = """
    Recommended: coprime periods of 16 and 17 slots of 5,581 ticks
      left   on for 2.000%  3 beacons every 89,296 ticks  3 windows every 1,875,216 ticks
      right  on for 1.883%  3 beacons every 94,877 ticks  3 windows every 1,992,417 ticks
      The longest window lasts 5,661 ticks (0.006 s).

    Time on:
      left   sending 0.269%  listening 0.906%  waking 0.512%  hopping 0.314%
      right  sending 0.253%  listening 0.853%  waking 0.482%  hopping 0.296%

    Worst wait: 10,626,743 ticks (10.627 s)
      It follows a dropout at tick 5,982 of the left's cycle and 474,786 of the right's.
      right hears left                   10,626,523 ticks  10.627 s
      left hears right                   10,626,743 ticks  10.627 s
      both, with only one channel clear  31,878,751 ticks  31.879 s

    Runner-up: a difference set of 102 in 10,303 slots of 1,368 ticks
      Its worst wait is at least 14,094,583 ticks (14.095 s).

    Replay: 1,000 dropouts, each clock within 20 ppm, 5% of beacons lost
      median            7,926,841 ticks   7.927 s
      99th percentile  20,746,600 ticks  20.747 s
      longest          31,879,251 ticks  31.880 s
      100 took longer than the worst wait.

    """
  expect_output(arguments, expected)
}

test "a margin adds no line to the report" {
  arguments = "--budget 2 --beacon 80 --channels 3"
  report = run("{arguments} --margin 32").stdout
  expect report.starts_with("Recommended: coprime periods of 16 and 17 slots of 1,446 ticks\n")
  expect report.lines().size == run(arguments).stdout.lines().size
}

test "the report shows that a window lasts for seconds" {
  arguments = "--budget 0.1 --beacon 80 --channels 40 --wake 400 --hop 140"
  expected = """
    Recommended: coprime periods of 9 and 11 slots of 2,237,898 ticks
      left   on for 0.100%  40 beacons every 20,141,082 ticks  40 windows every 162,739,942,560 ticks
      right  on for 0.082%  40 beacons every 24,616,878 ticks  40 windows every 198,904,374,240 ticks
      The longest window lasts 2,237,978 ticks (2.238 s).

    Time on:
      left   sending 0.016%  listening 0.056%  waking 0.002%  hopping 0.028%
      right  sending 0.013%  listening 0.046%  waking 0.002%  hopping 0.023%

    Worst wait: 44,753,486,703 ticks (44753.487 s)
      It follows a dropout at tick 28,481,729,787 of the left's cycle and 28,481,729,787 of the right's.
      right hears left                      44,753,486,263 ticks    44753.487 s
      left hears right                      44,753,486,703 ticks    44753.487 s
      both, with only one channel clear  1,790,139,368,239 ticks  1790139.369 s
      With only one channel clear, drift may keep the aids apart.

    Replay: 1,000 dropouts, each clock within 20 ppm, 5% of beacons lost
      median            34,354,802,071 ticks   34354.803 s
      99th percentile   97,560,932,670 ticks   97560.933 s
      longest          188,228,135,922 ticks  188228.136 s
      159 took longer than the worst wait.

    """
  expect_output(arguments, expected)
}

test "the longest window is a double one, with its margin and without its wake" {
  arguments = "--budget 60 --beacon 10 --channels 2 --wake 25 --margin 8 --family difference-set --drift 15385 --tick-rate 32768"
  expected = """
    Recommended: a difference set of 4 in 13 slots of 82 ticks
      left   on for 59.757%  8 beacons every 1,066 ticks  6 windows every 2,132 ticks
      right  on for 59.757%  8 beacons every 1,066 ticks  6 windows every 2,132 ticks
      The longest window lasts 182 ticks (0.006 s).

    Time on:
      left   sending 7.505%  listening 35.835%  waking 16.417%  hopping 0.000%
      right  sending 7.505%  listening 35.835%  waking 16.417%  hopping 0.000%

    Worst wait: 1,085 ticks (0.034 s)
      It follows a dropout at tick 272 of the left's cycle and 281 of the right's.
      right hears left                   1,085 ticks  0.034 s
      left hears right                   1,085 ticks  0.034 s
      both, with only one channel clear  2,141 ticks  0.066 s
      With only one channel clear, drift may keep the aids apart.

    Replay: 1,000 dropouts, each clock within 15,385 ppm, 5% of beacons lost
      median             748 ticks  0.023 s
      99th percentile  2,034 ticks  0.063 s
      longest          4,019 ticks  0.123 s
      79 took longer than the worst wait.

    """
  expect_output(arguments, expected)
}

const readme: [u8] = embed "../README.md"

test "--help and README.md give the same advice on the margin" {
  advice = "four times the most that a timer may be off either way"
  expect run("--help").stdout.contains(advice)
  expect readme.contains(advice)
}

test "a replay that never ends says so" {
  ending = """
    Replay: 3 dropouts, each clock within 0 ppm, 100% of beacons lost
      median           gave up
      99th percentile  gave up
      longest          gave up
      3 took longer than the worst wait.
      3 gave up after 100 times the worst wait.

    """
  expect run("--budget 50 --beacon 3 --drift 0 --loss 100 --trials 3").stdout.ends_with(ending)
}

test "the seed chooses the dropouts" {
  reports = [7, 7, 8].map(seed => run("--budget 20 --beacon 50 --trials 20 --seed {seed}").stdout)
  expect reports[0] == reports[1] and reports[0] != reports[2]
}

test "numbers out of range are refused" {
  for budget in ["0", "-1", "100.01"] {
    expect_bad_option(
      "--budget {budget} --beacon 8",
      "--budget: has to be a percentage from 0.01 to 100",
    )
  }

  for beacon in [0, 100_001] {
    expect_bad_option("--budget 5 --beacon {beacon}", "--beacon: has to be from 1 to 100,000 ticks")
  }

  for channels in [0, 101] {
    expect_bad_option(
      "--budget 5 --beacon 8 --channels {channels}",
      "--channels: has to be from 1 to 100",
    )
  }

  expect_bad_option("--budget 5 --beacon 8 --tick-rate 0", "--tick-rate must be at least 1")
  expect_bad_option(
    "--budget 5 --beacon 8 --drift -1",
    "--drift: has to be from 0 to 100,000 parts per million",
  )
  expect_bad_option(
    "--budget 5 --beacon 8 --loss 101",
    "--loss: has to be a percentage from 0 to 100",
  )
  expect_bad_option("--budget 5 --beacon 8 --trials 0", "--trials: has to be from 1 to 10,000,000")
  expect_bad_option("--beacon 8", "--budget is needed")
}

test "a wake, a hop or a margin is a whole number from 0 to 100,000" {
  option = each("--wake", "--hop", "--margin")
  arguments = "--budget 2 --beacon 80 --channels 3 {option}"
  expect run("{arguments} 100000").exit_code == 0
  for ticks in ["-1", "100001", "99999999999999999999", "-99999999999999999999"] {
    expect_bad_option("{arguments} {ticks}", "{option}: has to be from 0 to 100,000 ticks")
  }

  for ticks in ["1.5", "soon"] {
    expect_bad_option("{arguments} {ticks}", "{option} has to be an integer")
  }
}
