// A refusal is the answer to valid options that leave no design to consider.
import server/scenarios { CommandResult }
import ../main { expect_output, run }
import ../planner { Family }
import ../samples { SmallRadio }

with scenarios

fn expect_no_design(arguments: Str, remedies: Str) {
  expect run(arguments) == CommandResult {
    exit_code: 3,
    stderr: "rendezvous: no design stands this drift. {remedies} would help.\n",
  }
}

test "if no design stands the drift, it says what would help" {
  for arguments in [
    "--budget 0.01 --beacon 80",
    "--budget 0.01 --beacon 80 --csv",
    "--budget 0.01 --beacon 80 --channels 1 --margin 32",
    "--budget 0.01 --beacon 100000 --channels 97 --drift 13",
  ] {
    expect_no_design(arguments, "A higher budget or steadier clocks")
  }

  expect_no_design(
    "--budget 0.1 --beacon 80 --channels 3 --family difference-set --csv",
    "A higher budget, steadier clocks or dropping --family",
  )
}

test "one more channel can lift a refusal" {
  arguments = "--budget 0.05 --beacon 80 --channels 31 --trials 10"
  expected = """
    Recommended: coprime periods of 4 and 5 slots of 2,482,566 ticks
      left   on for 0.050%  31 beacons every 9,930,264 ticks   31 windows every 307,530,345,816 ticks
      right  on for 0.040%  31 beacons every 12,412,830 ticks  31 windows every 384,412,932,270 ticks
      The longest window lasts 2,482,646 ticks (2.483 s).

    Worst wait: 49,601,669,159 ticks (49601.670 s)
      It follows a dropout at tick 39,683,817,831 of the left's cycle and 39,683,817,831 of the right's.
      right hears left                      49,601,669,079 ticks    49601.670 s
      left hears right                      49,601,669,159 ticks    49601.670 s
      both, with only one channel clear  1,537,651,729,159 ticks  1537651.730 s
      With only one channel clear, drift may keep the aids apart.

    Replay: 10 dropouts, each clock within 20 ppm, 5% of beacons lost
      median           25,568,927,341 ticks  25568.928 s
      99th percentile  94,676,578,481 ticks  94676.579 s
      longest          94,676,578,481 ticks  94676.579 s
      2 took longer than the worst wait.

    """
  expect_output(arguments, expected)
  expect_no_design("--budget 0.05 --beacon 80 --channels 30", "A higher budget or steadier clocks")
}

test "a refusal names only the remedies that can help" {
  (arguments, remedies) = each(
    ("--budget 100 --beacon 80 --drift 66667", "Steadier clocks"),
    ("--budget 100 --beacon 1 --drift 66667", "Steadier clocks"),
    ("--budget 50 --beacon 80 --drift 66667 --family coprime", "Steadier clocks"),
    ("--budget 0.01 --beacon 80 --family difference-set", "A higher budget or steadier clocks"),
    (
      "--budget 50 --beacon 80 --channels 2 --drift 30000 --family coprime",
      "Steadier clocks or dropping --family",
    ),
  )
  expect_no_design(arguments, remedies)
}

// A small radio is often refused if the drift allows no more than this.
type ShortSpan = Int where 4 <= it <= 60

test "a refusal names a remedy if following it gets a plan, and only then" (
  small: SmallRadio,
  longest_span: ShortSpan,
  family: Family?,
) {
  radio = "--beacon {small.beacon_length} --channels {small.channels} --wake {small.wake} --hop {small.hop} --margin {small.margin} --csv"
  budget = "--budget {small.budget}"
  drift = "--drift {400_000 / longest_span}"
  only = family.map(asked => " --family {asked.name.replace("_", "-")}") else ""
  refusal = run("{radio} {budget} {drift}{only}")
  if refusal.exit_code == 0 { return }
  expect refusal.exit_code == 3
  for (remedy, followed) in [
    ("a higher budget", "{radio} --budget 100 {drift}{only}"),
    ("steadier clocks", "{radio} {budget} --drift 0{only}"),
    ("dropping --family", "{radio} {budget} {drift}"),
  ] {
    expect refusal.stderr.lower_ascii().contains(remedy) == (run(followed).exit_code == 0)
  }
}
