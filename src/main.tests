// Runs the real main on a simulated machine, and tests how it reads its options. The command's
// other tests are in command/, with a file for each behavior.
import server/scenarios { CommandResult, run_command }

with scenarios

// Each command gets a new machine, since the program keeps nothing between runs.
pub fn run(arguments: Str) -> CommandResult {
  var ended: CommandResult? = none
  scenarios.run(main, autostart: false, () => { ended = run_command(arguments) })
  ended else panic("the scene runs the command")
}

pub fn expect_output(arguments: Str, expected: Str) {
  expect run(arguments) == CommandResult { stdout: expected }
}

fn expect_bad_option(arguments: Str, message: Str) {
  expect run(arguments)
    == CommandResult { exit_code: 2, stderr: "rendezvous: {message} (see --help)\n" }
}

test "numbers out of range are bad options" {
  for budget in ["0", "-1", "100.01"] {
    expect_bad_option(
      "--budget {budget} --beacon 8",
      "--budget: has to be a percentage from 0.01 to 100",
    )
  }

  for beacon in [0, 100_001] {
    expect_bad_option("--budget 5 --beacon {beacon}", "--beacon: has to be from 1 to 100,000 ticks")
  }

  for channels in [0, 101] {
    expect_bad_option(
      "--budget 5 --beacon 8 --channels {channels}",
      "--channels: has to be from 1 to 100",
    )
  }

  expect_bad_option("--budget 5 --beacon 8 --tick-rate 0", "--tick-rate must be at least 1")
  expect_bad_option(
    "--budget 5 --beacon 8 --drift -1",
    "--drift: has to be from 0 to 100,000 parts per million",
  )
  expect_bad_option(
    "--budget 5 --beacon 8 --loss 101",
    "--loss: has to be a percentage from 0 to 100",
  )
  expect_bad_option("--budget 5 --beacon 8 --trials 0", "--trials: has to be from 1 to 10,000,000")
  expect_bad_option("--beacon 8", "--budget is needed")
}

test "a wake, a hop or a margin is a whole number from 0 to 100,000" {
  option = each("--wake", "--hop", "--margin")
  arguments = "--budget 2 --beacon 80 --channels 3 {option}"
  expect run("{arguments} 100000").exit_code == 0
  for ticks in ["-1", "100001", "99999999999999999999", "-99999999999999999999"] {
    expect_bad_option("{arguments} {ticks}", "{option}: has to be from 0 to 100,000 ticks")
  }

  for ticks in ["1.5", "soon"] {
    expect_bad_option("{arguments} {ticks}", "{option} has to be an integer")
  }
}
