// The report's last section, and the options that only affect it.
import server/scenarios
import ../main { run }

with scenarios

test "a replay that never ends says so" {
  ending = """
    Replay: 3 dropouts, each clock within 0 ppm, 100% of beacons lost
      median           gave up
      99th percentile  gave up
      longest          gave up
      3 took longer than the worst wait.
      3 gave up after 100 times the worst wait.

    """
  expect run("--budget 50 --beacon 3 --drift 0 --loss 100 --trials 3").stdout.ends_with(ending)
}

test "the seed chooses the dropouts" {
  reports = [7, 7, 8].map(seed => run("--budget 20 --beacon 50 --trials 20 --seed {seed}").stdout)
  expect reports[0] == reports[1] and reports[0] != reports[2]
}
