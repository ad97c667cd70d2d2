// What --margin does to the CSV and the report.
import server/scenarios
import ../main { expect_output, run }
import ./wakes_and_hops { wake_and_hop_winner }

with scenarios

test "a margin is part of each window, and the design is chosen with it" {
  arguments = "--budget 2 --beacon 80 --channels 3 --margin 32 --csv"
  expected = """
    aid,action,period,start,length,channel
    left,send,23136,0,80,0
    left,send,23136,80,80,1
    left,send,23136,160,80,2
    left,listen,485856,240,1558,0
    left,listen,485856,162272,1558,1
    left,listen,485856,324304,1558,2
    right,send,24582,0,80,0
    right,send,24582,80,80,1
    right,send,24582,160,80,2
    right,listen,516222,240,1558,0
    right,listen,516222,172394,1558,1
    right,listen,516222,344548,1558,2

    """
  expect_output(arguments, expected)
}

test "a margin goes with wakes and hops" {
  arguments = "--budget 2 --beacon 80 --channels 3 --wake 400 --hop 140 --margin 200 --csv"
  expected = """
    aid,action,period,start,length,channel
    left,wake,91872,0,400,0
    left,send,91872,400,80,0
    left,hop,91872,480,140,1
    left,send,91872,620,80,1
    left,hop,91872,700,140,2
    left,send,91872,840,80,2
    left,wake,1929312,920,400,0
    left,listen,1929312,1320,6022,0
    left,wake,1929312,644244,400,1
    left,listen,1929312,644644,6022,1
    left,wake,1929312,1287568,400,2
    left,listen,1929312,1287968,6022,2
    right,wake,97614,0,400,0
    right,send,97614,400,80,0
    right,hop,97614,480,140,1
    right,send,97614,620,80,1
    right,hop,97614,700,140,2
    right,send,97614,840,80,2
    right,wake,2049894,920,400,0
    right,listen,2049894,1320,6022,0
    right,wake,2049894,684438,400,1
    right,listen,2049894,684838,6022,1
    right,wake,2049894,1367956,400,2
    right,listen,2049894,1368356,6022,2

    """
  expect_output(arguments, expected)
}

test "a margin at a budget where drift limits the span" {
  arguments = "--budget 0.1 --beacon 80 --channels 1 --margin 16 --csv"
  expected = """
    aid,action,period,start,length,channel
    left,send,161766,0,80,0
    left,listen,35750286,80,18070,0
    right,send,179740,0,80,0
    right,listen,39722540,80,18070,0

    """
  expect_output(arguments, expected)
}

test "a margin at a high budget" {
  arguments = "--budget 20 --beacon 80 --channels 3 --margin 16 --csv"
  expected = """
    aid,action,period,start,length,channel
    left,send,2332,0,80,0
    left,send,2332,80,80,1
    left,send,2332,160,80,2
    left,listen,20988,240,679,0
    left,listen,20988,7316,679,1
    left,listen,20988,14392,679,2
    right,send,2915,0,80,0
    right,send,2915,80,80,1
    right,send,2915,160,80,2
    right,listen,26235,240,679,0
    right,listen,26235,9065,679,1
    right,listen,26235,17890,679,2

    """
  expect_output(arguments, expected)
}

test "a slot is at least 2 ticks longer than the margin" {
  arguments = "--budget 6 --beacon 80 --channels 3 --margin 5000 --csv"
  expected = """
    aid,action,period,start,length,channel
    left,send,20008,0,80,0
    left,send,20008,80,80,1
    left,send,20008,160,80,2
    left,listen,660264,240,10082,0
    left,listen,660264,220408,10082,1
    left,listen,660264,440576,10082,2
    right,send,25010,0,80,0
    right,send,25010,80,80,1
    right,send,25010,160,80,2
    right,listen,825330,240,10082,0
    right,listen,825330,275430,10082,1
    right,listen,825330,550620,10082,2

    """
  expect_output(arguments, expected)
}

test "a difference set's double window has one margin" {
  arguments = "--budget 60 --beacon 80 --channels 1 --margin 8 --family difference-set --csv"
  expected = """
    aid,action,period,start,length,channel
    left,send,2002,462,80,0
    left,send,2002,1078,80,0
    left,send,2002,1232,80,0
    left,send,2002,1540,80,0
    left,listen,2002,0,396,0
    left,listen,2002,770,242,0
    left,listen,2002,1694,242,0
    right,send,2002,770,80,0
    right,send,2002,1078,80,0
    right,send,2002,1232,80,0
    right,send,2002,1848,80,0
    right,listen,2002,0,396,0
    right,listen,2002,462,242,0
    right,listen,2002,1386,242,0

    """
  expect_output(arguments, expected)
}

test "a margin of 0 changes nothing in the report" {
  arguments = "--budget 2 --beacon 80 --channels 3 --wake 400 --hop 140 --margin 0"
  expected = """
    {wake_and_hop_winner}
      It follows a dropout at tick 5,982 of the left's cycle and 474,786 of the right's.
      right hears left                   10,626,523 ticks  10.627 s
      left hears right                   10,626,743 ticks  10.627 s
      both, with only one channel clear  31,878,751 ticks  31.879 s

    Runner-up: a difference set of 102 in 10,303 slots of 1,368 ticks
      Its worst wait is at least 14,094,583 ticks (14.095 s).

    Replay: 1,000 dropouts, each clock within 20 ppm, 5% of beacons lost
      median            7,926,841 ticks   7.927 s
      99th percentile  20,746,600 ticks  20.747 s
      longest          31,879,251 ticks  31.880 s
      100 took longer than the worst wait.

    """
  expect_output(arguments, expected)
}

test "a margin adds no line to the report" {
  arguments = "--budget 2 --beacon 80 --channels 3"
  report = run("{arguments} --margin 32").stdout
  expect report.starts_with("Recommended: coprime periods of 16 and 17 slots of 1,446 ticks\n")
  expect report.lines().size == run(arguments).stdout.lines().size
}

const readme: [u8] = embed "../../README.md"

test "--help and README.md give the same advice on the margin" {
  advice = "four times the most that a timer may be off either way"
  expect run("--help").stdout.contains(advice)
  expect readme.contains(advice)
}
