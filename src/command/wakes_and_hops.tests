// What --wake and --hop do to the report and the CSV.
import server/scenarios
import ../main { expect_output, run }

with scenarios

// The report for `--budget 2 --beacon 80 --channels 3 --wake 400 --hop 140`, as far as its worst
// wait.
pub const wake_and_hop_winner = """
  Recommended: coprime periods of 16 and 17 slots of 5,581 ticks
    left   on for 2.000%  3 beacons every 89,296 ticks  3 windows every 1,875,216 ticks
    right  on for 1.883%  3 beacons every 94,877 ticks  3 windows every 1,992,417 ticks
    The longest window lasts 5,661 ticks (0.006 s).

  Time on:
    left   sending 0.269%  listening 0.906%  waking 0.512%  hopping 0.314%
    right  sending 0.253%  listening 0.853%  waking 0.482%  hopping 0.296%

  Worst wait: 10,626,743 ticks (10.627 s)
  """

test "with a wake and a hop, the report shows where the energy goes" {
  report = run("--budget 2 --beacon 80 --channels 3 --wake 400 --hop 140").stdout
  expect report.starts_with("{wake_and_hop_winner}\n")
}

test "either option alone shows the time on, in columns that line up" {
  only_wake = """
    Time on:
      left   sending 6.061%  listening 11.213%  waking 12.728%  hopping 0.000%
      right  sending 4.041%  listening 7.475%   waking 8.485%   hopping 0.000%

    """
  unused_hop = """
    Time on:
      left   sending 11.696%  listening 12.232%  waking 0.000%  hopping 0.000%
      right  sending 9.357%   listening 9.786%   waking 0.000%  hopping 0.000%

    """
  expect run("--budget 30 --beacon 80 --wake 140").stdout.contains(only_wake)
  expect run("--budget 24 --beacon 80 --hop 140").stdout.contains(unused_hop)
}

test "the CSV has a row for each wake and hop" {
  arguments = "--budget 2 --beacon 80 --channels 3 --wake 400 --hop 140 --csv"
  expected = """
    aid,action,period,start,length,channel
    left,wake,89296,0,400,0
    left,send,89296,400,80,0
    left,hop,89296,480,140,1
    left,send,89296,620,80,1
    left,hop,89296,700,140,2
    left,send,89296,840,80,2
    left,wake,1875216,920,400,0
    left,listen,1875216,1320,5661,0
    left,wake,1875216,626212,400,1
    left,listen,1875216,626612,5661,1
    left,wake,1875216,1251504,400,2
    left,listen,1875216,1251904,5661,2
    right,wake,94877,0,400,0
    right,send,94877,400,80,0
    right,hop,94877,480,140,1
    right,send,94877,620,80,1
    right,hop,94877,700,140,2
    right,send,94877,840,80,2
    right,wake,1992417,920,400,0
    right,listen,1992417,1320,5661,0
    right,wake,1992417,665279,400,1
    right,listen,1992417,665679,5661,1
    right,wake,1992417,1329638,400,2
    right,listen,1992417,1330038,5661,2

    """
  expect_output(arguments, expected)
}

test "with one channel, there are no hops" {
  arguments = "--budget 0.1 --beacon 80 --channels 1 --wake 400 --hop 140 --csv"
  expected = """
    aid,action,period,start,length,channel
    left,wake,969714,0,400,0
    left,send,969714,400,80,0
    left,wake,214306794,480,400,0
    left,listen,214306794,880,107826,0
    right,wake,1077460,0,400,0
    right,send,1077460,400,80,0
    right,wake,238118660,480,400,0
    right,listen,238118660,880,107826,0

    """
  expect_output(arguments, expected)
}

test "wakes that take no time have no rows" {
  arguments = "--budget 1 --beacon 80 --channels 2 --hop 40 --csv"
  expected = """
    aid,action,period,start,length,channel
    left,send,41673,0,80,0
    left,hop,41673,80,40,1
    left,send,41673,120,80,1
    left,listen,583422,200,1517,0
    left,listen,583422,292031,1517,1
    right,send,44547,0,80,0
    right,hop,44547,80,40,1
    right,send,44547,120,80,1
    right,listen,623658,200,1517,0
    right,listen,623658,312149,1517,1

    """
  expect_output(arguments, expected)
}

test "at a high budget, the room for two wakes and two bursts sets a coprime slot" {
  arguments = "--budget 100 --beacon 80 --channels 3 --wake 400 --hop 140 --family coprime --csv"
  expected = """
    aid,action,period,start,length,channel
    left,wake,2456,0,400,0
    left,send,2456,400,80,0
    left,hop,2456,480,140,1
    left,send,2456,620,80,1
    left,hop,2456,700,140,2
    left,send,2456,840,80,2
    left,wake,7368,920,400,0
    left,listen,7368,1320,694,0
    left,wake,7368,3596,400,1
    left,listen,7368,3996,694,1
    left,wake,7368,6272,400,2
    left,listen,7368,6672,694,2
    right,wake,3070,0,400,0
    right,send,3070,400,80,0
    right,hop,3070,480,140,1
    right,send,3070,620,80,1
    right,hop,3070,700,140,2
    right,send,3070,840,80,2
    right,wake,9210,920,400,0
    right,listen,9210,1320,694,0
    right,wake,9210,4210,400,1
    right,listen,9210,4610,694,1
    right,wake,9210,7500,400,2
    right,listen,9210,7900,694,2

    """
  expect_output(arguments, expected)
}

test "a difference set's double window has one wake" {
  arguments = "--budget 60 --beacon 10 --channels 2 --wake 25 --hop 5 --family difference-set --csv"
  expected = """
    aid,action,period,start,length,channel
    left,wake,1053,243,25,0
    left,send,1053,268,10,0
    left,hop,1053,278,5,1
    left,send,1053,283,10,1
    left,wake,1053,567,25,0
    left,send,1053,592,10,0
    left,hop,1053,602,5,1
    left,send,1053,607,10,1
    left,wake,1053,648,25,0
    left,send,1053,673,10,0
    left,hop,1053,683,5,1
    left,send,1053,688,10,1
    left,wake,1053,810,25,0
    left,send,1053,835,10,0
    left,hop,1053,845,5,1
    left,send,1053,850,10,1
    left,wake,2106,0,25,0
    left,listen,2106,25,172,0
    left,wake,2106,405,25,0
    left,listen,2106,430,91,0
    left,wake,2106,891,25,0
    left,listen,2106,916,91,0
    left,wake,2106,1068,25,1
    left,listen,2106,1093,172,1
    left,wake,2106,1473,25,1
    left,listen,2106,1498,91,1
    left,wake,2106,1959,25,1
    left,listen,2106,1984,91,1
    right,wake,1053,405,25,0
    right,send,1053,430,10,0
    right,hop,1053,440,5,1
    right,send,1053,445,10,1
    right,wake,1053,567,25,0
    right,send,1053,592,10,0
    right,hop,1053,602,5,1
    right,send,1053,607,10,1
    right,wake,1053,648,25,0
    right,send,1053,673,10,0
    right,hop,1053,683,5,1
    right,send,1053,688,10,1
    right,wake,1053,972,25,0
    right,send,1053,997,10,0
    right,hop,1053,1007,5,1
    right,send,1053,1012,10,1
    right,wake,2106,0,25,0
    right,listen,2106,25,172,0
    right,wake,2106,243,25,0
    right,listen,2106,268,91,0
    right,wake,2106,729,25,0
    right,listen,2106,754,91,0
    right,wake,2106,1068,25,1
    right,listen,2106,1093,172,1
    right,wake,2106,1311,25,1
    right,listen,2106,1336,91,1
    right,wake,2106,1797,25,1
    right,listen,2106,1822,91,1

    """
  expect_output(arguments, expected)
}

test "at a high budget, a difference set's slot is a wake and a burst" {
  arguments = "--budget 100 --beacon 80 --channels 2 --wake 400 --family difference-set --csv"
  expected = """
    aid,action,period,start,length,channel
    left,wake,7280,1680,400,0
    left,send,7280,2080,80,0
    left,send,7280,2160,80,1
    left,wake,7280,3920,400,0
    left,send,7280,4320,80,0
    left,send,7280,4400,80,1
    left,wake,7280,4480,400,0
    left,send,7280,4880,80,0
    left,send,7280,4960,80,1
    left,wake,7280,5600,400,0
    left,send,7280,6000,80,0
    left,send,7280,6080,80,1
    left,wake,14560,0,400,0
    left,listen,14560,400,1200,0
    left,wake,14560,2800,400,0
    left,listen,14560,3200,640,0
    left,wake,14560,6160,400,0
    left,listen,14560,6560,640,0
    left,wake,14560,7360,400,1
    left,listen,14560,7760,1200,1
    left,wake,14560,10160,400,1
    left,listen,14560,10560,640,1
    left,wake,14560,13520,400,1
    left,listen,14560,13920,640,1
    right,wake,7280,2800,400,0
    right,send,7280,3200,80,0
    right,send,7280,3280,80,1
    right,wake,7280,3920,400,0
    right,send,7280,4320,80,0
    right,send,7280,4400,80,1
    right,wake,7280,4480,400,0
    right,send,7280,4880,80,0
    right,send,7280,4960,80,1
    right,wake,7280,6720,400,0
    right,send,7280,7120,80,0
    right,send,7280,7200,80,1
    right,wake,14560,0,400,0
    right,listen,14560,400,1200,0
    right,wake,14560,1680,400,0
    right,listen,14560,2080,640,0
    right,wake,14560,5040,400,0
    right,listen,14560,5440,640,0
    right,wake,14560,7360,400,1
    right,listen,14560,7760,1200,1
    right,wake,14560,9040,400,1
    right,listen,14560,9440,640,1
    right,wake,14560,12400,400,1
    right,listen,14560,12800,640,1

    """
  expect_output(arguments, expected)
}
