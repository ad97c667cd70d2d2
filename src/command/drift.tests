// How --drift limits the designs.
import server/scenarios
import ../main { expect_output }

with scenarios

test "clocks that drift get shorter periods than true ones" {
  drifting = """
    aid,action,period,start,length,channel
    left,send,537290,0,80,0
    left,send,537290,80,80,1
    left,send,537290,160,80,2
    left,listen,291748470,240,53809,0
    left,listen,291748470,97249810,53809,1
    left,listen,291748470,194499380,53809,2
    right,send,591019,0,80,0
    right,send,591019,80,80,1
    right,send,591019,160,80,2
    right,listen,320923317,240,53809,0
    right,listen,320923317,106974759,53809,1
    right,listen,320923317,213949278,53809,2

    """
  steady = """
    aid,action,period,start,length,channel
    left,send,478450,0,80,0
    left,send,478450,80,80,1
    left,send,478450,160,80,2
    left,listen,41625150,240,6915,0
    left,listen,41625150,13875370,6915,1
    left,listen,41625150,27750500,6915,2
    right,send,485285,0,80,0
    right,send,485285,80,80,1
    right,send,485285,160,80,2
    right,listen,42219795,240,6915,0
    right,listen,42219795,14073585,6915,1
    right,listen,42219795,28146930,6915,2

    """
  expect_output("--budget 0.1 --beacon 80 --channels 3 --csv", drifting)
  expect_output("--budget 0.1 --beacon 80 --channels 3 --drift 0 --csv", steady)
}

test "a span of 20 slots stands 20,000 ppm, and no more" {
  at_limit = """
    aid,action,period,start,length,channel
    left,send,1068,0,80,0
    left,listen,1068,80,347,0
    right,send,1335,0,80,0
    right,listen,1335,80,347,0

    """
  past_limit = """
    aid,action,period,start,length,channel
    left,send,2400,0,80,0
    left,listen,2400,80,880,0
    right,send,3200,0,80,0
    right,listen,3200,80,880,0

    """
  expect_output(
    "--budget 40 --beacon 80 --channels 1 --family coprime --drift 20000 --csv",
    at_limit,
  )
  expect_output(
    "--budget 40 --beacon 80 --channels 1 --family coprime --drift 20001 --csv",
    past_limit,
  )
}

test "the shortest span stands 66,666 ppm" {
  arguments = "--budget 100 --beacon 80 --channels 1 --drift 66666 --loss 0"
  expected = """
    Recommended: coprime periods of 2 and 3 slots of 160 ticks
      left   on for 100.000%  1 beacon every 320 ticks  1 window every 320 ticks
      right  on for 66.667%   1 beacon every 480 ticks  1 window every 480 ticks
      The longest window lasts 240 ticks (0.001 s).

    Worst wait: 1,039 ticks (0.002 s)
      It follows a dropout at tick 1 of the left's cycle and 161 of the right's.
      right hears left  1,039 ticks  0.002 s
      left hears right  1,039 ticks  0.002 s

    Replay: 1,000 dropouts, each clock within 66,666 ppm, 0% of beacons lost
      median             736 ticks  0.001 s
      99th percentile  1,433 ticks  0.002 s
      longest          1,603 ticks  0.002 s
      110 took longer than the worst wait.

    """
  expect_output(arguments, expected)
}
