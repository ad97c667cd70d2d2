import ./model
import ./samples { Sketch, Small, listens, sends }

fn heard_times(link: Link, offset: Int) -> List<Int> {
  link.hits(offset, offset + 1).map(hit => Int(hit.time)).sorted()
}

test "a beacon that sticks out of the window by one tick isn't heard" {
  link = Link.new(sends(20, 3, [0]), listens(20, [(5, 4)]))
  expect link.hits(0, 20) == [Hit { first: 5, end: 7, time: 0 }]
  expect Link.new(sends(20, 3, [0]), listens(20, [(5, 2)])).hits(0, 20).is_empty()
}

test "coprime periods fold to one offset" {
  link = Link.new(sends(5, 1, [0]), listens(7, [(3, 1)]))
  expect link.cycle == Cycle { offsets: 1, repeat: 35, step: 15 }
  expect heard_times(link, 0) == [10]
}

test "periods near the largest don't overflow" {
  link = Link.new(sends((1 << 30) - 1, 1, [0]), listens(1 << 30, [(12_345, 1)]))
  expect heard_times(link, 0).map(time => (time % ((1 << 30) - 1), time % (1 << 30)))
    == [(0, 12_345)]
}

test "the hits are exactly the beacons that the model hears" (
  beacons: Sketch,
  windows: Sketch,
  extra: Small,
  shares_period: Bool,
) {
  sending = beacons.sending(1 + extra / 3)
  var listening = windows.listening()
  if shares_period { listening.period = listening.period.round_up(sending.period) }
  link = Link.new(sending, listening)
  for offset in 0..link.cycle.offsets {
    var expected = List<Int>()
    for time in 0..link.cycle.repeat {
      if model.is_heard(sending, listening, offset, time) { expected.push(time) }
    }

    expect heard_times(link, offset) == expected
  }
}
