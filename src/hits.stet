// Works out, for one sender and one listener, which beacons are heard at which clock offsets.
//
// At offset d, the listener's clock reads t + d when the sender's reads t. Let g be the greatest
// common divisor of their two periods. Adding g to the offset only moves the same meetings to
// another time, so offsets from 0 to g stand for all of them. Each beacon and window are therefore
// folded into that range once. A pair of them then meets over one interval of offsets, at a time
// that's the sum of a part from each.
import ./schedule { Channel, Length, Listening, Sending, Tick, Window }

// At each offset in first..end, the beacon that starts at `time` on the sender's clock is heard.
pub data Hit { first: Int, end: Int, time: Tick }

// How two periods line up.
pub data Cycle {
  offsets: Length,  // their greatest common divisor
  repeat: Length,  // their least common multiple, after which every meeting happens again
  step: Tick,  // a whole number of the sender's periods, which is `offsets` into the listener's
}

// The sender starts a beacon at `time`, when at offset 0 the listener is at `place` in its period.
data FoldedBeacon { place: Tick, time: Tick, channel: Channel }

// A beacon is heard `delay` after its folded time, if its place plus the offset is in first..end.
data Opening { first: Int, end: Int, delay: Tick }

// One channel's openings, in order of `first`, and the size of the widest.
data Openings { sorted: List<Opening>, widest: Int }

pub type Link { pub readonly cycle: Cycle, beacons: List<FoldedBeacon>, by_channel: List<Openings> }

// Returns how many different start ticks put a beacon wholly inside the window.
pub fn room_for(window: Window, beacon_length: Length) -> Int {
  max(window.length - beacon_length + 1, 0)
}

// Uses the extended Euclidean algorithm. The periods' least common multiple has to fit in a Length.
fn Cycle.new(sender_period: Length, listener_period: Length) -> Cycle {
  var divisor: Int = listener_period, factor = 0, rest: Int = sender_period, rest_factor = 1
  while rest > 0 {
    (factor, rest_factor) = (rest_factor, factor - divisor / rest * rest_factor)
    (divisor, rest) = (rest, divisor % rest)
  }

  repeat = sender_period * (listener_period / divisor)
  Cycle { offsets: divisor, repeat, step: (factor * sender_period).floor_mod(repeat) }
}

// Returns a delay that leaves the sender where it was, and moves the listener on by laps * offsets.
fn Cycle.delay(self, laps: Int) -> Tick { Int((i128(laps) * @step).floor_mod(@repeat)) }

// A place plus an offset is less than twice `offsets`, so the openings cover that much.
fn fold_windows(cycle: Cycle, windows: [Window], channel: Channel, length: Length) -> Openings {
  var sorted = List<Opening>(), widest = 0
  for window in windows {
    room = room_for(window, length)
    if window.channel != channel or room == 0 { continue }
    widest = max(widest, room)
    for laps in window.start / cycle.offsets - 1..=(window.start + room - 1) / cycle.offsets {
      first = window.start - laps * cycle.offsets
      sorted.push(Opening { first, end: first + room, delay: cycle.delay(laps) })
    }
  }

  sorted.sort_by_int(opening => opening.first)
  Openings { sorted, widest }
}

pub fn Link.new(sending: Sending, listening: Listening) -> Link {
  cycle = Cycle.new(sending.period, listening.period)
  beacons = sending.beacons.map(beacon => FoldedBeacon {
    place: beacon.start % cycle.offsets,
    time: (beacon.start + cycle.delay(-(beacon.start / cycle.offsets))) % cycle.repeat,
    channel: beacon.channel,
  })

  var channels = 0
  for beacon in beacons { channels = max(channels, Int(beacon.channel) + 1) }
  by_channel = List.filled_by(
    channels,
    channel => fold_windows(cycle, listening.windows, u8(channel), sending.length),
  )
  Link { cycle, beacons, by_channel }
}

pub fn Link.beacon_count(self) -> Size { @beacons.size }

// Returns roughly how many hits there are over all offsets.
pub fn Link.estimated_hits(self) -> Int {
  @beacons.sum(beacon => @by_channel[beacon.channel].sorted.size) / 2
}

// Returns the hits that include any offset in from..to, in no particular order.
pub fn Link.hits(self, from: Tick, to: Tick) -> List<Hit> {
  require from < to <= @cycle.offsets

  var hits = List<Hit>()
  for beacon in @beacons {
    openings = @by_channel[beacon.channel]
    low = beacon.place + from
    passed = openings.sorted.partition_point(opening => opening.first <= low - openings.widest)
    for opening in openings.sorted[passed..] {
      if opening.first >= beacon.place + to { break }
      if opening.end <= low { continue }
      time = beacon.time + opening.delay
      hits.push(Hit {
        first: opening.first - beacon.place,
        end: opening.end - beacon.place,
        time: if time < @cycle.repeat { time } else { time - @cycle.repeat },
      })
    }
  }

  hits
}
