// Works out, for one sender and one listener, which beacons are heard at which clock offsets.
//
// At offset d, the listener's clock reads t + d when the sender's reads t. Let g be the greatest
// common divisor of their two periods. Adding g to the offset only moves the same meetings to
// another time, so offsets from 0 to g stand for all of them. Each beacon and window are therefore
// folded into that range once. A pair of them then meets over one interval of offsets, at a time
// that's the sum of a part from each.
part proofs/hits

import ./rules
import ./schedule { Beacon, Channel, Length, Listening, Sending, Tick, Window }

// At each offset in first..end, the beacon that starts at `time` on the sender's clock is heard.
pub data Hit { first: Int, end: Int, time: Tick }

pub spec fn Hit.includes(self, offset: Int) -> Bool { @first <= offset < @end }

pub spec fn has_hit(hits: [Hit], offset: Int, time: Int) -> Bool {
  any hit in hits { hit.includes(offset) and hit.time == time }
}

// How two periods line up.
pub data Cycle {
  offsets: Length,  // their greatest common divisor
  repeat: Length,  // their least common multiple, after which every meeting happens again
  step: Tick,  // a whole number of the sender's periods, which is `offsets` into the listener's
}

pub spec fn Cycle.joins(self, sender_period: Int, listener_period: Int) -> Bool {
  sender_period > 0
    and listener_period > 0
    and sender_period % @offsets == 0
    and listener_period % @offsets == 0
    and @repeat == sender_period * (listener_period / @offsets)
    and @repeat % sender_period == 0
    and @repeat % listener_period == 0
    and @step % sender_period == 0
    and (@step - @offsets) % listener_period == 0
}

// The sender starts a beacon at `time`, when at offset 0 the listener is at `place` in its period.
data FoldedBeacon { place: Tick, time: Tick, channel: Channel }

// A beacon is heard `delay` after its folded time, if its place plus the offset is in first..end.
data Opening { first: Int, end: Int, delay: Tick }

// One channel's openings, in order of `first`, and the size of the widest.
data Openings { sorted: List<Opening>, widest: Int }

pub type Link { pub readonly cycle: Cycle, beacons: List<FoldedBeacon>, by_channel: List<Openings> }
  claim every beacon in @beacons {
    beacon.channel < @by_channel.size and beacon.time < @cycle.repeat
  }
  claim every openings in @by_channel { openings.is_searchable(@cycle.repeat) }

spec fn Openings.is_searchable(self, repeat: Int) -> Bool {
  (every j in 0..@sorted.size {
    every i in 0..j { @sorted[i].first <= @sorted[j].first }
  })
    and every opening in @sorted {
      opening.end - opening.first <= @widest and opening.delay < repeat
    }
}

spec fn meets(beacon: FoldedBeacon, opening: Opening, repeat: Int, offset: Int, time: Int) -> Bool {
  sum = beacon.time + opening.delay
  opening.first <= beacon.place + offset < opening.end
    and time == if sum < repeat { sum } else { sum - repeat }
}

// Some folded beacon meets some opening at this offset and time.
pub spec fn Link.hears(self, offset: Int, time: Int) -> Bool {
  any beacon in @beacons {
    any opening in @by_channel[beacon.channel].sorted {
      meets(beacon, opening, @cycle.repeat, offset, time)
    }
  }
}

pub spec fn Link.is_folded_from(self, sending: Sending, listening: Listening) -> Bool {
  @cycle.joins(sending.period, listening.period) and every offset in 0..@cycle.offsets {
    every time in 0..@cycle.repeat {
      @hears(offset, time) == rules.is_heard(sending, listening, offset, time)
    }
  }
}

pub spec fn Link.is_true(self, hit: Hit) -> Bool {
  hit.time < @cycle.repeat and every offset in hit.first..hit.end { @hears(offset, hit.time) }
}

// Returns how many different start ticks put a beacon wholly inside the window.
pub fn room_for(window: Window, beacon_length: Length) -> Int {
  max(window.length - beacon_length + 1, 0)
}

// Uses the extended Euclidean algorithm. The periods' least common multiple has to fit in a Length.
fn Cycle.new(sender_period: Length, listener_period: Length) -> Cycle {
  claim result.joins(sender_period, listener_period)

  var divisor: Int = listener_period, factor = 0, rest: Int = sender_period, rest_factor = 1
  while rest > 0 {
    invariant divisor > 0 and rest >= 0
    invariant (factor * sender_period - divisor) % listener_period == 0
    invariant (rest_factor * sender_period - rest) % listener_period == 0
    invariant every d: Int {
      if d > 0 and divisor % d == 0 and rest % d == 0 {
        sender_period % d == 0 and listener_period % d == 0
      }
    }

    (factor, rest_factor) = (rest_factor, factor - divisor / rest * rest_factor)
    (divisor, rest) = (rest, divisor % rest)
  }

  repeat = sender_period * (listener_period / divisor)
  Cycle { offsets: divisor, repeat, step: (factor * sender_period).floor_mod(repeat) }
}

// Returns a delay that leaves the sender where it was, and moves the listener on by laps * offsets.
fn Cycle.delay(self, laps: Int) -> Tick {
  claim result == (laps * @step).floor_mod(@repeat)

  Int((i128(laps) * @step).floor_mod(@repeat))
}

fn fold_beacon(cycle: Cycle, beacon: Beacon) -> FoldedBeacon {
  claim is_fold_of_beacon(result, beacon, cycle)

  FoldedBeacon {
    place: beacon.start % cycle.offsets,
    time: (beacon.start + cycle.delay(-(beacon.start / cycle.offsets))) % cycle.repeat,
    channel: beacon.channel,
  }
}

// A place plus an offset is less than twice `offsets`, so the openings cover that much.
fn fold_window(cycle: Cycle, window: Window, length: Length) -> List<Opening> {
  claim every opening in result { is_opening_of(opening, window, cycle, length) }
  claim covers(result, window, cycle, length)

  room = room_for(window, length)
  if room == 0 { return [] }
  first_lap = window.start / cycle.offsets - 1
  last_lap = (window.start + room - 1) / cycle.offsets
  openings = List.filled_by(last_lap + 1 - first_lap, i => {
    first = window.start - (first_lap + i) * cycle.offsets
    Opening { first, end: first + room, delay: cycle.delay(first_lap + i) }
  })

  prove every first in 1 - room..2 * cycle.offsets {
    if (window.start - first) % cycle.offsets == 0 {
      has_opening(openings, window, cycle, length, first)
    }
  } by {
    lap = (window.start - first) / cycle.offsets
    prove openings[lap - first_lap].first == first
  }

  openings
}

fn fold_channel(cycle: Cycle, windows: [Window], channel: Channel, length: Length) -> Openings {
  claim result.is_searchable(cycle.repeat)
  claim is_fold_of(result.sorted, windows, channel, cycle, length)

  var sorted = List<Opening>(), widest = 0
  for window in windows {
    invariant every opening in sorted {
      opening.end - opening.first <= widest and opening.delay < cycle.repeat
    }

    if window.channel != channel { continue }
    widest = max(widest, room_for(window, length))
    sorted.append(fold_window(cycle, window, length))
  }

  sorted.sort_by_int(opening => opening.first)
  Openings { sorted, widest }
}

pub fn Link.new(sending: Sending, listening: Listening) -> Link {
  claim result.is_folded_from(sending, listening)

  cycle = Cycle.new(sending.period, listening.period)
  beacons = sending.beacons.map(beacon => fold_beacon(cycle, beacon))
  var channels = 0
  for beacon in beacons { channels = max(channels, Int(beacon.channel) + 1) }
  by_channel = List.filled_by(
    channels,
    channel => fold_channel(cycle, listening.windows, u8(channel), sending.length),
  )
  link = Link { cycle, beacons, by_channel }
  prove every offset in 0..cycle.offsets {
    every time in 0..cycle.repeat {
      link.hears(offset, time) == rules.is_heard(sending, listening, offset, time)
    }
  } by {
    folding_is_exact(link, sending, listening, offset, time)
  }

  link
}

pub fn Link.beacon_count(self) -> Size { @beacons.size }

// Returns roughly how many hits there are over all offsets.
pub fn Link.estimated_hits(self) -> Int {
  @beacons.sum(beacon => @by_channel[beacon.channel].sorted.size) / 2
}

// Returns the hits that include any offset in from..to, in no particular order.
pub fn Link.hits(self, from: Tick, to: Tick) -> List<Hit> {
  require from < to <= @cycle.offsets
  claim every hit in result { @is_true(hit) }
  claim every offset in from..to {
    every time in 0..@cycle.repeat {
      if @hears(offset, time) { has_hit(result, offset, time) }
    }
  }

  var hits = List<Hit>()
  for at, beacon in @beacons {
    openings = @by_channel[beacon.channel]
    low = beacon.place + from
    passed = openings.sorted.partition_point(opening => opening.first <= low - openings.widest)
    for i in passed..openings.sorted.size {
      invariant every hit in hits { @is_true(hit) }
      invariant every done in @beacons[..at] {
        every opening in @by_channel[done.channel].sorted {
          is_listed(hits, done, opening, @cycle.repeat, from, to)
        }
      }

      invariant every done in openings.sorted[..i] {
        is_listed(hits, beacon, done, @cycle.repeat, from, to)
      }

      opening = openings.sorted[i]
      if opening.first >= beacon.place + to { break }
      if opening.end <= low { continue }
      time = beacon.time + opening.delay
      hits.push(Hit {
        first: opening.first - beacon.place,
        end: opening.end - beacon.place,
        time: if time < @cycle.repeat { time } else { time - @cycle.repeat },
      })
    }
  }

  hits
}
