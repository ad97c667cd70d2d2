// Why the folded beacons and windows meet exactly when the real ones do.
part of hits

spec fn is_fold_of_beacon(folded: FoldedBeacon, beacon: Beacon, cycle: Cycle) -> Bool {
  folded.channel == beacon.channel
    and folded.place == beacon.start % cycle.offsets
    and folded.time
      == (beacon.start + (-(beacon.start / cycle.offsets) * cycle.step).floor_mod(cycle.repeat))
        % cycle.repeat
}

spec fn is_opening_of(opening: Opening, window: Window, cycle: Cycle, length: Int) -> Bool {
  (window.start - opening.first) % cycle.offsets == 0
    and opening.end == opening.first + window.length - length + 1
    and opening.delay
      == ((window.start - opening.first) / cycle.offsets * cycle.step).floor_mod(cycle.repeat)
}

spec fn has_opening(
  openings: [Opening],
  window: Window,
  cycle: Cycle,
  length: Int,
  first: Int,
) -> Bool {
  any opening in openings {
    opening.first == first and is_opening_of(opening, window, cycle, length)
  }
}

// Every lap of the window that reaches into 0..2 * offsets is there.
spec fn covers(openings: [Opening], window: Window, cycle: Cycle, length: Int) -> Bool {
  every first in length - window.length..2 * cycle.offsets {
    if length <= window.length and (window.start - first) % cycle.offsets == 0 {
      has_opening(openings, window, cycle, length, first)
    }
  }
}

spec fn is_fold_of(
  openings: [Opening],
  windows: [Window],
  channel: Int,
  cycle: Cycle,
  length: Int,
) -> Bool {
  (every opening in openings {
    any window in windows {
      window.channel == channel and is_opening_of(opening, window, cycle, length)
    }
  })
    and every window in windows {
      if window.channel == channel { covers(openings, window, cycle, length) }
    }
}

// If the pair meets at an offset in from..to, its hit is among these.
spec fn is_listed(
  hits: [Hit],
  beacon: FoldedBeacon,
  opening: Opening,
  repeat: Int,
  from: Int,
  to: Int,
) -> Bool {
  sum = beacon.time + opening.delay
  opening.first >= beacon.place + to or opening.end <= beacon.place + from or any hit in hits {
    hit.first == opening.first - beacon.place
      and hit.end == opening.end - beacon.place
      and hit.time == if sum < repeat { sum } else { sum - repeat }
  }
}

// A delay of some laps leaves the sender where it was, and moves the listener on by those laps.
proof fn delay_moves_listener(cycle: Cycle, p: Int, q: Int, laps: Int) {
  require cycle.joins(p, q)
  claim (laps * cycle.step).floor_mod(cycle.repeat) % p == 0
  claim ((laps * cycle.step).floor_mod(cycle.repeat) - laps * cycle.offsets) % q == 0
}

// At a folded beacon's time, the sender starts that beacon and the listener is at its place.
proof fn beacon_is_folded(folded: FoldedBeacon, beacon: Beacon, cycle: Cycle, p: Int, q: Int) {
  require cycle.joins(p, q), is_fold_of_beacon(folded, beacon, cycle)
  claim (folded.time - beacon.start) % p == 0 and (folded.time - folded.place) % q == 0

  delay_moves_listener(cycle, p, q, -(beacon.start / cycle.offsets))
}

// An opening's delay changes nothing for the sender, and takes the listener to the real window.
proof fn window_is_folded(
  opening: Opening,
  window: Window,
  cycle: Cycle,
  length: Int,
  p: Int,
  q: Int,
) {
  require cycle.joins(p, q), is_opening_of(opening, window, cycle, length)
  claim opening.delay % p == 0 and (opening.first + opening.delay - window.start) % q == 0

  delay_moves_listener(cycle, p, q, (window.start - opening.first) / cycle.offsets)
}

// This is the Chinese remainder theorem's uniqueness.
proof fn common_multiple_repeats(cycle: Cycle, p: Int, q: Int, x: Int) {
  require cycle.joins(p, q), x % p == 0, x % q == 0
  claim x % cycle.repeat == 0
}

proof fn small_multiple(x: Int, m: Int) {
  require m > 0, x % m == 0, -m < x < 2 * m
  claim x == 0 or x == m
}

proof fn meeting_is_real(
  folded: FoldedBeacon,
  beacon: Beacon,
  opening: Opening,
  window: Window,
  cycle: Cycle,
  length: Int,
  p: Int,
  q: Int,
  offset: Int,
  time: Int,
) {
  require cycle.joins(p, q),
    is_fold_of_beacon(folded, beacon, cycle),
    is_opening_of(opening, window, cycle, length)
  require meets(folded, opening, cycle.repeat, offset, time)
  claim rules.starts_at(beacon, p, time) and rules.is_inside(window, q, length, time + offset)

  // The two folds add up, so the beacon is as far into the window as it is into the opening.
  beacon_is_folded(folded, beacon, cycle, p, q)
  window_is_folded(opening, window, cycle, length, p, q)
  prove (time + offset - window.start - (folded.place + offset - opening.first)) % q == 0
}

proof fn meeting_is_found(
  folded: FoldedBeacon,
  beacon: Beacon,
  openings: [Opening],
  window: Window,
  cycle: Cycle,
  length: Int,
  p: Int,
  q: Int,
  offset: Int,
  time: Int,
) {
  require cycle.joins(p, q),
    is_fold_of_beacon(folded, beacon, cycle),
    covers(openings, window, cycle, length)
  require 0 <= offset < cycle.offsets, 0 <= time < cycle.repeat
  require rules.starts_at(beacon, p, time), rules.is_inside(window, q, length, time + offset)
  claim any opening in openings { meets(folded, opening, cycle.repeat, offset, time) }

  into = (time + offset - window.start).floor_mod(q)
  first = folded.place + offset - into
  prove has_opening(openings, window, cycle, length, first)
  prove every opening in openings {
    if opening.first == first and is_opening_of(opening, window, cycle, length) {
      meets(folded, opening, cycle.repeat, offset, time)
    }
  } by {
    common_multiple_repeats(cycle, p, q, folded.time + opening.delay - time)
    small_multiple(folded.time + opening.delay - time, cycle.repeat)
  }
}

proof fn folding_is_exact(
  link: Link,
  sending: Sending,
  listening: Listening,
  offset: Int,
  time: Int,
) {
  require link.cycle.joins(sending.period, listening.period),
    link.beacons.size == sending.beacons.size
  require every i, folded in link.beacons {
    is_fold_of_beacon(folded, sending.beacons[i], link.cycle)
  }

  require every channel, openings in link.by_channel {
    is_fold_of(openings.sorted, listening.windows, channel, link.cycle, sending.length)
  }

  require 0 <= offset < link.cycle.offsets, 0 <= time < link.cycle.repeat
  claim link.hears(offset, time) == rules.is_heard(sending, listening, offset, time)

  cycle = link.cycle
  prove every i, folded in link.beacons {
    every opening in link.by_channel[folded.channel].sorted {
      every window in listening.windows {
        if is_opening_of(opening, window, cycle, sending.length)
            and meets(folded, opening, cycle.repeat, offset, time) {
          rules.starts_at(sending.beacons[i], sending.period, time)
            and rules.is_inside(window, listening.period, sending.length, time + offset)
        }
      }
    }
  } by {
    meeting_is_real(
      folded,
      sending.beacons[i],
      opening,
      window,
      cycle,
      sending.length,
      sending.period,
      listening.period,
      offset,
      time,
    )
  }

  prove every i, beacon in sending.beacons {
    every window in listening.windows {
      if window.channel == beacon.channel
          and rules.starts_at(beacon, sending.period, time)
          and rules.is_inside(window, listening.period, sending.length, time + offset) {
        link.hears(offset, time)
      }
    }
  } by {
    meeting_is_found(
      link.beacons[i],
      beacon,
      link.by_channel[beacon.channel].sorted,
      window,
      cycle,
      sending.length,
      sending.period,
      listening.period,
      offset,
      time,
    )
  }
}
