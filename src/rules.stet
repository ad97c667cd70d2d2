// The spec's rules, in the terms that the claims use. None of this runs, and it calls none of the
// code that it judges.
import ./radio { Pair, Radio }
import ./schedule { Beacon, Budget, Length, Listening, Schedule, Sending, Window, max_ticks }

pub spec fn starts_at(beacon: Beacon, period: Int, clock: Int) -> Bool {
  (clock - beacon.start) % period == 0
}

// A beacon of this length that starts at `clock` falls wholly inside the window.
pub spec fn is_inside(window: Window, period: Int, length: Int, clock: Int) -> Bool {
  (clock - window.start).floor_mod(period) + length <= window.length
}

// A beacon starts when the sender's clock reads `time` and the listener's reads `offset` more, and
// it falls wholly inside a window on its channel.
pub spec fn is_heard(sending: Sending, listening: Listening, offset: Int, time: Int) -> Bool {
  any beacon in sending.beacons {
    starts_at(beacon, sending.period, time) and any window in listening.windows {
      window.channel == beacon.channel
        and is_inside(window, listening.period, sending.length, time + offset)
    }
  }
}

// A beacon that starts no earlier than the dropout is heard, and ends within `wait` ticks of it.
pub spec fn hears_within(
  sending: Sending,
  listening: Listening,
  offset: Int,
  dropout: Int,
  wait: Int,
) -> Bool {
  any time in dropout..dropout + wait - sending.length + 1 {
    is_heard(sending, listening, offset, time)
  }
}

pub spec fn always_hears_within(sending: Sending, listening: Listening, wait: Int) -> Bool {
  every offset: Int {
    every dropout: Int { hears_within(sending, listening, offset, dropout, wait) }
  }
}

// If the link drops when the two clocks read `left` and `right`, each aid hears the other in time.
pub spec fn meet_within(pair: Pair, left: Int, right: Int, wait: Int) -> Bool {
  hears_within(pair.left.sending, pair.right.listening, right - left, left, wait)
    and hears_within(pair.right.sending, pair.left.listening, left - right, right, wait)
}

pub spec fn always_meet_within(pair: Pair, wait: Int) -> Bool {
  always_hears_within(pair.left.sending, pair.right.listening, wait)
    and always_hears_within(pair.right.sending, pair.left.listening, wait)
}

// A beacon is heard, and its window stays open for at least `margin` ticks after it ends.
pub spec fn is_heard_before_margin(
  sending: Sending,
  listening: Listening,
  margin: Int,
  offset: Int,
  time: Int,
) -> Bool {
  any beacon in sending.beacons {
    starts_at(beacon, sending.period, time) and any window in listening.windows {
      window.channel == beacon.channel
        and is_inside(window, listening.period, sending.length + margin, time + offset)
    }
  }
}

pub spec fn hears_before_margin(
  sending: Sending,
  listening: Listening,
  margin: Int,
  offset: Int,
  dropout: Int,
  wait: Int,
) -> Bool {
  any time in dropout..dropout + wait - sending.length + 1 {
    is_heard_before_margin(sending, listening, margin, offset, time)
  }
}

// Each aid would hear the other in time even if every window closed `margin` ticks early.
pub spec fn meet_before_margin(pair: Pair, margin: Int, wait: Int) -> Bool {
  opaque
  Pair { left, right } = pair
  every offset: Int {
    every dropout: Int {
      hears_before_margin(left.sending, right.listening, margin, offset, dropout, wait)
        and hears_before_margin(right.sending, left.listening, margin, offset, dropout, wait)
    }
  }
}

// A beacon is heard even if it and its window each come up to `error` ticks early or late.
pub spec fn is_heard_despite_timers(
  sending: Sending,
  listening: Listening,
  error: Int,
  offset: Int,
  time: Int,
) -> Bool {
  any beacon in sending.beacons {
    starts_at(beacon, sending.period, time) and any window in listening.windows {
      window.channel == beacon.channel
        and stays_inside(window, listening.period, sending.length, error, time + offset)
    }
  }
}

pub spec fn stays_inside(window: Window, period: Int, length: Int, error: Int, clock: Int) -> Bool {
  place = (clock - window.start).floor_mod(period)
  every beacon_late in -error..=error {
    every window_late in -error..=error {
      window_late <= place + beacon_late <= window_late + window.length - length
    }
  }
}

// Such a beacon starts no earlier than the dropout and ends in time, however early or late it is.
pub spec fn hears_despite_timers(
  sending: Sending,
  listening: Listening,
  error: Int,
  offset: Int,
  dropout: Int,
  wait: Int,
) -> Bool {
  any time in dropout + error..dropout + wait - error - sending.length + 1 {
    is_heard_despite_timers(sending, listening, error, offset, time)
  }
}

pub spec fn meet_despite_timers(pair: Pair, error: Int, wait: Int) -> Bool {
  opaque
  Pair { left, right } = pair
  every offset in -max_ticks..=max_ticks {
    every dropout in 0..=max_ticks {
      hears_despite_timers(left.sending, right.listening, error, offset, dropout, wait)
        and hears_despite_timers(right.sending, left.listening, error, offset, dropout, wait)
    }
  }
}

// Each window lasts for its slot, or a double window's two, and then a beacon and one whole margin.
pub spec fn has_margins(pair: Pair, radio: Radio, slot: Int) -> Bool {
  opaque
  every window in pair.left.listening.windows + pair.right.listening.windows {
    rest = window.length - radio.beacon_length - radio.margin
    rest == slot or rest == 2 * slot
  }
}

// A clock that keeps a steady rate. Each of its ticks lasts `tick` instants, and it has run for
// `elapsed` instants at the dropout. An instant can be as short as you like, so this covers any
// fraction of a ppm in its rate, and of a tick in its reading.
pub spec data SteadyClock { tick: Int, elapsed: Int }

// The instants from the dropout until the clock has this reading.
pub spec fn SteadyClock.at(self, reading: Int) -> Int { reading * @tick - @elapsed }

// It's fast or slow by at most `ppm`, and has any reading up to the longest that a cycle can be.
pub spec fn SteadyClock.is_within(self, ppm: Int, true_tick: Int) -> Bool {
  @tick > 0
    and 1_000_000 * (true_tick - @tick).abs() <= ppm * @tick
    and 0 <= @elapsed <= max_ticks * @tick
}

// A beacon starts when the sender's clock reads `time`, and it falls wholly inside a window on its
// channel that opens when the listener's reads `opens`.
pub spec fn is_caught(
  sending: Sending,
  sender: SteadyClock,
  listening: Listening,
  listener: SteadyClock,
  time: Int,
  opens: Int,
) -> Bool {
  any beacon in sending.beacons {
    starts_at(beacon, sending.period, time) and any window in listening.windows {
      window.channel == beacon.channel
        and (opens - window.start) % listening.period == 0
        and listener.at(opens) <= sender.at(time)
        and sender.at(time + sending.length) <= listener.at(opens + window.length)
    }
  }
}

// A beacon that starts no earlier than the dropout is caught, and ends within `instants` of it.
pub spec fn catches_within(
  sending: Sending,
  sender: SteadyClock,
  listening: Listening,
  listener: SteadyClock,
  instants: Int,
) -> Bool {
  any time: Int {
    sender.at(time) >= 0
      and sender.at(time + sending.length) <= instants
      and any opens: Int { is_caught(sending, sender, listening, listener, time, opens) }
  }
}

// Both aids' clocks, and the instants in a tick of a true one.
pub spec data Clocks { left: SteadyClock, right: SteadyClock, true_tick: Int }

pub spec fn Clocks.are_within(self, ppm: Int) -> Bool {
  @left.is_within(ppm, @true_tick) and @right.is_within(ppm, @true_tick)
}

// Each aid hears the other within `wait` true ticks.
pub spec fn meet_with_clocks(pair: Pair, clocks: Clocks, wait: Int) -> Bool {
  Clocks { left, right, true_tick } = clocks
  catches_within(pair.left.sending, left, pair.right.listening, right, wait * true_tick)
    and catches_within(pair.right.sending, right, pair.left.listening, left, wait * true_tick)
}

// They do so with each clock steadily off by up to `ppm`, whatever the two read at the dropout.
pub spec fn meet_despite_drift(pair: Pair, ppm: Int, wait: Int) -> Bool {
  opaque
  every clocks: Clocks {
    if clocks.are_within(ppm) { meet_with_clocks(pair, clocks, wait) }
  }
}

// A design's span is its number of slots between meetings.
pub spec fn stands_drift(span: Int, ppm: Int) -> Bool { span * ppm <= 400_000 }

pub spec fn is_allowed_span(span: Int, slot: Int, ppm: Int) -> Bool {
  stands_drift(span, ppm) and span * slot <= 10_000_000_000_000_000
}

// The beacons that get through if every other channel is jammed.
pub spec fn on_channel(sending: Sending, channel: Int) -> Sending {
  Sending { ..sending, beacons: sending.beacons.filter(beacon => beacon.channel == channel) }
}

// Whatever the two clocks read, each aid hears the other in time with just this channel clear.
pub spec fn meet_on_one_channel(pair: Pair, channel: Int, wait: Int) -> Bool {
  always_hears_within(on_channel(pair.left.sending, channel), pair.right.listening, wait)
    and always_hears_within(on_channel(pair.right.sending, channel), pair.left.listening, wait)
}

// What's left of both schedules if every other channel is jammed.
pub spec fn with_only(pair: Pair, channel: Int) -> Pair {
  Pair {
    left: Schedule { ..pair.left, sending: on_channel(pair.left.sending, channel) },
    right: Schedule { ..pair.right, sending: on_channel(pair.right.sending, channel) },
  }
}

// Each aid hears the other in time whichever one channel is clear, even if the clocks drift too.
pub spec fn meet_despite_jamming(pair: Pair, channels: Int, ppm: Int, wait: Int) -> Bool {
  opaque
  every channel in 0..channels { meet_despite_drift(with_only(pair, channel), ppm, wait) }
}

pub spec fn keeps_to_channels(schedule: Schedule, channels: Int) -> Bool {
  (every beacon in schedule.sending.beacons { beacon.channel < channels })
    and every window in schedule.listening.windows { window.channel < channels }
}

// A beacon on each channel, and a hop between each and the next.
pub spec fn burst_length(radio: Radio) -> Int {
  radio.channels * (radio.beacon_length + radio.hop) - radio.hop
}

// A burst starts on channel 0, after a wake. Each of its other beacons comes after a hop.
pub spec fn lead_in(sending: Sending, beacon: Beacon) -> Int {
  if beacon.channel == 0 { sending.wake } else { sending.hop }
}

// The schedule's wakes and hops are as long as the radio's. A hop begins as the beacon before it
// ends, so it never stands in for a wake.
pub spec fn has_wakes_and_hops(schedule: Schedule, radio: Radio) -> Bool {
  Schedule { sending, listening } = schedule
  sending.wake == radio.wake == listening.wake
    and sending.hop == radio.hop
    and hops_follow_beacons(sending)
}

pub spec fn hops_follow_beacons(sending: Sending) -> Bool {
  every i, beacon in sending.beacons {
    beacon.channel == 0
      or (i > 0 and sending.beacons[i - 1].start + sending.length == beacon.start - sending.hop)
  }
}

pub spec fn beacon_ticks(sending: Sending) -> Int {
  sending.beacons.sum(beacon => lead_in(sending, beacon) + sending.length)
}

pub spec fn window_ticks(listening: Listening) -> Int {
  listening.windows.sum(window => listening.wake + window.length)
}

// The share of the time that's spent on beacons, plus the share that's spent on windows, each with
// its wake or hop, is at most the budget, which is in hundredths of a percent. Both sides are
// multiplied by the two periods.
pub spec fn is_within_budget(schedule: Schedule, budget: Budget) -> Bool {
  Schedule { sending, listening } = schedule
  10_000 * (beacon_ticks(sending) * listening.period + window_ticks(listening) * sending.period)
    <= budget.units * sending.period * listening.period
}

pub spec fn beacons_are_apart(sending: Sending) -> Bool {
  every i, beacon in sending.beacons {
    on_from = beacon.start - lead_in(sending, beacon)
    on_from >= 0
      and beacon.start + sending.length <= sending.period
      and every earlier in sending.beacons[..i] { earlier.start + sending.length <= on_from }
  }
}

pub spec fn windows_are_apart(listening: Listening) -> Bool {
  every i, window in listening.windows {
    on_from = window.start - listening.wake
    on_from >= 0
      and window.start + window.length <= listening.period
      and every earlier in listening.windows[..i] { earlier.start + earlier.length <= on_from }
  }
}

// The radio is sending a beacon, or waking or hopping for one.
pub spec fn is_busy(sending: Sending, tick: Int) -> Bool {
  any beacon in sending.beacons {
    beacon.start - lead_in(sending, beacon) <= tick % sending.period < beacon.start + sending.length
  }
}

pub spec fn is_idle_during(sending: Sending, from: Int, to: Int) -> Bool {
  every tick in from..to { not is_busy(sending, tick) }
}

// No beacon, window, wake or hop overlaps another. None crosses either end of its period, and the
// beacons fall in the same places in each of the windows' periods, so it's enough to look at the
// first.
pub spec fn does_one_thing_at_a_time(schedule: Schedule) -> Bool {
  Schedule { sending, listening } = schedule
  listening.period % sending.period == 0
    and beacons_are_apart(sending)
    and windows_are_apart(listening)
    and every window in listening.windows {
      is_idle_during(sending, window.start - listening.wake, window.start + window.length)
    }
}

// The tick is in from..to, or a whole number of periods from one that is.
pub spec fn is_during(tick: Int, from: Int, to: Int, period: Length) -> Bool {
  opaque
  (tick - from).floor_mod(period) < to - from
}

pub spec fn is_on_for_beacon(sending: Sending, beacon: Beacon, tick: Int) -> Bool {
  from = beacon.start - lead_in(sending, beacon)
  is_during(tick, from, beacon.start + sending.length, sending.period)
}

pub spec fn is_on_for_window(listening: Listening, window: Window, tick: Int) -> Bool {
  is_during(tick, window.start - listening.wake, window.start + window.length, listening.period)
}

// Two of the beacons and windows need this tick, for themselves or for their wakes or hops.
pub spec fn has_two_jobs(schedule: Schedule, tick: Int) -> Bool {
  Schedule { sending, listening } = schedule
  (any i, beacon in sending.beacons {
    is_on_for_beacon(sending, beacon, tick)
      and ((any other in sending.beacons[..i] { is_on_for_beacon(sending, other, tick) })
        or any window in listening.windows { is_on_for_window(listening, window, tick) })
  })
    or any i, window in listening.windows {
      is_on_for_window(listening, window, tick)
        and any other in listening.windows[..i] { is_on_for_window(listening, other, tick) }
    }
}

// This is the harm that `does_one_thing_at_a_time` is there to prevent, in any cycle and from each
// to the next.
pub spec fn never_has_two_jobs(schedule: Schedule) -> Bool {
  opaque
  every tick: Int { not has_two_jobs(schedule, tick) }
}
