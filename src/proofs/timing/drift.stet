// Why drift can't keep a design's aids apart. None of this runs.
//
// Drift slides the offset between two clocks through its runs (see slotted.stet). If it slides by
// less than a slot in one worst wait, then either it stays in its first run for that long, or it
// moves to the next run and stays there for that long. So a beacon is heard within about two worst
// waits.
import ../../radio { Margin, Pair, Radio }
import ../../rules { Clocks, SteadyClock }
import ../../schedule { Listening, Sending, Tick, max_ticks }
import ./slotted { both_are_slotted, has_room_for_run, is_slotted }

// If true clocks always meet within a wait that's below `too_slow`, then clocks that are off by
// `ppm` do in three times that.
pub spec fn at_most_triples_worst_wait(pair: Pair, ppm: Int, too_slow: Int) -> Bool {
  opaque
  every wait in 2..too_slow {
    if rules.always_meet_within(pair, wait) { rules.meet_despite_drift(pair, ppm, 3 * wait) }
  }
}

// Two clocks that are off by `ppm` in opposite ways slide by a slot at most in this many ticks.
spec fn slides_within_slot(ticks: Int, slot: Int, ppm: Int) -> Bool {
  2 * ppm * ticks <= (1_000_000 - ppm) * slot
}

// When the sender's clock reads `time`, the listener's is ahead by `run` to `run + slot` ticks.
spec fn is_in_run(
  sender: SteadyClock,
  listener: SteadyClock,
  time: Int,
  run: Int,
  slot: Int,
) -> Bool {
  listener.at(time + run) <= sender.at(time) <= listener.at(time + run + slot)
}

proof fn caught_throughout_run(
  sending: Sending,
  sender: SteadyClock,
  listening: Listening,
  listener: SteadyClock,
  slot: Int,
  base: Tick,
  margin: Margin,
  run: Int,
  time: Int,
) {
  require is_slotted(sending, listening, slot, base, margin), (run - base) % slot == 0
  require listener.tick > 0, -max_ticks <= time + run <= 6 * max_ticks
  require rules.is_heard(sending, listening, run + margin + 1, time)
  require is_in_run(sender, listener, time, run, slot)
  require is_in_run(sender, listener, time + sending.length, run, slot)
  claim any opens: Int {
    rules.is_caught(sending, sender, listening, listener, time, opens)
  }

  prove every beacon in sending.beacons {
    every window in listening.windows {
      if window.channel == beacon.channel
          and rules.starts_at(beacon, sending.period, time)
          and rules.is_inside(window, listening.period, sending.length, time + run + margin + 1) {
        any opens: Int {
          rules.is_caught(sending, sender, listening, listener, time, opens)
        }
      }
    }
  } by {
    has_room_for_run(beacon, window, sending, listening.period, slot, base, margin, run, time)
    opened =
      time + run + margin + 1 - (time + run + margin + 1 - window.start).floor_mod(listening.period)
    prove (opened - window.start) % listening.period == 0
    prove rules.is_caught(sending, sender, listening, listener, time, opened)
  }
}

// While the offset stays in one run, drifting clocks hear all that true ones would.
proof fn caught_while_in_run(
  sending: Sending,
  sender: SteadyClock,
  listening: Listening,
  listener: SteadyClock,
  slot: Int,
  base: Tick,
  margin: Margin,
  run: Int,
  from: Int,
  wait: Int,
) {
  require is_slotted(sending, listening, slot, base, margin), (run - base) % slot == 0
  require sender.tick > 0, listener.tick > 0
  require 0 <= wait <= max_ticks,
    0 <= from <= 3 * max_ticks,
    -max_ticks <= from + run <= 5 * max_ticks
  require rules.always_hears_within(sending, listening, wait)
  require is_in_run(sender, listener, from, run, slot),
    is_in_run(sender, listener, from + wait, run, slot)
  require sender.at(from) >= 0
  claim rules.catches_within(sending, sender, listening, listener, sender.at(from + wait))

  prove rules.hears_within(sending, listening, run + margin + 1, from, wait)
  prove every time in from..from + wait - sending.length + 1 {
    if rules.is_heard(sending, listening, run + margin + 1, time) {
      rules.catches_within(sending, sender, listening, listener, sender.at(from + wait))
    }
  } by {
    stays_between(sender, listener, from, time, from + wait, run, slot)
    caught_throughout_run(sending, sender, listening, listener, slot, base, margin, run, time)
  }
}

proof fn stays_between(
  sender: SteadyClock,
  listener: SteadyClock,
  from: Int,
  time: Int,
  to: Int,
  run: Int,
  slot: Int,
) {
  require sender.tick > 0, from <= time <= to
  require is_in_run(sender, listener, from, run, slot), is_in_run(sender, listener, to, run, slot)
  claim is_in_run(sender, listener, time, run, slot)
  claim sender.at(from) <= sender.at(time) <= sender.at(to)
}

// After `delay` ticks, the offset is `runs` on from the run that it started in.
spec data Stay { delay: Int, runs: Int }

// Finds where the offset stays in one run for `wait` ticks, if it starts `place` into a run of this
// width and moves by `slide` with each tick.
spec fn first_stay(place: Int, width: Int, slide: Int, wait: Int) -> Stay {
  opaque

  claim if 0 <= place < width and wait >= 0 and -width <= (wait + 1) * slide <= width {
    0 <= result.delay <= wait
      and -1 <= result.runs <= 1
      and 0 <= place + result.delay * slide - result.runs * width <= width
      and 0 <= place + (result.delay + wait) * slide - result.runs * width <= width
  }

  if slide > 0 and place + wait * slide > width {
    Stay { delay: (width - place) / slide + 1, runs: 1 }
  } else if slide < 0 and place + wait * slide < 0 {
    Stay { delay: place / -slide + 1, runs: -1 }
  } else {
    Stay { delay: 0, runs: 0 }
  }
}

proof fn caught_within_two_waits(
  sending: Sending,
  sender: SteadyClock,
  listening: Listening,
  listener: SteadyClock,
  slot: Int,
  base: Tick,
  margin: Margin,
  wait: Int,
) {
  spec slide = sender.tick - listener.tick
  spec width = slot * listener.tick

  require is_slotted(sending, listening, slot, base, margin),
    rules.always_hears_within(sending, listening, wait)
  require 0 <= wait <= max_ticks, 2 * slot <= max_ticks, 0 < sender.tick <= 2 * listener.tick
  require 0 <= sender.elapsed <= max_ticks * sender.tick,
    0 <= listener.elapsed <= max_ticks * listener.tick
  require -width <= (wait + 1) * slide <= width

  claim rules.catches_within(sending, sender, listening, listener, (2 * wait + 1) * sender.tick)

  // The sender's first whole tick after the dropout, and what the listener's clock reads then.
  first = sender.elapsed / sender.tick + 1
  prove 0 < sender.at(first) <= sender.tick and 0 < first <= max_ticks + 1
  reading = (sender.at(first) + listener.elapsed) / listener.tick

  // The run that the offset is in then, and how many instants into it.
  into_run = (reading - first - base).floor_mod(slot)
  first_run = reading - first - into_run
  place = sender.at(first) - listener.at(first + first_run)
  prove 0 <= place < width

  stay = first_stay(place, width, slide, wait)
  from = first + stay.delay
  run = first_run + stay.runs * slot
  caught_while_in_run(sending, sender, listening, listener, slot, base, margin, run, from, wait)
}

proof fn rates_are_close(
  sender: SteadyClock,
  listener: SteadyClock,
  true_tick: Int,
  slot: Int,
  ppm: Int,
  wait: Int,
) {
  require 0 <= ppm <= 100_000, wait >= 2, slot >= 0, slides_within_slot(wait + 1, slot, ppm)
  require sender.is_within(ppm, true_tick), listener.is_within(ppm, true_tick)
  claim sender.tick <= 2 * listener.tick
  claim -(slot * listener.tick)
    <= (wait + 1) * (sender.tick - listener.tick)
    <= slot * listener.tick
  claim (2 * wait + 1) * sender.tick <= 3 * wait * true_tick

  slide = (sender.tick - listener.tick).abs()
  prove 9 * sender.tick <= 10 * true_tick <= 11 * listener.tick
  prove (1_000_000 - ppm) * slide <= 2 * ppm * listener.tick
  mul_monotonic(2 * ppm * (wait + 1), (1_000_000 - ppm) * slot, listener.tick)
}

proof fn caught_within_three_waits(
  sending: Sending,
  sender: SteadyClock,
  listening: Listening,
  listener: SteadyClock,
  true_tick: Int,
  slot: Int,
  base: Tick,
  margin: Margin,
  ppm: Int,
  wait: Int,
) {
  require is_slotted(sending, listening, slot, base, margin)
  require rules.always_hears_within(sending, listening, wait)
  require 0 <= ppm <= 100_000, 2 <= wait <= max_ticks, 2 * slot <= max_ticks
  require slides_within_slot(wait + 1, slot, ppm)
  require sender.is_within(ppm, true_tick), listener.is_within(ppm, true_tick)
  claim rules.catches_within(sending, sender, listening, listener, 3 * wait * true_tick)

  rates_are_close(sender, listener, true_tick, slot, ppm, wait)
  caught_within_two_waits(sending, sender, listening, listener, slot, base, margin, wait)
}

pub proof fn meets_within_three_waits(
  pair: Pair,
  slot: Int,
  base: Tick,
  margin: Margin,
  ppm: Int,
  wait: Int,
) {
  require both_are_slotted(pair, slot, base, margin), rules.always_meet_within(pair, wait)
  require 0 <= ppm <= 100_000, 2 <= wait <= max_ticks, 2 * slot <= max_ticks
  require slides_within_slot(wait + 1, slot, ppm)
  claim rules.meet_despite_drift(pair, ppm, 3 * wait)

  prove every clocks: Clocks {
    if clocks.are_within(ppm) { rules.meet_with_clocks(pair, clocks, 3 * wait) }
  } by {
    Clocks { left, right, true_tick } = clocks
    caught_within_three_waits(
      pair.left.sending, left, pair.right.listening, right, true_tick, slot, base, margin, ppm,
      wait,
    )
    caught_within_three_waits(
      pair.right.sending, right, pair.left.listening, left, true_tick, slot, base, margin, ppm,
      wait,
    )
  }
}

// The ticks that a wait has beyond its span have to fit in the fifth of a slot that's left over.
pub proof fn span_slides_within_slot(span: Int, slot: Int, ppm: Int, ticks: Int) {
  require span >= 2, slot >= 0, ppm >= 0, rules.stands_drift(span, ppm)
  require 4 * (ticks - span * slot) <= (span - 2) * slot
  claim slides_within_slot(ticks, slot, ppm)
}

pub proof fn short_span_stands_drift(
  pair: Pair,
  radio: Radio,
  span: Int,
  slot: Int,
  base: Tick,
  too_slow: Int,
) {
  require both_are_slotted(pair, slot, base, radio.margin),
    rules.is_allowed_span(span, slot, radio.drift)
  require span >= 2, 4 * (too_slow - span * slot) <= (span - 2) * slot

  claim at_most_triples_worst_wait(pair, radio.drift, too_slow)

  prove every wait in 2..too_slow {
    if rules.always_meet_within(pair, wait) {
      rules.meet_despite_drift(pair, radio.drift, 3 * wait)
    }
  } by {
    span_slides_within_slot(span, slot, radio.drift, wait + 1)
    meets_within_three_waits(pair, slot, base, radio.margin, radio.drift, wait)
  }
}
