// Why a design's waits never rely on its margin, and which timers the margin covers. None of this
// runs.
//
// A slot is longer than a window's margin and spare tick. So each run of offsets (see slotted.stet)
// has one at which the margin catches nothing. The worst wait covers that offset too, and the
// beacons that are heard there end before the margin throughout the run.
import ../../radio { Margin, Pair }
import ../../rules
import ../../schedule { Listening, Sending, Tick, max_ticks }
import ./slotted { both_are_slotted, has_room_for_run, is_slotted }

// Any wait that the pair always keep to, they keep to without the margin.
pub spec fn is_spare(pair: Pair, margin: Margin) -> Bool {
  opaque
  every wait: Int {
    if rules.always_meet_within(pair, wait) { rules.meet_before_margin(pair, margin, wait) }
  }
}

proof fn heard_throughout_run(
  sending: Sending,
  listening: Listening,
  slot: Int,
  base: Tick,
  margin: Margin,
  run: Int,
  offset: Int,
  time: Int,
) {
  require is_slotted(sending, listening, slot, base, margin)
  require (run - base) % slot == 0, run <= offset.floor_mod(listening.period) < run + slot
  require rules.is_heard(sending, listening, run + margin + 1, time)
  claim rules.is_heard_before_margin(sending, listening, margin, offset, time)

  prove every beacon in sending.beacons {
    every window in listening.windows {
      if window.channel == beacon.channel
          and rules.starts_at(beacon, sending.period, time)
          and rules.is_inside(window, listening.period, sending.length, time + run + margin + 1) {
        rules.is_inside(window, listening.period, sending.length + margin, time + offset)
      }
    }
  } by {
    has_room_for_run(beacon, window, sending, listening.period, slot, base, margin, run, time)
  }
}

proof fn hears_before_margin(
  sending: Sending,
  listening: Listening,
  slot: Int,
  base: Tick,
  margin: Margin,
  wait: Int,
) {
  require is_slotted(sending, listening, slot, base, margin)
  require rules.always_hears_within(sending, listening, wait)
  claim every offset: Int {
    every dropout: Int {
      rules.hears_before_margin(sending, listening, margin, offset, dropout, wait)
    }
  } by {
    in_period = offset.floor_mod(listening.period)
    run = in_period - (in_period - base).floor_mod(slot)
    prove rules.hears_within(sending, listening, run + margin + 1, dropout, wait)
    prove every time in dropout..dropout + wait - sending.length + 1 {
      if rules.is_heard(sending, listening, run + margin + 1, time) {
        rules.is_heard_before_margin(sending, listening, margin, offset, time)
      }
    } by {
      heard_throughout_run(sending, listening, slot, base, margin, run, offset, time)
    }
  }
}

pub proof fn slots_leave_it_spare(pair: Pair, slot: Int, base: Tick, margin: Margin) {
  require both_are_slotted(pair, slot, base, margin)
  claim is_spare(pair, margin)

  prove every wait: Int {
    if rules.always_meet_within(pair, wait) { rules.meet_before_margin(pair, margin, wait) }
  } by {
    hears_before_margin(pair.left.sending, pair.right.listening, slot, base, margin, wait)
    hears_before_margin(pair.right.sending, pair.left.listening, slot, base, margin, wait)
  }
}

// A beacon and a window can move two errors apart in either direction. So take the beacon that's
// heard before the margin at an offset two errors lower, which has that much room on both sides.
proof fn hears_despite_timers(
  sending: Sending,
  listening: Listening,
  margin: Margin,
  error: Int,
  offset: Int,
  dropout: Int,
  wait: Int,
) {
  spec lower = offset - 2 * error

  require 0 <= 4 * error <= margin, rules.windows_are_apart(listening)
  require rules.hears_before_margin(sending, listening, margin, lower, dropout + error, wait)

  claim rules.hears_despite_timers(sending, listening, error, offset, dropout, wait + 2 * error)
}

pub proof fn quarter_covers_timers(pair: Pair, margin: Margin, wait: Int) {
  spec error = margin / 4

  require rules.meet_before_margin(pair, margin, wait)
  require rules.windows_are_apart(pair.left.listening),
    rules.windows_are_apart(pair.right.listening)

  claim rules.meet_despite_timers(pair, error, wait + 2 * error)

  Pair { left, right } = pair
  longer = wait + 2 * error
  prove every offset in -max_ticks..=max_ticks {
    every dropout in 0..=max_ticks {
      rules.hears_despite_timers(left.sending, right.listening, error, offset, dropout, longer)
        and rules.hears_despite_timers(
          right.sending, left.listening, error, offset, dropout, longer,
        )
    }
  } by {
    hears_despite_timers(left.sending, right.listening, margin, error, offset, dropout, wait)
    hears_despite_timers(right.sending, left.listening, margin, error, offset, dropout, wait)
  }
}
