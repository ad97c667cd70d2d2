// Why drift can't keep a design's aids apart with one channel clear, if its span times its channels
// stands that drift. None of this runs.
//
// Both schedules repeat after a span for each channel, so no channel's meetings are further apart
// than that. Jamming leaves the other beacons in their slots, and so drift.stet applies to them,
// with that repeat in place of the span.
import ../../radio { Drift, Pair, Radio }
import ../../rules
import ../../schedule { Listening, Sending, Tick, max_ticks }
import ../../sweep
import ./drift
import ./slotted { both_are_slotted }

pub spec fn repeats_after(sending: Sending, listening: Listening, ticks: Int) -> Bool {
  ticks % sending.period == 0 and ticks % listening.period == 0
}

pub spec fn both_repeat_after(pair: Pair, ticks: Int) -> Bool {
  repeats_after(pair.left.sending, pair.right.listening, ticks)
    and repeats_after(pair.right.sending, pair.left.listening, ticks)
}

// If true clocks meet within a wait on each channel alone, drifting ones do in three times that.
pub spec fn at_most_triples_one_channel_wait(pair: Pair, channels: Int, span: Int) -> Bool {
  opaque
  every ppm: Drift {
    every wait: Int {
      if rules.stands_drift(span * channels, ppm)
          and wait >= 2
          and every channel in 0..channels { rules.meet_on_one_channel(pair, channel, wait) } {
        rules.meet_despite_jamming(pair, channels, ppm, 3 * wait)
      }
    }
  }
}

// A beacon that's heard at all is heard in every repeat.
proof fn hears_within_repeat(sending: Sending, listening: Listening, repeat: Int, wait: Int) {
  require 0 < repeat <= max_ticks, repeats_after(sending, listening, repeat)
  require rules.always_hears_within(sending, listening, wait)
  claim every offset: Int {
    every dropout: Int {
      rules.hears_within(sending, listening, offset, dropout, repeat + sending.length - 1)
    }
  } by {
    prove every time in dropout..dropout + wait - sending.length + 1 {
      if rules.is_heard(sending, listening, offset, time) {
        rules.hears_within(sending, listening, offset, dropout, repeat + sending.length - 1)
      }
    } by {
      first = dropout + (time - dropout) % repeat
      sweep.same_places_hear_alike(sending, listening, offset, time, offset, first)
    }
  }
}

// The pair keep to their slots and repeat after `slots` of them, which is far longer than a beacon.
pub spec fn repeats_in_slots(pair: Pair, radio: Radio, slots: Int, slot: Int, base: Tick) -> Bool {
  both_are_slotted(pair, slot, base, radio.margin)
    and both_repeat_after(pair, slots * slot)
    and pair.left.sending.length == radio.beacon_length == pair.right.sending.length
    and 4 * radio.beacon_length <= (slots - 2) * slot
    and slots * slot + radio.beacon_length <= max_ticks
}

proof fn repeating_pair_stands_drift(
  pair: Pair,
  radio: Radio,
  slots: Int,
  slot: Int,
  base: Tick,
  ppm: Drift,
  wait: Int,
) {
  require repeats_in_slots(pair, radio, slots, slot, base), rules.stands_drift(slots, ppm)
  require wait >= 2, rules.always_meet_within(pair, wait)
  claim rules.meet_despite_drift(pair, ppm, 3 * wait)

  hears_within_repeat(pair.left.sending, pair.right.listening, slots * slot, wait)
  hears_within_repeat(pair.right.sending, pair.left.listening, slots * slot, wait)
  enough = min(wait, slots * slot + radio.beacon_length - 1)
  drift.span_slides_within_slot(slots, slot, ppm, enough + 1)
  drift.meets_within_three_waits(pair, slot, base, radio.margin, ppm, enough)
}

pub proof fn short_repeat_stands_drift(pair: Pair, radio: Radio, span: Int, slot: Int, base: Tick) {
  spec slots = span * radio.channels

  require repeats_in_slots(pair, radio, slots, slot, base)

  claim at_most_triples_one_channel_wait(pair, radio.channels, span)

  prove every ppm: Drift {
    every wait: Int {
      every channel in 0..radio.channels {
        if rules.stands_drift(slots, ppm)
            and wait >= 2
            and rules.meet_on_one_channel(pair, channel, wait) {
          rules.meet_despite_drift(rules.with_only(pair, channel), ppm, 3 * wait)
        }
      }
    }
  } by {
    repeating_pair_stands_drift(rules.with_only(pair, channel), radio, slots, slot, base, ppm, wait)
  }
}
