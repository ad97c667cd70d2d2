// Why a recipe's worst wait is never below its `least_wait`. If the listener's set is one slot
// ahead of the sender's, only one burst in each frame lands in a window.
//
// After that comes why it stands bad timing, and why the search leaves out no recipe that could
// win.
part of difference

spec fn is_in_burst(beacon: Beacon, radio: Radio, start: Int) -> Bool {
  beacon.channel < radio.channels
    and beacon.start == start + radio.wake + radio.place_in_burst(beacon.channel)
}

spec fn are_shifted_bursts(
  beacons: [Beacon],
  radio: Radio,
  set: [Int],
  shift: Int,
  span: Int,
  slot: Int,
) -> Bool {
  span > 0 and every beacon in beacons {
    any place in set { is_in_burst(beacon, radio, (place + shift) % span * slot) }
  }
}

spec fn sends_in(sending: Sending, radio: Radio, set: [Int], span: Int, slot: Int) -> Bool {
  sending.period == span * slot and sending.length == radio.beacon_length and any shift in 0..span {
    are_shifted_bursts(sending.beacons, radio, set, shift, span, slot)
  }
}

// The window is open for `open_slots` slots from `place`, in its own channel's frame.
spec fn opens_at(
  window: Window,
  radio: Radio,
  place: Int,
  open_slots: Int,
  span: Int,
  slot: Int,
) -> Bool {
  window.start
      == (window.channel * span + place) * slot + radio.wake + radio.place_in_burst(window.channel)
    and window.length == open_slots * slot + radio.beacon_length + radio.margin
}

spec fn is_in_set(window: Window, radio: Radio, set: [Int], span: Int, slot: Int) -> Bool {
  opens_at(window, radio, 0, 2, span, slot)
    or any place in set { opens_at(window, radio, place, 1, span, slot) }
}

spec fn listens_in(listening: Listening, radio: Radio, set: [Int], span: Int, slot: Int) -> Bool {
  listening.period == radio.channels * span * slot
    and every window in listening.windows { is_in_set(window, radio, set, span, slot) }
}

// At this offset, the burst from each place of the set starts a margin and a tick into the next
// place.
spec fn offset_for(radio: Radio, shift: Int, slot: Int) -> Int {
  (1 - shift) * slot + radio.margin + 1
}

spec fn is_meeting(
  beacon: Beacon,
  window: Window,
  radio: Radio,
  shift: Int,
  span: Int,
  slot: Int,
  time: Int,
) -> Bool {
  span > 0
    and slot > 0
    and window.channel == beacon.channel
    and rules.starts_at(beacon, span * slot, time)
    and rules.is_inside(
      window,
      radio.channels * span * slot,
      radio.beacon_length,
      time + offset_for(radio, shift, slot),
    )
}

// A burst only lands in a window for the next place, and place 0's do that a frame apart.
proof fn meets_next_place(
  beacon: Beacon,
  window: Window,
  radio: Radio,
  shift: Int,
  span: Int,
  slot: Int,
  time: Int,
  sent: Int,
  opened: Int,
  open_slots: Int,
) {
  require slot >= radio.min_slot(), slot >= radio.burst_length(), 0 <= shift < span
  require 0 <= sent < span - 1, 0 <= opened < span - 1, 1 <= open_slots <= 2
  require is_in_burst(beacon, radio, (sent + shift) % span * slot)
  require opens_at(window, radio, opened, open_slots, span, slot)
  require is_meeting(beacon, window, radio, shift, span, slot, time)
  claim opened <= sent + 1 < opened + open_slots
  claim if sent == 0 { not 0 < time - radio.wake - shift * slot < span * slot }

  frames = (time - beacon.start) / (span * slot) - (sent + shift) / span
  prove time
    == (frames * span + sent + shift) * slot + radio.wake + radio.place_in_burst(beacon.channel)
  at = (frames - beacon.channel) * span + sent + 1 - opened
  lands_in_slot(at, slot, radio.channels * span, open_slots, radio.margin)
  prove if frames == 0 { beacon.channel == 0 }
}

proof fn meeting_is_late(
  beacon: Beacon,
  window: Window,
  radio: Radio,
  shift: Int,
  span: Int,
  slot: Int,
  time: Int,
  set: [Int],
) {
  require slot >= radio.min_slot(), slot >= radio.burst_length(), 0 <= shift < span
  require singer.has_one_pair_of_neighbors(set, span)
  require any place in set { is_in_burst(beacon, radio, (place + shift) % span * slot) }

  require is_in_set(window, radio, set, span, slot)
  require is_meeting(beacon, window, radio, shift, span, slot, time)
  claim not 0 < time - radio.wake - shift * slot < span * slot

  if set.first_where(place => is_in_burst(beacon, radio, (place + shift) % span * slot))
      is some(sent) {
    if set.first_where(place => opens_at(window, radio, place, 1, span, slot)) is some(opened) {
      meets_next_place(beacon, window, radio, shift, span, slot, time, sent, opened, 1)
    } else {
      meets_next_place(beacon, window, radio, shift, span, slot, time, sent, 0, 2)
    }
  }
}

proof fn one_wait_is_long(
  recipe: Recipe,
  radio: Radio,
  set: [Int],
  sending: Sending,
  listening: Listening,
) {
  spec span = recipe.span()
  spec slot = recipe.slot
  spec too_short = span * slot + radio.beacon_length - 2

  require singer.has_one_pair_of_neighbors(set, span)
  require sends_in(sending, radio, set, span, slot), listens_in(listening, radio, set, span, slot)

  claim if recipe.least_wait_applies(radio) {
    not rules.always_hears_within(sending, listening, too_short)
  }

  prove every shift in 0..span {
    if recipe.least_wait_applies(radio)
        and are_shifted_bursts(sending.beacons, radio, set, shift, span, slot) {
      not rules.always_hears_within(sending, listening, too_short)
    }
  } by {
    heard = shift * slot + radio.wake
    prove every time in heard + 1..heard + span * slot {
      every beacon in sending.beacons {
        every window in listening.windows {
          if is_meeting(beacon, window, radio, shift, span, slot, time) { false }
        }
      }
    } by {
      meeting_is_late(beacon, window, radio, shift, span, slot, time, set)
    }

    prove not rules.hears_within(
      sending,
      listening,
      offset_for(radio, shift, slot),
      heard + 1,
      too_short,
    )
  }
}

proof fn set_is_slotted(
  radio: Radio,
  sending: Sending,
  listening: Listening,
  set: [Int],
  span: Int,
  slot: Int,
) {
  require slot >= radio.min_slot(), sends_in(sending, radio, set, span, slot)
  require listens_in(listening, radio, set, span, slot)
  claim slotted.is_slotted(sending, listening, slot, 0, radio.margin)
}

// It stands the drift, stands jamming at a drift that's as many times lower as there are channels,
// and leaves its margin spare, all because it keeps to its slots.
proof fn stands_bad_timing(recipe: Recipe, radio: Radio, set: [Int], mirrored: [Int], pair: Pair) {
  spec span = recipe.span()
  spec slot = recipe.slot
  spec too_slow = search.too_slow(recipe, radio)

  require sends_in(pair.left.sending, radio, set, span, slot)
  require sends_in(pair.right.sending, radio, mirrored, span, slot)
  require listens_in(pair.left.listening, radio, mirrored, span, slot)
  require listens_in(pair.right.listening, radio, set, span, slot)

  claim if recipe.is_eligible(radio) {
    drift.at_most_triples_worst_wait(pair, radio.drift, too_slow)
      and jamming.at_most_triples_one_channel_wait(pair, radio.channels, span)
      and margin.is_spare(pair, radio.margin)
  } by {
    set_is_slotted(radio, pair.left.sending, pair.right.listening, set, span, slot)
    set_is_slotted(radio, pair.right.sending, pair.left.listening, mirrored, span, slot)
    drift.short_span_stands_drift(pair, radio, span, slot, 0, too_slow)
    jamming.short_repeat_stands_drift(pair, radio, span, slot, 0)
    margin.slots_leave_it_spare(pair, slot, 0, radio.margin)
  }
}

// How far the search has got. Each recipe that it has passed was kept, or is too slow.
spec fn is_searched(found: [Recipe], radio: Radio, too_slow: Int, order: Int) -> Bool {
  (every recipe in found { recipe.is_eligible(radio) })
    and (too_slow == radio.too_long_wait()
      or any recipe in found { search.too_slow(recipe, radio) <= too_slow })
    and every other: Recipe {
      if other.is_eligible(radio) and other.order < order {
        any recipe in found { stands_for(recipe, other, radio) }
      }
    }
}

proof fn rest_are_slower(radio: Radio, order: Order) {
  claim every other: Recipe {
    if other.is_eligible(radio) and other.order >= order {
      other.between_meetings() >= singer.modulus(order) * roomy_slot(radio)
        and rules.stands_drift(singer.modulus(order), radio.drift)
    }
  } by {
    product_grows(order, order, other.order, other.order)
    prove other.slot >= roomy_slot(radio) > 0
  }
}

proof fn one_slot_is_eligible(recipe: Recipe, radio: Radio) {
  require every slot: Int { recipe.allows_slot(radio, slot) == (slot >= recipe.slot) }
  claim every other: Recipe {
    if other.is_eligible(radio) and other.order == recipe.order { other == recipe }
  } by {
    prove recipe.allows_slot(radio, recipe.slot) and other.allows_slot(radio, recipe.slot)
    prove recipe.allows_slot(radio, other.slot)
  }
}

// With no drift, this set suits any radio. Its windows take half of the lowest budget.
pub spec fn steady_recipe(radio: Radio) -> Recipe {
  opaque

  claim if radio.drift == 0 { result.is_eligible(radio) }

  order = 20_011
  fixed_ticks = (order + 1) * radio.burst_cost() + order * radio.window_overhead()
  spare = singer.modulus(order) * radio.budget.units - 10_000 * (order + 1)
  slot = max(max((10_000 * fixed_ticks).ceil_div(spare), roomy_slot(radio)), radio.min_slot())
  made = Recipe { order, slot }
  prove order.isqrt() == 141
  prove every divisor in 2..=141 { order % divisor != 0 } by { cases divisor }
  prove slot <= 21_000_000
  prove every other: Int { made.allows_slot(radio, other) == (other >= slot) }
  made
}
