// Why a recipe's worst wait is never below its `least_wait`, why it stands bad timing, and why
// the search leaves out no recipe that could win.
part of coprime

spec fn sends_bursts(sending: Sending, radio: Radio, period: Int) -> Bool {
  sending.period == period
    and sending.length == radio.beacon_length
    and every beacon in sending.beacons {
      beacon.channel < radio.channels
        and beacon.start == radio.wake + radio.place_in_burst(beacon.channel)
    }
}

spec fn is_in_turn(window: Window, radio: Radio, slots: Int, slot: Int) -> Bool {
  window.start
      == window.channel * slots * slot
        + radio.burst_cost()
        + radio.wake
        + radio.place_in_burst(window.channel)
    and window.length == slot + radio.beacon_length + radio.margin
}

// There's a window every `slots` slots, on each channel in turn.
spec fn listens_in_turn(listening: Listening, radio: Radio, slots: Int, slot: Int) -> Bool {
  listening.period == radio.channels * slots * slot
    and every window in listening.windows { is_in_turn(window, radio, slots, slot) }
}

spec fn are_coprime(a: Int, b: Int) -> Bool {
  every d in 2..=a + b { a % d != 0 or b % d != 0 }
}

// This follows Euclid's algorithm down to 1 and 0.
proof fn cancel_coprimes(a: Int, b: Int, x: Int, modulus: Int) {
  require a > 0, b >= 0, modulus > 0, are_coprime(a, b)
  require a * x % modulus == 0, b * x % modulus == 0
  decreases b
  claim x % modulus == 0

  // At the end, a divides both numbers, so it can only be 1.
  if b == 0 { prove a % a == 0 and b % a == 0 } else { cancel_coprimes(b, a % b, x, modulus) }
}

// If burst number `laps` lands in a window, it's a whole number of meetings from the first.
proof fn meetings_are_apart(p: Int, q: Int, k: Int, laps: Int) {
  require p > 0, q > 0, k > 0, are_coprime(p, q), are_coprime(p, k), laps * p % (k * q) == 0
  claim laps <= 0 or laps >= q * k

  cancel_coprimes(p, q, laps, q)

  // Dividing through by q leaves the same question about k.
  prove p * (laps / q) == k * (laps * p / (k * q))
  cancel_coprimes(p, k, laps / q, k)
}

proof fn meeting_is_late(recipe: Recipe, radio: Radio, beacon: Beacon, window: Window, time: Int) {
  spec slots = recipe.bursts_per_window * recipe.right_slots

  require recipe.least_wait_applies(radio), window.channel == beacon.channel < radio.channels
  require beacon.start == radio.wake + radio.place_in_burst(beacon.channel),
    is_in_turn(window, radio, slots, recipe.slot)
  require rules.starts_at(beacon, recipe.left_slots * recipe.slot, time)
  require rules.is_inside(
    window,
    radio.channels * slots * recipe.slot,
    radio.beacon_length,
    time + radio.burst_cost() + radio.margin + 1,
  )

  claim time <= radio.wake or time >= radio.wake + recipe.left_slots * slots * recipe.slot

  laps = (time - beacon.start) / (recipe.left_slots * recipe.slot)
  prove time == beacon.start + laps * recipe.left_slots * recipe.slot
  at = laps * recipe.left_slots - beacon.channel * slots
  lands_in_slot(at, recipe.slot, radio.channels * slots, 1, radio.margin)
  prove at % slots == 0
  meetings_are_apart(recipe.left_slots, recipe.right_slots, recipe.bursts_per_window, laps)
  prove if laps == 0 { beacon.channel == 0 }
}

// At this offset, the first beacon starts a margin and a tick into a window. A dropout one tick
// later misses it.
proof fn one_wait_is_long(recipe: Recipe, radio: Radio, sending: Sending, listening: Listening) {
  spec slots = recipe.bursts_per_window * recipe.right_slots
  spec silence = recipe.left_slots * slots * recipe.slot

  require recipe.least_wait_applies(radio),
    sends_bursts(sending, radio, recipe.left_slots * recipe.slot)
  require listens_in_turn(listening, radio, slots, recipe.slot)

  claim not rules.always_hears_within(sending, listening, silence + radio.beacon_length - 2)

  offset = radio.burst_cost() + radio.margin + 1
  dropout = radio.wake + 1
  prove every time in dropout..radio.wake + silence {
    every beacon in sending.beacons {
      every window in listening.windows {
        if window.channel == beacon.channel
            and rules.starts_at(beacon, sending.period, time)
            and rules.is_inside(window, listening.period, sending.length, time + offset) {
          false
        }
      }
    }
  } by {
    meeting_is_late(recipe, radio, beacon, window, time)
  }

  prove not rules.hears_within(
    sending,
    listening,
    offset,
    dropout,
    silence + radio.beacon_length - 2,
  )
}

proof fn bursts_are_slotted(
  radio: Radio,
  sending: Sending,
  listening: Listening,
  burst_slots: Int,
  window_slots: Int,
  slot: Int,
) {
  require slot >= radio.min_slot(), sends_bursts(sending, radio, burst_slots * slot)
  require listens_in_turn(listening, radio, window_slots, slot)
  claim slotted.is_slotted(sending, listening, slot, radio.burst_cost(), radio.margin)
}

// It stands the drift, stands jamming at a drift that's as many times lower as there are channels,
// and leaves its margin spare, all because it keeps to its slots.
proof fn stands_bad_timing(recipe: Recipe, radio: Radio, pair: Pair) {
  spec p = recipe.left_slots
  spec q = recipe.right_slots
  spec k = recipe.bursts_per_window
  spec slot = recipe.slot
  spec too_slow = search.too_slow(recipe, radio)

  require sends_bursts(pair.left.sending, radio, p * slot)
  require sends_bursts(pair.right.sending, radio, q * slot)
  require listens_in_turn(pair.left.listening, radio, k * p, slot)
  require listens_in_turn(pair.right.listening, radio, k * q, slot)

  claim if recipe.is_eligible(radio) {
    drift.at_most_triples_worst_wait(pair, radio.drift, too_slow)
      and jamming.at_most_triples_one_channel_wait(pair, radio.channels, p * q * k)
      and margin.is_spare(pair, radio.margin)
  } by {
    bursts_are_slotted(radio, pair.left.sending, pair.right.listening, p, k * q, slot)

    // The other direction is the same, with the periods swapped.
    bursts_are_slotted(radio, pair.right.sending, pair.left.listening, q, k * p, slot)

    // Two bursts fit in p - 1 slots, so they add less than a quarter to the span.
    prove 4 * (p - 1) <= p * q * k - 2
    drift.short_span_stands_drift(pair, radio, p * q * k, slot, radio.burst_cost(), too_slow)
    jamming.short_repeat_stands_drift(pair, radio, p * q * k, slot, radio.burst_cost())
    margin.slots_leave_it_spare(pair, slot, radio.burst_cost(), radio.margin)
  }
}

// How far the search has got. Each recipe that it has passed was kept, or is too slow.
spec fn is_searched(
  found: [Recipe],
  radio: Radio,
  too_slow: Int,
  left_slots: Int,
  bursts: Int,
) -> Bool {
  (every recipe in found { recipe.is_eligible(radio) })
    and (too_slow == radio.too_long_wait()
      or any recipe in found { search.too_slow(recipe, radio) <= too_slow })
    and every other: Recipe {
      if other.is_eligible(radio)
          and (other.left_slots < left_slots
            or (other.left_slots == left_slots and other.bursts_per_window < bursts)) {
        any recipe in found { stands_for(recipe, other, radio) }
      }
    }
}

proof fn bursts_are_spaced(recipe: Recipe, radio: Radio, left_slots: Int) {
  require recipe.allows_slot(radio, recipe.slot), recipe.bursts_per_window >= 1
  require 2 <= left_slots <= recipe.left_slots < recipe.right_slots
  claim recipe.right_slots * recipe.slot >= radio.burst_cost() * whole_budget / radio.budget.units
  claim recipe.right_slots * recipe.slot >= left_slots * radio.min_slot()
}

proof fn rest_are_slower(radio: Radio, left_slots: Int, bursts: Int) {
  spec spacing =
    max(radio.burst_cost() * whole_budget / radio.budget.units, left_slots * radio.min_slot())

  require left_slots >= 2, bursts >= 1

  claim every other: Recipe {
    if other.is_eligible(radio)
        and other.left_slots >= left_slots
        and other.bursts_per_window >= bursts {
      other.between_meetings() >= left_slots * bursts * spacing
    }
  } by {
    bursts_are_spaced(other, radio, left_slots)
    product_grows(left_slots, bursts, other.left_slots, other.bursts_per_window)
    product_grows(
      left_slots * bursts,
      spacing,
      other.left_slots * other.bursts_per_window,
      other.right_slots * other.slot,
    )
  }
}

proof fn rest_have_longer_spans(radio: Radio, left_slots: Int, bursts: Int) {
  spec span = left_slots * (left_slots + 1) * bursts

  require left_slots >= 2, bursts >= 1

  claim every other: Recipe {
    if other.is_eligible(radio)
        and other.left_slots >= left_slots
        and other.bursts_per_window >= bursts {
      rules.stands_drift(span, radio.drift)
    }
  } by {
    periods = other.left_slots * other.right_slots
    product_grows(left_slots, left_slots + 1, other.left_slots, other.right_slots)
    mul_monotonic(span, periods * other.bursts_per_window, radio.drift)
  }
}

proof fn longer_right_is_slower(recipe: Recipe, radio: Radio) {
  require every slot: Int { recipe.allows_slot(radio, slot) == (slot >= recipe.slot) }
  claim every other: Recipe {
    if other.is_eligible(radio)
        and other.left_slots == recipe.left_slots
        and other.bursts_per_window == recipe.bursts_per_window
        and other.right_slots >= recipe.right_slots {
      stands_for(recipe, other, radio)
    }
  } by {
    prove recipe.allows_slot(radio, recipe.slot) and other.allows_slot(radio, recipe.slot)
    prove recipe.allows_slot(radio, other.slot)
    prove other.slot == recipe.slot
    prove recipe.left_slots * recipe.bursts_per_window * recipe.slot >= radio.burst_length()
  }
}

// With no drift, these periods suit any radio. They're primes above any number of channels, and
// they have a window about every 20,000 slots, which is best for the lowest budget.
pub spec fn steady_recipe(radio: Radio) -> Recipe {
  opaque

  claim if radio.drift == 0 { result.is_eligible(radio) }

  fixed_ticks = 10 * radio.burst_cost() + radio.window_overhead()
  affordable = (10_000 * fixed_ticks).ceil_div(20_030 * radio.budget.units - 10_000)
  roomy = (2 * radio.burst_cost() + radio.margin).ceil_div(2002)
  slot = max(max(affordable, roomy), radio.min_slot())
  made = Recipe { left_slots: 2003, right_slots: 2011, bursts_per_window: 10, slot }
  prove slot <= 210_000_000
  prove every other: Int { made.allows_slot(radio, other) == (other >= slot) }
  prove every divisor in 2..=100 { 2003 % divisor != 0 and 2011 % divisor != 0 } by {
    cases divisor
  }

  prove 2003.gcd(radio.channels) <= radio.channels and 2011.gcd(radio.channels) <= radio.channels
  prove 2003.gcd(radio.channels) == 1 == 2011.gcd(radio.channels)
  made
}
