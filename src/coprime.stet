// Schedules made from coprime periods.
//
// The left aid sends a burst every p slots and the right every q. Each listens for one slot after
// every k-th burst of its own, on each channel in turn. As p has no factor in common with k * q,
// the left's bursts step through every slot of the right's period, and one is heard in every p *
// q * k slots. The same goes for the right's. With p and q both coprime to the number of channels,
// the meetings visit every channel.
part proofs/coprime

import ./proofs/search { Spanned, stands_for }
import ./proofs/timing/drift
import ./proofs/timing/jamming
import ./proofs/timing/margin
import ./proofs/timing/slotted
import ./radio { Pair, Radio, lands_in_slot }
import ./rules
import ./schedule { Beacon, Listening, Schedule, Sending, Window, whole_budget }

pub data Recipe { left_slots: Int, right_slots: Int, bursts_per_window: Int, slot: Int }

// All that it takes for `least_wait` to be a lower bound. The budget and the drift play no part.
pub spec fn Recipe.least_wait_applies(self, radio: Radio) -> Bool {
  @left_slots > 0
    and @right_slots > 0
    and @bursts_per_window > 0
    and @left_slots.gcd(@right_slots) == 1
    and @left_slots.gcd(@bursts_per_window) == 1
    and @slot >= radio.min_slot()
    and radio.burst_length() <= @left_slots * @slot
}

// This slot is longer than a window's margin and spare tick. With it, the left aid's windows fit
// between its bursts, and it keeps to the budget.
spec fn Recipe.allows_slot(self, radio: Radio, slot: Int) -> Bool {
  burst = rules.burst_length(radio)
  window = slot + radio.beacon_length + radio.margin
  slot >= radio.margin + 2
    and 2 * (radio.wake + burst) + radio.margin <= (@left_slots - 1) * slot
    and 10_000 * (@bursts_per_window * (radio.wake + burst) + radio.wake + window)
      <= radio.budget.units * @left_slots * @bursts_per_window * slot
}

// The family's recipes for this radio: any periods that visit every channel and whose span is short
// enough, with the shortest slot that they allow.
pub spec fn Recipe.is_eligible(self, radio: Radio) -> Bool {
  2 <= @left_slots < @right_slots
    and @bursts_per_window >= 1
    and @left_slots.gcd(@right_slots) == 1
    and @left_slots.gcd(@bursts_per_window) == 1 == @right_slots.gcd(@bursts_per_window)
    and @left_slots.gcd(radio.channels) == 1 == @right_slots.gcd(radio.channels)
    and rules.is_allowed_span(@left_slots * @right_slots * @bursts_per_window, @slot, radio.drift)
    and @allows_slot(radio, @slot)
    and every shorter in 0..@slot { not @allows_slot(radio, shorter) }
}

Recipe is Spanned {
  spec fn between_meetings(self) -> Int { @left_slots * @right_slots * @bursts_per_window * @slot }
}

pub fn Recipe.span(self) -> Int { @left_slots * @right_slots * @bursts_per_window }

pub fn Recipe.least_wait(self, radio: Radio) -> i128 { radio.least_wait(@span(), @slot) }

pub fn Recipe.build(self, radio: Radio) -> Pair {
  claim if @least_wait_applies(radio) {
    not rules.always_meet_within(result, @between_meetings() + radio.beacon_length - 2)
  }

  claim if @is_eligible(radio) {
    drift.at_most_triples_worst_wait(result, radio.drift, search.too_slow(self, radio))
      and jamming.at_most_triples_one_channel_wait(result, radio.channels, @span())
  }

  claim rules.has_margins(result, radio, @slot)
  claim if @is_eligible(radio) { margin.is_spare(result, radio.margin) }

  pair = Pair { left: @schedule(radio, @left_slots), right: @schedule(radio, @right_slots) }
  prove if @least_wait_applies(radio) {
    not rules.always_meet_within(
      pair,
      @left_slots * @right_slots * @bursts_per_window * @slot + radio.beacon_length - 2,
    )
  } by {
    one_wait_is_long(self, radio, pair.left.sending, pair.right.listening)
  }

  proof stands_bad_timing(self, radio, pair)
  pair
}

fn Recipe.schedule(self, radio: Radio, slots: Int) -> Schedule {
  claim sends_bursts(result.sending, radio, slots * @slot)
  claim listens_in_turn(result.listening, radio, @bursts_per_window * slots, @slot)

  between_bursts = slots * @slot
  between_windows = @bursts_per_window * between_bursts
  windows = List.filled_by(
    radio.channels,
    channel => radio.window(channel * between_windows + radio.burst_cost(), @slot, u8(channel)),
  )
  Schedule {
    sending: radio.sending(between_bursts, radio.burst(0)),
    listening: radio.listening(radio.channels * between_windows, windows),
  }
}

// Completes a recipe, or returns none if these numbers can't meet, can't fit the budget or make too
// long a span. The left aid has the shorter period, so it's the one that limits the slot.
fn recipe_for(radio: Radio, left_slots: Int, bursts_per_window: Int) -> Recipe? {
  require left_slots >= 2, bursts_per_window >= 1
  claim if result is some(recipe) { recipe.is_eligible(radio) }
  claim every other: Recipe {
    if other.is_eligible(radio)
        and other.left_slots == left_slots
        and other.bursts_per_window == bursts_per_window {
      result is some(recipe) and stands_for(recipe, other, radio)
    }
  }

  if left_slots.gcd(bursts_per_window) != 1 or left_slots.gcd(radio.channels) != 1 { return none }
  fixed_ticks = bursts_per_window * radio.burst_cost() + radio.window_overhead()
  affordable = try radio.shortest_slot(left_slots * bursts_per_window, 1, fixed_ticks)

  // The last channel's window has to close before the next burst's wake.
  roomy = (2 * radio.burst_cost() + radio.margin).ceil_div(left_slots - 1)

  var right_slots = left_slots + 1
  while left_slots.gcd(right_slots) != 1
      or right_slots.gcd(bursts_per_window) != 1
      or right_slots.gcd(radio.channels) != 1 {
    right_slots += 1
  }

  made = Recipe { left_slots, right_slots, bursts_per_window, slot: max(affordable, roomy) }
  prove every slot: Int { made.allows_slot(radio, slot) == (slot >= made.slot) }
  proof longer_right_is_slower(made, radio)
  if radio.allows_span(made.span(), made.slot) { made } else { none }
}

// If this is false, every recipe with these numbers or larger ones is too slow or can't stand the
// drift. That ends both of the search's loops soon after the first good recipe, or without one.
fn is_worth_trying(radio: Radio, left_slots: Int, bursts: Int, too_slow: i128) -> Bool {
  // The budget and the shortest slot keep bursts at least this far apart, so a wait is more than
  // p * k times this.
  burst_spacing =
    max(radio.burst_cost() * whole_budget / radio.budget.units, left_slots * radio.min_slot())
  radio.least_wait(left_slots * bursts, burst_spacing) < too_slow
    and radio.stands_drift(left_slots * (left_slots + 1) * bursts)
}

// Returns every recipe that could be the quickest, among others, lowest `least_wait` first.
pub fn recipes(radio: Radio) -> List<Recipe> {
  claim every recipe in result { recipe.is_eligible(radio) }
  claim every other: Recipe {
    if other.is_eligible(radio) {
      any recipe in result { stands_for(recipe, other, radio) }
    }
  }

  var found = List<Recipe>(), too_slow = radio.too_long_wait(), left_slots = 2
  while is_worth_trying(radio, left_slots, 1, too_slow) {
    var bursts = 1
    while left_slots.gcd(radio.channels) == 1
        and is_worth_trying(radio, left_slots, bursts, too_slow) {
      invariant is_searched(found, radio, too_slow, left_slots, bursts)

      if recipe_for(radio, left_slots, bursts) is some(recipe)
          and recipe.least_wait(radio) < too_slow {
        found.push(recipe)
        too_slow = min(too_slow, radio.too_slow(recipe.least_wait(radio)))
      }

      bursts += 1
    }

    proof rest_are_slower(radio, left_slots, bursts)
    proof rest_have_longer_spans(radio, left_slots, bursts)
    left_slots += 1
  }

  proof rest_are_slower(radio, left_slots, 1)
  proof rest_have_longer_spans(radio, left_slots, 1)
  found.sorted_by(recipe => recipe.least_wait(radio))
}
