// Schedules made from a perfect difference set.
//
// Time is divided into frames of n^2 + n + 1 slots. One aid sends bursts in the slots of the set,
// and the other listens in the slots of the same set, so they meet in every frame whatever the
// shift between them. The listener moves to the next channel with each frame.
//
// The set also overlaps every shift of itself within one radio, which can't send while it listens.
// So the other direction uses the set's mirror image, and some shifts of that do stay clear of it.
part proofs/difference

import ./proofs/search { Spanned, stands_for }
import ./proofs/timing/drift
import ./proofs/timing/jamming
import ./proofs/timing/margin
import ./proofs/timing/slotted
import ./radio { Pair, Radio, lands_in_slot }
import ./rules
import ./schedule { Beacon, Listening, Schedule, Sending, Window }
import ./singer { Order }

// The set of order 2 leaves no room for a radio's bursts between its windows.
const lowest_order = 3

pub data Recipe { order: Order, slot: Int }

// The aids meet once in every frame, so the span is the number of slots in a frame.
pub fn Recipe.span(self) -> Int { singer.modulus(@order) }

// All that it takes for `least_wait` to be a lower bound. The budget and the drift play no part.
pub spec fn Recipe.least_wait_applies(self, radio: Radio) -> Bool {
  @slot >= radio.min_slot() and @slot >= radio.burst_length()
}

// This slot is longer than a window's margin and spare tick, and holds a wake, a burst and a
// margin. With it, each aid keeps to the budget.
spec fn Recipe.allows_slot(self, radio: Radio, slot: Int) -> Bool {
  burst = rules.burst_length(radio)
  wakes = 2 * @order + 1
  overrun = radio.beacon_length + radio.margin
  slot >= max(2, radio.wake + burst) + radio.margin
    and 10_000 * ((@order + 1) * (slot + burst) + @order * overrun + wakes * radio.wake)
      <= radio.budget.units * @span() * slot
}

// The family's recipes for this radio: the set for any odd prime whose span is short enough, with
// the shortest slot that it allows.
pub spec fn Recipe.is_eligible(self, radio: Radio) -> Bool {
  @order > 2
    and (every divisor in 2..=@order.isqrt() { @order % divisor != 0 })
    and rules.is_allowed_span(@span(), @slot, radio.drift)
    and @allows_slot(radio, @slot)
    and every shorter in 0..@slot { not @allows_slot(radio, shorter) }
}

Recipe is Spanned {
  spec fn between_meetings(self) -> Int { @span() * @slot }
}

pub fn Recipe.least_wait(self, radio: Radio) -> i128 { radio.least_wait(@span(), @slot) }

pub fn Recipe.build(self, radio: Radio) -> Pair {
  claim if @least_wait_applies(radio) {
    not rules.always_meet_within(result, @between_meetings() + radio.beacon_length - 2)
  }

  claim if @is_eligible(radio) {
    drift.at_most_triples_worst_wait(result, radio.drift, search.too_slow(self, radio))
      and jamming.at_most_triples_one_channel_wait(result, radio.channels, @span())
  }

  claim rules.has_margins(result, radio, @slot)
  claim if @is_eligible(radio) { margin.is_spare(result, radio.margin) }

  // Both have slots 0 and 1. No other two are neighbors, so neither has a frame's last slot, and a
  // window that runs over its slot still ends within its frame.
  set = singer.difference_set(@order)
  mirrored = set.map(slot => (1 - slot).floor_mod(@span())).sorted()
  left = @schedule(radio, set, mirrored)
  right = @schedule(radio, mirrored, set)
  proof one_wait_is_long(self, radio, set, left.sending, right.listening)
  proof stands_bad_timing(self, radio, set, mirrored, Pair { left, right })
  Pair { left, right }
}

fn Recipe.schedule(self, radio: Radio, burst_slots: [Int], window_slots: [Int]) -> Schedule {
  claim sends_in(result.sending, radio, burst_slots, @span(), @slot)
  claim listens_in(result.listening, radio, window_slots, @span(), @slot)

  frame = @span() * @slot
  var beacons = List<Beacon>(), windows = List<Window>()
  shift = shift_clear_of(burst_slots, window_slots, @span())
    else panic("every set from the lowest order up has room for the bursts")
  for slot in shifted(burst_slots, shift, @span()).sorted() {
    invariant are_shifted_bursts(beacons, radio, burst_slots, shift, @span(), @slot)

    beacons.append(radio.burst(slot * @slot))
  }

  for channel in 0..radio.channels {
    invariant every window in windows { is_in_set(window, radio, window_slots, @span(), @slot) }

    // Windows for slots 0 and 1 would overlap, so they're one window.
    windows.push(radio.window(channel * frame, 2 * @slot, u8(channel)))
    for slot in window_slots[2..] {
      windows.push(radio.window(channel * frame + slot * @slot, @slot, u8(channel)))
    }
  }

  Schedule {
    sending: radio.sending(frame, beacons),
    listening: radio.listening(radio.channels * frame, windows),
  }
}

fn shifted(slots: [Int], shift: Int, span: Int) -> List<Int> {
  slots.map(slot => (slot + shift) % span)
}

// Returns how far to shift the bursts' slots around the frame so that none is a window's slot or
// the one after it, which the window runs into.
fn shift_clear_of(burst_slots: [Int], window_slots: [Int], span: Int) -> Int? {
  taken = Set.of(window_slots + window_slots.map(slot => slot + 1))
  for shift in 0..span {
    if not shifted(burst_slots, shift, span).any(slot => taken.has(slot)) { return shift }
  }

  none
}

// The last channel's window runs this far into the next slot, and has to close within it.
fn roomy_slot(radio: Radio) -> Int { radio.burst_cost() + radio.margin }

// Returns none if the order isn't prime, its windows alone would use up the budget, or its span is
// too long.
fn recipe_for(radio: Radio, order: Order) -> Recipe? {
  require order >= lowest_order
  claim if result is some(made) { made.is_eligible(radio) }
  claim every other: Recipe {
    if other.is_eligible(radio) and other.order == order { result == other }
  }

  if not singer.is_prime(order) { return none }

  // There are order + 1 bursts in a frame, and one window fewer.
  fixed_ticks = (order + 1) * radio.burst_cost() + order * radio.window_overhead()
  affordable = try radio.shortest_slot(singer.modulus(order), order + 1, fixed_ticks)
  recipe = Recipe { order, slot: max(affordable, roomy_slot(radio)) }
  prove every slot: Int { recipe.allows_slot(radio, slot) == (slot >= recipe.slot) }
  proof one_slot_is_eligible(recipe, radio)
  if radio.allows_span(recipe.span(), recipe.slot) { recipe } else { none }
}

// Returns every recipe that could be the quickest, among others, lowest `least_wait` first.
pub fn recipes(radio: Radio) -> List<Recipe> {
  claim every recipe in result { recipe.is_eligible(radio) }
  claim every other: Recipe {
    if other.is_eligible(radio) {
      any recipe in result { stands_for(recipe, other, radio) }
    }
  }

  // No slot is shorter than `roomy_slot`, which ends the search if the drift doesn't.
  var found = List<Recipe>(), too_slow = radio.too_long_wait(), order: Order = lowest_order
  while radio.least_wait(singer.modulus(order), roomy_slot(radio)) < too_slow
      and radio.stands_drift(singer.modulus(order)) {
    invariant is_searched(found, radio, too_slow, order)

    if recipe_for(radio, order) is some(recipe) {
      found.push(recipe)
      too_slow = min(too_slow, radio.too_slow(recipe.least_wait(radio)))
    }

    order += 1
  }

  proof rest_are_slower(radio, order)
  found.sorted_by(recipe => recipe.least_wait(radio))
}
