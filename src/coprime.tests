import ./samples { HearingAid, SmallRadio, listens, sends }
import ./vetted

test "periods of 2 and 3 slots, on one channel" {
  radio = Radio { budget: 100, beacon_length: 2, channels: 1, drift: 0 }
  recipe = recipes(radio)[0]
  expect recipe == Recipe { left_slots: 2, right_slots: 3, bursts_per_window: 1, slot: 4 }
  expect recipe.build(radio) == Pair {
    left: Schedule { sending: sends(8, 2, [0]), listening: listens(8, [(2, 6)]) },
    right: Schedule { sending: sends(12, 2, [0]), listening: listens(12, [(2, 6)]) },
  }
}

test "a margin needs room before the next burst, and a slot that's 2 ticks longer" {
  radio = Radio { budget: 100, beacon_length: 10, channels: 3, drift: 0, margin: 7 }
  roomy = recipe_for(radio, 2, 1) else panic("no recipe")
  expect roomy.slot == 67
  expect vetted.vet(Recipe { ..roomy, slot: 66 }.build(radio), radio) fails :unplayable
  expect recipe_for(radio, 20, 1)?.slot == 9
}

test "with a slot any shorter, the margin would bring the wait below `least_wait`" {
  radio = Radio { budget: 100, beacon_length: 1, channels: 1, drift: 0, margin: 7 }
  recipe = Recipe { left_slots: 4, right_slots: 5, bursts_per_window: 3, slot: 8 }
  expect vetted.vet(recipe.build(radio), radio).worst_wait() < recipe.least_wait(radio)
  expect_as_designed(Recipe { ..recipe, slot: 9 }, radio)
}

fn expect_as_designed(recipe: Recipe, radio: Radio) {
  checked = vetted.vet(recipe.build(radio), radio)
  for direction in [checked.left_to_right, checked.right_to_left] {
    // A meeting on a later channel comes later in its burst.
    expect 0 <= direction.wait - recipe.least_wait(radio) < radio.burst_length()
  }
}

test "the best recipe passes its vetting, and waits as long as designed" (
  small: SmallRadio,
  aid: HearingAid,
  any_radio: Radio,
) {
  for radio in [small.radio(), aid.radio(), Radio { ..any_radio, drift: 0 }] {
    expect_as_designed(recipes(radio)[0], radio)
  }

  if recipes(any_radio).first() is some(recipe) { expect_as_designed(recipe, any_radio) }
}

test "a recipe that isn't the best waits as long as designed too" (
  aid: HearingAid,
  slots: u8,
  bursts: u8,
) {
  radio = aid.radio()
  if recipe_for(radio, 2 + Int(slots), 1 + Int(bursts)) is some(recipe) {
    expect_as_designed(recipe, radio)
  }
}

test "the search doesn't stop before a better recipe" {
  radio = Radio {
    budget: each(5, 12.5, 60),
    beacon_length: each(1, 40),
    channels: each(1, 2, 6),
    drift: 0,
    wake: each(0, 400),
    hop: each(0, 140),
    margin: each(0, 5000),
  }

  best = recipes(radio)[0].least_wait(radio)
  for left_slots in 2..120 {
    for bursts in 1..60 {
      if recipe_for(radio, left_slots, bursts) is some(other) {
        expect best <= other.least_wait(radio)
      }
    }
  }
}

// The best recipe has a window about every 2 / budget slots, and this looks three times as far.
test "the search doesn't stop early for a hearing aid either" (aid: HearingAid) {
  radio = aid.radio()
  best = recipes(radio)[0].least_wait(radio)
  most_slots = 6 * 10_000 / radio.budget.units
  for left_slots in 2..=most_slots {
    for bursts in 1..=most_slots / left_slots {
      if recipe_for(radio, left_slots, bursts) is some(other) {
        expect best <= other.least_wait(radio)
      }
    }
  }
}

// A radio that spends half of a budget b on each job, evenly over c channels, can't be sure to hear
// a beacon of length l in less than 4 * c * l / b^2.
test "at 1%, the wait is within a quarter of the theoretical least" {
  radio = Radio { budget: 1, beacon_length: 100, channels: each(1, 3, 40), drift: 0 }
  least = 4 * radio.burst_length() * 100 * 100
  expect least < recipes(radio)[0].least_wait(radio) < least * 5 / 4
}

// Here every recipe with a left period of 2 slots lasts too long, and drift ends no loop.
test "the search moves on from periods that have no recipe" {
  radio = Radio { budget: 0.01, beacon_length: 100_000, channels: 75, drift: 0 }
  expect not recipes(radio).is_empty()
}

test "a span may last 10^16 ticks, and no longer" {
  radio = Radio { budget: 0.01, beacon_length: 99_128, channels: 97, drift: 11 }
  expect recipes(radio)[0].least_wait(radio) > 9_999_000_000_000_000
  expect recipes(Radio { ..radio, beacon_length: 99_129 }).is_empty()
  expect radio.allows_span(20, 500_000_000_000_000)
  expect not radio.allows_span(20, 500_000_000_000_001)
}

// The lengths of a beacon, a wake, a hop and a margin don't change which spans fit the budget, and
// the longest make them last longest.
test "at 20 ppm, every budget from 0.1% to 2% has a recipe for 1 to 40 channels" {
  hundredth: schedule.Budget = 0.01
  for hundredths in 10..=200 {
    for channels in 1..=40 {
      budget = hundredth * hundredths
      radio = Radio { budget, beacon_length: 100_000, channels, drift: 20 }
      expect not recipes(radio).is_empty()
      for margin in [0, 100_000] {
        expect not recipes(Radio { ..radio, wake: 100_000, hop: 100_000, margin }).is_empty()
      }
    }
  }
}
