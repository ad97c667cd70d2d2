import ./samples { HearingAid, SmallRadio }
import ./vetted

test "only the smallest set leaves no room for the bursts" {
  expect shift_clear_of([0, 1, 3], [0, 1, 5], 7) is none

  radio = Radio { budget: 100, beacon_length: 1, channels: 1, drift: 0 }
  for order in 3..102 {
    if not singer.is_prime(order) { continue }
    pair = Recipe { order, slot: 2 }.build(radio)
    expect pair.left.is_playable() and pair.right.is_playable()
  }
}

fn expect_as_designed(recipe: Recipe, radio: Radio) {
  pair = recipe.build(radio)

  // A meeting on the next channel comes one beacon and one hop later in its burst.
  extra = if radio.channels > 1 { radio.beacon_length + radio.hop } else { 0 }
  expect vetted.vet(pair, radio).worst_wait() == recipe.least_wait(radio) + extra
}

test "the best recipe passes its vetting, and waits as long as designed" (small: SmallRadio) {
  expect_as_designed(recipes(small.radio())[0], small.radio())
}

test "a recipe that isn't the best waits as long as designed too" (small: SmallRadio, choice: u8) {
  radio = small.radio()
  all = recipes(radio)
  expect_as_designed(all[Int(choice) % all.size], radio)
}

// Sweeping these takes too long without optimizing, so the scripts do that.
test "a hearing aid's best recipe can be built and played, and fits its budget" (aid: HearingAid) {
  radio = aid.radio()
  pair = recipes(radio)[0].build(radio)
  for schedule in [pair.left, pair.right] {
    expect schedule.is_playable() and schedule.fits(radio.budget)
  }
}

test "no order beyond those that are tried is better" {
  radio = Radio {
    budget: each(0.1, 1, 7.5, 40, 100),
    beacon_length: each(1, 500),
    channels: each(1, 40),
    drift: 0,
    wake: each(0, 400),
    hop: each(0, 140),
    margin: each(0, 5000),
  }

  best = recipes(radio)[0]
  for order in 3..10_000 {
    if recipe_for(radio, order) is some(other) {
      expect best.least_wait(radio) <= other.least_wait(radio)
    }
  }
}

test "a slot that's one tick shorter would exceed the budget" {
  radio = Radio {
    budget: 10,
    beacon_length: 50,
    channels: 2,
    drift: 0,
    wake: each(0, 40),
    hop: each(0, 14),
    margin: each(0, 32),
  }

  best = recipes(radio)[0]
  pair = Recipe { ..best, slot: best.slot - 1 }.build(radio)
  expect vetted.vet(pair, radio) fails :over_budget
}

test "a slot has to hold a wake, a burst and a margin, and needs no more" {
  radio = Radio { budget: 100, beacon_length: 10, channels: 3, drift: 0, wake: 5, margin: 7 }
  recipe = recipe_for(radio, each(3, 5, 7, 11, 13)) else panic("no recipe")
  expect recipe.slot == 42
  expect_as_designed(recipe, radio)
  expect vetted.vet(Recipe { ..recipe, slot: 41 }.build(radio), radio) fails :unplayable
}
