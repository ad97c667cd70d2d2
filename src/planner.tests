import random
import ./model
import ./samples { SmallRadio }
import ./schedule { Schedule }

fn expect_best_of_each_family(radio: Radio) {
  chosen = plan(radio, none)
  waits = Family.all.map(family => plan(radio, family).winner.worst_wait())
  expect waits.min() == chosen.winner.worst_wait()

  runner_up = chosen.runner_up else panic("there are two families")
  expect chosen.winner.worst_wait() <= runner_up.wait <= waits[Int(runner_up.design.family())]
}

test "the winner is as good as the best of each family" (small: SmallRadio) {
  expect_best_of_each_family(small.radio())
}

test "nothing in its family beats the runner-up's wait, where two designs are close" {
  expect_best_of_each_family(Radio { budget: 49.15, beacon_length: 38, channels: 7, drift: 0 })
  expect_best_of_each_family(Radio { budget: 16.58, beacon_length: 2, channels: 19, drift: 0 })
}

fn expect_real_runner_up(radio: Radio) {
  runner_up = plan(radio, none).runner_up else panic("there are two families")
  pair = runner_up.design.build(radio)
  wait = vet(pair, radio).worst_wait()
  expect if runner_up.was_swept { runner_up.wait == wait } else { runner_up.wait <= wait }
}

test "the runner-up can be built, and waits as long as it's said to" (small: SmallRadio) {
  expect_real_runner_up(small.radio())
}

test "the set of 3 in 7 slots isn't the runner-up, even where its arithmetic is best" {
  expect_real_runner_up(Radio { budget: 67.37, beacon_length: 1, channels: 37, drift: 0 })
}

test "skipping designs changes nothing, in whatever order they come" (
  small: SmallRadio,
  seed: Int,
) {
  radio = small.radio()
  var designs = Family.all.flat_map(family => copy family.designs(radio).first_items(4))
  var rng = random.new(seed)
  rng.shuffle(edit designs)
  waits = designs.map(design => vet(design.build(radio), radio).worst_wait())
  expect waits.min() == choose(designs, radio).winner.worst_wait()
}

// Periods of 9 and 10 have the best arithmetic, but wait 2,632,210 ticks, and the best difference
// set waits 2,631,493.
test "a design can win though another of its family looked better" {
  radio = Radio { budget: 24.98, beacon_length: 2011, channels: 17, drift: 0 }
  chosen = plan(radio, none)
  expect chosen.winner.worst_wait() == 2_630_613
  expect chosen.design is :coprime(recipe) and recipe.left_slots == 8
}

test "each family wins somewhere" {
  expect plan(Radio { budget: 2, beacon_length: 80, channels: 1, drift: 0 }, none).design
    is :coprime(_)
  expect plan(Radio { budget: 10, beacon_length: 80, channels: 6, drift: 0 }, none).design
    is :difference_set(_)
}

test "asking for one family leaves out the other" {
  family = each(Family.all)
  chosen = plan(Radio { budget: 10, beacon_length: 8, channels: 2, drift: 0 }, family)
  expect chosen.design.family() == family and chosen.runner_up is none
}

fn expect_every_rule_by_tick(radio: Radio, family: Family) {
  winner = plan(radio, family).winner
  Pair { left, right } = winner.pair
  var waits = List<Int>(), jammed_waits = List<Int>()
  for (sender, listener) in [(left, right), (right, left)] {
    jobs = model.jobs_by_tick(sender)
    expect jobs.all(count => count <= 1)
    expect jobs.sum() * 10_000 <= radio.budget.units * jobs.size
    waits.push(model.worst_wait(sender.sending, listener.listening) else panic("it misses"))
    for channel in 0..radio.channels {
      var jammed = copy listener.listening
      jammed.windows.retain(window => window.channel == channel)
      jammed_waits.push(model.worst_wait(sender.sending, jammed) else panic("it misses"))
    }
  }

  (left_at, right_at) = winner.worst_dropout()
  to_right = model.wait_from(left.sending, right.listening, right_at - left_at, left_at)
  to_left = model.wait_from(right.sending, left.listening, left_at - right_at, right_at)
  expect to_right == winner.worst_wait() or to_left == winner.worst_wait()
  expect waits.max() == winner.worst_wait()
  expect jammed_waits.max() == winner.one_channel_wait
}

test "a recommendation keeps every rule when it's stepped through tick by tick" {
  set_time_limit(120s)
  plain = Radio { budget: 100, beacon_length: 1, channels: each(1, 2), drift: 0 }
  radio = each(
    plain,
    Radio { ..plain, beacon_length: 2 },
    Radio { ..plain, budget: 60 },
    Radio { ..plain, budget: 60, beacon_length: 2 },
    Radio { ..plain, wake: 1 },
    Radio { ..plain, hop: 1 },
    Radio { ..plain, wake: 2, hop: 1 },
    Radio { ..plain, wake: 1, hop: 2 },
    Radio { ..plain, margin: 1 },
    Radio { ..plain, margin: 3 },
    Radio { ..plain, wake: 1, hop: 1, margin: 2 },
  )
  expect_every_rule_by_tick(radio, each(Family.all))
}

test "the margin is all spare, so the waits are the same with it cut off" (
  small: SmallRadio,
  family: Family,
) {
  radio = small.radio()
  winner = plan(radio, family).winner
  var pair = copy winner.pair
  for edit window in pair.left.listening.windows { window.length -= radio.margin }
  for edit window in pair.right.listening.windows { window.length -= radio.margin }
  cut = vet(pair, Radio { ..radio, margin: 0 })
  expect cut.worst_wait() == winner.worst_wait()
  expect cut.one_channel_wait == winner.one_channel_wait
}

// With both timers 32 ticks off, a beacon is only sure to be heard 64 ticks inside a window's ends.
test "timers that are 32 ticks off lose meetings with a margin of 64 or 126, and none with 128" {
  radio = Radio { budget: 5, beacon_length: 80, channels: 1, drift: 20, margin: each(64, 126, 128) }
  winner = plan(radio, none).winner
  var pair = copy winner.pair
  for edit window in pair.right.listening.windows {
    window.start += 64
    window.length -= 128
  }

  sure_wait: Int? = vet(pair, radio).worst_wait() catch :misses_forever { none }
  expect (sure_wait == winner.worst_wait()) == (radio.margin == 128)
}

fn in_half_ticks(schedule: Schedule) -> Schedule {
  Schedule {
    sending: samples.stretch_sending(schedule.sending, 2),
    listening: samples.stretch_listening(schedule.listening, 2),
  }
}

test "clocks that are half a tick apart meet too, in less than a tick more" (
  small: SmallRadio,
  family: Family,
) {
  radio = small.radio()
  winner = plan(radio, family).winner
  finer = Pair { left: in_half_ticks(winner.pair.left), right: in_half_ticks(winner.pair.right) }
  wait = vet(finer, Radio {
    ..radio,
    beacon_length: 2 * radio.beacon_length,
    wake: 2 * radio.wake,
    hop: 2 * radio.hop,
    margin: 2 * radio.margin,
  }).worst_wait()

  expect wait == 2 * winner.worst_wait() + 1
}

// A higher budget, or a shorter beacon, wake, hop or margin, only makes a design's slot shorter.
test "with no drift, each family has a design for the slowest radio, on any number of channels" {
  set_time_limit(120s)
  slowest = Radio {
    budget: 0.01,
    beacon_length: 100_000,
    channels: 1,
    drift: 0,
    wake: 100_000,
    hop: 100_000,
    margin: 100_000,
  }

  for channels in 1..=100 {
    for family in Family.all {
      expect not family.designs(Radio { ..slowest, channels }).is_empty()
    }
  }
}
