import ./model
import ./planner { Design, Family }
import ./radio { Radio }
import ./samples { HearingAid, Sketch, Small, SmallRadio, listens, sends }
import ./schedule { Schedule }
import ./vetted { Vetted }

fn steady(start: Int) -> Timer { Timer { start, rate: true_rate } }

test "with true clocks and no loss, a wait is the model's" (
  beacons: Sketch,
  windows: Sketch,
  extra: Small,
  sender_at: u8,
  listener_at: u8,
) {
  sending = beacons.sending(1 + extra / 3)
  listening = windows.listening()
  limit = sending.period * listening.period + sending.length
  expect wait_to_hear(
    sending,
    steady(sender_at),
    listening,
    steady(listener_at),
    limit,
    () => false,
  ) == model.wait_from(sending, listening, Int(listener_at) - sender_at, sender_at)
}

// A clock whose ticks last 4 or 5 true ones is a true clock with a schedule that's stretched.
test "with drifting clocks, a wait is the model's for the stretched schedules" (
  beacons: Sketch,
  windows: Sketch,
  sender_at: Small,
  listener_at: Small,
  is_sender_slower: Bool,
) {
  (sender_tick, listener_tick) = if is_sender_slower { (5, 4) } else { (4, 5) }
  sending = samples.stretch_sending(beacons.sending(2), sender_tick)
  listening = samples.stretch_listening(windows.listening(), listener_tick)
  dropout = sender_at * sender_tick
  wait = wait_to_hear(
    beacons.sending(2),
    Timer { start: sender_at, rate: true_rate / sender_tick },
    windows.listening(),
    Timer { start: listener_at, rate: true_rate / listener_tick },
    sending.period * listening.period + sending.length,
    () => false,
  )
  expect wait == model.wait_from(sending, listening, listener_at * listener_tick - dropout, dropout)
}

test "a beacon that drifts over a window's edge by a fraction of a tick isn't heard" {
  for (rate, expected) in [(true_rate, 103), (true_rate + 1, -1), (true_rate - 1, -1)] {
    wait = wait_to_hear(
      sends(1000, 3, [100]),
      Timer { start: 0, rate },
      listens(1000, [(100, 3)]),
      steady(0),
      500,
      () => false,
    )
    expect (wait else -1) == expected
  }
}

test "a lost beacon leaves the wait to the next one, up to the limit" {
  for (limit, expected) in [(42, 42), (41, -1)] {
    var chances = 0
    wait = wait_to_hear(
      sends(10, 2, [0]),
      steady(0),
      listens(40, [(0, 12)]),
      steady(0),
      limit,
      () => {
        chances += 1
        chances <= 2
      },
    )
    expect (wait else -1) == expected
  }
}

fn expect_confirmed(winner: Vetted, seed: Int) {
  (left, right) = winner.worst_dropout()
  worst = winner.worst_wait()
  expect wait_to_meet(winner.pair, steady(left), steady(right), worst, () => false) == worst
  expect replay(winner.pair, worst, Conditions { drift: 0, loss: 0, trials: 100, seed }).late == 0
}

test "the replay confirms the sweep's worst case, and finds none worse" (
  small: SmallRadio,
  family: Family,
  seed: Int,
) {
  expect_confirmed(planner.plan(small.radio(), family).winner, seed)
}

// With longer hops and no drift, the winner can be a difference set that's slow to sweep.
type ShortHop = Int where 0 <= it <= 500

test "every hearing aid gets a plan, whose worst case the replay confirms" (
  aid: HearingAid,
  hop: ShortHop,
  seed: Int,
) {
  set_time_limit(120s)
  expect_confirmed(planner.plan(Radio { ..aid.radio(), hop }, none).winner, seed)
  expect_confirmed(planner.plan(Radio { ..aid.radio(), drift: 20 }, none).winner, seed)
}

test "loss makes as many trials late as it should" {
  // Each direction has one chance within the worst wait, so both are on time in 0.8 * 0.8 of
  // trials.
  winner =
    planner.plan(Radio { budget: 10, beacon_length: 500, channels: 1, drift: 0 }, :coprime).winner
  lossy = Conditions { drift: 0, loss: 20, trials: 4000, seed: 1 }
  expect 1340 < replay(winner.pair, winner.worst_wait(), lossy).late < 1540
  expect replay(winner.pair, winner.worst_wait(), Conditions { ..lossy, loss: 100, trials: 5 })
    == Summary { median: none, percentile_99: none, longest: none, late: 5, gave_up: 5 }
}

test "drift alone can make a trial late" {
  winner =
    planner.plan(Radio { budget: 5, beacon_length: 50, channels: 1, drift: 0 }, :coprime).winner
  expect replay(winner.pair, winner.worst_wait(), Conditions {
    drift: 2000,
    loss: 0,
    trials: 200,
    seed: 1,
  }).late > 0
}

// With periods of 70 and 71 slots, a left clock that's faster by 1 part in 84,419 sends its bursts
// in the same few places of the right's period forever.
test "a steady drift of 12 ppm doesn't keep the aids apart" {
  winner =
    planner.plan(Radio { budget: 0.1, beacon_length: 80, channels: 3, drift: 20 }, none).winner
  for start in 0..500_000 by 1000 {
    fast = Timer { start, rate: true_rate + true_rate / 84_419 }
    expect wait_to_meet(winner.pair, fast, steady(0), 3 * winner.worst_wait(), () => false)
      is not none
  }
}

test "at 20 ppm, every hearing aid meets within three times its worst wait" (
  aid: HearingAid,
  seed: Int,
) {
  winner = planner.plan(Radio { ..aid.radio(), drift: 20 }, none).winner
  summary =
    replay(winner.pair, winner.worst_wait(), Conditions { drift: 20, loss: 0, trials: 100, seed })
  expect summary.longest is some(wait) and wait <= 3 * winner.worst_wait()
}

fn most_drift(design: Design) -> Drift {
  400_000 / match design {
    :coprime(recipe) => recipe.left_slots * recipe.right_slots * recipe.bursts_per_window
    :difference_set(recipe) => recipe.span()
  }
}

fn expect_meetings_with_opposite_errors(edit rng: random.Rng, pair: Pair, ppm: Drift, limit: Tick) {
  for trial in 0..20 {
    billionths = if trial % 2 == 0 { 1000 * ppm } else { -1000 * ppm }
    left = Timer { start: rng.below(pair.left.cycle()), rate: true_rate + billionths }
    right = Timer { start: rng.below(pair.right.cycle()), rate: true_rate - billionths }
    expect wait_to_meet(pair, left, right, limit, () => false) is not none
  }
}

// As the drift grows, each winner gives way to one with a shorter span, until none is left.
test "a design wins up to the most drift that it stands, and meets in time at that drift" (
  small: SmallRadio,
  family: Family,
  seed: Int,
) {
  var radio = small.radio(), rng = random.new(seed)
  loop {
    chosen = planner.plan(radio, family) catch planner.NoDesign(_) { break }
    most = most_drift(chosen.design)
    expect radio.drift <= most
    expect planner.plan(Radio { ..radio, drift: most }, family).design == chosen.design

    limit = 3 * chosen.winner.worst_wait()
    expect_meetings_with_opposite_errors(edit rng, chosen.winner.pair, most, limit)

    radio.drift = most + 1
  }

  expect radio.drift > 0
}

fn with_only(take pair: Pair, channel: Channel) -> Pair {
  pair.left.listening.windows.retain(window => window.channel == channel)
  pair.right.listening.windows.retain(window => window.channel == channel)
  pair
}

test "a pair that's warned of can take 11 days with one channel clear, in place of an hour" {
  plan = planner.plan(Radio { budget: 0.1, beacon_length: 80, channels: 3, drift: 20 }, none)
  left = Timer { start: 0, rate: true_rate + 12_000 }
  right = Timer { start: 0, rate: true_rate - 11_000 }
  hour = 3600 * 1_000_000
  expect plan.needs_jamming_warning() and plan.winner.one_channel_wait < hour
  expect wait_to_meet(with_only(plan.winner.pair, 0), left, right, 11 * 24 * hour, () => false)
    is none
}

test "at the most drift that isn't warned of, the aids meet in time on any one channel" (
  small: SmallRadio,
  family: Family,
  seed: Int,
) {
  radio = small.radio()
  most = most_drift(planner.plan(radio, family).design) / radio.channels
  plan = planner.plan(Radio { ..radio, drift: most }, family)
  expect not plan.needs_jamming_warning()

  var rng = random.new(seed)
  for channel in 0..radio.channels {
    pair = with_only(plan.winner.pair, u8(channel))
    expect_meetings_with_opposite_errors(edit rng, pair, most, 3 * plan.winner.one_channel_wait)
  }
}

// Returns both clocks for each of 4,000 trials, in cycles of 400 and 1,200 ticks.
fn drawn_timers(drift: Drift) -> List<(Timer, Timer)> {
  pair = Pair {
    left: Schedule { sending: sends(100, 1, []), listening: listens(400, []) },
    right: Schedule { sending: sends(100, 1, []), listening: listens(1200, []) },
  }

  List.filled_by(4000, trial => {
    var rng = random.stream(1, trial)
    draw_timers(edit rng, pair, drift)
  })
}

test "each clock's error reaches the drift, both fast and slow" {
  drift = each(0, 1, 20, 100_000)
  is_left = each(true, false)
  billionths = drawn_timers(drift)
    .map(((left, right)) => (if is_left { left } else { right }).rate - 1_000_000_000)
    .sorted()
  expect 990 * drift <= -billionths[0] <= 1000 * drift
  expect 990 * drift <= billionths[billionths.size - 1] <= 1000 * drift
}

test "the clocks' errors and starts are spread evenly, and none depends on another" {
  drift = each(1, 20, 100_000)

  // Which quarter of its range each of the four numbers is in.
  quarters = drawn_timers(drift).map(((left, right)) => [
    4 * (left.rate - 1_000_000_000 + 1000 * drift) / (2000 * drift + 1),
    4 * (right.rate - 1_000_000_000 + 1000 * drift) / (2000 * drift + 1),
    left.start / 100,
    right.start / 300,
  ])
  for first in 0..4 {
    for second in 0..first {
      var counts = [0; 16]
      for drawn in quarters { counts[4 * drawn[first] + drawn[second]] += 1 }

      // That's 250, give or take four standard deviations.
      expect counts.all(count => 189 <= count <= 311)
    }
  }
}

test "drift slides a beacon into a window as often as it should" {
  // The left hears the right at once. Both have one period, so the right only hears the left once
  // their clocks have drifted far enough apart.
  pair = Pair {
    left: Schedule { sending: sends(1000, 1, [0]), listening: listens(1000, [(1, 999)]) },
    right: Schedule { sending: sends(1000, 1, [200, 400]), listening: listens(1000, [(0, 10)]) },
  }

  // Two even draws from within 4,000 ppm differ by two thirds of that on average. The left's first
  // and 120th beacons then slide 317 ticks apart, and the window has room for 9 more, so 32.6% of
  // trials are on time. It would be 25% if one clock were true, and 17% if both were always fast.
  summary = replay(pair, 120_000, Conditions { drift: 4000, loss: 0, trials: 4000, seed: 1 })
  expect 1185 < 4000 - summary.late < 1425
}

test "a trial gives up after 100 times the worst wait, and no sooner" {
  pair = planner.plan(
    Radio { budget: 10, beacon_length: 500, channels: 1, drift: 0 },
    :coprime,
  ).winner.pair
  conditions = Conditions { drift: 20, loss: 50, trials: 20, seed: 1 }
  longest = replay(pair, 1_000_000, conditions).longest else panic("that's long enough")
  expect replay(pair, longest.ceil_div(100), conditions).gave_up == 0
  expect replay(pair, longest.ceil_div(100) - 1, conditions).gave_up == 1
}

test "trials that gave up count as the longest" {
  var outcomes: List<Int?> = [none]
  for wait in reverse 1..200 { outcomes.push(wait) }
  expect summarize(outcomes, 150)
    == Summary { median: 100, percentile_99: 198, longest: none, late: 50, gave_up: 1 }
  expect summarize([7], 7)
    == Summary { median: 7, percentile_99: 7, longest: 7, late: 0, gave_up: 0 }
}
