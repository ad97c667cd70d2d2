import ./model
import ./planner { Family }
import ./radio { Radio }
import ./samples { HearingAid, Sketch, Small, SmallRadio, listens, sends }
import ./vetted { Vetted }

fn steady(start: Int) -> Timer { Timer { start, rate: true_rate } }

test "with true clocks and no loss, a wait is the model's" (
  beacons: Sketch,
  windows: Sketch,
  extra: Small,
  sender_at: u8,
  listener_at: u8,
) {
  sending = beacons.sending(1 + extra / 3)
  listening = windows.listening()
  limit = sending.period * listening.period + sending.length
  expect wait_to_hear(
    sending,
    steady(sender_at),
    listening,
    steady(listener_at),
    limit,
    () => false,
  ) == model.wait_from(sending, listening, Int(listener_at) - sender_at, sender_at)
}

// A clock whose ticks last 4 or 5 true ones is a true clock with a schedule that's stretched.
test "with drifting clocks, a wait is the model's for the stretched schedules" (
  beacons: Sketch,
  windows: Sketch,
  sender_at: Small,
  listener_at: Small,
  is_sender_slower: Bool,
) {
  (sender_tick, listener_tick) = if is_sender_slower { (5, 4) } else { (4, 5) }
  sending = samples.stretch_sending(beacons.sending(2), sender_tick)
  listening = samples.stretch_listening(windows.listening(), listener_tick)
  dropout = sender_at * sender_tick
  wait = wait_to_hear(
    beacons.sending(2),
    Timer { start: sender_at, rate: true_rate / sender_tick },
    windows.listening(),
    Timer { start: listener_at, rate: true_rate / listener_tick },
    sending.period * listening.period + sending.length,
    () => false,
  )
  expect wait == model.wait_from(sending, listening, listener_at * listener_tick - dropout, dropout)
}

test "a beacon that drifts over a window's edge by a fraction of a tick isn't heard" {
  for (rate, expected) in [(true_rate, 103), (true_rate + 1, -1), (true_rate - 1, -1)] {
    wait = wait_to_hear(
      sends(1000, 3, [100]),
      Timer { start: 0, rate },
      listens(1000, [(100, 3)]),
      steady(0),
      500,
      () => false,
    )
    expect (wait else -1) == expected
  }
}

test "a lost beacon leaves the wait to the next one, up to the limit" {
  for (limit, expected) in [(42, 42), (41, -1)] {
    var chances = 0
    wait = wait_to_hear(
      sends(10, 2, [0]),
      steady(0),
      listens(40, [(0, 12)]),
      steady(0),
      limit,
      () => {
        chances += 1
        chances <= 2
      },
    )
    expect (wait else -1) == expected
  }
}

fn expect_confirmed(winner: Vetted, seed: Int) {
  (left, right) = winner.worst_dropout()
  worst = winner.worst_wait()
  expect wait_to_meet(winner.pair, steady(left), steady(right), worst, () => false) == worst
  expect replay(winner.pair, worst, Conditions { drift: 0, loss: 0, trials: 100, seed }).late == 0
}

test "the replay confirms the sweep's worst case, and finds none worse" (
  small: SmallRadio,
  family: Family,
  seed: Int,
) {
  expect_confirmed(planner.plan(small.radio(), family).winner, seed)
}

test "every hearing aid gets a plan, whose worst case the replay confirms" (
  aid: HearingAid,
  seed: Int,
) {
  expect_confirmed(planner.plan(aid.radio(), none).winner, seed)
}

test "loss makes as many trials late as it should" {
  // Each direction has one chance within the worst wait, so both are on time in 0.8 * 0.8 of
  // trials.
  winner = planner.plan(Radio { budget: 10, beacon_length: 500, channels: 1 }, :coprime).winner
  lossy = Conditions { drift: 0, loss: 20, trials: 4000, seed: 1 }
  expect 1340 < replay(winner.pair, winner.worst_wait(), lossy).late < 1540
  expect replay(winner.pair, winner.worst_wait(), Conditions { ..lossy, loss: 100, trials: 5 })
    == Summary { median: none, percentile_99: none, longest: none, late: 5, gave_up: 5 }
}

test "drift alone can make a trial late" {
  winner = planner.plan(Radio { budget: 5, beacon_length: 50, channels: 1 }, :coprime).winner
  expect replay(winner.pair, winner.worst_wait(), Conditions {
    drift: 2000,
    loss: 0,
    trials: 200,
    seed: 1,
  }).late > 0
}

test "trials that gave up count as the longest" {
  var outcomes: List<Int?> = [none]
  for wait in reverse 1..200 { outcomes.push(wait) }
  expect summarize(outcomes, 150)
    == Summary { median: 100, percentile_99: 198, longest: none, late: 50, gave_up: 1 }
  expect summarize([7], 7)
    == Summary { median: 7, percentile_99: 7, longest: 7, late: 0, gave_up: 0 }
}
