import ./model
import ./samples { Sketch, Small, listens, sends }

fn playable(sending: Sending, listening: Listening) -> Bool {
  Schedule { sending, listening }.is_playable()
}

test "a window may touch a beacon, but not overlap it" {
  beacons = sends(10, 2, [1])
  expect playable(beacons, listens(20, [(3, 8), (13, 7)]))
  expect not playable(beacons, listens(20, [(2, 3)]))
  expect not playable(beacons, listens(20, [(3, 9)]))
  expect not playable(beacons, listens(20, [(12, 1)]))
}

test "beacons and windows stay in order, apart and inside their periods" {
  expect playable(sends(10, 2, [0, 2, 8]), listens(10, [(4, 2), (6, 2)]))
  expect not playable(sends(10, 2, [0, 1]), listens(10, []))
  expect not playable(sends(10, 2, [4, 0]), listens(10, []))
  expect not playable(sends(10, 2, [9]), listens(10, []))
  expect not playable(sends(10, 2, []), listens(10, [(4, 3), (6, 2)]))
  expect not playable(sends(10, 2, []), listens(10, [(8, 3)]))
}

test "the beacons have to repeat a whole number of times in a cycle" {
  expect not playable(sends(10, 2, [0]), listens(15, [(2, 1)]))
}

test "a budget may be used up, but not exceeded" {
  schedule = Schedule { sending: sends(100, 2, [0]), listening: listens(400, [(2, 12)]) }
  expect schedule.awake_ticks() == 20
  expect schedule.fits(5) and not schedule.fits(4.99)
}

test "playability and energy agree with a count of every tick" (
  beacons: Sketch,
  windows: Sketch,
  extra: Small,
  budget: Budget,
) {
  sending = beacons.sending(1 + extra / 3)
  drawn = windows.listening()
  schedule = Schedule {
    sending,
    listening: Listening { ..drawn, period: drawn.period.round_up(sending.period) },
  }

  jobs = model.jobs_by_tick(schedule)
  expect schedule.is_playable() == jobs.all(count => count <= 1)
  if schedule.is_playable() {
    expect schedule.awake_ticks() == jobs.count(count => count > 0)
    expect schedule.fits(budget) == (jobs.sum() * 10_000 <= budget.units * jobs.size)
  }
}
