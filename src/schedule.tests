import ./model
import ./samples { Sketch, listens, sends }

fn playable(sending: Sending, listening: Listening) -> Bool {
  Schedule { sending, listening }.is_playable()
}

test "a window may touch a beacon, but not overlap it" {
  beacons = sends(10, 2, [1])
  expect playable(beacons, listens(20, [(3, 8), (13, 7)]))
  expect not playable(beacons, listens(20, [(2, 3)]))
  expect not playable(beacons, listens(20, [(3, 9)]))
  expect not playable(beacons, listens(20, [(12, 1)]))
}

test "beacons and windows stay in order, apart and inside their periods" {
  expect playable(sends(10, 2, [0, 2, 8]), listens(10, [(4, 2), (6, 2)]))
  expect not playable(sends(10, 2, [0, 1]), listens(10, []))
  expect not playable(sends(10, 2, [4, 0]), listens(10, []))
  expect not playable(sends(10, 2, [9]), listens(10, []))
  expect not playable(sends(10, 2, []), listens(10, [(4, 3), (6, 2)]))
  expect not playable(sends(10, 2, []), listens(10, [(8, 3)]))
}

test "the beacons have to repeat a whole number of times in a cycle" {
  expect not playable(sends(10, 2, [0]), listens(15, [(2, 1)]))
}

test "a budget may be used up, but not exceeded" {
  schedule = Schedule { sending: sends(100, 2, [0]), listening: listens(400, [(2, 12)]) }
  expect schedule.awake_ticks() == 20
  expect schedule.fits(5) and not schedule.fits(4.99)
}

test "a wake or a hop may touch what comes before it, but not overlap it" {
  burst = Sending {
    period: 20,
    length: 2,
    beacons: [Beacon { start: 3, channel: 0 }, Beacon { start: 6, channel: 1 }],
    wake: 3,
    hop: 1,
  }

  expect playable(burst, Listening { ..listens(40, [(11, 2), (16, 4)]), wake: 3 })
  expect not playable(Sending { ..burst, hop: 2 }, listens(40, []))
  expect not playable(burst, Listening { ..listens(40, [(10, 2)]), wake: 3 })
  expect not playable(burst, Listening { ..listens(40, [(11, 2), (15, 4)]), wake: 3 })
  expect not playable(burst, listens(40, [(16, 5)]))
  expect not playable(burst, listens(40, [(25, 1)]))
}

test "a wake can't reach back into the end of the cycle before" {
  expect not playable(Sending { ..sends(10, 2, [1]), wake: 2 }, listens(10, [(5, 5)]))
  expect not playable(sends(10, 2, [8]), Listening { ..listens(10, [(1, 3)]), wake: 2 })
}

test "playability, energy and each job's time agree with a count of every tick" (
  beacons: Sketch,
  windows: Sketch,
  budget: Budget,
) {
  (wake, hop) = (each(0..3), each(0..3))
  sending = Sending { ..beacons.sending(each(1..=3)), wake, hop }
  drawn = windows.listening()
  listening = Listening { ..drawn, period: drawn.period.round_up(sending.period), wake }
  schedule = Schedule { sending, listening }

  ticks = List.filled_by(listening.period, tick => model.jobs_at(schedule, tick))
  starts_in_period = listening.windows.all(window => window.start >= wake)
    and sending.beacons.all(beacon => beacon.start >= if beacon.channel == 0 { wake } else { hop })
  expect schedule.is_playable() == (starts_in_period and ticks.all(jobs => jobs.size <= 1))
  if schedule.is_playable() {
    expect schedule.time_on() == TimeOn {
      sending: ticks.count(jobs => jobs.has(:send)),
      listening: ticks.count(jobs => jobs.has(:listen)),
      waking: ticks.count(jobs => jobs.has(:wake)),
      hopping: ticks.count(jobs => jobs.has(:hop)),
    }

    awake = ticks.count(jobs => not jobs.is_empty())
    expect schedule.awake_ticks() == awake
    expect schedule.fits(budget) == (awake * 10_000 <= budget.units * ticks.size)
  }
}
