// Why counting bursts counts every wake and hop, and why jobs that are apart in one cycle are apart
// in all of them.
part of schedule

proof fn lead_ins_add_up(sending: Sending, beacons: [Beacon]) {
  spec bursts = beacons.count(beacon => beacon.starts_burst())

  claim beacons.sum(beacon => rules.lead_in(sending, beacon) + sending.length)
    == beacons.size * sending.length + bursts * sending.wake + (beacons.size - bursts) * sending.hop

  if beacons.size > 0 { lead_ins_add_up(sending, beacons[..beacons.size - 1]) }
}

proof fn wakes_add_up(listening: Listening, windows: [Window]) {
  claim windows.sum(window => listening.wake + window.length)
    == windows.size * listening.wake + windows.sum(window => window.length)

  if windows.size > 0 { wakes_add_up(listening, windows[..windows.size - 1]) }
}

proof fn falls_in_first_period(tick: Int, from: Int, to: Int, period: Length) {
  require 0 <= from, to <= period
  claim rules.is_during(tick, from, to, period) == (from <= tick.floor_mod(period) < to)
}

proof fn one_job_at(schedule: Schedule, tick: Int) {
  require rules.does_one_thing_at_a_time(schedule)
  claim not rules.has_two_jobs(schedule, tick)

  Schedule { sending, listening } = schedule
  in_cycle = tick.floor_mod(listening.period)
  in_period = tick.floor_mod(sending.period)
  prove in_cycle % sending.period == in_period
  prove every beacon in sending.beacons {
    rules.is_on_for_beacon(sending, beacon, tick)
      == (beacon.start - rules.lead_in(sending, beacon)
        <= in_period
        < beacon.start + sending.length)
  } by {
    from = beacon.start - rules.lead_in(sending, beacon)
    falls_in_first_period(tick, from, beacon.start + sending.length, sending.period)
  }

  prove every window in listening.windows {
    rules.is_on_for_window(listening, window, tick)
      == (window.start - listening.wake <= in_cycle < window.start + window.length)
  } by {
    from = window.start - listening.wake
    falls_in_first_period(tick, from, window.start + window.length, listening.period)
  }

  prove every window in listening.windows {
    if rules.is_on_for_window(listening, window, tick) { not rules.is_busy(sending, in_cycle) }
  }

  prove every beacon in sending.beacons {
    if rules.is_on_for_beacon(sending, beacon, tick) { rules.is_busy(sending, in_cycle) }
  }
}

proof fn jobs_stay_apart(schedule: Schedule) {
  require rules.does_one_thing_at_a_time(schedule)
  claim rules.never_has_two_jobs(schedule)

  prove every tick: Int { not rules.has_two_jobs(schedule, tick) } by { one_job_at(schedule, tick) }
}
