// Why counting bursts counts every wake and hop, and why jobs that are apart in one cycle are apart
// in all of them.
part of schedule

proof fn lead_ins_add_up(sending: Sending, beacons: [Beacon]) {
  spec bursts = beacons.count(beacon => beacon.starts_burst())

  claim beacons.sum(beacon => rules.lead_in(sending, beacon) + sending.length)
    == beacons.size * sending.length + bursts * sending.wake + (beacons.size - bursts) * sending.hop

  if beacons.size > 0 { lead_ins_add_up(sending, beacons[..beacons.size - 1]) }
}

proof fn one_job_at(schedule: Schedule, tick: Int) {
  require rules.does_one_thing_at_a_time(schedule)
  claim not rules.has_two_jobs(schedule, tick)

  Schedule { sending, listening } = schedule
  in_cycle = tick.floor_mod(listening.period)
  in_period = tick.floor_mod(sending.period)
  prove in_cycle % sending.period == in_period

  prove every window in listening.windows {
    if rules.is_on_for_window(listening, window, tick) { not rules.is_busy(sending, in_cycle) }
  }
}

proof fn jobs_stay_apart(schedule: Schedule) {
  require rules.does_one_thing_at_a_time(schedule)
  claim rules.never_has_two_jobs(schedule)

  prove every tick: Int { not rules.has_two_jobs(schedule, tick) } by { one_job_at(schedule, tick) }
}
