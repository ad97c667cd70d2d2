// The spec's rules, a tick at a time. Nothing here calls the code that it's compared with.
import ./schedule { Listening, Schedule, Sending }

pub type Job = send | listen | wake | hop

// All that the radio is asked to do at this reading of its clock.
pub fn jobs_at(schedule: Schedule, tick: Int) -> List<Job> {
  Schedule { sending, listening } = schedule
  var jobs = List<Job>()
  for beacon in sending.beacons {
    if (tick - beacon.start).floor_mod(sending.period) < sending.length { jobs.push(:send) }
    between = (beacon.start - tick - 1).floor_mod(sending.period)
    if beacon.channel == 0 and between < sending.wake { jobs.push(:wake) }
    if beacon.channel > 0 and between < sending.hop { jobs.push(:hop) }
  }

  for window in listening.windows {
    if (tick - window.start).floor_mod(listening.period) < window.length { jobs.push(:listen) }
    if (window.start - tick - 1).floor_mod(listening.period) < listening.wake { jobs.push(:wake) }
  }

  jobs
}

// How many things the radio is asked to do in each tick of its listening period.
pub fn jobs_by_tick(schedule: Schedule) -> List<Int> {
  List.filled_by(schedule.listening.period, tick => jobs_at(schedule, tick).size)
}

// Which window is open at this reading of the listener's clock.
fn window_at(listening: Listening, clock: Int) -> Int? {
  tick = clock.floor_mod(listening.period)
  listening.windows.find_where(window => window.start <= tick < window.start + window.length)
}

// Whether a beacon starts when the sender's clock reads `time`, and one window on its channel is
// open for every tick of it.
pub fn is_heard(sending: Sending, listening: Listening, offset: Int, time: Int) -> Bool {
  beacon = sending.beacons.first_where(beacon => beacon.start == time.floor_mod(sending.period))
    else return false
  opened = window_at(listening, time + offset) else return false
  for tick in time + offset + 1..time + offset + sending.length {
    if tick.floor_mod(listening.period) == 0 or window_at(listening, tick) != opened {
      return false
    }
  }

  listening.windows[opened].channel == beacon.channel
}

// The ticks from a dropout to the end of the first beacon that's heard, or none if none ever is.
pub fn wait_from(sending: Sending, listening: Listening, offset: Int, dropout: Int) -> Int? {
  for time in dropout..dropout + sending.period * listening.period {
    if is_heard(sending, listening, offset, time) { return time + sending.length - dropout }
  }

  none
}

// The longest wait over every pair of clock readings, or none if some pair never ends its wait.
pub fn worst_wait(sending: Sending, listening: Listening) -> Int? {
  // Going back through two repeats of both periods, each dropout in the first sees its next beacon.
  var repeat: Int = sending.period, worst = 0
  while repeat % listening.period != 0 { repeat += sending.period }
  for offset in 0..listening.period {
    var next_end: Int? = none
    for time in reverse 0..2 * repeat {
      if is_heard(sending, listening, offset, time) { next_end = time + sending.length }
      if time < repeat { worst = max(worst, (try next_end) - time) }
    }
  }

  worst
}
