// The spec's rules, a tick at a time. Nothing here calls the code that it's compared with.
import ./schedule { Schedule }

// How many things the radio is asked to do in each tick of its listening period.
pub fn jobs_by_tick(schedule: Schedule) -> List<Int> {
  sending = schedule.sending
  List.filled_by(schedule.listening.period, tick => {
    sending.beacons.count(
      beacon => (tick - beacon.start).floor_mod(sending.period) < sending.length
    )
      + schedule.listening.windows.count(
        window => window.start <= tick < window.start + window.length
      )
  })
}
