// What the proofs in this folder all rest on. None of them runs.
//
// A design keeps its beacons and windows to its slots. So the offsets between two clocks come in
// runs that are a slot wide, and the same beacons are heard throughout a run. Each family proves
// that of its schedules in `stands_bad_timing`, and then:
// - drift.stet shows that drift at most triples the worst wait.
// - jamming.stet shows the same of the one-channel wait, for less drift.
// - margin.stet shows that the margin is spare, and so covers timers that fire early or late.
import ../../radio { Margin, Pair }
import ../../rules
import ../../schedule { Beacon, Listening, Sending, Tick, Window }

// The beacon enters the window, and reaches its margin, at offsets that are a whole number of slots
// from `base`.
pub spec fn lines_up(
  beacon: Beacon,
  window: Window,
  length: Int,
  slot: Int,
  base: Tick,
  margin: Margin,
) -> Bool {
  slot >= margin + 2
    and (window.start - beacon.start - base) % slot == 0
    and (window.length - margin - length) % slot == 0
}

// A run of offsets starts at `base`, and at each whole number of slots from it.
pub spec fn is_slotted(
  sending: Sending,
  listening: Listening,
  slot: Int,
  base: Tick,
  margin: Margin,
) -> Bool {
  slot >= margin + 2
    and sending.period % slot == 0
    and listening.period % slot == 0
    and every beacon in sending.beacons {
      every window in listening.windows {
        if window.channel == beacon.channel {
          lines_up(beacon, window, sending.length, slot, base, margin)
        }
      }
    }
}

pub spec fn both_are_slotted(pair: Pair, slot: Int, base: Tick, margin: Margin) -> Bool {
  is_slotted(pair.left.sending, pair.right.listening, slot, base, margin)
    and is_slotted(pair.right.sending, pair.left.listening, slot, base, margin)
}

// A beacon that's inside a window a margin and a tick into a run has room there for the whole run,
// without using the margin.
pub proof fn has_room_for_run(
  beacon: Beacon,
  window: Window,
  sending: Sending,
  period: Int,
  slot: Int,
  base: Tick,
  margin: Margin,
  run: Int,
  time: Int,
) {
  spec place = (time + run + margin + 1 - window.start).floor_mod(period)

  require period > 0, lines_up(beacon, window, sending.length, slot, base, margin)
  require sending.period % slot == 0, period % slot == 0, (run - base) % slot == 0
  require rules.starts_at(beacon, sending.period, time)
  require rules.is_inside(window, period, sending.length, time + run + margin + 1)

  claim place > margin and place - 1 + slot + sending.length <= window.length

  prove (time + run - window.start) % slot == 0
  prove (place - margin - 1) % slot == 0
}
