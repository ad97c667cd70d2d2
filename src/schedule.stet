// What one radio does with its time. All times are whole ticks of that radio's own clock.
part proofs/schedule

import ./rules

// This leaves room to add a few times together in an Int.
pub const max_ticks = 1 << 60

pub type Tick = Int where 0 <= it <= max_ticks
pub type Length = Int where 1 <= it <= max_ticks
pub type Channel = u8

// The percentage of its time for which a radio may be on.
pub type Budget = Decimal(2) where 0.01 <= it <= 100, "has to be a percentage from 0.01 to 100"

// A budget of 100% has this many units.
pub const whole_budget = 10_000

pub data Beacon { start: Tick, channel: Channel }
pub data Window { start: Tick, length: Length, channel: Channel }

// Beacons of one length, which repeat every period. The radio is on for a wake before each burst,
// and for a hop before each of its later beacons.
pub data Sending {
  period: Length,
  length: Length,
  beacons: List<Beacon>,
  wake: Tick = 0,
  hop: Tick = 0,
}

// Listening windows, which repeat every period. The radio is on for a wake before each.
pub data Listening { period: Length, windows: List<Window>, wake: Tick = 0 }

// Beacons may repeat more often than windows do, so each has its own period.
pub data Schedule { sending: Sending, listening: Listening }

// The ticks that a radio spends on each job in one cycle.
pub data TimeOn { sending: Int, listening: Int, waking: Int, hopping: Int }

pub fn Beacon.starts_burst(self) -> Bool { @channel == 0 }

// The length of the wake or the hop that's just before this beacon.
pub fn Sending.lead_in(self, beacon: Beacon) -> Tick {
  if beacon.starts_burst() { @wake } else { @hop }
}

// The beacons that get through if every other channel is jammed.
pub fn Sending.only(self, channel: Channel) -> Sending {
  claim result == rules.on_channel(self, channel)

  Sending {
    period: @period,
    length: @length,
    beacons: @beacons.filter(beacon => beacon.channel == channel),
    wake: @wake,
    hop: @hop,
  }
}

// Whether the beacons, with their wakes and hops, are in order, apart and within their period.
pub fn Sending.is_orderly(self) -> Bool {
  claim result == rules.beacons_are_apart(self)

  var free_from = 0
  for beacon in @beacons {
    if beacon.start - @lead_in(beacon) < free_from { return false }
    free_from = beacon.start + @length
  }

  free_from <= @period
}

// Whether each hop begins as a beacon ends, so that the radio is awake for it.
pub fn Sending.has_unbroken_bursts(self) -> Bool {
  claim result == rules.hops_follow_beacons(self)

  for at, beacon in @beacons {
    if beacon.starts_burst() { continue }
    if at == 0 or @beacons[at - 1].start + @length + @hop != beacon.start { return false }
  }

  true
}

// Whether the windows, with their wakes, are in order, apart and within their period.
pub fn Listening.is_orderly(self) -> Bool {
  claim result == rules.windows_are_apart(self)

  var free_from = 0
  for window in @windows {
    if window.start - @wake < free_from { return false }
    free_from = window.start + window.length
  }

  free_from <= @period
}

// Whether no beacon, and no beacon's wake or hop, takes up a tick in from..to.
fn Sending.is_idle_during(self, from: Tick, to: Int) -> Bool {
  proved require rules.beacons_are_apart(self)
  claim if result { rules.is_idle_during(self, from, to) }

  first = @beacons.first() else return true
  start = from % @period
  ended = @beacons.partition_point(beacon => beacon.start + @length <= start)
  busy_from = if @beacons.get(ended) is some(next) {
    next.start - @lead_in(next)
  } else {
    first.start - @lead_in(first) + @period
  }

  start + (to - from) <= busy_from
}

// The ticks after which a playable schedule repeats.
pub fn Schedule.cycle(self) -> Length { @listening.period }

pub fn Schedule.keeps_to(self, channels: Int) -> Bool {
  @sending.beacons.all(beacon => beacon.channel < channels)
    and @listening.windows.all(window => window.channel < channels)
}

// Whether one radio can do all of this, given that it can only do one thing at a time.
pub fn Schedule.is_playable(self) -> Bool {
  claim if result { rules.does_one_thing_at_a_time(self) }
  claim if result { rules.never_has_two_jobs(self) } by { jobs_stay_apart(self) }

  @cycle() % @sending.period == 0
    and @sending.is_orderly()
    and @listening.is_orderly()
    and @listening.windows.all(
      window => @sending.is_idle_during(
        window.start - @listening.wake,
        window.start + window.length,
      )
    )
}

// Where the energy goes in a playable schedule.
pub fn Schedule.time_on(self) -> TimeOn {
  repeats = @cycle() / @sending.period
  bursts = @sending.beacons.count(beacon => beacon.starts_burst())
  TimeOn {
    sending: @sending.beacons.size * @sending.length * repeats,
    listening: @listening.windows.sum(window => window.length),
    waking: bursts * @sending.wake * repeats + @listening.windows.size * @listening.wake,
    hopping: (@sending.beacons.size - bursts) * @sending.hop * repeats,
  }
}

// The ticks for which the radio is on in one cycle of a playable schedule.
pub fn Schedule.awake_ticks(self) -> Int {
  claim result
    == rules.beacon_ticks(@sending) * (@cycle() / @sending.period) + rules.window_ticks(@listening)

  proof lead_ins_add_up(@sending, @sending.beacons)
  TimeOn { sending, listening, waking, hopping } = @time_on()
  sending + listening + waking + hopping
}

pub fn Schedule.fits(self, budget: Budget) -> Bool {
  claim if @cycle() % @sending.period == 0 { result == rules.is_within_budget(self, budget) }

  i128(@awake_ticks()) * whole_budget <= i128(budget.units) * @cycle()
}
