// What one radio does with its time. All times are whole ticks of that radio's own clock.
import ./rules

// This leaves room to add a few times together in an Int.
pub const max_ticks = 1 << 60

pub type Tick = Int where 0 <= it <= max_ticks
pub type Length = Int where 1 <= it <= max_ticks
pub type Channel = u8

// The percentage of its time for which a radio may be on.
pub type Budget = Decimal(2) where 0.01 <= it <= 100, "has to be a percentage from 0.01 to 100"

// A budget of 100% has this many units.
pub const whole_budget = 10_000

pub data Beacon { start: Tick, channel: Channel }
pub data Window { start: Tick, length: Length, channel: Channel }

// Beacons of one length, which repeat every period.
pub data Sending { period: Length, length: Length, beacons: List<Beacon> }

// Listening windows, which repeat every period.
pub data Listening { period: Length, windows: List<Window> }

// Beacons may repeat more often than windows do, so each has its own period.
pub data Schedule { sending: Sending, listening: Listening }

// The beacons that get through if every other channel is jammed.
pub fn Sending.only(self, channel: Channel) -> Sending {
  claim result.period == @period and result.length == @length
  claim every beacon in result.beacons { beacon.channel == channel and @beacons.has(beacon) }
  claim every beacon in @beacons { beacon.channel != channel or result.beacons.has(beacon) }
  claim result == rules.on_channel(self, channel)

  Sending {
    period: @period,
    length: @length,
    beacons: @beacons.filter(beacon => beacon.channel == channel),
  }
}

// Whether the beacons are in order, don't overlap and end within their period.
pub fn Sending.is_orderly(self) -> Bool {
  claim result == rules.beacons_are_apart(self)

  var free_from = 0
  for beacon in @beacons {
    if beacon.start < free_from { return false }
    free_from = beacon.start + @length
  }

  free_from <= @period
}

// Whether the windows are in order, don't overlap and end within their period.
pub fn Listening.is_orderly(self) -> Bool {
  claim result == rules.windows_are_apart(self)

  var free_from = 0
  for window in @windows {
    if window.start < free_from { return false }
    free_from = window.start + window.length
  }

  free_from <= @period
}

// Whether no beacon is on the air during this window.
fn Sending.is_silent_during(self, window: Window) -> Bool {
  proved require rules.beacons_are_apart(self)
  claim if result { rules.is_silent_during(self, window) }

  first = @beacons.first() else return true
  start = window.start % @period
  ended = @beacons.partition_point(beacon => beacon.start + @length <= start)
  next_start = if @beacons.get(ended) is some(next) { next.start } else { first.start + @period }
  start + window.length <= next_start
}

// The ticks after which a playable schedule repeats.
pub fn Schedule.cycle(self) -> Length { @listening.period }

pub fn Schedule.keeps_to(self, channels: Int) -> Bool {
  @sending.beacons.all(beacon => beacon.channel < channels)
    and @listening.windows.all(window => window.channel < channels)
}

// Whether one radio can do all of this, given that it can only do one thing at a time.
pub fn Schedule.is_playable(self) -> Bool {
  claim if result { rules.does_one_thing_at_a_time(self) }

  @cycle() % @sending.period == 0
    and @sending.is_orderly()
    and @listening.is_orderly()
    and @listening.windows.all(window => @sending.is_silent_during(window))
}

// The ticks for which the radio is on in one cycle of a playable schedule.
pub fn Schedule.awake_ticks(self) -> Int {
  sending = @sending.beacons.size * @sending.length * (@cycle() / @sending.period)
  sending + @listening.windows.sum(window => window.length)
}

pub fn Schedule.fits(self, budget: Budget) -> Bool {
  claim if @cycle() % @sending.period == 0 { result == rules.is_within_budget(self, budget) }

  i128(@awake_ticks()) * whole_budget <= i128(budget.units) * @cycle()
}
