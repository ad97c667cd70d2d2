// What the user asks for, and the two building blocks that every design is made of.
//
// A design divides time into slots. A burst is one beacon on each channel, with a hop between each
// and the next, and a window catches its own channel's beacon from any burst that starts within one
// slot. It then stays open for a margin. Each burst and each window comes just after a wake.
part proofs/radio

import ./schedule { Beacon, Budget, Length, Listening, Schedule, Sending, Tick, Window }

// With these limits and no drift, each family has a design whose span is within max_span_ticks.
pub type BeaconLength = Int where 1 <= it <= 100_000, "has to be from 1 to 100,000 ticks"
pub type ChannelCount = Int where 1 <= it <= 100, "has to be from 1 to 100"

// How long the radio takes to wake or to change channel.
pub type Delay = Int where 0 <= it <= 100_000, "has to be from 0 to 100,000 ticks"

// How much later each window closes.
pub type Margin = Int where 0 <= it <= 100_000, "has to be from 0 to 100,000 ticks"

// How far each clock may be fast or slow.
pub type Drift = Int where 0 <= it <= 100_000, "has to be from 0 to 100,000 parts per million"

// A design's span is its number of slots between meetings. If that times the drift is within this
// limit, two clocks slide apart by about four-fifths of a slot at most from one meeting to the
// next.
const max_span_drift = 400_000

// On 100 channels, a design whose span lasts this long still repeats within schedule.max_ticks.
const max_span_ticks = 10_000_000_000_000_000

pub data Radio {
  budget: Budget,
  beacon_length: BeaconLength,
  channels: ChannelCount,
  drift: Drift,
  wake: Delay = 0,
  hop: Delay = 0,
  margin: Margin = 0,
}

pub data Pair { left: Schedule, right: Schedule }

// The ticks from the start of a burst to its beacon on this channel.
pub fn Radio.place_in_burst(self, channel: u8) -> Int { channel * (@beacon_length + @hop) }

// This includes the burst's hops, and not its wake.
pub fn Radio.burst_length(self) -> Int { @channels * @beacon_length + (@channels - 1) * @hop }

// The ticks for which the radio is on to send a burst.
pub fn Radio.burst_cost(self) -> Int { @wake + @burst_length() }

// The ticks for which the radio is on for a window, beyond its slots.
pub fn Radio.window_overhead(self) -> Int { @wake + @beacon_length + @margin }

// With a shorter slot, a window's margin and its spare tick would make up a whole extra one. The
// worst wait would then rely on them, and could be below the design's `least_wait`.
pub fn Radio.min_slot(self) -> Int { @margin + 2 }

// Returns the burst whose wake begins at `start`.
pub fn Radio.burst(self, start: Tick) -> List<Beacon> {
  claim every beacon in result {
    beacon.channel < @channels and beacon.start == start + @wake + @place_in_burst(beacon.channel)
  }

  List.filled_by(@channels, channel => Beacon {
    start: start + @wake + @place_in_burst(u8(channel)),
    channel: u8(channel),
  })
}

// Returns the window for bursts whose wakes begin in the `width` ticks from `start`. Apart from its
// margin, it's one tick longer than whole-tick offsets need. Real clocks differ by fractions of a
// tick, and without that tick a beacon could straddle the edge of every window.
pub fn Radio.window(self, start: Tick, width: Length, channel: u8) -> Window {
  Window {
    start: start + @wake + @place_in_burst(channel),
    length: width + @beacon_length + @margin,
    channel,
  }
}

pub fn Radio.sending(self, period: Length, take beacons: List<Beacon>) -> Sending {
  Sending { period, length: @beacon_length, beacons, wake: @wake, hop: @hop }
}

pub fn Radio.listening(self, period: Length, take windows: List<Window>) -> Listening {
  Listening { period, windows, wake: @wake }
}

// Returns the shortest slot with which a radio stays within its budget, if every `slots` slots it's
// on for `open_slots` slots and `fixed_ticks` ticks. Returns none if no slot is long enough.
pub fn Radio.shortest_slot(self, slots: Int, open_slots: Int, fixed_ticks: Int) -> Int? {
  claim every slot: Int {
    if fixed_ticks > 0 {
      (result is some(shortest) and shortest <= slot)
        == (slot >= @min_slot()
          and 10_000 * (open_slots * slot + fixed_ticks) <= @budget.units * slots * slot)
    }
  }

  spare = @budget.units * slots - schedule.whole_budget * open_slots
  if spare <= 0 { return none }
  max((schedule.whole_budget * fixed_ticks).ceil_div(spare), @min_slot())
}

// The least that the worst wait can be, if at some offset one beacon is heard in every `slots`
// slots. A poor design's may not fit in an Int.
pub fn Radio.least_wait(self, slots: Int, slot: Int) -> i128 {
  i128(slots) * slot + @beacon_length - 1
}

// A design's worst wait is always below this, so one whose `least_wait` reaches it can't beat that
// design. The bound is a burst because the bursts that are heard start at most a span apart. Only
// the channel can add to that, by putting the next beacon that's heard later in its burst than the
// last one was.
pub fn Radio.too_slow(self, least_wait: i128) -> i128 { least_wait + @burst_length() }

// The lowest `least_wait` of a design whose span lasts too long.
pub fn Radio.too_long_wait(self) -> i128 { @least_wait(1, max_span_ticks + 1) }

pub fn Radio.stands_drift(self, span: Int) -> Bool { i128(span) * @drift <= max_span_drift }

// Whether a design may be considered, if it meets once in every `span` slots.
pub fn Radio.allows_span(self, span: Int, slot: Int) -> Bool {
  @stands_drift(span) and @least_wait(span, slot) < @too_long_wait()
}
