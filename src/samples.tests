// Small schedules for tests to generate. The numbers are small so that beacons and windows often
// meet, and so that a model can step through every tick.
import ./radio { Delay, Margin, Radio }
import ./schedule { Beacon, Budget, Listening, Sending, Window }

pub type Small = Int where 0 <= it <= 7
pub type SmallChannel = u8 where it <= 1

// Something that a radio does after sleeping for `gap` ticks. A window lasts `extra` + 1 ticks.
pub data Step { gap: Small, extra: Small, channel: SmallChannel }
pub type Steps = List<Step> where it.size <= 4

// A period's steps, and the ticks of sleep that follow them.
pub data Sketch { steps: Steps, rest: Small }

pub fn Sketch.sending(self, length: Int) -> Sending {
  var beacons = List<Beacon>(), now = 0
  for step in @steps {
    beacons.push(Beacon { start: now + step.gap, channel: step.channel })
    now += step.gap + length
  }

  Sending { period: max(now + @rest, 1), length, beacons }
}

pub fn Sketch.listening(self) -> Listening {
  var windows = List<Window>(), now = 0
  for step in @steps {
    windows.push(Window { start: now + step.gap, length: step.extra + 1, channel: step.channel })
    now += step.gap + step.extra + 1
  }

  Listening { period: max(now + @rest, 1), windows }
}

// Beacons on channel 0, by their starts.
pub fn sends(period: Int, length: Int, starts: [Int]) -> Sending {
  Sending { period, length, beacons: starts.map(start => Beacon { start, channel: 0 }) }
}

// Windows on channel 0, each as its start and its length.
pub fn listens(period: Int, windows: [(Int, Int)]) -> Listening {
  Listening {
    period,
    windows: windows.map(((start, length)) => Window { start, length, channel: 0 }),
  }
}

// The two kinds of radio below have their own fields, so that each is drawn from its own range.
// With a `where` on a whole Radio, most draws are thrown away and much of the range is never tried.
fn steady_radio(
  budget: Budget,
  beacon_length: Int,
  channels: Int,
  wake: Delay,
  hop: Delay,
  margin: Margin,
) -> Radio {
  Radio { budget, beacon_length, channels, drift: 0, wake, hop, margin }
}

// A radio whose schedules are quick to sweep, and whose lengths are still in range if doubled.
pub data SmallRadio {
  budget: Budget where it >= 3,
  beacon_length: Int where 1 <= it <= 200,
  channels: Int where 1 <= it <= 6,
  wake: Delay where it <= 50_000,
  hop: Delay where it <= 50_000,
  margin: Margin where it <= 50_000,
}

pub fn SmallRadio.radio(self) -> Radio {
  steady_radio(@budget, @beacon_length, @channels, @wake, @hop, @margin)
}

// A radio such as hearing aids have.
pub data HearingAid {
  budget: Budget where 0.1 <= it <= 2,
  beacon_length: Int where 100 <= it <= 1000,
  channels: Int where 1 <= it <= 40,
  wake: Delay,
  hop: Delay,
  margin: Margin,
}

pub fn HearingAid.radio(self) -> Radio {
  steady_radio(@budget, @beacon_length, @channels, @wake, @hop, @margin)
}

// The same beacons, in ticks that are `factor` times as short.
pub fn stretch_sending(take sending: Sending, factor: Int) -> Sending {
  sending.period *= factor
  sending.length *= factor
  sending.wake *= factor
  sending.hop *= factor
  for edit beacon in sending.beacons { beacon.start *= factor }
  sending
}

pub fn stretch_listening(take listening: Listening, factor: Int) -> Listening {
  listening.period *= factor
  listening.wake *= factor
  for edit window in listening.windows {
    window.start *= factor
    window.length *= factor
  }

  listening
}
