// Replays dropouts with clocks that drift and beacons that get lost. It follows the two radios from
// window to window in exact arithmetic, and shares none of its reasoning with the sweep.
import parallel
import random
import ./radio { Drift, Pair }
import ./schedule { Channel, Listening, Sending, Tick }

// A true clock counts this many ticks in a billion.
const true_rate = 1_000_000_000

// A trial gives up after this many times the worst wait.
pub const patience = 100

pub type Loss = Decimal(2) where 0 <= it <= 100, "has to be a percentage from 0 to 100"
pub type TrialCount = Int where 1 <= it <= 10_000_000, "has to be from 1 to 10,000,000"

// Each clock is fast or slow by up to `drift`, and each beacon is lost with a chance of `loss`.
pub data Conditions { drift: Drift, loss: Loss, trials: TrialCount, seed: Int }

// Waits are in true ticks, and are none where that trial gave up.
pub data Summary {
  median: Int?,
  percentile_99: Int?,
  longest: Int?,
  late: Size,  // trials that took longer than the worst wait, including those that gave up
  gave_up: Size,
}

// A radio's clock reads `start` at the dropout, and then counts `rate` ticks in a billion true
// ones.
data Timer { start: Tick, rate: Int }

// Converts ticks since the dropout from one clock's rate to another's.
fn convert(ticks: Int, from_rate: Int, to_rate: Int, rounding: Round) -> Int {
  ticks.mul_div(to_rate, from_rate, rounding) else panic("two rates differ by less than a quarter")
}

// Returns the end of the first beacon on the channel that's wholly in from..to and isn't lost. All
// three are readings of the sender's clock.
fn first_received(
  sending: Sending,
  channel: Channel,
  from: Int,
  to: Int,
  is_lost: fn() -> Bool,
) -> Int? {
  for base in from - from % sending.period..to by sending.period {
    begun = sending.beacons.partition_point(beacon => base + beacon.start < from)
    for beacon in sending.beacons[begun..] {
      end = base + beacon.start + sending.length
      if end > to { return none }
      if beacon.channel == channel and not is_lost() { return end }
    }
  }

  none
}

// Returns the true ticks from the dropout until a beacon has been heard, or none if that's more
// than `limit`. The beacons and the windows have to be orderly.
fn wait_to_hear(
  sending: Sending,
  sender: Timer,
  listening: Listening,
  listener: Timer,
  limit: Tick,
  is_lost: fn() -> Bool,
) -> Int? {
  give_up = convert(limit, true_rate, listener.rate, :ceiling)
  for base in -(listener.start % listening.period)..give_up by listening.period {
    closed = listening.windows.partition_point(window => base + window.start + window.length <= 0)
    for window in listening.windows[closed..] {
      opens = base + window.start
      if opens >= give_up { return none }
      from = sender.start + convert(max(opens, 0), listener.rate, sender.rate, :ceiling)
      to = sender.start + convert(opens + window.length, listener.rate, sender.rate, :floor)
      end = first_received(sending, window.channel, from, to, is_lost) else continue
      wait = convert(end - sender.start, sender.rate, true_rate, :ceiling)
      return if wait <= limit { wait } else { none }
    }
  }

  none
}

// Returns the true ticks until each aid has heard the other.
fn wait_to_meet(pair: Pair, left: Timer, right: Timer, limit: Tick, is_lost: fn() -> Bool) -> Int? {
  to_right = try wait_to_hear(pair.left.sending, left, pair.right.listening, right, limit, is_lost)
  to_left = try wait_to_hear(pair.right.sending, right, pair.left.listening, left, limit, is_lost)
  max(to_right, to_left)
}

spec fn Timer.is_within(self, ppm: Int) -> Bool {
  1_000_000 * (@rate - true_rate).abs() <= ppm * true_rate
}

// Returns the left's clock and the right's at a random dropout.
fn draw_timers(edit rng: random.Rng, pair: Pair, drift: Drift) -> (Timer, Timer) {
  claim result.0.is_within(drift) and result.1.is_within(drift)

  most = drift * (true_rate / 1_000_000)
  left = Timer { start: rng.below(pair.left.cycle()), rate: true_rate + rng.between(-most, most) }
  right = Timer { start: rng.below(pair.right.cycle()), rate: true_rate + rng.between(-most, most) }
  (left, right)
}

// Each trial has its own stream of random numbers, so the cores' order makes no difference.
fn run_trial(pair: Pair, conditions: Conditions, trial: Int, limit: Tick) -> Int? {
  var rng = random.stream(conditions.seed, trial)
  (left, right) = draw_timers(edit rng, pair, conditions.drift)
  wait_to_meet(pair, left, right, limit, () => rng.below(10_000) < conditions.loss.units)
}

// A percentile is the shortest wait that at least that share of the trials kept within.
fn summarize(outcomes: [Int?], worst_wait: Int) -> Summary {
  require outcomes.size > 0

  waits = outcomes.filter_map(outcome => outcome).sorted()
  Summary {
    median: waits.get(outcomes.size.ceil_div(2) - 1),
    percentile_99: waits.get((99 * outcomes.size).ceil_div(100) - 1),
    longest: waits.get(outcomes.size - 1),
    late: outcomes.size - waits.count(wait => wait <= worst_wait),
    gave_up: outcomes.size - waits.size,
  }
}

// Drops the link at random moments. Both schedules have to be playable.
pub fn replay(pair: Pair, worst_wait: Int, conditions: Conditions) -> Summary {
  outcomes = parallel.filled_by(
    conditions.trials,
    trial => run_trial(pair, conditions, trial, patience * worst_wait),
  )
  summarize(outcomes, worst_wait)
}
