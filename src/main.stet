// rendezvous --budget PERCENT --beacon TICKS [options]
import cli
import io
import system
import ./planner { Family }
import ./radio { BeaconLength, ChannelCount, Delay, Drift, Margin, Radio }
import ./replay { Conditions, Loss, TrialCount }
import ./report { TickRate }
import ./schedule { Budget }

// Designs beacon and listening schedules with which two mostly sleeping radios find each other, and
// prints the worst wait over every offset between their clocks. Then replays the best with drift
// and loss. Only designs that stand the clocks' drift are considered. A burst is one beacon on each
// channel. While a radio wakes or hops, it's on, but it sends and hears nothing. A margin keeps
// each window open longer, for timers that fire early or late. It's ordinary listening, and counts
// against the budget. Choose four times the most that a timer may be off either way.
data Options {
  budget: Budget,  // how much of the time each radio may be on
  beacon: BeaconLength,  // how long a beacon lasts
  channels: ChannelCount = 1,  // how many channels the radios have to meet on
  wake: Delay = 0,  // how long a radio takes to wake before each burst or window
  hop: Delay = 0,  // how long a radio takes to change channel within a burst
  margin: Margin = 0,  // how much longer each listening window stays open
  family: Family?,  // only consider this kind of design
  tick_rate: TickRate = 1_000_000,  // ticks in a second, for showing waits in seconds
  drift: Drift = 20,  // how far each clock may be fast or slow
  loss: Loss = 5,  // how many beacons are lost in the replay
  trials: TrialCount = 1000,  // how many dropouts to replay
  seed: Int = 1,  // the same seed replays the same dropouts
  csv: Bool,  // print the recommended schedules in full, in place of the report
}

Options is cli.Cli {
  budget as "--budget PERCENT",
  beacon as "--beacon TICKS",
  wake as "--wake TICKS",
  hop as "--hop TICKS",
  margin as "--margin TICKS",
  family as "--family",
  tick_rate as "--tick-rate HZ",
  drift as "--drift PPM",
  loss as "--loss PERCENT"
}

spec fn Options.describe(self, radio: Radio) -> Bool {
  radio.budget == @budget
    and radio.beacon_length == @beacon
    and radio.channels == @channels
    and radio.drift == @drift
    and radio.wake == @wake
    and radio.hop == @hop
    and radio.margin == @margin
}

fn output_for(options: Options) -> Text {
  // Whatever is shown was vetted for the radio that the user described.
  claim before report.plan_text(shown, _) { options.describe(shown.winner.radio) }
  claim before report.schedules_csv(shown) { options.describe(shown.radio) }

  // A refusal is about that radio too, and the family that the user asked for.
  claim before planner.plan(planned, only) { options.describe(planned) and only == options.family }

  // A report warns of jamming, unless the aids stand it.
  claim if succeeds {
    every report.plan_text(shown, _) returned _ {
      result.contains(report.jamming_warning) or shown.winner.stands_jamming(options.drift)
    }
  }

  radio = Radio {
    budget: options.budget,
    beacon_length: options.beacon,
    channels: options.channels,
    drift: options.drift,
    wake: options.wake,
    hop: options.hop,
    margin: options.margin,
  }

  plan = planner.plan(radio, options.family)
  if options.csv { return report.schedules_csv(plan.winner) }

  conditions = Conditions {
    drift: options.drift,
    loss: options.loss,
    trials: options.trials,
    seed: options.seed,
  }

  summary = replay.replay(plan.winner.pair, plan.winner.worst_wait(), conditions)
  text = report.plan_text(plan, options.tick_rate)
    + "\n"
    + report.replay_text(summary, conditions, options.tick_rate)
  prove if plan.needs_jamming_warning() { text.contains(report.jamming_warning) }
  text
}

// If a number doesn't even fit in an Int, cli says that it's out of range without giving the range.
// The owner asked that these three options always give theirs. Nobody has asked that of the others,
// so they keep cli's message.
fn with_range_spelled_out(take error: cli.Error) -> cli.Error {
  if error.reason is :invalid and "{error.name}" is "--wake" | "--hop" | "--margin" {
    cli.invalid("rendezvous", "{error.name}: has to be from 0 to 100,000 ticks")
  } else {
    error
  }
}

fn main() -> u8 {
  options = cli.read<Options>("rendezvous") catch e { return cli.report(with_range_spelled_out(e)) }
  output = output_for(options) catch planner.NoDesign(refusal) {
    return io.report(3, "rendezvous: {system.unquoted_line(report.refusal_text(refusal))}")
  }

  io.with_stdout(add => add(output)) catch e {
    return io.report(1, "rendezvous: output was lost: {e}")
  }

  0
}
