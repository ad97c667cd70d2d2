// rendezvous --budget PERCENT --beacon TICKS [--channels N]
import cli
import io
import ./planner { Family }
import ./radio { BeaconLength, ChannelCount, Radio }
import ./report { TickRate }
import ./schedule { Budget }

// Designs beacon and listening schedules with which two mostly sleeping radios find each other, and
// prints the worst wait over every offset between their clocks.
data Options {
  budget: Budget,                   // how much of the time each radio may be on
  beacon: BeaconLength,             // how long a beacon lasts
  channels: ChannelCount = 1,       // how many channels the radios have to meet on
  family: Family?,                  // only consider this kind of design
  tick_rate: TickRate = 1_000_000,  // ticks in a second, for showing waits in seconds
}

Options is cli.Cli {
  budget as "--budget PERCENT",
  beacon as "--beacon TICKS",
  family as "--family",
  tick_rate as "--tick-rate HZ"
}

fn main() -> u8 {
  options = cli.read<Options>("rendezvous") catch e { return cli.report(e) }
  radio = Radio {
    budget: options.budget,
    beacon_length: options.beacon,
    channels: options.channels,
  }

  output = report.plan_text(planner.plan(radio, options.family), options.tick_rate)
  io.with_stdout(add => add(output)) catch e {
    return io.report(1, "rendezvous: output was lost: {e}")
  }

  0
}
