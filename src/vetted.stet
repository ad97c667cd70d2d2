// The one gate between a design and a recommendation. It trusts nothing about how a pair of
// schedules was made.
part proofs/vetted

import ./radio { Pair, Radio }
import ./rules
import ./schedule { Listening, Schedule, Sending, Tick }
import ./sweep { WorstCase }

pub type Rejection =
  | wrong_beacon_length
  | wrong_wake
  | wrong_hop
  | no_such_channel
  | broken_burst
  | unplayable
  | over_budget
  | misses_forever

// A pair of schedules that may be recommended. Only `vet` makes one.
pub type Vetted {
  pub readonly radio: Radio,
  pub readonly pair: Pair,
  pub readonly left_to_right: WorstCase,
  pub readonly right_to_left: WorstCase,
  pub readonly one_channel_wait: Int,  // the worst wait if all channels but one are jammed
}
  claim rules.is_within_budget(@pair.left, @radio.budget)
  claim rules.is_within_budget(@pair.right, @radio.budget)
  claim rules.does_one_thing_at_a_time(@pair.left) and rules.does_one_thing_at_a_time(@pair.right)
  claim rules.never_has_two_jobs(@pair.left) and rules.never_has_two_jobs(@pair.right)
  claim rules.has_wakes_and_hops(@pair.left, @radio)
  claim rules.has_wakes_and_hops(@pair.right, @radio)
  claim rules.keeps_to_channels(@pair.left, @radio.channels)
  claim rules.keeps_to_channels(@pair.right, @radio.channels)
  claim @pair.left.sending.length == @radio.beacon_length == @pair.right.sending.length
  claim @left_to_right.is_exact(@pair.left.sending, @pair.right.listening)
  claim @right_to_left.is_exact(@pair.right.sending, @pair.left.listening)
  claim every channel in 0..@radio.channels {
    rules.meet_on_one_channel(@pair, channel, @one_channel_wait)
  }
  claim any channel in 0..@radio.channels {
    not rules.meet_on_one_channel(@pair, channel, @one_channel_wait - 1)
  }

// The longest that it can take for each aid to have heard the other.
pub fn Vetted.worst_wait(self) -> Int {
  claim every left: Tick {
    every right: Tick { rules.meet_within(@pair, left, right, result) }
  }

  claim rules.always_meet_within(@pair, result) and not rules.always_meet_within(@pair, result - 1)

  max(@left_to_right.wait, @right_to_left.wait)
}

// Where the left and the right are in their cycles at a dropout that leads to the worst wait.
pub fn Vetted.worst_dropout(self) -> (Int, Int) {
  claim not rules.meet_within(@pair, result.0, result.1, @worst_wait() - 1)
  claim 0 <= result.0 < @pair.left.listening.period and 0 <= result.1 < @pair.right.listening.period

  (left, right) = if @left_to_right.wait >= @right_to_left.wait {
    (@left_to_right.dropout, @left_to_right.dropout + @left_to_right.offset)
  } else {
    (@right_to_left.dropout + @right_to_left.offset, @right_to_left.dropout)
  }

  proof cycles_repeat(@pair.left, @pair.right, left, right, @worst_wait() - 1)
  proof cycles_repeat(@pair.right, @pair.left, right, left, @worst_wait() - 1)
  (left % @pair.left.cycle(), right % @pair.right.cycle())
}

// With any one channel clear, this much drift at most triples the one-channel wait.
pub spec fn Vetted.stands_jamming(self, ppm: Int) -> Bool {
  rules.meet_despite_jamming(@pair, @radio.channels, ppm, 3 * @one_channel_wait)
}

pub fn vet(take pair: Pair, radio: Radio) -> Vetted {
  claim if succeeds { result.radio == radio and result.pair == old pair }

  vet_schedule(pair.left, radio)
  vet_schedule(pair.right, radio)
  left_to_right = worst_case(pair.left.sending, pair.right.listening)
  right_to_left = worst_case(pair.right.sending, pair.left.listening)

  var one_channel_wait = 0
  for channel in 0..radio.channels {
    invariant every done in 0..channel { rules.meet_on_one_channel(pair, done, one_channel_wait) }
    invariant if channel == 0 {
      one_channel_wait == 0
    } else {
      any done in 0..channel {
        not rules.meet_on_one_channel(pair, done, one_channel_wait - 1)
      }
    }

    to_right = worst_case(pair.left.sending.only(u8(channel)), pair.right.listening)
    to_left = worst_case(pair.right.sending.only(u8(channel)), pair.left.listening)
    one_channel_wait = max(one_channel_wait, max(to_right.wait, to_left.wait))
  }

  Vetted { radio, pair, left_to_right, right_to_left, one_channel_wait }
}

fn vet_schedule(schedule: Schedule, radio: Radio) {
  Schedule { sending, listening } = schedule
  if sending.length != radio.beacon_length { fail Rejection.wrong_beacon_length }
  if sending.wake != radio.wake or listening.wake != radio.wake { fail Rejection.wrong_wake }
  if sending.hop != radio.hop { fail Rejection.wrong_hop }
  if not schedule.keeps_to(radio.channels) { fail Rejection.no_such_channel }
  if not sending.has_unbroken_bursts() { fail Rejection.broken_burst }
  if not schedule.is_playable() { fail Rejection.unplayable }
  if not schedule.fits(radio.budget) { fail Rejection.over_budget }
}

fn worst_case(sending: Sending, listening: Listening) -> WorstCase {
  claim if succeeds { result.is_exact(sending, listening) }

  sweep.worst_wait(sending, listening) catch sweep.MissesForever(_) {
    fail Rejection.misses_forever
  }
}
