import ./coprime
import ./samples { listens, sends }
import ./schedule { Window }

const one_channel = Radio { budget: 100, beacon_length: 2, channels: 1, drift: 0 }
const three_channels = Radio { budget: 50, beacon_length: 2, channels: 3, drift: 0 }
const sluggish = Radio { ..three_channels, budget: 10, wake: 5, hop: 3 }

fn good_pair(radio: Radio) -> Pair { coprime.recipes(radio)[0].build(radio) }

test "the worst wait is that of the slower direction" {
  pair = Pair {
    left: Schedule { sending: sends(8, 2, [0]), listening: listens(16, [(2, 6)]) },
    right: Schedule { sending: sends(12, 2, [0]), listening: listens(12, [(2, 6)]) },
  }

  vetted = vet(pair, one_channel)
  expect (vetted.left_to_right.wait, vetted.right_to_left.wait) == (25, 49)
  expect vetted.worst_wait() == 49 and vetted.one_channel_wait == 49
  expect vet(Pair { left: pair.right, right: pair.left }, one_channel).worst_wait() == 49
}

test "two radios on the same schedule can miss forever" {
  same = good_pair(one_channel).left
  expect vet(Pair { left: same, right: same }, one_channel) fails :misses_forever
}

test "a pair that can't meet on one of the channels is refused" {
  var pair = good_pair(three_channels)
  expect vet(pair, three_channels) succeeds
  edit side = if each(true, false) { pair.left } else { pair.right }
  side.listening.windows[each(0..3)].length = 1
  expect vet(pair, three_channels) fails :misses_forever
}

test "the one-channel wait is that of the slowest channel, in either direction" {
  var pair = good_pair(three_channels)
  before = vet(pair, three_channels).one_channel_wait
  edit listening = if each(true, false) { pair.left.listening } else { pair.right.listening }
  slow_channel = each(0..3)

  // In a cycle that's 11 times as long, every channel but one keeps all of its windows.
  others = listening.windows.filter(window => window.channel != slow_channel)
  for lap in 1..11 {
    for window in others {
      listening.windows.push(Window { ..window, start: window.start + lap * listening.period })
    }
  }

  listening.period *= 11
  expect vet(pair, three_channels).one_channel_wait == 11 * (before - 1) + 1
}

test "either aid going over the budget is refused" {
  pair = Pair {
    left: Schedule { sending: sends(12, 2, [0]), listening: listens(12, [(2, 6)]) },
    right: Schedule { sending: sends(20, 2, [0]), listening: listens(20, [(2, 6)]) },
  }

  tight = Radio { ..one_channel, budget: 66.66 }
  expect vet(pair, Radio { ..one_channel, budget: 66.67 }) succeeds
  expect vet(pair, tight) fails :over_budget
  expect vet(Pair { left: pair.right, right: pair.left }, tight) fails :over_budget
}

test "listening while sending is refused" {
  var pair = good_pair(one_channel)
  edit side = if each(true, false) { pair.left } else { pair.right }
  side.listening.windows[0].start = 1
  expect vet(pair, one_channel) fails :unplayable
}

test "beacons of another length are refused" {
  expect vet(good_pair(one_channel), Radio {
    ..one_channel,
    beacon_length: 3,
  }) fails :wrong_beacon_length
}

test "a channel that the radio doesn't have is refused" {
  var pair = good_pair(three_channels)
  two_channels = Radio { ..three_channels, channels: 2 }
  expect vet(pair, two_channels) fails :no_such_channel

  // It's enough for one aid to send there, or to listen there.
  kept = each(0..4)
  pair.left.sending.beacons.retain(beacon => beacon.channel < 2 or kept == 0)
  pair.right.sending.beacons.retain(beacon => beacon.channel < 2 or kept == 1)
  pair.left.listening.windows.retain(window => window.channel < 2 or kept == 2)
  pair.right.listening.windows.retain(window => window.channel < 2 or kept == 3)
  expect vet(pair, two_channels) fails :no_such_channel
}

test "a wake or a hop that's cut short is refused" {
  var pair = good_pair(sluggish)
  expect vet(pair, sluggish) succeeds
  edit side = if each(true, false) { pair.left } else { pair.right }
  if each(true, false) {
    side.sending.hop -= 1
    expect vet(pair, sluggish) fails :wrong_hop
  } else {
    if each(true, false) { side.sending.wake -= 1 } else { side.listening.wake -= 1 }
    expect vet(pair, sluggish) fails :wrong_wake
  }
}

test "a hop that starts while the radio is asleep is refused" {
  var pair = good_pair(sluggish)
  edit side = if each(true, false) { pair.left } else { pair.right }
  _ = side.sending.beacons.remove(each(0, 1))
  expect vet(pair, sluggish) fails :broken_burst
}

test "waking for a window while sending is refused" {
  var pair = good_pair(sluggish)
  edit side = if each(true, false) { pair.left } else { pair.right }
  side.listening.windows[0].start -= 1
  expect vet(pair, sluggish) fails :unplayable
}
