// Why the longest silence among the folded offsets is the longest at any offset and any time.
part of sweep

// The ticks from `since` to the next later tick that's at `time` in a repeat.
spec fn distance(since: Int, time: Int, repeat: Int) -> Int {
  if time > since { time - since } else { time + repeat - since }
}

spec fn has_hit_soon(hits: [Hit], offset: Int, since: Int, length: Int, repeat: Int) -> Bool {
  any hit in hits {
    hit.includes(offset) and distance(since, hit.time, repeat) <= length
  }
}

spec fn hears_soon(link: Link, offset: Int, since: Int, length: Int) -> Bool {
  any time in 0..link.cycle.repeat {
    link.hears(offset, time) and distance(since, time, link.cycle.repeat) <= length
  }
}

spec fn is_bounded(link: Link, offset: Int, length: Int) -> Bool {
  every since in 0..link.cycle.repeat { hears_soon(link, offset, since, length) }
}

spec fn is_longest(silence: Silence, link: Link, from: Int, to: Int) -> Bool {
  from <= silence.offset < to
    and silence.since < link.cycle.repeat
    and not hears_soon(link, silence.offset, silence.since, silence.length - 1)
    and every offset in from..to { is_bounded(link, offset, silence.length) }
}

// What's heard depends only on where each radio is in its period.
pub proof fn same_places_hear_alike(
  sending: Sending,
  listening: Listening,
  offset: Int,
  time: Int,
  other_offset: Int,
  other_time: Int,
) {
  require (time - other_time) % sending.period == 0
  require (time + offset - other_time - other_offset) % listening.period == 0
  claim rules.is_heard(sending, listening, offset, time)
    == rules.is_heard(sending, listening, other_offset, other_time)

  prove every window in listening.windows {
    rules.is_inside(window, listening.period, sending.length, time + offset)
      == rules.is_inside(window, listening.period, sending.length, other_time + other_offset)
  }
}

proof fn no_wait_is_longer(
  link: Link,
  sending: Sending,
  listening: Listening,
  length: Int,
  offset: Int,
  dropout: Int,
) {
  require link.is_folded_from(sending, listening)
  require every folded in 0..link.cycle.offsets { is_bounded(link, folded, length) }
  claim rules.hears_within(sending, listening, offset, dropout, length - 1 + sending.length)

  cycle = link.cycle
  folded = offset.floor_mod(cycle.offsets)
  laps = offset.floor_div(cycle.offsets)
  delay = (laps * cycle.step).floor_mod(cycle.repeat)
  since = (dropout - 1 + delay).floor_mod(cycle.repeat)
  prove is_bounded(link, folded, length)
  prove every time in 0..cycle.repeat {
    if link.hears(folded, time) and distance(since, time, cycle.repeat) <= length {
      rules.hears_within(sending, listening, offset, dropout, length - 1 + sending.length)
    }
  } by {
    real = dropout - 1 + distance(since, time, cycle.repeat)
    same_places_hear_alike(sending, listening, offset, real, folded, time)
  }
}

proof fn silence_is_real(link: Link, sending: Sending, listening: Listening, silence: Silence) {
  require link.is_folded_from(sending, listening), is_longest(silence, link, 0, link.cycle.offsets)
  claim every time in silence.since + 1..silence.since + silence.length {
    not rules.is_heard(sending, listening, silence.offset, time)
  } by {
    folded = time % link.cycle.repeat
    same_places_hear_alike(sending, listening, silence.offset, time, silence.offset, folded)
  }
}
