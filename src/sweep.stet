// Finds the longest that one radio can wait to hear another, over every offset between their clocks
// and every moment for the dropout. Its time depends on the number of beacons and windows, and not
// on the number of ticks.
part proofs/sweep

import parallel
import ./hits { Hit, Link }
import ./rules
import ./schedule { Length, Listening, Sending, Tick }

// A block of about this many hits stays in a core's cache while it's sorted and swept.
const hits_per_block = 8192

// Each block searches the windows once for each beacon, so it needs enough hits to pay for that.
const hits_per_beacon = 8

// If the link drops when the sender's clock reads `dropout` and the listener's reads `offset` more,
// the first beacon that's heard ends `wait` ticks later.
pub data WorstCase { wait: Int, offset: Tick, dropout: Tick }

// No wait is longer than this one, and this one isn't a tick shorter.
pub spec fn WorstCase.is_exact(self, sending: Sending, listening: Listening) -> Bool {
  rules.always_hears_within(sending, listening, @wait)
    and not rules.hears_within(sending, listening, @offset, @dropout, @wait - 1)
}

// At this offset, no beacon is ever heard.
pub data MissesForever { offset: Tick }

// A stretch from the start of one beacon that's heard to the start of the next.
data Silence { length: Length, offset: Tick, since: Tick }

// A block's longest silence, or an offset in it that misses forever.
type Finding = longest(Silence) | misses(Tick)

// The result is the same on any number of cores.
pub fn worst_wait(sending: Sending, listening: Listening) -> WorstCase {
  claim if succeeds { result.is_exact(sending, listening) }

  link = Link.new(sending, listening)
  block_hits = max(hits_per_block, hits_per_beacon * link.beacon_count())
  silence = sweep_in_blocks(link, 1 + link.estimated_hits() / block_hits)
  prove every offset: Int {
    every dropout: Int {
      rules.hears_within(sending, listening, offset, dropout, silence.length - 1 + sending.length)
    }
  } by {
    no_wait_is_longer(link, sending, listening, silence.length, offset, dropout)
  }

  proof silence_is_real(link, sending, listening, silence)

  // The worst moment for a dropout is just after a beacon that would have been heard has begun.
  WorstCase {
    wait: silence.length - 1 + sending.length,
    offset: silence.offset,
    dropout: silence.since + 1,
  }
}

// Divides the offsets into at most this many blocks, and sweeps those on all cores.
fn sweep_in_blocks(link: Link, blocks: Length) -> Silence {
  claim if succeeds { is_longest(result, link, 0, link.cycle.offsets) }

  offsets = link.cycle.offsets
  width = offsets.ceil_div(blocks)
  findings = parallel.filled_by(offsets.ceil_div(width), block => {
    sweep_block(link, block * width, min((block + 1) * width, offsets))
  })

  var worst: Silence? = none
  for block, finding in findings {
    invariant if worst is some(known) {
      is_longest(known, link, 0, min(block * width, offsets))
    } else {
      block == 0
    }

    match finding {
      :longest(silence) => {
        prove is_longest(silence, link, block * width, min((block + 1) * width, offsets))
        worst = longer(worst, silence)
      }
      :misses(offset) => fail MissesForever { offset }
    }
  }

  worst else panic("there's at least one block")
}

fn sweep_block(link: Link, from: Tick, to: Tick) -> Finding {
  claim if result is :longest(silence) { is_longest(silence, link, from, to) }

  :longest(sweep(link.hits(from, to), from, to, link.cycle.repeat) catch missed {
    return :misses(missed.offset)
  })
}

fn longer(known: Silence?, found: Silence) -> Silence {
  if known is some(earlier) and earlier.length >= found.length { earlier } else { found }
}

// Returns the longest silence at any offset in from..to. A silence can only grow where a hit ends,
// so this jumps from each end to the next.
fn sweep(take hits: List<Hit>, from: Tick, to: Tick, repeat: Length) -> Silence {
  require from < to
  proved require every hit in hits { hit.time < repeat }
  claim if succeeds {
    every offset in from..to {
      every since in 0..repeat { has_hit_soon(old hits, offset, since, result.length, repeat) }
    }
  }

  claim if succeeds {
    from <= result.offset < to
      and result.since < repeat
      and not has_hit_soon(old hits, result.offset, result.since, result.length - 1, repeat)
  }

  claim if fails MissesForever(missed) {
    from <= missed.offset < to and every hit in old hits { not hit.includes(missed.offset) }
  }

  hits.sort_by_int(hit => hit.first)
  var worst: Silence? = none, heard = List<Hit>(), next = 0, offset: Int = from
  while offset < to {
    invariant every hit in heard { hits.has(hit) and hit.first <= offset }

    // No hit is dropped before its end, so a silence is never overstated.
    invariant every hit in hits[..next] { hit.end <= offset or heard.has(hit) }
    invariant if worst is some(known) {
      from <= known.offset < to
        and known.since < repeat
        and not has_hit_soon(hits, known.offset, known.since, known.length - 1, repeat)
    } else {
      offset == from
    }

    invariant if worst is some(known) {
      every done in from..offset {
        every since in 0..repeat { has_hit_soon(hits, done, since, known.length, repeat) }
      }
    }

    heard.retain(hit => hit.end > offset)
    while next < hits.size and hits[next].first <= offset {
      invariant every hit in heard { hits.has(hit) and hit.includes(offset) }
      invariant every hit in hits[..next] { hit.end <= offset or heard.has(hit) }

      if hits[next].end > offset { heard.push(hits[next]) }
      next += 1
    }

    if heard.is_empty() { fail MissesForever { offset } }
    heard.sort_by(hit => hit.time)
    worst = longer(worst, longest_silence(heard, offset, repeat))
    offset = first_end(heard)
  }

  worst else panic("there's at least one offset")
}

// The hits have to be in order of time. The silence after the last lasts until the first repeats.
fn longest_silence(heard: [Hit], offset: Tick, repeat: Length) -> Silence {
  require heard.size > 0
  proved require every i in 1..heard.size { heard[i - 1].time <= heard[i].time }
  proved require every hit in heard { hit.time < repeat }
  claim result.offset == offset and result.since < repeat
  claim every hit in heard { distance(result.since, hit.time, repeat) >= result.length }
  claim every since in 0..repeat {
    any hit in heard { distance(since, hit.time, repeat) <= result.length }
  }

  last = heard[heard.size - 1].time
  var longest = Silence { length: heard[0].time + repeat - last, offset, since: last }
  for i in 1..heard.size {
    invariant longest.offset == offset
      and longest.since < repeat
      and longest.length >= heard[0].time + repeat - last
    invariant every since in heard[0].time..heard[i - 1].time {
      any hit in heard { distance(since, hit.time, repeat) <= longest.length }
    }

    length = heard[i].time - heard[i - 1].time
    if length > longest.length {
      longest = Silence { length, offset, since: heard[i - 1].time }
    }
  }

  longest
}

fn first_end(heard: [Hit]) -> Int {
  require heard.size > 0
  claim every hit in heard { result <= hit.end }
  claim any hit in heard { result == hit.end }

  var first = heard[0].end
  for hit in heard { first = min(first, hit.end) }
  first
}
