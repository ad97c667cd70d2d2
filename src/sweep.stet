// Finds the longest that one radio can wait to hear another, over every offset between their clocks
// and every moment for the dropout. Its time depends on the number of beacons and windows, and not
// on the number of ticks.
import parallel
import ./hits { Hit, Link }
import ./schedule { Length, Listening, Sending, Tick }

// A block of about this many hits stays in a core's cache while it's sorted and swept.
const hits_per_block = 8192

// Each block searches the windows once for each beacon, so it needs enough hits to pay for that.
const hits_per_beacon = 8

// If the link drops when the sender's clock reads `dropout` and the listener's reads `offset` more,
// the first beacon that's heard ends `wait` ticks later.
pub data WorstCase { wait: Int, offset: Tick, dropout: Tick }

// At this offset, no beacon is ever heard.
pub data MissesForever { offset: Tick }

// A stretch from the start of one beacon that's heard to the start of the next.
data Silence { length: Length, offset: Tick, since: Tick }

// The result is the same on any number of cores.
pub fn worst_wait(sending: Sending, listening: Listening) -> WorstCase {
  link = Link.new(sending, listening)
  block_hits = max(hits_per_block, hits_per_beacon * link.beacon_count())
  silence = sweep_in_blocks(link, 1 + link.estimated_hits() / block_hits)

  // The worst moment for a dropout is just after a beacon that would have been heard has begun.
  WorstCase {
    wait: silence.length - 1 + sending.length,
    offset: silence.offset,
    dropout: silence.since + 1,
  }
}

// Divides the offsets into at most this many blocks, and sweeps those on all cores.
fn sweep_in_blocks(link: Link, blocks: Length) -> Silence {
  offsets = link.cycle.offsets
  width = offsets.ceil_div(blocks)
  silences = parallel.filled_by(offsets.ceil_div(width), block => {
    from = block * width
    to = min(from + width, offsets)
    sweep(link.hits(from, to), from, to, link.cycle.repeat)
  })

  silences.max_by(silence => silence.length) else panic("there's at least one block")
}

// Returns the longest silence at any offset in from..to. A silence can only grow where a hit ends,
// so this jumps from each end to the next.
fn sweep(take hits: List<Hit>, from: Tick, to: Tick, repeat: Length) -> Silence {
  require from < to

  hits.sort_by_int(hit => hit.first)
  var worst: Silence? = none, heard = List<Hit>(), next = 0, offset: Int = from
  while offset < to {
    heard.retain(hit => hit.end > offset)
    while next < hits.size and hits[next].first <= offset {
      if hits[next].end > offset { heard.push(hits[next]) }
      next += 1
    }

    if heard.is_empty() { fail MissesForever { offset } }
    heard.sort_by(hit => hit.time)
    silence = longest_silence(heard, offset, repeat)
    if worst is none or (worst is some(known) and silence.length > known.length) { worst = silence }
    offset = first_end(heard)
  }

  worst else panic("there's at least one offset")
}

// The hits have to be in order of time. The silence after the last lasts until the first repeats.
fn longest_silence(heard: [Hit], offset: Tick, repeat: Length) -> Silence {
  require heard.size > 0

  last = heard[heard.size - 1].time
  var longest = Silence { length: heard[0].time + repeat - last, offset, since: last }
  for i in 1..heard.size {
    length = heard[i].time - heard[i - 1].time
    if length > longest.length {
      longest = Silence { length, offset, since: heard[i - 1].time }
    }
  }

  longest
}

fn first_end(heard: [Hit]) -> Int {
  require heard.size > 0

  var first = heard[0].end
  for hit in heard { first = min(first, hit.end) }
  first
}
