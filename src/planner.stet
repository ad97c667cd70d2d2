// Chooses among the designs. Each one's arithmetic says how good it could be, and the sweep says
// how good it is, so only those that could still win are built and swept.
part proofs/planner

import ./coprime
import ./difference
import ./proofs/search { Spanned, stands_for }
import ./proofs/timing/drift
import ./proofs/timing/jamming
import ./proofs/timing/margin
import ./radio { Drift, Pair, Radio }
import ./rules
import ./vetted { Vetted, vet }

pub type Family = coprime | difference_set

pub type Design = coprime(coprime.Recipe) | difference_set(difference.Recipe)

// A design and its worst wait. If it wasn't swept, that's only the least that it could be.
pub data Candidate { design: Design, wait: i128, was_swept: Bool }

// The runner-up is the candidate with the lowest wait outside the winner's family, if there is one.
pub data Plan { design: Design, winner: Vetted, runner_up: Candidate? }

pub type Remedy = higher_budget | steadier_clocks | any_family

// Every design that fits the budget has too long a span. Any one of the remedies would be enough.
pub data NoDesign { remedies: List<Remedy> }

pub fn Design.family(self) -> Family {
  match self {
    :coprime(_) => :coprime
    :difference_set(_) => :difference_set
  }
}

fn Design.span(self) -> Int {
  match self {
    :coprime(recipe) => recipe.span()
    :difference_set(recipe) => recipe.span()
  }
}

// The meetings visit each channel in turn, so with only one clear they're that many spans apart.
pub fn Plan.needs_jamming_warning(self) -> Bool {
  radio = @winner.radio
  not radio.stands_drift(@design.span() * radio.channels)
}

// Its worst wait is never below `least_wait`. This asks the least of the three conditions here,
// since the design may still exceed the budget or not stand the drift.
spec fn Design.least_wait_applies(self, radio: Radio) -> Bool {
  match self {
    :coprime(recipe) => recipe.least_wait_applies(radio)
    :difference_set(recipe) => recipe.least_wait_applies(radio)
  }
}

// It could also be recommended for this radio: its span is allowed, and it has the shortest slot
// that fits the budget and leaves room.
spec fn Design.is_eligible(self, radio: Radio) -> Bool {
  opaque

  claim if result { @least_wait_applies(radio) }

  match self {
    :coprime(recipe) => recipe.is_eligible(radio)
    :difference_set(recipe) => recipe.is_eligible(radio)
  }
}

// It's eligible, and `--family` doesn't rule it out.
spec fn Design.is_considered(self, radio: Radio, only: Family?) -> Bool {
  @is_eligible(radio) and (only is none or only == @family())
}

fn Design.least_wait(self, radio: Radio) -> i128 {
  // This is why a design can be skipped without being swept.
  claim if @least_wait_applies(radio) { @can_take(radio, result) }

  match self {
    :coprime(recipe) => recipe.least_wait(radio)
    :difference_set(recipe) => recipe.least_wait(radio)
  }
}

fn Design.build(self, radio: Radio) -> Pair {
  claim if @is_eligible(radio) {
    drift.at_most_triples_worst_wait(result, radio.drift, search.too_slow(self, radio))
      and jamming.at_most_triples_one_channel_wait(result, radio.channels, @span())
  }

  claim rules.has_margins(result, radio, @slot())
  claim if @is_eligible(radio) { margin.is_spare(result, radio.margin) }

  match self {
    :coprime(recipe) => recipe.build(radio)
    :difference_set(recipe) => recipe.build(radio)
  }
}

// If the design were built, some dropout would take at least this long.
spec fn Design.can_take(self, radio: Radio, wait: Int) -> Bool {
  if @build(radio) returns pair { not rules.always_meet_within(pair, wait - 1) }
}

// Its wait isn't overstated, and it's exact if the design was swept.
spec fn Candidate.is_true(self, radio: Radio) -> Bool {
  @design.can_take(radio, @wait)
    and if @was_swept {
      @design.build(radio) returns _ and rules.always_meet_within(@design.build(radio), @wait)
    }
}

fn Family.designs(self, radio: Radio) -> List<Design> {
  claim every design in result { design.family() == self and design.is_eligible(radio) }
  claim every other: Design {
    if other.is_eligible(radio) and other.family() == self {
      any design in result { stands_for(design, other, radio) }
    }
  }

  match self {
    :coprime => coprime.recipes(radio).map(recipe => Design.coprime(recipe))
    :difference_set => difference.recipes(radio).map(recipe => Design.difference_set(recipe))
  }
}

// Returns every design that could be the quickest, most promising first.
fn shortlist(radio: Radio, only: Family?) -> List<Design> {
  claim every design in result { design.is_considered(radio, only) }
  claim every other: Design {
    if other.is_considered(radio, only) {
      any design in result { stands_for(design, other, radio) }
    }
  }

  Family.all
    .filter(family => only is none or only == family)
    .flat_map(family => family.designs(radio))
    .sorted_by(design => design.least_wait(radio))
}

spec fn has_design(radio: Radio, only: Family?) -> Bool {
  any design: Design { design.is_considered(radio, only) }
}

spec fn Remedy.lifts_refusal(self, radio: Radio, only: Family?) -> Bool {
  match self {
    :higher_budget => has_design(Radio { ..radio, budget: 100 }, only)
    :steadier_clocks => has_design(Radio { ..radio, drift: 0 }, only)
    :any_family => has_design(radio, none)
  }
}

// Nothing is built or swept, so that a refusal comes at once.
fn remedies(radio: Radio, only: Family?) -> List<Remedy> {
  claim result.has(:steadier_clocks)
  claim every remedy: Remedy { result.has(remedy) == remedy.lifts_refusal(radio, only) }

  var found = List<Remedy>()
  if not shortlist(Radio { ..radio, budget: 100 }, only).is_empty() { found.push(:higher_budget) }
  proof steady_clocks_have_a_design(Radio { ..radio, drift: 0 }, only)
  found.push(:steadier_clocks)
  if not shortlist(radio, none).is_empty() { found.push(:any_family) }
  found
}

// Returns the design with the shortest worst wait, from one family or else from all of them.
pub fn plan(radio: Radio, only: Family?) -> Plan {
  claim fails == not has_design(radio, only)

  // A refusal has each remedy that would lift it, and no other.
  claim if fails NoDesign(refusal) {
    refusal.remedies.has(:steadier_clocks) and every remedy: Remedy {
      refusal.remedies.has(remedy) == remedy.lifts_refusal(radio, only)
    }
  }

  claim if succeeds {
    result.winner.radio == radio and result.design.build(radio) == result.winner.pair
  }

  claim if succeeds { result.design.is_eligible(radio) }
  claim if succeeds and only == :coprime { result.design is :coprime(_) }
  claim if succeeds and only == :difference_set { result.design is :difference_set(_) }

  // Drift can't keep the aids apart.
  claim if succeeds {
    rules.meet_despite_drift(result.winner.pair, radio.drift, 3 * result.winner.worst_wait())
  }

  // Nor can it with only one channel clear, unless that's warned of.
  claim if succeeds {
    result.needs_jamming_warning() or result.winner.stands_jamming(radio.drift)
  }

  // So planning with the real drift times the channels is always enough.
  claim if succeeds { result.winner.stands_jamming(radio.drift / radio.channels) }

  // Every window has its whole margin, and the worst wait uses up none of it.
  claim if succeeds {
    rules.has_margins(result.winner.pair, radio, result.design.slot())
  }

  claim if succeeds {
    rules.meet_before_margin(result.winner.pair, radio.margin, result.winner.worst_wait())
  }

  // Timers that are off either way by a quarter of the margin cost no meeting. They add two errors
  // at most, if one beacon is early and the next is late.
  spec timer_error = radio.margin / 4
  claim if succeeds {
    rules.meet_despite_timers(
      result.winner.pair,
      timer_error,
      result.winner.worst_wait() + 2 * timer_error,
    )
  }

  // No design is better, whether it was swept, skipped or never found.
  claim every design: Design {
    if succeeds and design.is_considered(radio, only) {
      design.can_take(radio, result.winner.worst_wait())
    }
  }

  claim if succeeds and result.runner_up is some(other) {
    only is none
      and other.design.family() != result.design.family()
      and other.design.is_eligible(radio)
      and other.is_true(radio)
      and other.wait >= result.winner.worst_wait()
  }

  designs = shortlist(radio, only)
  if designs.is_empty() { fail NoDesign { remedies: remedies(radio, only) } }
  chosen = choose(designs, radio)
  proof unlisted_are_no_quicker(designs, radio, chosen.winner.worst_wait())
  proof winner_stands_drift(chosen.design, radio, chosen.winner.pair, chosen.winner.worst_wait())
  proof winner_stands_jamming(chosen.design, chosen.winner, radio.drift)
  proof winner_stands_jamming(chosen.design, chosen.winner, radio.drift / radio.channels)
  proof margin.quarter_covers_timers(chosen.winner.pair, radio.margin, chosen.winner.worst_wait())
  chosen
}

fn wait_to_beat(best: (Design, Vetted)?) -> i128 {
  if best is some((_, leader)) { i128(leader.worst_wait()) } else { i128.max_value() }
}

// The designs may come in any order, but fewest are swept if the most promising come first.
fn choose(designs: [Design], radio: Radio) -> Plan {
  require designs.size > 0
  proved require every design in designs { design.least_wait_applies(radio) }
  claim result.winner.radio == radio and result.design.build(radio) == result.winner.pair
  claim designs.has(result.design) and result.design.build(radio) returns _
  claim every design in designs { result.winner.worst_wait() < search.too_slow(design, radio) }
  claim every design in designs { design.can_take(radio, result.winner.worst_wait()) }
  claim if result.runner_up is some(other) {
    designs.has(other.design)
      and other.design.family() != result.design.family()
      and other.is_true(radio)
      and other.wait >= result.winner.worst_wait()
  }

  var best: (Design, Vetted)? = none, candidates = List<Candidate>()
  for at, design in designs {
    invariant every other in candidates { designs.has(other.design) and other.is_true(radio) }
    invariant if best is some((leading, leader)) {
      designs.has(leading)
        and leader.radio == radio
        and leading.build(radio) returns _
        and leading.build(radio) == leader.pair
    }

    invariant every other in candidates {
      wait_to_beat(best) <= other.wait < search.too_slow(other.design, radio)
    }

    invariant every done in designs[..at] {
      any other in candidates { other.design == done }
    }

    to_beat = wait_to_beat(best)
    if design.least_wait(radio) >= to_beat {
      candidates.push(Candidate { design, wait: design.least_wait(radio), was_swept: false })
      continue
    }

    pair = design.build(radio)
    vetted = vet(pair, radio) catch rejection { panic("a design failed its vetting: {rejection}") }

    // The searches rely on this when they leave out designs that are too slow.
    if vetted.worst_wait() >= radio.too_slow(design.least_wait(radio)) {
      panic("the order of the channels adds less than a burst to a design's least wait")
    }

    candidates.push(Candidate { design, wait: vetted.worst_wait(), was_swept: true })
    if vetted.worst_wait() < to_beat { best = (design, vetted) }
  }

  (design, winner) = best else panic("the first design has nothing to beat")
  prove every other in candidates { other.design.can_take(radio, winner.worst_wait()) } by {
    can_take_less(other.design, radio, other.wait, winner.worst_wait())
  }

  others = candidates.filter(other => other.design.family() != design.family())
  Plan { design, winner, runner_up: others.min_by(other => other.wait) }
}
