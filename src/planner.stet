// Chooses among the designs. Each one's arithmetic says how good it could be, and the sweep says
// how good it is, so only those that could still win are built and swept.
import ./coprime
import ./difference
import ./radio { Pair, Radio }
import ./vetted { Vetted, vet }

pub type Family = coprime | difference_set

pub type Design = coprime(coprime.Recipe) | difference_set(difference.Recipe)

// A design and its worst wait. If it wasn't swept, that's only the least that it could be.
pub data Candidate { design: Design, wait: i128, was_swept: Bool }

// The runner-up is the best of another family than the winner's.
pub data Plan { design: Design, winner: Vetted, runner_up: Candidate? }

pub fn Design.family(self) -> Family {
  match self {
    :coprime(_) => :coprime
    :difference_set(_) => :difference_set
  }
}

fn Design.least_wait(self, radio: Radio) -> i128 {
  match self {
    :coprime(recipe) => recipe.least_wait(radio)
    :difference_set(recipe) => recipe.least_wait(radio)
  }
}

fn Design.build(self, radio: Radio) -> Pair? {
  match self {
    :coprime(recipe) => recipe.build(radio)
    :difference_set(recipe) => recipe.build(radio)
  }
}

fn Family.designs(self, radio: Radio) -> List<Design> {
  match self {
    :coprime => [:coprime(coprime.best_recipe(radio))]
    :difference_set => difference.recipes(radio).map(recipe => Design.difference_set(recipe))
  }
}

// Returns the design with the shortest worst wait, from one family or else from all of them.
pub fn plan(radio: Radio, only: Family?) -> Plan {
  claim result.winner.radio == radio

  designs = Family.all
    .filter(family => only is none or only == family)
    .flat_map(family => family.designs(radio))
  var best: (Design, Vetted)? = none, candidates = List<Candidate>()
  for design in designs.sorted_by(design => design.least_wait(radio)) {
    to_beat = if best is some((_, leader)) { i128(leader.worst_wait()) } else { i128.max_value() }
    if design.least_wait(radio) >= to_beat {
      candidates.push(Candidate { design, wait: design.least_wait(radio), was_swept: false })
      continue
    }

    pair = design.build(radio) else continue
    vetted = vet(pair, radio) catch rejection { panic("a design failed its vetting: {rejection}") }
    candidates.push(Candidate { design, wait: vetted.worst_wait(), was_swept: true })
    if vetted.worst_wait() < to_beat { best = (design, vetted) }
  }

  (design, winner) = best else panic("each family has a design for every budget")
  others = candidates.filter(other => other.design.family() != design.family())
  Plan { design, winner, runner_up: others.min_by(other => other.wait) }
}
