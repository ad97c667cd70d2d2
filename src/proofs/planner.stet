// Why a design that isn't swept can't beat the winner, why the winner stands drift, alone or with
// jamming, and why steady clocks always have a design.
part of planner

spec fn Design.slot(self) -> Int {
  match self {
    :coprime(recipe) => recipe.slot
    :difference_set(recipe) => recipe.slot
  }
}

Design is Spanned {
  spec fn between_meetings(self) -> Int {
    match self {
      :coprime(recipe) => recipe.between_meetings()
      :difference_set(recipe) => recipe.between_meetings()
    }
  }
}

proof fn can_take_less(design: Design, radio: Radio, wait: Int, shorter: Int) {
  require design.can_take(radio, wait), shorter <= wait
  claim design.can_take(radio, shorter)
}

proof fn unlisted_are_no_quicker(designs: [Design], radio: Radio, wait: Int) {
  require every design in designs {
    design.can_take(radio, wait) and wait < search.too_slow(design, radio)
  }

  claim every other: Design {
    if other.is_eligible(radio) and any design in designs { stands_for(design, other, radio) } {
      other.can_take(radio, wait)
    }
  } by {
    if not designs.has(other) {
      can_take_less(other, radio, search.least_wait(other, radio), wait)
    }
  }
}

proof fn winner_stands_drift(design: Design, radio: Radio, pair: Pair, wait: Int) {
  require design.is_eligible(radio), design.build(radio) returns _, design.build(radio) == pair
  require rules.always_meet_within(pair, wait), wait < search.too_slow(design, radio)
  claim rules.meet_despite_drift(pair, radio.drift, 3 * wait)

  // No design's worst wait is below two ticks.
  prove design.between_meetings() >= 2

  can_take_less(design, radio, search.least_wait(design, radio), min(wait + 1, 2))
}

proof fn winner_stands_jamming(design: Design, winner: Vetted, ppm: Drift) {
  spec radio = winner.radio

  require design.is_eligible(radio), design.build(radio) returns _
  require design.build(radio) == winner.pair

  claim if rules.stands_drift(design.span() * radio.channels, ppm) { winner.stands_jamming(ppm) }
  claim if ppm * radio.channels <= radio.drift { winner.stands_jamming(ppm) } by {
    prove design.span() > 0 and rules.stands_drift(design.span(), radio.drift)
  }

  // Jamming can't bring a wait below two ticks either.
  prove design.between_meetings() >= 2
  can_take_less(design, radio, search.least_wait(design, radio), 2)
  prove rules.meet_on_one_channel(winner.pair, 0, winner.one_channel_wait)
  prove rules.always_meet_within(winner.pair, winner.one_channel_wait)
  prove winner.one_channel_wait >= 2
}

proof fn steady_clocks_have_a_design(radio: Radio, only: Family?) {
  require radio.drift == 0
  claim has_design(radio, only)

  if only == :difference_set {
    prove Design.difference_set(difference.steady_recipe(radio)).is_considered(radio, only)
  } else {
    prove Design.coprime(coprime.steady_recipe(radio)).is_considered(radio, only)
  }
}
