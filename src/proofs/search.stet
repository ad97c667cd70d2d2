// The terms in which both searches, and the planner, claim to leave out no design that could win.
import ../radio { Radio }

// A design, or either family's recipe for one.
pub trait Spanned {
  // The ticks that its span lasts.
  spec between_meetings(self) -> Int
}

pub spec fn least_wait<T: Spanned>(design: T, radio: Radio) -> Int {
  design.between_meetings() + radio.beacon_length - 1
}

// The claims' own version of `Radio.too_slow`, which says why it adds a burst to the least wait.
pub spec fn too_slow<T: Spanned>(design: T, radio: Radio) -> Int {
  least_wait(design, radio) + radio.burst_length()
}

// A search that has `kept` needn't add `other`, which is the same design or is too slow to beat it.
pub spec fn stands_for<T: Spanned + Equal>(kept: T, other: T, radio: Radio) -> Bool {
  kept == other or too_slow(kept, radio) <= least_wait(other, radio)
}
