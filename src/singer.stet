// Singer's perfect difference sets. For a prime n, one has n + 1 of the n^2 + n + 1 places on a
// circle, and every distance around the circle is between exactly one pair of them. So the set
// overlaps any shift of itself, with as few places as that can take.

// The recurrence's products fit in a u64, with room to spare.
pub type Order = Int where 2 <= it <= 1 << 20

pub fn is_prime(n: Int) -> Bool {
  for divisor in 2..=max(n, 0).isqrt() {
    if n % divisor == 0 { return false }
  }

  n >= 2
}

// The number of places on the circle.
pub fn modulus(order: Order) -> Int { order * order + order + 1 }

// Of all the distances, this is the one that a design's least wait rests on: only 0 and 1 are
// neighbors on the circle.
pub spec fn has_one_pair_of_neighbors(places: [Int], circle: Int) -> Bool {
  places.has(0) and places.has(1) and every place in places {
    0 <= place < circle - 1 and (place == 0 or not places.has(place + 1))
  }
}

// Returns the places in rising order. The first two are 0 and 1.
pub fn difference_set(order: Order) -> List<Int> {
  require is_prime(order)
  claim has_one_pair_of_neighbors(result, modulus(order))

  for b in 1..order {
    for c in 1..order {
      if not has_root(order, b, c) and zeros_of_recurrence(order, b, c) is some(places) {
        return places
      }
    }
  }

  panic("for every prime, some cubic x^3 - bx - c is primitive")
}

// A cubic with a root can't give a set, and this finds that out far sooner than the recurrence.
fn has_root(order: Order, b: Int, c: Int) -> Bool {
  for x in 0..order {
    if (x * x * x - b * x - c) % order == 0 { return true }
  }

  false
}

// Runs s[i + 3] = b * s[i + 1] + c * s[i] modulo the order, from 0, 0, 1. If two zeros don't come
// together again until the circle is complete, the places of the zeros are a difference set.
fn zeros_of_recurrence(order: Order, b: Int, c: Int) -> List<Int>? {
  claim if result is some(found) { has_one_pair_of_neighbors(found, modulus(order)) }

  var places = List<Int>(), current: u64 = 0, second: u64 = 0, third: u64 = 1
  for place in 0..modulus(order) {
    invariant if place == 0 { current == 0 and second == 0 } else { places.has(0) }
    invariant if place == 1 { current == 0 }
    invariant if place > 1 { places.has(1) }
    invariant every zero in places {
      0 <= zero < place and (zero == 0 or not places.has(zero + 1))
    }

    invariant if place > 1 and places.has(place - 1) { current != 0 }

    if current == 0 {
      if second == 0 and place > 0 { return none }
      places.push(place)
    }

    (current, second, third) = (second, third, (u64(b) * second + u64(c) * current) % u64(order))
  }

  // The circle has to close on the zero at place 0.
  if current == 0 { places } else { none }
}
