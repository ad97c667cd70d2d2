test "the primes below 30" {
  expect List.filled_by(32, i => i - 2).filter(n => is_prime(n))
    == [2, 3, 5, 7, 11, 13, 17, 19, 23, 29]
}

test difference_set {
  2 => [0, 1, 3]
  3 => [0, 1, 3, 9]
}

test "every distance occurs exactly once, for each prime order below 130" {
  for order in 2..130 {
    if not is_prime(order) { continue }
    places = difference_set(order)
    expect places.size == order + 1 and places.is_sorted() and places[..2] == [0, 1]

    var counts = List.filled(modulus(order), 0)
    for from in places {
      for to in places { counts[(to - from).floor_mod(counts.size)] += 1 }
    }

    expect counts[1..].all(count => count == 1)
  }
}
