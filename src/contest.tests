import ./models { Noise, every_outcome }

fn contest_of(meters: Int, window: Window, noise: Fraction) -> Contest {
  var contest = Contest(window, noise)
  for _ in 0..meters { contest.add_meter() }
  contest
}

test "three meters in three slots all collide, leave one alone or all differ" {
  expect contest_of(3, 3, Fraction(0, 1)).ways == [nat(3), nat(18), nat(0), nat(6)]
}

test "the counts match a list of every outcome" {
  (meters, window, noise) = (each(0..=4), each(1..=4), each(Noise.all))
  outcomes = every_outcome(meters, window, noise)
  for heard, ways in contest_of(meters, window, noise.chance()).ways {
    expect ways == nat(outcomes.count(outcome => outcome.heard == heard))
  }
}

// The textbook count, by inclusion and exclusion over the sets of meters that are heard.
fn textbook_ways(meters: Int, window: Int, heard: Int, clear: Int, tickets: Int) -> big.Integer {
  var sum = big.Integer.from_int(0)
  for size in heard..=min(meters, window) {
    placed = binomial(meters, size).mul(falling(window, size)).mul(nat(clear).pow(size))
    others = nat((window - size) * tickets).pow(meters - size)
    term = binomial(size, heard).mul(placed).mul(others).to_integer()
    sum = if (size - heard) % 2 == 0 { sum.add(term) } else { sum.sub(term) }
  }

  sum
}

fn falling(top: Int, factors: Int) -> Nat {
  var product = nat(1)
  for below in 0..factors { product = product.mul(nat(top - below)) }
  product
}

fn binomial(top: Int, chosen: Int) -> Nat {
  divide_exactly(falling(top, chosen), falling(chosen, chosen))
}

test "the counts for 60 meters match the textbook formula" {
  window = each(7, 59, 60, 61, 4096)
  for heard, ways in contest_of(60, window, Fraction(3, 100)).ways {
    expect ways.to_integer() == textbook_ways(60, window, heard, 97, 100)
  }
}
