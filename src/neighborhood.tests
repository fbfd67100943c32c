import ./fraction { sum_of }
import ./models { Noise, every_outcome, odds_of_waiting }

fn after(meters: Size, windows: [Int], noise: Fraction) -> Neighborhood {
  var neighborhood = Neighborhood(meters)
  for window in windows { neighborhood = neighborhood.after_round(window, noise) }
  neighborhood
}

test "two meters fail only if they collide every time" {
  expect after(2, [2, 4, 8], Fraction(0, 1)).odds_all_heard().compare(Fraction(63, 64)) == 0
}

test "a meter that has been heard leaves a single slot to the other" {
  // The first round hears both with the chance 1/8, and just one with the chance 1/4.
  expect after(2, [2, 1], Fraction(1, 2)).odds_all_heard().compare(Fraction(1, 4)) == 0
}

test "the odds after three rounds match following every outcome" {
  (meters, noise) = (each(0..=3), each(Noise.all))
  windows = [each(1..=3), each(1..=3), each(1..=3)]
  neighborhood = after(meters, windows, noise.chance())
  odds = neighborhood.ways.map(
    ways => Fraction { numerator: ways, denominator: neighborhood.histories }.in_lowest_terms()
  )
  expect odds == odds_of_waiting(meters, windows, noise)
}

test "the first round's averages match a list of every outcome" {
  (meters, window, noise) = (each(0..=4), each(1..=3), each(Noise.all))
  outcomes = every_outcome(meters, window, noise)
  lone = Fraction(outcomes.sum(outcome => outcome.lone), outcomes.size)
  heard = Fraction(outcomes.sum(outcome => outcome.heard), outcomes.size)
  expect Neighborhood(meters).average_lone(window).compare(lone) == 0
  expect after(meters, [window], noise.chance()).headcount().heard.compare(heard) == 0
}

test "a later round hears the lone meters that noise spares" {
  (noise, window) = (Fraction(3, 100), each(1, 8, 64))
  earlier = after(30, [32, 16], noise)
  spared = earlier.average_lone(window).times(noise.complement())
  heard = earlier.after_round(window, noise).headcount().heard
  expect heard.compare(sum_of(earlier.headcount().heard, spared)) == 0
}
