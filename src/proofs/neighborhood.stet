// Why a round's counts are right, add up to 100% and never add to the waiting.
part of neighborhood

proof fn none_waiting(before: [Int], window: Int, noise: Fraction) {
  require before.size > 0
  claim histories_leaving(0, before[..1], window, noise) == before[0]

  outcomes.nobody_to_hear(window, noise)
}

// The counts for one more number of waiting meters follow from those for the smaller numbers.
proof fn one_more_waiting(left: Int, before: [Int], waiting: Int, window: Int, noise: Fraction) {
  require 0 <= left <= waiting < before.size

  spec picks = window * noise.denominator.value()
  claim histories_leaving(waiting, before[..waiting], window, noise) == 0
  claim histories_leaving(left, before[..waiting + 1], window, noise)
    == picks * histories_leaving(left, before[..waiting], window, noise)
      + before[waiting] * ways_to_hear(waiting - left, waiting, window, noise)

  sum_scaled(
    range_list(left, waiting),
    picks,
    fewer => before[fewer] * ways_to_hear(fewer - left, fewer, window, noise)
      * big.power(picks, waiting - 1 - fewer),
    fewer => before[fewer] * ways_to_hear(fewer - left, fewer, window, noise)
      * big.power(picks, waiting - fewer),
  )
}

// `after` holds what became of the first counts of `before`, scaled by `factor`. None of them was
// lost, and none moved to a higher number of waiting meters.
spec fn follows_from(after: [Nat], before: [Nat], factor: Int) -> Bool {
  after.size <= before.size
    and total(after) == factor * total(before[..after.size])
    and every limit in 0..=after.size { total(after[..limit]) >= factor * total(before[..limit]) }
}

proof fn still_follows(after: [Nat], smaller: [Nat], before: [Nat], factor: Int, scale: Int) {
  require follows_from(smaller, before, factor), scale > 0
  require after.size == smaller.size + 1, after.size <= before.size
  require total(after) == scale * total(smaller) + before[smaller.size].value() * (scale * factor)
  require every limit in 0..=smaller.size {
    total(after[..limit]) >= scale * total(smaller[..limit])
  }

  claim follows_from(after, before, scale * factor)
}

proof fn odds_rise(after: [Nat], before: [Nat], factor: Int, old_total: Int, new_total: Int) {
  require follows_from(after, before, factor), old_total > 0, new_total == factor * old_total
  claim every limit in 0..=after.size {
    total(after[..limit]) * old_total >= total(before[..limit]) * new_total
  }
}

// The first `limit` merged counts hold that many of the smaller contests' counts, and the counts of
// the new contest that leave fewer than `limit` meters waiting.
spec fn adds_up(
  merged: [Nat],
  smaller: [Nat],
  scale: Int,
  contest: [Nat],
  weight: Int,
  limit: Int,
) -> Bool {
  total(merged[..limit])
    == scale * total(smaller[..min(limit, smaller.size)])
      + weight * total(contest[min(merged.size - limit, contest.size)..])
}

spec fn value_at(ways: [Nat], at: Int) -> Int {
  if 0 <= at < ways.size { ways[at].value() } else { 0 }
}

proof fn merged_adds_up(
  merged: [Nat],
  smaller: [Nat],
  scale: Int,
  contest: [Nat],
  weight: Int,
  limit: Int,
) {
  require 0 <= limit <= merged.size, merged.size == smaller.size + 1, contest.size <= merged.size
  require every waiting in 0..merged.size {
    merged[waiting].value()
      == scale * value_at(smaller, waiting) + weight * value_at(contest, smaller.size - waiting)
  }

  claim adds_up(merged, smaller, scale, contest, weight, limit)

  if limit > 0 {
    merged_adds_up(merged, smaller, scale, contest, weight, limit - 1)
    prove total(contest[min(merged.size - limit, contest.size)..])
      == total(contest[min(merged.size - limit + 1, contest.size)..])
        + value_at(contest, merged.size - limit)
  }
}
