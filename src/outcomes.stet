// Says what the odds mean, by listing everything that can happen. Only claims use this module, so
// it can be as slow as it likes. Keep it obvious, and keep it apart from the code that it judges.
import big
import ./fraction { Fraction }
import ./goal { Goal }
import ./timing { Timing }

part proofs/outcomes

// What one meter does in a round. It picks a slot, and draws one of `noise.denominator` tickets.
// Noise spoils its message if the ticket is one of the first `noise.numerator`.
pub spec data Pick { slot: Int, ticket: Int }

spec fn every_pick(window: Int, noise: Fraction) -> List<Pick> {
  range_list(0, window).flat_map(slot => picks_of(slot, noise))
}

spec fn picks_of(slot: Int, noise: Fraction) -> List<Pick> {
  range_list(0, noise.denominator.value()).map(ticket => Pick { slot, ticket })
}

// The equally likely outcomes of a round. Each has one pick for each meter that takes part.
spec fn every_outcome(meters: Int, window: Int, noise: Fraction) -> List<List<Pick>> {
  if meters <= 0 { return [[]] }

  with_newcomer(every_outcome(meters - 1, window, noise), window, noise)
}

spec fn with_newcomer(outcomes: [List<Pick>], window: Int, noise: Fraction) -> List<List<Pick>> {
  outcomes.flat_map(earlier => every_pick(window, noise).map(pick => earlier + [pick]))
}

spec fn callers(outcome: [Pick], slot: Int) -> Int { outcome.count(pick => pick.slot == slot) }

// A meter is heard in a slot if it's the only one there, and noise spares it.
spec fn is_heard(outcome: [Pick], slot: Int, noise: Fraction) -> Bool {
  callers(outcome, slot) == 1
    and outcome.count(pick => pick.slot == slot and pick.ticket >= noise.numerator.value()) == 1
}

spec fn heard_in(outcome: [Pick], window: Int, noise: Fraction) -> Int {
  range_list(0, window).count(slot => is_heard(outcome, slot, noise))
}

// How many of a round's outcomes hear just this many of the meters that take part.
pub spec fn ways_to_hear(heard: Int, meters: Int, window: Int, noise: Fraction) -> Int {
  opaque
  every_outcome(meters, window, noise).count(outcome => heard_in(outcome, window, noise) == heard)
}

// `before[waiting]` equally likely histories have that many meters waiting. This is how many have
// `left` waiting after one more round. Only the waiting meters take part in it. The others' picks
// are ignored, and just multiply the count, so that every history stays equally likely.
pub spec fn histories_leaving(left: Int, before: [Int], window: Int, noise: Fraction) -> Int {
  opaque

  require left >= 0

  picks = window * noise.denominator.value()
  range_list(left, before.size).sum(
    waiting => before[waiting] * ways_to_hear(waiting - left, waiting, window, noise)
      * big.power(picks, before.size - 1 - waiting)
  )
}

pub spec fn after_round(before: [Int], window: Int, noise: Fraction) -> List<Int> {
  range_list(0, before.size).map(left => histories_leaving(left, before, window, noise))
}

// How many of an outage's histories have each number of meters waiting after these windows. Before
// the first window there's one history, in which they all are.
pub spec fn histories_after(windows: [Int], meters: Size, noise: Fraction) -> List<Int> {
  claim result.size == meters + 1

  last = windows.last()
    else return range_list(0, meters + 1).map(waiting => if waiting == meters { 1 } else { 0 })
  after_round(histories_after(windows[..windows.size - 1], meters, noise), last, noise)
}

// Whether this is the share of the histories in which nobody is waiting.
pub spec fn is_odds_all_heard(odds: Fraction, histories: [Int]) -> Bool {
  histories.first() == odds.numerator.value() and odds.denominator.value() == histories.sum()
}

// Whether this is the average over the histories of the number of meters that are waiting.
pub spec fn is_average_waiting(average: Fraction, histories: [Int]) -> Bool {
  average.numerator.value()
      == range_list(0, histories.size).sum(waiting => waiting * histories[waiting])
    and average.denominator.value() == histories.sum()
}

// Whether that many heard meters are at least this share of them all.
pub spec fn is_enough(heard: Int, meters: Int, share: Fraction) -> Bool {
  heard * share.denominator.value() >= meters * share.numerator.value()
}

// How many of the histories have at least this share of the meters heard.
pub spec fn with_enough_heard(histories: [Int], share: Fraction) -> Int {
  meters = histories.size - 1
  range_list(0, histories.size)
    .sum(waiting => if is_enough(meters - waiting, meters, share) { histories[waiting] } else { 0 })
}

pub spec fn is_odds_enough_heard(odds: Fraction, histories: [Int], share: Fraction) -> Bool {
  odds.numerator.value() == with_enough_heard(histories, share)
    and odds.denominator.value() == histories.sum()
}

// How long so many rounds take, with this many slots in all. There's one pause between each two of
// them, and no other.
pub spec fn micros_of(slots: Int, rounds: Int, timing: Timing) -> Int {
  opaque
  slots * timing.slot.micros() + max(rounds - 1, 0) * timing.pause.micros()
}

// When the last of these rounds ends.
pub spec fn micros_taken(windows: [Int], timing: Timing) -> Int {
  micros_of(windows.sum(), windows.size, timing)
}

// Over the histories in which these windows hear every meter, the sum of the times at which the
// round that heard the last one ended.
pub spec fn micros_of_finished(
  windows: [Int],
  meters: Size,
  noise: Fraction,
  timing: Timing,
) -> Int {
  opaque

  last = windows.last() else return 0
  earlier = windows[..windows.size - 1]

  // Each history of the earlier rounds goes on in this many ways, even if it has finished.
  ways = big.power(last * noise.denominator.value(), meters)
  just_finished =
    histories_after(windows, meters, noise)[0] - ways * histories_after(earlier, meters, noise)[0]
  ways * micros_of_finished(earlier, meters, noise, timing)
    + just_finished * micros_taken(windows, timing)
}

// The same sum over all the histories. Those that don't finish count to the end of the last round.
pub spec fn micros_of_all(windows: [Int], meters: Size, noise: Fraction, timing: Timing) -> Int {
  opaque

  histories = histories_after(windows, meters, noise)
  micros_of_finished(windows, meters, noise, timing)
    + (histories.sum() - histories[0]) * micros_taken(windows, timing)
}

// Whether the last of these rounds ends at or before the deadline.
pub spec fn ends_in_time(windows: [Int], goal: Goal) -> Bool {
  limit = goal.deadline else return true
  micros_taken(windows, goal.timing) <= limit.micros()
}

// The rounds that count toward the target.
pub spec fn rounds_in_time(windows: [Int], goal: Goal) -> [Int] {
  // They're the first rounds, none ends after the deadline, and the next one does.
  claim result.size <= windows.size and result == windows[..result.size]
  claim result.size == 0 or ends_in_time(result, goal)
  claim result.size == windows.size or not ends_in_time(windows[..result.size + 1], goal)

  if windows.size == 0 or ends_in_time(windows, goal) { return windows }

  rounds_in_time(windows[..windows.size - 1], goal)
}

// Whether these windows hear enough of that many meters in time, with the target odds or better.
pub spec fn reaches_target(
  windows: [Int],
  meters: Size,
  noise: Fraction,
  goal: Goal,
  target: Fraction,
) -> Bool {
  histories = histories_after(rounds_in_time(windows, goal), meters, noise)
  with_enough_heard(histories, goal.share) * target.denominator.value()
    >= target.numerator.value() * histories.sum()
}
