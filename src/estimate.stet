// Quick floating-point estimates, which the search uses only to rule schedules out.
//
// A *risk* is the chance that too few meters are ever heard. It's made of sums and products of
// numbers that aren't negative, so its relative error has a known bound, which is `margin`.
// Don't subtract here, as in `1.0 - odds`, since that would lose the bound.
//
// Lists of odds and of risks are indexed by the *shortfall*, which is how many more meters have to
// be heard. With none there's no risk, so the odds of that case aren't kept up.
import math
import parallel
import ./contest { Contest, Window, choices }
import ./fraction { Fraction, nat }
import ./goal { Need }

// Smaller numbers are dropped, which can only lower a risk. So no product underflows, which would
// be slow and would break the bound on the error.
const negligible = 1e-150

fn unless_negligible(chance: F64) -> F64 {
  if chance < negligible { 0.0 } else { chance }
}

pub fn nearest_float(chance: Fraction) -> F64 {
  chance.numerator.to_integer().divide_to_float(chance.denominator.to_integer())
    else panic("a chance is from 0 to 1")
}

// What one window does: `odds[waiting][left]` is the chance that it leaves `left` of `waiting`.
pub type Transition { pub readonly window: Window, odds: List<List<F64>> }

pub fn Transition.new(window: Window, noise: Fraction, meters: Size) -> Transition {
  claim result.window == window

  var contest = Contest(window, noise)
  var combinations = nat(1)
  var odds: List<List<F64>> = [[1.0]]
  for waiting in 1..=meters {
    contest.add_meter()
    combinations = combinations.mul(choices(window, noise))
    odds.push(parallel.filled_by(waiting + 1, left => {
      chance = Fraction { numerator: contest.ways_to_leave(left), denominator: combinations }
      unless_negligible(nearest_float(chance))
    }))
  }

  Transition { window, odds }
}

// The least shortfall that this round can leave, and the odds of each from that one up.
fn Transition.outcomes(self, shortfall: Size, need: Need) -> (Size, [F64]) {
  least = max(shortfall - @window, 0)
  (least, @odds[need.spare + shortfall][need.spare + least..])
}

// Given the odds of each shortfall before this round, returns those after it.
pub simd fn Transition.odds_after(self, before: [F64], need: Need) -> List<F64> {
  var after = List.filled(before.size, 0.0)
  for shortfall, chance in before {
    if chance == 0.0 { continue }

    (least, shares) = @outcomes(shortfall, need)
    for at, edit sum in after[least..least + shares.size] { sum += chance * shares[at] }
  }

  for edit chance in after { chance = unless_negligible(chance) }
  after
}

// Given the risk from each shortfall after this round, returns those before it.
pub simd fn Transition.risks_before(self, after: [F64], need: Need) -> List<F64> {
  var before = List.filled(after.size, 0.0)
  for shortfall, edit risk in before {
    (least, shares) = @outcomes(shortfall, need)
    risk = unless_negligible(math.dot(shares, after[least..least + shares.size]))
  }

  before
}

// Weighs the risk from each shortfall by its odds.
pub simd fn overall_risk(odds: [F64], risks: [F64]) -> F64 {
  unless_negligible(math.dot(odds, risks))
}

// Given the odds of each shortfall, returns the odds of that much or more.
pub fn odds_of_at_least(odds: [F64]) -> List<F64> {
  var sums = copy odds
  for shortfall in reverse 1..sums.size { sums[shortfall - 1] += sums[shortfall] }
  sums
}

// Undoes `odds_of_at_least`. It's safe to subtract here, though one of the results may be far off,
// since their sums are still right. Those are all that count, if the risks rise with the shortfall.
pub fn from_odds_of_at_least(sums: [F64]) -> List<F64> {
  List.filled_by(sums.size, at => {
    unless_negligible(if at + 1 < sums.size { sums[at] - sums[at + 1] } else { sums[at] })
  })
}

// Whether playing this round before the other is as safe as playing it after, but for rounding,
// whatever the shortfall is and whatever rounds follow.
pub fn Transition.can_go_before(self, other: Transition, need: Need) -> Bool {
  for shortfall in 1..=need.needed {
    start = odds_at_start(Need { ..need, needed: shortfall })
    before = odds_of_at_least(other.odds_after(@odds_after(start, need), need))
    after = odds_of_at_least(@odds_after(other.odds_after(start, need), need))
    for left in 1..=shortfall {
      if before[left] > surely_at_most(after[left], need.needed, 2) { return false }
    }
  }

  true
}

// Raises an estimate by more than rounding, and any sorting that `can_go_before` allows, can add.
//
// A swap can cost three margins for two rounds: one that's allowed, and one for each estimate.
// That's the margin for eight rounds, and sorting takes fewer than half of `rounds * rounds` swaps.
pub fn at_most_when_sorted(risk: F64, needed: Size, rounds: Size) -> F64 {
  surely_at_most(risk, needed, 5 * rounds * rounds + rounds)
}

// The odds of each shortfall before the first round.
pub fn odds_at_start(need: Need) -> List<F64> {
  List.filled_by(need.needed + 1, shortfall => if shortfall == need.needed { 1.0 } else { 0.0 })
}

// The risk from each shortfall when the retries have run out.
pub fn risks_at_end(need: Need) -> List<F64> {
  List.filled_by(need.needed + 1, shortfall => if shortfall == 0 { 0.0 } else { 1.0 })
}

// More than the share by which rounding can have changed an estimate.
//
// In each round, and in the last `overall_risk`, a term is rounded at most `needed + 2` times, each
// by half an epsilon, and as often again if it goes through `odds_of_at_least` and back. We allow
// twice that, which also covers rounding in the bounds below and in the risk that one is compared
// with.
fn margin(needed: Size, rounds: Size) -> F64 {
  2.0 * F64(needed + 2) * F64(rounds + 1) * F64.epsilon()
}

// Lowers an estimate by more than rounding can have raised it.
pub fn surely_at_least(risk: F64, needed: Size, rounds: Size) -> F64 {
  risk * (1.0 - margin(needed, rounds))
}

// Raises an estimate by more than rounding, and dropping what's negligible, can have lowered it.
pub fn surely_at_most(risk: F64, needed: Size, rounds: Size) -> F64 {
  most_dropped = F64(needed + 2) * F64(rounds + 1) * 2.0 * negligible
  risk * (1.0 + margin(needed, rounds)) + most_dropped
}

// For each need, the odds of each shortfall, or the risk from it.
pub type ByNeed = List<List<F64>>

// Lowers each figure to the other's, where that's lower.
pub simd fn lower(edit figures: ByNeed, other: ByNeed) {
  for need, edit row in figures {
    for at, edit figure in row { figure = min(figure, other[need][at]) }
  }
}

// Takes all the needs through rounds, forward or backward. A round is named by the position of its
// window's transition.
pub type Estimator {
  pub readonly needs: List<Need>,
  pub readonly noise: Fraction,
  pub readonly most_needed: Size,
  pub readonly transitions: List<Transition>,
}

pub spec fn Estimator.knows(self, windows: [Window]) -> Bool {
  every window in windows { @transitions.any(known => known.window == window) }
}

pub fn Estimator.new(needs: [Need], windows: [Window], noise: Fraction) -> Estimator {
  claim every transition in result.transitions { windows.has(transition.window) }

  largest = needs.map(need => need.meters()).max() else panic("there's at least one size")
  Estimator {
    needs,
    noise,
    most_needed: needs.map(need => need.needed).max() else panic("there's at least one size"),
    transitions: parallel.map(windows, window => Transition(window, noise, largest)),
  }
}

pub fn Estimator.window(self, transition: Size) -> Window { @transitions[transition].window }

pub fn Estimator.odds_at_start(self) -> ByNeed { @needs.map(need => odds_at_start(need)) }

pub fn Estimator.risks_at_end(self) -> ByNeed { @needs.map(need => risks_at_end(need)) }

pub fn Estimator.odds_after(self, transition: Size, before: ByNeed) -> ByNeed {
  List.filled_by(@needs.size, at => @transitions[transition].odds_after(before[at], @needs[at]))
}

pub fn Estimator.risks_before(self, transition: Size, after: ByNeed) -> ByNeed {
  List.filled_by(@needs.size, at => @transitions[transition].risks_before(after[at], @needs[at]))
}

// The worst of the needs' risks, before any meter has been heard.
pub fn Estimator.risk_at_start(self, risks: ByNeed) -> F64 {
  var worst = 0.0
  for at, need in @needs { worst = max(worst, risks[at][need.needed]) }
  worst
}
