// Estimates of risk to hundreds of binary places, for schedules that floating point can't tell
// apart.
//
// A chance is a whole number of units of 1 / 2^places, and is always rounded down. Lists are
// indexed by the shortfall, as in estimate.stet.
import big { Nat }
import parallel
import ./contest { Contest, Window, choices }
import ./fraction { Fraction, nat }
import ./goal { Need }

// What one window does for one need: `odds_of_hearing[shortfall][heard]` is the chance that it then
// hears that many meters.
data FineTransition { odds_of_hearing: List<List<Nat>>, places: Size }

fn FineTransition.new(window: Window, noise: Fraction, need: Need, places: Size) -> FineTransition {
  var contest = Contest(window, noise)
  for _ in 0..need.spare { contest.add_meter() }

  var odds: List<List<Nat>> = [[]]
  for shortfall in 1..=need.needed {
    contest.add_meter()
    combinations = choices(window, noise).pow(contest.meters)
    odds.push(parallel.map(contest.ways.first_items(shortfall), ways => {
      (ways.shl(places).div_rem(combinations) else panic("a meter has a choice")).quotient
    }))
  }

  FineTransition { odds_of_hearing: odds, places }
}

fn FineTransition.odds_after(self, before: [Nat]) -> List<Nat> {
  var after = List.filled(before.size, nat(0))
  for shortfall, chance in before {
    if chance.is_zero() { continue }
    for heard, share in @odds_of_hearing[shortfall] {
      after[shortfall - heard] = after[shortfall - heard].add(chance.mul(share))
    }
  }

  after.map(chance => chance.shr(@places))
}

fn FineTransition.risks_before(self, after: [Nat]) -> List<Nat> {
  List.filled_by(after.size, shortfall => {
    var risk = nat(0)
    for heard, share in @odds_of_hearing[shortfall] {
      risk = risk.add(share.mul(after[shortfall - heard]))
    }

    risk.shr(@places)
  })
}

// Two slots hear one of n meters with a chance of about 1 / 2^n, and the order of two such rounds
// matters by the square of that. Fewer places would only leave more candidates.
fn places_for(meters: Size) -> Size { 2 * meters + 128 }

// For each need, the odds of each shortfall, or the risk from it.
pub type FineByNeed = List<List<Nat>>

// Takes several needs through rounds, forward or backward.
pub type FineEstimator {
  pub readonly needs: List<Need>,
  pub readonly noise: Fraction,
  places: Size,
  transitions: Map<Window, List<FineTransition>>,
}

pub fn FineEstimator.new(needs: [Need], noise: Fraction) -> FineEstimator {
  FineEstimator { needs, noise, places: 0, transitions: Map() }
}

// Gets ready for these windows, with enough places to tell apart risks that are near the given one.
pub fn FineEstimator.prepare(edit self, windows: [Window], risk: F64) {
  largest = @needs.map(need => need.meters()).max() else panic("there's at least one size")
  places = places_for(largest) + ((-risk.log2()).to_int() else panic("the risk is above 0"))
  if places > @places {
    @places = places
    @transitions.clear()
  }

  @add_transitions(windows)
}

fn FineEstimator.add_transitions(edit self, windows: [Window]) {
  missing = Set.of(windows).keys().filter(window => not @transitions.has(window))
  made = parallel.map(
    missing,
    window => @needs.map(need => FineTransition(window, @noise, need, @places)),
  )
  for at, transitions in take made { @transitions[missing[at]] = transitions }
}

fn FineEstimator.transition(self, window: Window, need: Size) -> read FineTransition {
  (@transitions.get(window) else panic("it was prepared for this window"))[need]
}

pub fn FineEstimator.odds_at_start(self) -> FineByNeed {
  @needs.map(need => List.filled(need.needed, nat(0)) + [nat(1).shl(@places)])
}

pub fn FineEstimator.risks_at_end(self) -> FineByNeed {
  @needs.map(need => List.filled(1, nat(0)) + List.filled(need.needed, nat(1).shl(@places)))
}

pub fn FineEstimator.odds_after(self, window: Window, before: FineByNeed) -> FineByNeed {
  List.filled_by(before.size, at => @transition(window, at).odds_after(before[at]))
}

pub fn FineEstimator.risks_before(self, window: Window, after: FineByNeed) -> FineByNeed {
  List.filled_by(after.size, at => @transition(window, at).risks_before(after[at]))
}

// For each need, weighs the risk from each shortfall by its odds.
pub fn FineEstimator.risks(self, odds: FineByNeed, risks: FineByNeed) -> List<Nat> {
  List.filled_by(odds.size, at => {
    var sum = nat(0)
    for shortfall, chance in odds[at] { sum = sum.add(chance.mul(risks[at][shortfall])) }
    sum.shr(@places)
  })
}

// The risk of each whole list of windows, for the need at this position.
pub fn FineEstimator.risks_of(
  self,
  schedules: [List<Window>],
  need: Size,
) -> Map<List<Window>, Nat> {
  var estimates = Map<List<Window>, Nat>()

  // In sorted order, most of a schedule's rounds are those of the one before it.
  var played = List<Window>()
  var odds_by_round: List<List<Nat>> = [@odds_at_start()[need]]
  for schedule in schedules.sorted() {
    while played != schedule.first_items(played.size) { played.truncate(played.size - 1) }

    odds_by_round.truncate(played.size + 1)
    for window in schedule[played.size..] {
      odds_by_round.push(@transition(window, need).odds_after(odds_by_round[played.size]))
      played.push(window)
    }

    var risk = nat(0)
    for chance in odds_by_round[played.size] { risk = risk.add(chance) }
    estimates[schedule] = risk
  }

  estimates
}

// The most by which a risk can be too low, after going forward through so many rounds. For each
// shortfall, a round loses less than a unit in its transition and one in its result.
pub fn FineEstimator.margin(self, rounds: Size) -> Nat {
  most_needed = @needs.map(need => need.needed).max() else panic("there's at least one size")
  nat(2 * most_needed * rounds)
}

// Lowers each figure to the other's, where that's lower.
pub fn lower(edit figures: FineByNeed, other: FineByNeed) {
  for need, edit row in figures {
    for at, edit figure in row {
      if other[need][at].compare(figure) < 0 { figure = other[need][at] }
    }
  }
}
