// Estimates of risk to hundreds of binary places, for schedules that floating point can't tell
// apart.
//
// A chance is a whole number of units of 1 / 2^places, and is always rounded down. Lists are
// indexed by the shortfall, as in estimate.stet.
import big { Nat }
import parallel
import ./contest { Contest, Window, choices }
import ./fraction { Fraction, nat }
import ./goal { Need }

// What one window does: `odds[shortfall][heard]` is the chance that it then hears that many meters.
data Transition { odds: List<List<Nat>>, places: Size }

fn Transition.new(window: Window, noise: Fraction, need: Need, places: Size) -> Transition {
  var contest = Contest(window, noise)
  for _ in 0..need.spare { contest.add_meter() }

  var odds: List<List<Nat>> = [[]]
  for shortfall in 1..=need.needed {
    contest.add_meter()
    combinations = choices(window, noise).pow(contest.meters)
    odds.push(parallel.map(contest.ways.first_items(shortfall), ways => {
      (ways.shl(places).div_rem(combinations) else panic("a meter has a choice")).quotient
    }))
  }

  Transition { odds, places }
}

fn Transition.odds_after(self, before: [Nat]) -> List<Nat> {
  var after = List.filled(before.size, nat(0))
  for shortfall, chance in before {
    if chance.is_zero() { continue }
    for heard, share in @odds[shortfall] {
      after[shortfall - heard] = after[shortfall - heard].add(chance.mul(share))
    }
  }

  after.map(chance => chance.shr(@places))
}

// Estimates the risk of each list of windows. None is too high, or too low by more than `margin`.
pub fn risks(
  schedules: [List<Window>],
  noise: Fraction,
  need: Need,
  places: Size,
) -> Map<List<Window>, Nat> {
  var transitions = Map<Window, Transition>()
  var estimates = Map<List<Window>, Nat>()

  // In sorted order, most of a schedule's rounds are those of the one before it.
  var played = List<Window>()
  var odds_by_round: List<List<Nat>> = [List.filled(need.needed, nat(0)) + [nat(1).shl(places)]]
  for schedule in schedules.sorted() {
    while played != schedule.first_items(played.size) { played.truncate(played.size - 1) }

    odds_by_round.truncate(played.size + 1)
    for window in schedule[played.size..] {
      transition =
        transitions.get_or_insert_by(window, () => Transition(window, noise, need, places))
      odds_by_round.push(transition.odds_after(odds_by_round[played.size]))
      played.push(window)
    }

    var risk = nat(0)
    for chance in odds_by_round[played.size] { risk = risk.add(chance) }
    estimates[schedule] = risk
  }

  estimates
}

// For each shortfall, a round loses less than a unit in its transition and one in its result.
pub fn margin(needed: Size, rounds: Size) -> Nat { nat(2 * needed * rounds) }
