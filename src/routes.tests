import ./budget { budget_of }
import ./contest { Window }
import ./estimate { nearest_float }
import ./floors { floors_up_to, lowest_floor }
import ./forecast { Schedule, Sizes, assess }
import ./fraction { Fraction }
import ./helpers { OneTo, ZeroTo, at_least, everyone }
import ./models { every_schedule }

// The highest floor that the routes give this schedule on its way, or none if they've dropped it.
fn highest_floor(floors: Floors, routes: Routes, schedule: Schedule) -> F64? {
  var rest = budget_of(schedule)
  var odds = floors.estimator.odds_at_start(), highest = 0.0
  for window in schedule {
    step = try (try routes.get(rest)).first_where(
      each => floors.estimator.window(each.transition) == window
    )
    highest = max(highest, try lowest_floor(odds, step.floors, F64.infinity()))
    odds = floors.estimator.odds_after(step.transition, odds)
    rest = rest.without(window)
  }

  highest
}

test "however they're grouped, no schedule within the limit is dropped or has a floor above its risk" (
  sizes: [OneTo<9>; 2],
  narrowest: OneTo<9>,
  picks: [OneTo<9>; 4],
  noise_percent: OneTo<100>,
  share: OneTo<100>,
  digits: [ZeroTo<5>; 3],
) {
  windows: List<Window> = List.filled_by(4, at => narrowest + at)
  picked: Schedule = picks.map(pick => windows[pick % 4])
  whole = budget_of(picked)
  (noise, goal) = (Fraction(noise_percent - 1, 100), at_least(Fraction(share, 100)))
  both: Sizes = [sizes[0], sizes[1]]
  risks = Map.of(
    every_schedule(windows, 4).filter(each => each.size == 4 and each.sum() == whole.slots),
    each => (each, nearest_float(assess(each, both, noise, goal).worst().goal_odds.complement())),
  )

  max_risk = risks.get(picked) else panic("it has that budget")
  floors = floors_up_to(whole.rounds, both, goal, windows, noise)
  var routes = Routes()
  for places in digits {
    tolerance = 0.1.powi(places)
    routes = Pass { floors, limit: max_risk * (1.0 + 1e-12), tolerance }.sharpen(routes, whole)
    for schedule, risk in risks {
      if risk > max_risk { continue }

      expect highest_floor(floors, routes, schedule) is some(floor)
        and floor <= risk * (1.0 + 1e-12)
    }
  }
}

fn is_no_higher(a: ByNeed, b: ByNeed) -> Bool {
  for need, row in a {
    for at, figure in row {
      if figure > b[need][at] { return false }
    }
  }

  true
}

// The figures are in 1024ths, so that their sums are exact.
test "each member has a group that's at least as safe for every need, from every shortfall" (
  drawn: List<[[u8; 4]; 2]>,
  digits: ZeroTo<5>,
) {
  whole = Budget { slots: 4, rounds: 1 }
  floors = floors_up_to(whole.rounds, [3, 4], at_least(Fraction(3, 4)), [4], Fraction(1, 2))
  pass = Pass { floors, limit: 0.5, tolerance: 0.1.powi(digits) }
  members: List<ByNeed> = drawn.map(rows => rows.map(row => row.map(part => F64(part) / 1024.0)))

  endings = pass.grouped(members, floors.estimator.odds_at_start())
  expect members.all(member => endings.any(group => is_no_higher(group, member)))

  openings = pass.grouped_openings(members, whole).map(odds => sums_of(odds))
  expect members.all(member => openings.any(group => is_no_higher(group, sums_of(member))))
}

fn sums_of(odds: ByNeed) -> ByNeed { odds.map(each => odds_of_at_least(each)) }

// A separate program found the safest, by trying every schedule with this budget.
test "small enough groups drop every schedule that's over the limit" {
  (whole, noise) = (Budget { slots: 23, rounds: 6 }, Fraction(2, 5))
  safest: Schedule = [6, 5, 4, 4, 3, 1]
  risk = nearest_float(assess(safest, [5], noise, everyone).worst().goal_odds.complement())
  floors = floors_up_to(whole.rounds, [5], everyone, List.filled_by(8, at => at + 1), noise)
  pass = Pass { floors, limit: risk * (1.0 + 1e-12), tolerance: 0.0 }
  routes = pass.sharpen(Routes(), whole)
  expect highest_floor(floors, routes, safest) is not none
  expect routes.values().map(steps => steps.size).sum() == safest.size
}
