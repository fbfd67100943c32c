// Says how safe the rest of a schedule can possibly be, given its budget.
//
// Imagine a concentrator that could see how many meters are waiting before it picks each window.
// No fixed schedule with the same budget of slots and rounds can do better. So that risk is a
// *floor*, and if the floor for the rest of a schedule is too high, no way to finish it is tried.
// Each size has its own floor, and the highest is a floor for the worst of them.
//
// The floors here are called *plain*, to tell them from the higher ones in routes.stet.
import parallel
import ./budget { Budget, nothing_left }
import ./estimate { ByNeed, Estimator, lower, overall_risk, surely_at_least }
import ./goal { Goal }
import ./scope { Scope }

pub type Floors { pub readonly estimator: Estimator, by_budget: Map<Budget, ByNeed> }

pub fn Floors.new(take estimator: Estimator) -> Floors {
  by_budget = Map.of_pairs([(nothing_left, estimator.risks_at_end())])
  Floors { estimator, by_budget }
}

// Works out this budget's floor. Each budget that's one window less has to have been added first.
pub fn Floors.add(edit self, budget: Budget) {
  var floor = @estimator.needs.map(need => List.filled(need.needed + 1, F64.infinity()))
  for step in @plain_steps(budget, :every_schedule) { lower(edit floor, step.floors[0]) }

  @by_budget[budget] = floor
}

pub fn Floors.plain_floor(self, budget: Budget) -> read ByNeed {
  @by_budget.get(budget) else panic("a budget is added before it's used")
}

// The floor for the worst risk of a whole schedule with this budget.
pub fn Floors.at_start(self, whole: Budget) -> F64 { @estimator.risk_at_start(@plain_floor(whole)) }

// A window that may come next, by the position of its transition. Each ending that begins with it
// is at least as risky as one of the floors, from every shortfall.
pub data Step { transition: Size, floors: List<ByNeed> }

// Each window that a schedule in scope can begin the rest of its budget with, and its one floor.
pub fn Floors.plain_steps(self, rest: Budget, scope: Scope) -> List<Step> {
  var steps = List<Step>()
  for step in take parallel.filled_by(
    @estimator.transitions.size,
    at => @plain_step(rest, scope, at),
  ) {
    steps.push(take step else continue)
  }

  steps
}

fn Floors.plain_step(self, rest: Budget, scope: Scope, transition: Size) -> Step? {
  window = @estimator.window(transition)
  if not scope.allows(window, rest) { return none }

  later = try @by_budget.get(rest.without(window))
  Step { transition, floors: [@estimator.risks_before(transition, later)] }
}

// The lowest worst risk that these odds have with any of the floors, if that's within the limit.
pub fn lowest_floor(odds: ByNeed, floors: [ByNeed], limit: F64) -> F64? {
  var lowest: F64? = none
  for floor in floors {
    lowest = worst_risk(odds, floor, lowest else limit) else continue
  }

  lowest
}

// It's none if it's over the limit. The smallest size is last, and is the quickest to try.
pub fn worst_risk(odds: ByNeed, risks: ByNeed, limit: F64) -> F64? {
  var worst = 0.0
  for need in reverse 0..odds.size {
    worst = max(worst, overall_risk(odds[need], risks[need]))
    if worst > limit { return none }
  }

  worst
}

// It's false only if no permitted schedule has so low a risk. Its floors allow any number of slots,
// so they take one step for each round, where going through the budgets may take thousands.
pub fn may_reach(estimator: Estimator, goal: Goal, max_rounds: Int, max_risk: F64) -> Bool {
  narrowest = estimator.transitions.map(each => each.window).min() else return false
  var floor = estimator.risks_at_end()
  for rounds in 1..=max_rounds {
    if not goal.is_in_time(i128(narrowest) * rounds, rounds) { break }

    by_window =
      parallel.filled_by(estimator.transitions.size, at => estimator.risks_before(at, floor))
    floor = copy by_window[0]
    for other in by_window { lower(edit floor, other) }

    least_risk = surely_at_least(estimator.risk_at_start(floor), estimator.most_needed, rounds)
    if least_risk <= max_risk { return true }
  }

  false
}
