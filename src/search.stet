// Finds the best permitted schedule, or the safest. Estimates propose, and exact odds decide.
import ./budget { Budget }
import ./contest { Window }
import ./estimate { nearest_float }
import ./forecast { Assessment, Schedule, Sizes, assess }
import ./fraction { Fraction, at_most }
import ./goal { Goal, least_odds }
import ./outcomes { ends_in_time, micros_taken, reaches_target }
import ./runoff { finalists }
import ./shortlist { Shortlist, usual_patience }
import ./ties { rank }

pub data Problem {
  sizes: Sizes,
  noise: Fraction,
  windows: List<Window>,
  retries: Size,
  // The odds of meeting the goal have to be this or better, for every size.
  target: Fraction,
  goal: Goal,
  // This only affects the speed. With less of it, small problems are searched as large ones are.
  patience: Size = usual_patience,
}

fn Problem.shortlist(self) -> Shortlist {
  Shortlist(@sizes, @goal, @windows, @noise, @retries + 1, @patience)
}

// Whether this is a permitted schedule, whose true odds are these or better for every size.
spec fn is_acceptable(assessment: Assessment, problem: Problem, odds: Fraction) -> Bool {
  assessment.schedule.size <= problem.retries + 1
    and ends_in_time(assessment.schedule, problem.goal)
    and (every window in assessment.schedule { problem.windows.has(window) })
    and assessment.covers(problem.sizes)
    and assessment.noise == problem.noise
    and assessment.goal == problem.goal
    and (every meters in problem.sizes {
      reaches_target(assessment.schedule, meters, problem.noise, problem.goal, odds)
    })
    and every listed in assessment.forecasts { at_most(odds, listed.goal_odds) }
}

// Whether the first is shorter, or as short with better worst odds, or as good in fewer rounds.
spec fn ranks_above(a: Assessment, b: Assessment) -> Bool {
  a_takes = micros_taken(a.schedule, a.goal.timing)
  b_takes = micros_taken(b.schedule, b.goal.timing)
  if a_takes != b_takes { return a_takes < b_takes }

  not at_most(a.worst().goal_odds, b.worst().goal_odds)
    or (at_most(b.worst().goal_odds, a.worst().goal_odds) and a.schedule.size < b.schedule.size)
}

spec fn is_no_better(tried: Assessment, best: Assessment?, target: Fraction) -> Bool {
  not at_most(target, tried.worst().goal_odds)
    or (best is some(found) and not ranks_above(tried, found))
}

// Whether the first has better worst odds, or is as good and shorter, or as short in fewer rounds.
spec fn is_safer_than(a: Assessment, b: Assessment) -> Bool {
  not at_most(a.worst().goal_odds, b.worst().goal_odds)
    or (at_most(b.worst().goal_odds, a.worst().goal_odds) and ranks_above(a, b))
}

spec fn is_no_safer(tried: Assessment, safest: Assessment?) -> Bool {
  not at_most(least_odds, tried.worst().goal_odds)
    or (safest is some(found) and not is_safer_than(tried, found))
}

// Returns the shortest permitted schedule that reaches the target, or none if there isn't one.
pub fn best_schedule(problem: Problem) -> Assessment? {
  claim if result is some(best) { is_acceptable(best, problem, problem.target) }

  // Of the schedules that it works out exactly, none that reaches the target ranks above the
  // result.
  // - That the estimates only rule out schedules that can't be best is only tested.
  claim every assess(_, _, _, _) returned tried { is_no_better(tried, result, problem.target) }

  var shortlist = problem.shortlist()
  var max_risk = nearest_float(problem.target.complement())
  if not shortlist.may_reach(max_risk) { return none }

  var best: Assessment? = none
  while shortlist.next_budget() is some(budget) {
    invariant if best is some(found) { found.goal == problem.goal }

    if best is some(found) and budget.length(problem.goal.timing) > found.length() { break }

    candidates = shortlist.candidates([budget], max_risk)
    for candidate in finalists(candidates, problem.noise, problem.goal.timing) {
      assessment = assess(candidate.schedule, problem.sizes, problem.noise, problem.goal)
      if not assessment.reaches(problem.target) { continue }
      if best is some(found) and not is_better(assessment, found) { continue }

      max_risk = nearest_float(assessment.worst().goal_odds.complement())
      best = assessment
    }
  }

  best
}

// Returns the permitted schedule with the best worst odds, or none if none has `least_odds` or
// more.
pub fn safest_schedule(problem: Problem) -> Assessment? {
  claim if result is some(safest) { is_acceptable(safest, problem, least_odds) }

  // Of the schedules that it works out exactly, none is safer than the result.
  // - That the estimates only rule out schedules that can't be safest is only tested.
  claim every assess(_, _, _, _) returned tried { is_no_safer(tried, result) }

  var shortlist = problem.shortlist()
  var budgets = List<Budget>()
  while shortlist.next_budget() is some(budget) { budgets.push(budget) }

  var safest: Assessment? = none
  max_risk = nearest_float(least_odds.complement())
  candidates = shortlist.candidates(budgets, max_risk)
  for candidate in finalists(candidates, problem.noise, problem.goal.timing) {
    invariant if safest is some(found) { found.goal == problem.goal }

    assessment = assess(candidate.schedule, problem.sizes, problem.noise, problem.goal)
    if not assessment.reaches(least_odds) { continue }
    if safest is some(found) and not is_safer(assessment, found) { continue }

    safest = assessment
  }

  safest
}

// Ranks two schedules that both reach the target: by length, then by worst odds, and then as a
// tie.
fn is_better(a: Assessment, b: Assessment) -> Bool {
  proved require a.goal == b.goal
  claim if result { not ranks_above(b, a) } else { not ranks_above(a, b) }

  if a.length() != b.length() { return a.length() < b.length() }

  by_odds = a.worst().goal_odds.compare(b.worst().goal_odds)
  if by_odds != 0 { return by_odds > 0 }

  rank(a.schedule, a.goal.timing) < rank(b.schedule, b.goal.timing)
}

// Ranks two schedules by worst odds, and then as `is_better` does.
fn is_safer(a: Assessment, b: Assessment) -> Bool {
  proved require a.goal == b.goal
  claim if result { not is_safer_than(b, a) } else { not is_safer_than(a, b) }

  by_odds = a.worst().goal_odds.compare(b.worst().goal_odds)
  if by_odds != 0 { by_odds > 0 } else { is_better(a, b) }
}
