// Lists the safest schedules of each length, shortest first, without trying them all.
//
// If the plain floors leave too much to try, routes.stet raises them for one budget at a time,
// and orders.stet then settles any ties that are left.
import parallel
import ./budget { Budget, BudgetQueue }
import ./contest { Window }
import ./estimate { Estimator, at_most_when_sorted, surely_at_most }
import ./fine_estimate { FineEstimator }
import ./floors { Floors, may_reach }
import ./forecast { Sizes }
import ./fraction { Fraction }
import ./goal { Goal }
import ./openings { BudgetSearch, Candidate, Lead }
import ./orders { keep_best_orders }
import ./outcomes { ends_in_time }
import ./routes { Pass, Routes }
import ./scope { Scope }

// How many openings to try for each round of a budget, before narrowing its routes. Once one budget
// has needed that, the rest are likely to, so they get less.
pub const usual_patience = 300
const later_patience = 10

// The tolerance of each pass over a budget's routes.
const tolerances = [3e-2, 1e-2, 3e-3, 1e-3, 3e-4, 1e-4, 1e-5, 1e-7, 1e-10]

// The narrow windows are the ones that can go almost anywhere in a schedule. Counting wider ones as
// narrow would take longer to check than it saves.
const widest_narrow_window = 16

pub type Shortlist {
  pub readonly budgets: BudgetQueue,
  pub readonly floors: Floors,
  // The schedules among which to look for useful windows. It's none until a budget's routes are
  // first narrowed, since most searches never need it.
  narrow: Scope? = none,
}

pub spec fn Shortlist.permits(self, schedule: [Window]) -> Bool {
  schedule.size <= @budgets.max_rounds
    and ends_in_time(schedule, @budgets.goal)
    and @floors.estimator.knows(schedule)
}

spec fn Shortlist.permits_all(self, candidates: [Candidate]) -> Bool {
  every candidate in candidates { @permits(candidate.schedule) }
}

pub fn Shortlist.new(
  sizes: Sizes,
  goal: Goal,
  windows: [Window],
  noise: Fraction,
  max_rounds: Int,
) -> Shortlist {
  claim result.budgets.max_rounds == max_rounds and result.budgets.goal == goal
  claim every transition in result.floors.estimator.transitions { windows.has(transition.window) }

  Shortlist {
    budgets: BudgetQueue(windows, goal, max_rounds),
    floors: Floors(Estimator(goal.hardest_needs(sizes), windows, noise)),
  }
}

// It's false only if no permitted schedule has so low a risk.
pub fn Shortlist.may_reach(self, max_risk: F64) -> Bool {
  may_reach(@floors.estimator, @budgets.goal, @budgets.max_rounds, max_risk)
}

// Returns each budget that some permitted schedule has, in order of length and then of rounds.
pub fn Shortlist.next_budget(edit self) -> Budget? {
  claim if result is some(budget) { @budgets.allows(budget) }

  budget = try @budgets.next()
  @floors.add(budget)
  budget
}

// Lists the schedules that may be the safest of all that have one of these budgets, if their risk
// may be `max_risk` or less. Of several that are just as safe, it may leave out those that lose the
// tie. The budgets have to be ones that `next_budget` has returned, in that order.
pub fn Shortlist.candidates(
  edit self,
  budgets: [Budget],
  max_risk: F64,
  patience: Size = usual_patience,
) -> List<Candidate> {
  proved require every budget in budgets { @budgets.allows(budget) }
  claim every candidate in result { @permits(candidate.schedule) }

  var found = List<Candidate>(), lead = Lead { risk_to_beat: max_risk }
  var plain = Routes()  // Many openings leave the same budget, so their steps are kept.
  var fine = FineEstimator(@floors.estimator.needs, @floors.estimator.noise)
  less_patience = min(patience, later_patience)

  // The most hopeful budgets come first, so that the risk to beat falls soon.
  for (_, whole) in budgets
      .map(whole => (@floors.at_start(whole), whole))
      .sorted_by(each => each.0) {
    invariant @permits_all(found)

    search = BudgetSearch { whole, floors: @floors, timing: @budgets.goal.timing }
    plain_patience = if @narrow is none { patience } else { less_patience }
    if search.try_all(edit plain, plain_patience, edit lead) is some(listed) {
      found.append(listed)
      continue
    }

    if @narrow is none { @narrow = @find_narrow() }
    found.append(@try_narrower(search, less_patience, edit fine, edit lead))
  }

  found.retain(candidate => candidate.least_risk <= lead.risk_to_beat)
  found
}

// A narrow window seems always to do best after a wider one, but we know no proof, so this checks
// it for the problem at hand. If it's ever false, no window counts as narrow, which only costs
// time.
fn Shortlist.find_narrow(self) -> Scope {
  holds = parallel.map(
    @floors.estimator.transitions,
    wider => @floors.estimator.transitions.all(narrow => {
      narrow.window > widest_narrow_window
        or narrow.window >= wider.window
        or @floors.estimator.needs.all(need => wider.can_go_before(narrow, need))
    }),
  )

  if holds.has(false) { :every_schedule } else { :narrow_last(widest_narrow_window) }
}

// Narrows the routes of one budget, until there are few enough schedules to try them all.
fn Shortlist.try_narrower(
  self,
  search: BudgetSearch,
  patience: Size,
  edit fine: FineEstimator,
  edit lead: Lead,
) -> List<Candidate> {
  claim search.includes(result)

  (whole, estimator) = (search.whole, @floors.estimator)
  scope = Scope.only_windows(@useful_windows(search, patience, edit lead.risk_to_beat))
  var routes = Routes()
  for tolerance in tolerances {
    limit = surely_at_most(lead.risk_to_beat, estimator.most_needed, whole.rounds)
    routes = Pass { floors: @floors, limit, tolerance, scope: copy scope }.narrow(routes, whole)
    if search.try_all(edit routes, patience, edit lead) is some(found) { return found }
  }

  limit = surely_at_most(lead.risk_to_beat, estimator.most_needed, whole.rounds)
  keep_best_orders(edit routes, estimator, whole, search.timing, limit, edit fine)
  search.try_all(edit routes, none, edit lead) else panic("it only gives up if it has a patience")
}

// The windows that a schedule with this budget may have, if it's safe enough. If it is, so is the
// one with its narrow windows moved last, and there are far fewer routes like that.
fn Shortlist.useful_windows(
  self,
  search: BudgetSearch,
  patience: Size,
  edit risk_to_beat: F64,
) -> Set<Window> {
  (whole, estimator) = (search.whole, @floors.estimator)
  var routes = Routes(), trial = Lead { risk_to_beat }
  for tolerance in tolerances {
    limit = at_most_when_sorted(trial.risk_to_beat, estimator.most_needed, whole.rounds)
    scope = @narrow else Scope.every_schedule
    routes = Pass { floors: @floors, limit, tolerance, scope: copy scope }.narrow(routes, whole)
    _ = search.try_all(edit routes, patience, edit trial)
    if trial.held_by_one_meter is not none { break }  // No floor can rule out its ties.
  }

  risk_to_beat = trial.risk_to_beat
  Set.of(routes.values().flat_map(steps => steps.map(step => estimator.window(step.transition))))
}
