// Lists the safest schedules of each length, shortest first, without trying them all.
//
// If the plain floors leave too much to try, routes.stet raises them for one budget at a time,
// and orders.stet then settles any ties that are left.
import parallel
import ./budget { Budget, BudgetQueue, nothing_left }
import ./contest { Window }
import ./estimate {
  ByNeed, Estimator, at_most_when_sorted, overall_risk, risks_at_end, surely_at_least,
  surely_at_most,
}
import ./fine_estimate { FineEstimator }
import ./floors { Floors, lowest_floor, may_reach }
import ./forecast { Schedule, Sizes }
import ./fraction { Fraction }
import ./goal { Goal, Need }
import ./orders { keep_best_orders }
import ./outcomes { ends_in_time }
import ./routes { Pass, Routes }
import ./scope { Scope }
import ./ties { opening_rank }
import ./timing { Timing }

// How many openings to try for each round of a budget, before narrowing its routes. Once one budget
// has needed that, the rest are likely to, so they get less.
pub const usual_patience = 300
const later_patience = 10

// The tolerance of each pass over a budget's routes.
const tolerances = [3e-2, 1e-2, 3e-3, 1e-3, 3e-4, 1e-4, 1e-5, 1e-7, 1e-10]

// The narrow windows are the ones that can go almost anywhere in a schedule. Counting wider ones as
// narrow would take longer to check than it saves.
const widest_narrow_window = 16

// The schedule's exact worst risk is no lower than `least_risk`, and is that of a `deciding` need.
pub data Candidate { schedule: Schedule, least_risk: F64, deciding: List<Need> }

pub type Shortlist {
  pub readonly budgets: BudgetQueue,
  pub readonly floors: Floors,
  // The schedules among which to look for useful windows. It's none until a budget's routes are
  // first narrowed, since most searches never need it.
  narrow: Scope? = none,
}

pub spec fn Shortlist.permits(self, schedule: [Window]) -> Bool {
  schedule.size <= @budgets.max_rounds
    and ends_in_time(schedule, @budgets.goal)
    and @floors.estimator.knows(schedule)
}

spec fn Shortlist.permits_all(self, candidates: [Candidate]) -> Bool {
  every candidate in candidates { @permits(candidate.schedule) }
}

// Whether the windows are permitted, and add up with what's left to a budget that's allowed.
spec fn Shortlist.can_finish(self, opening: Opening) -> Bool {
  @floors.estimator.knows(opening.windows)
    and @budgets.allows(opening.whole)
    and opening.windows.size + opening.rest.rounds == opening.whole.rounds
    and opening.windows.sum() + opening.rest.slots == opening.whole.slots
}

pub fn Shortlist.new(
  sizes: Sizes,
  goal: Goal,
  windows: [Window],
  noise: Fraction,
  max_rounds: Int,
) -> Shortlist {
  claim result.budgets.max_rounds == max_rounds and result.budgets.goal == goal
  claim every transition in result.floors.estimator.transitions { windows.has(transition.window) }

  Shortlist {
    budgets: BudgetQueue(windows, goal, max_rounds),
    floors: Floors(Estimator(goal.hardest_needs(sizes), windows, noise)),
  }
}

// It's false only if no permitted schedule has so low a risk.
pub fn Shortlist.may_reach(self, max_risk: F64) -> Bool {
  may_reach(@floors.estimator, @budgets.goal, @budgets.max_rounds, max_risk)
}

// Returns each budget that some permitted schedule has, in order of length and then of rounds.
pub fn Shortlist.next_budget(edit self) -> Budget? {
  claim if result is some(budget) { @budgets.allows(budget) }

  budget = try @budgets.next()
  @floors.add(budget)
  budget
}

// What the search of some budgets has come up with so far.
data Findings { found: List<Candidate> = [], risk_to_beat: F64, held_by_one_meter: Opening? = none }

// Lists the schedules that may be the safest of all that have one of these budgets, if their risk
// may be `max_risk` or less. Of several that are just as safe, it may leave out those that lose the
// tie. The budgets have to be ones that `next_budget` has returned, in that order.
pub fn Shortlist.candidates(
  edit self,
  budgets: [Budget],
  max_risk: F64,
  patience: Size = usual_patience,
) -> List<Candidate> {
  proved require every budget in budgets { @budgets.allows(budget) }
  claim every candidate in result { @permits(candidate.schedule) }

  var findings = Findings { risk_to_beat: max_risk }
  var plain = Routes()  // Many openings leave the same budget, so their steps are kept.
  var fine = FineEstimator(@floors.estimator.needs, @floors.estimator.noise)
  less_patience = min(patience, later_patience)
  for start in reverse most_hopeful_last(budgets.map(budget => @start(budget))) {
    plain_patience = if @narrow is none { patience } else { less_patience }
    if @try_all(start, edit plain, plain_patience, edit findings) { continue }

    if @narrow is none { @narrow = @find_narrow() }
    @try_narrower(start, less_patience, edit fine, edit findings)
  }

  var found = take findings.found
  found.retain(candidate => candidate.least_risk <= findings.risk_to_beat)
  found
}

// A narrow window seems always to do best after a wider one, but we know no proof, so this checks
// it for the problem at hand. If it's ever false, no window counts as narrow, which only costs
// time.
fn Shortlist.find_narrow(self) -> Scope {
  holds = parallel.map(
    @floors.estimator.transitions,
    wider => @floors.estimator.transitions.all(narrow => {
      narrow.window > widest_narrow_window
        or narrow.window >= wider.window
        or @floors.estimator.needs.all(need => wider.can_go_before(narrow, need))
    }),
  )

  if holds.has(false) { :every_schedule } else { :narrow_last(widest_narrow_window) }
}

// Narrows the routes of one budget, until there are few enough schedules to try them all.
fn Shortlist.try_narrower(
  self,
  start: Opening,
  patience: Size,
  edit fine: FineEstimator,
  edit findings: Findings,
) {
  proved require @can_finish(start), @permits_all(findings.found)
  claim @permits_all(findings.found)

  scope = Scope.only_windows(@useful_windows(start, patience, edit findings.risk_to_beat))
  var routes = Routes()
  for tolerance in tolerances {
    limit = surely_at_most(findings.risk_to_beat, @floors.estimator.most_needed, start.whole.rounds)
    routes =
      Pass { floors: @floors, limit, tolerance, scope: copy scope }.narrow(routes, start.whole)
    if @try_all(start, edit routes, patience, edit findings) { return }
  }

  limit = surely_at_most(findings.risk_to_beat, @floors.estimator.most_needed, start.whole.rounds)
  keep_best_orders(
    edit routes,
    @floors.estimator,
    start.whole,
    @budgets.goal.timing,
    limit,
    edit fine,
  )
  _ = @try_all(start, edit routes, none, edit findings)
}

// The windows that a schedule with the start's budget may have, if it's safe enough. If it is, so
// is the one with its narrow windows moved last, and there are far fewer routes like that.
fn Shortlist.useful_windows(
  self,
  start: Opening,
  patience: Size,
  edit risk_to_beat: F64,
) -> Set<Window> {
  proved require @can_finish(start)

  var routes = Routes(), trial = Findings { risk_to_beat }
  for tolerance in tolerances {
    limit =
      at_most_when_sorted(trial.risk_to_beat, @floors.estimator.most_needed, start.whole.rounds)
    scope = @narrow else Scope.every_schedule
    routes =
      Pass { floors: @floors, limit, tolerance, scope: copy scope }.narrow(routes, start.whole)
    _ = @try_all(start, edit routes, patience, edit trial)
    if trial.held_by_one_meter is not none { break }  // No floor can rule out its ties.
  }

  risk_to_beat = trial.risk_to_beat
  Set.of(
    routes.values().flat_map(steps => steps.map(step => @floors.estimator.window(step.transition)))
  )
}

// Adds the candidates that have the start's budget. If that takes more than `patience` openings
// for each round, it adds none and returns false, but may still have lowered the risk to beat.
fn Shortlist.try_all(
  self,
  start: Opening,
  edit routes: Routes,
  patience: Size?,
  edit findings: Findings,
) -> Bool {
  proved require @can_finish(start), @permits_all(findings.found)
  claim @permits_all(findings.found)

  rounds = start.whole.rounds
  var found = List<Candidate>()
  var unfinished: List<Opening> = [start]
  var tried = 0
  while unfinished.pop() is some(opening) {
    invariant @permits_all(found)
    invariant every each in unfinished { @can_finish(each) }

    least_risk = surely_at_least(opening.floor, @floors.estimator.most_needed, rounds)
    if least_risk > findings.risk_to_beat { continue }
    if findings.held_by_one_meter is some(held) and opening.loses_to(held, @budgets.goal.timing) {
      continue
    }

    if opening.rest == nothing_left {
      deciding = @deciding_needs(opening, least_risk)
      if deciding.all(need => need.meters() == 1) { findings.held_by_one_meter = opening }

      found.push(Candidate { schedule: opening.windows, least_risk, deciding })
      most_risk = surely_at_most(opening.floor, @floors.estimator.most_needed, rounds)
      findings.risk_to_beat = min(findings.risk_to_beat, most_risk)
      continue
    }

    tried += 1
    if patience is some(most) and tried > most * rounds { return false }

    var longer = List<Opening>()
    limit = surely_at_most(findings.risk_to_beat, @floors.estimator.most_needed, rounds)
    for step in routes.get_or_insert_by(
      opening.rest,
      () => @floors.plain_steps(opening.rest, :every_schedule),
    ) {
      invariant every each in longer { @can_finish(each) }

      floor = lowest_floor(opening.odds, step.floors, limit) else continue
      window = @floors.estimator.window(step.transition)
      longer.push(Opening {
        windows: opening.windows + [window],
        odds: @floors.estimator.odds_after(step.transition, opening.odds),
        whole: opening.whole,
        rest: opening.rest.without(window),
        floor,
      })
    }

    unfinished.append(most_hopeful_last(longer))
  }

  findings.found.append(found)
  true
}

fn Shortlist.start(self, budget: Budget) -> Opening {
  floor = @floors.at_start(budget)
  Opening {
    windows: [],
    odds: @floors.estimator.odds_at_start(),
    whole: budget,
    rest: budget,
    floor,
  }
}

// The needs whose risk may be the worst, for a finished schedule whose worst is `least_risk` or
// more.
fn Shortlist.deciding_needs(self, finished: Opening, least_risk: F64) -> List<Need> {
  var deciding = List<Need>()
  for at, need in @floors.estimator.needs {
    risk = overall_risk(finished.odds[at], risks_at_end(need))
    if surely_at_most(risk, @floors.estimator.most_needed, finished.whole.rounds) >= least_risk {
      deciding.push(need)
    }
  }

  deciding
}

// The last is tried first, so this makes the risk to beat fall soon. Openings that are as hopeful
// as each other are tried in the order that they were given.
fn most_hopeful_last(take openings: List<Opening>) -> List<Opening> {
  openings.sort_by(opening => opening.floor)
  openings.reverse()
  openings
}

// The first windows of a schedule, the odds of each shortfall after them, the schedule's budget and
// what they leave of it, and the floor for the schedules that begin with them.
data Opening { windows: List<Window>, odds: ByNeed, whole: Budget, rest: Budget, floor: F64 }

// Whether every way to finish this one loses to a schedule whose worst size is a single meter.
//
// That meter never collides, so only more rounds can improve its odds. Millions of schedules may
// then be exactly as safe, which no floor can rule out, but only the first of them can win.
fn Opening.loses_to(self, held: Opening, timing: Timing) -> Bool {
  @whole.rounds <= held.whole.rounds
    and opening_rank(@windows, @whole, timing) > opening_rank(held.windows, held.whole, timing)
}
