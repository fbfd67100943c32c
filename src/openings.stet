// Finds the safest schedules of one budget, by building them up a window at a time.
//
// An *opening* is the first windows of a schedule. It's dropped as soon as its floor shows that
// every way to finish it is riskier than a schedule that has been found.
import ./budget { Budget, nothing_left }
import ./contest { Window }
import ./estimate { ByNeed, overall_risk, risks_at_end, surely_at_least, surely_at_most }
import ./floors { Floors, lowest_floor }
import ./forecast { Schedule }
import ./goal { Need }
import ./routes { Routes }
import ./ties { opening_rank }
import ./timing { Timing }

// The schedule's exact worst risk is no lower than `least_risk`, and is that of a `deciding` need.
pub data Candidate { schedule: Schedule, least_risk: F64, deciding: List<Need> }

// What a schedule has to beat, given those that have been found so far with any budget.
pub data Lead { risk_to_beat: F64, held_by_one_meter: Opening? = none }

// `odds` are those of each shortfall after the windows, and `rest` is what they leave of the whole
// budget. `floor` is for the schedules that begin with them.
data Opening { windows: List<Window>, odds: ByNeed, whole: Budget, rest: Budget, floor: F64 }

pub data BudgetSearch { whole: Budget, floors: read Floors, timing: Timing }

// Whether these windows are permitted, and leave just this much of the budget.
spec fn BudgetSearch.fits(self, windows: [Window], rest: Budget) -> Bool {
  @floors.estimator.knows(windows)
    and windows.size + rest.rounds == @whole.rounds
    and windows.sum() + rest.slots == @whole.slots
}

pub spec fn BudgetSearch.includes(self, candidates: [Candidate]) -> Bool {
  every candidate in candidates { @fits(candidate.schedule, nothing_left) }
}

// Lists the schedules that may take the lead. If that takes more than `patience` openings for each
// round, it gives up and returns none, but may still have lowered the risk to beat.
pub fn BudgetSearch.try_all(
  self,
  edit routes: Routes,
  patience: Size?,
  edit lead: Lead,
) -> List<Candidate>? {
  claim if result is some(candidates) { @includes(candidates) }

  estimator = @floors.estimator
  (most_needed, rounds) = (estimator.most_needed, @whole.rounds)
  var found = List<Candidate>()
  var unfinished: List<Opening> = [@start()]
  var tried = 0
  while unfinished.pop() is some(opening) {
    invariant @includes(found)
    invariant every each in unfinished { @fits(each.windows, each.rest) }

    least_risk = surely_at_least(opening.floor, most_needed, rounds)
    if least_risk > lead.risk_to_beat { continue }
    if lead.held_by_one_meter is some(held) and opening.loses_to(held, @timing) { continue }

    if opening.rest == nothing_left {
      deciding = @deciding_needs(opening, least_risk)
      if deciding.all(need => need.meters() == 1) { lead.held_by_one_meter = opening }

      found.push(Candidate { schedule: opening.windows, least_risk, deciding })
      lead.risk_to_beat = min(lead.risk_to_beat, surely_at_most(opening.floor, most_needed, rounds))
      continue
    }

    tried += 1
    if patience is some(most) and tried > most * rounds { return none }

    var longer = List<Opening>()
    limit = surely_at_most(lead.risk_to_beat, most_needed, rounds)
    steps = routes.get_or_insert_by(
      opening.rest,
      () => @floors.plain_steps(opening.rest, :every_schedule),
    )
    for step in steps {
      invariant every each in longer { @fits(each.windows, each.rest) }

      floor = lowest_floor(opening.odds, step.floors, limit) else continue
      window = estimator.window(step.transition)
      longer.push(Opening {
        windows: opening.windows + [window],
        odds: estimator.odds_after(step.transition, opening.odds),
        whole: @whole,
        rest: opening.rest.without(window),
        floor,
      })
    }

    unfinished.append(most_hopeful_last(longer))
  }

  found
}

fn BudgetSearch.start(self) -> Opening {
  odds = @floors.estimator.odds_at_start()
  Opening { windows: [], odds, whole: @whole, rest: @whole, floor: @floors.at_start(@whole) }
}

// The needs whose risk may be the worst, for a finished schedule whose worst is `least_risk` or
// more.
fn BudgetSearch.deciding_needs(self, finished: Opening, least_risk: F64) -> List<Need> {
  estimator = @floors.estimator
  var deciding = List<Need>()
  for at, need in estimator.needs {
    risk = overall_risk(finished.odds[at], risks_at_end(need))
    if surely_at_most(risk, estimator.most_needed, @whole.rounds) >= least_risk {
      deciding.push(need)
    }
  }

  deciding
}

// The last is tried first, so this makes the risk to beat fall soon. Openings that are as hopeful
// as each other are tried in the order that they were given.
fn most_hopeful_last(take openings: List<Opening>) -> List<Opening> {
  openings.sort_by(opening => opening.floor)
  openings.reverse()
  openings
}

// Whether every way to finish this one loses to a schedule whose worst size is a single meter.
//
// That meter never collides, so only more rounds can improve its odds. Millions of schedules may
// then be exactly as safe, which no floor can rule out, but only the first of them can win.
fn Opening.loses_to(self, held: Opening, timing: Timing) -> Bool {
  @whole.rounds <= held.whole.rounds
    and opening_rank(@windows, @whole, timing) > opening_rank(held.windows, held.whole, timing)
}
