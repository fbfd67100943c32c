// Lists the safest schedules of each length, shortest first, without trying them all.
//
// Start here to see how the search rules schedules out. It takes each budget through these steps,
// and none of their modules imports this one.
// 1. budget.stet gives the next budget, which is a number of slots and of rounds.
// 2. floors.stet works out how safe a schedule with that budget can possibly be.
// 3. openings.stet builds up its schedules, and drops those whose floor is too high.
// 4. If that leaves too many to try, sharpening.stet raises the floors and tries again.
import ./budget { Budget, BudgetQueue }
import ./contest { Window }
import ./estimate { Estimator }
import ./floors { Floors, may_reach }
import ./forecast { Sizes }
import ./fraction { Fraction }
import ./goal { Goal }
import ./openings { BudgetSearch, Candidate, Lead }
import ./outcomes { ends_in_time }
import ./routes { Routes }
import ./sharpening { Sharpener }

// How many openings to try for each round of a budget, before sharpening its routes. Once one
// budget has needed that, the rest are likely to, so they get less.
pub const usual_patience = 300
const later_patience = 10

pub type Shortlist {
  pub readonly budgets: BudgetQueue,
  pub readonly floors: Floors,
  patience: Size,
  // It's only made when a budget needs it, since that takes time and most searches never do.
  sharpener: Sharpener? = none,
}

pub spec fn Shortlist.permits(self, schedule: [Window]) -> Bool {
  schedule.size <= @budgets.max_rounds
    and ends_in_time(schedule, @budgets.goal)
    and @floors.estimator.knows(schedule)
}

pub fn Shortlist.new(
  sizes: Sizes,
  goal: Goal,
  windows: [Window],
  noise: Fraction,
  max_rounds: Int,
  patience: Size = usual_patience,
) -> Shortlist {
  claim result.budgets.max_rounds == max_rounds and result.budgets.goal == goal
  claim every transition in result.floors.estimator.transitions { windows.has(transition.window) }

  Shortlist {
    budgets: BudgetQueue(windows, goal, max_rounds),
    floors: Floors(Estimator(goal.hardest_needs(sizes), windows, noise)),
    patience,
  }
}

// It's false only if no permitted schedule has so low a risk.
pub fn Shortlist.may_reach(self, max_risk: F64) -> Bool {
  may_reach(@floors.estimator, @budgets.goal, @budgets.max_rounds, max_risk)
}

// Returns each budget that some permitted schedule has, in order of length and then of rounds.
pub fn Shortlist.next_budget(edit self) -> Budget? {
  claim if result is some(budget) { @budgets.allows(budget) }

  budget = try @budgets.next()
  @floors.add(budget)
  budget
}

// Lists the schedules that may be the safest of all that have one of these budgets, if their risk
// may be `max_risk` or less. Of several that are just as safe, it may leave out those that lose the
// tie. The budgets have to be ones that `next_budget` has returned, in that order.
pub fn Shortlist.candidates(edit self, budgets: [Budget], max_risk: F64) -> List<Candidate> {
  proved require every budget in budgets { @budgets.allows(budget) }
  claim every candidate in result { @permits(candidate.schedule) }

  // The most hopeful budgets come first, so that the risk to beat falls soon.
  var by_floor = budgets.map(whole => (@floors.at_start(whole), whole))
  by_floor.sort_by(each => each.0)

  var found = List<Candidate>(), lead = Lead { risk_to_beat: max_risk }
  var plain = Routes()  // Many openings leave the same budget, so their steps are kept.
  for (_, whole) in by_floor {
    invariant every candidate in found { @permits(candidate.schedule) }

    search = BudgetSearch { whole, floors: @floors, timing: @budgets.goal.timing }
    if search.try_all(edit plain, @patience, edit lead) is some(listed) {
      found.append(listed)
      continue
    }

    @patience = min(@patience, later_patience)
    if @sharpener is none { @sharpener = Sharpener(@floors.estimator) }

    edit sharpener = @sharpener else panic("it has just been made")
    found.append(sharpener.candidates(search, @patience, edit lead))
  }

  found.retain(candidate => candidate.least_risk <= lead.risk_to_beat)
  found
}
