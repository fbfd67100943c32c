import ./budget { BudgetQueue }
import ./contest { Window }
import ./forecast { Sizes }
import ./fraction { Fraction }

// The floors of every budget with up to this many rounds, for the tests of the modules that use
// them.
pub fn floors_up_to(
  max_rounds: Int,
  sizes: Sizes,
  goal: Goal,
  windows: [Window],
  noise: Fraction,
) -> Floors {
  var floors = Floors(Estimator(goal.hardest_needs(sizes), windows, noise))
  var budgets = BudgetQueue(windows, goal, max_rounds)
  while budgets.next() is some(budget) { floors.add(budget) }

  floors
}
