// A *budget* is a number of slots and of rounds. The schedules that have the same budget are all
// equally long, so the search takes them together.
import sorted { SortedMap }
import ./contest { Window }
import ./goal { Goal }
import ./timing { Length, Timing }

// The exact totals of a schedule, or of the part of it that's left.
pub data Budget { slots: i128, rounds: Int }

pub const nothing_left = Budget { slots: 0, rounds: 0 }

pub fn budget_of(windows: [Window]) -> Budget {
  Budget { slots: windows.sum(window => i128(window)), rounds: windows.size }
}

pub fn Budget.length(self, timing: Timing) -> Length { timing.length(@slots, @rounds) }

pub fn Budget.without(self, window: Window) -> Budget {
  Budget { slots: @slots - window, rounds: @rounds - 1 }
}

pub fn Budget.left_by(self, windows: [Window]) -> Budget {
  Budget { slots: @slots - windows.sum(window => i128(window)), rounds: @rounds - windows.size }
}

// Lists each budget that some permitted schedule has.
pub type BudgetQueue {
  pub readonly goal: Goal,
  pub readonly max_rounds: Int,
  windows: List<Window>,
  // The budgets that are one window more than one that has been listed, by their length and rounds.
  // No two have both the same.
  upcoming: SortedMap<(Length, Int), Budget>,
  // Most budgets can be reached by many windows, and this saves timing them again.
  seen: Set<Budget>,
}
  claim @upcoming.is_valid()
  claim every entry in @upcoming.entries() {
    entry.value.rounds <= @max_rounds and @goal.has_time_for(entry.value.slots, entry.value.rounds)
  }

pub spec fn BudgetQueue.allows(self, budget: Budget) -> Bool {
  budget.rounds <= @max_rounds and @goal.has_time_for(budget.slots, budget.rounds)
}

pub fn BudgetQueue.new(windows: [Window], goal: Goal, max_rounds: Int) -> BudgetQueue {
  claim result.max_rounds == max_rounds and result.goal == goal

  var queue = BudgetQueue { goal, max_rounds, windows, upcoming: SortedMap.new(), seen: Set() }
  queue.add_longer(nothing_left)
  queue
}

// Shorter budgets come first, and then those with fewer rounds.
pub fn BudgetQueue.next(edit self) -> Budget? {
  claim if result is some(budget) { @allows(budget) }

  budget = (try @upcoming.pop_first()).value
  @add_longer(budget)
  budget
}

fn BudgetQueue.add_longer(edit self, budget: Budget) {
  if budget.rounds >= @max_rounds { return }

  for window in @windows {
    longer = Budget { slots: budget.slots + window, rounds: budget.rounds + 1 }
    if @seen.add(longer) and @goal.is_in_time(longer.slots, longer.rounds) {
      _ = @upcoming.put((longer.length(@goal.timing), longer.rounds), longer)
    }
  }
}
