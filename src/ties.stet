// Says which schedules are sure to be exactly as safe as each other, and which of those wins.
import ./budget { Budget, budget_of }
import ./contest { Window }
import ./fraction { Fraction }
import ./goal { Need }
import ./timing { Length, Timing }

// Of the schedules that are equally safe, the one with the lowest rank wins. That's the shorter,
// then the one with fewer rounds, and last the one with the narrower window where they first
// differ.
//
// All the code that settles a tie goes by this, so this is the one place to change the order. The
// claims in search.stet state it separately, as a check.
pub type Rank = (Length, Int, [Window])

pub fn rank(schedule: [Window], timing: Timing) -> Rank {
  opening_rank(schedule, budget_of(schedule), timing)
}

// The search drops schedules before they're finished. So of two openings that differ in their whole
// budget or in one of their windows, the lower rank has to stay lower however they go on.
pub fn opening_rank(windows: [Window], whole: Budget, timing: Timing) -> Rank {
  (whole.length(timing), whole.rounds, windows)
}

// Windows that give this need exactly the odds that the schedule does. They're the same for
// schedules that only differ in ways that can't matter to it.
pub fn essence(schedule: [Window], need: Need, noise: Fraction) -> List<Window> {
  if need.meters() == 1 { return List.filled(schedule.size, 1) }

  // A single slot can only hear the very last meter, and only noise can leave just one waiting.
  can_use_one_slot = need.spare == 0 and not noise.numerator.is_zero()
  windows = schedule.filter(window => window > 1 or can_use_one_slot)

  // If any one meter will do, a schedule fails only if each round does, with all of them calling.
  if need.needed == 1 { windows.sorted() } else { windows }
}
