import ./helpers { OneTo, Percent, ZeroTo, at_least, everyone, within_slots }
import ./models { end_of, every_schedule }
import ./timing { Span, Timing }

// The answer has to be the same if the search sharpens its routes at once, or after one schedule.
fn answer_with_any_patience(problem: Problem, search: fn(Problem) -> Assessment?) -> Schedule? {
  answer = search(problem)?.schedule
  for patience in 0..=1 {
    expect search(Problem { ..problem, patience })?.schedule == answer
  }

  answer
}

fn best_windows(problem: Problem) -> Schedule? { answer_with_any_patience(problem, best_schedule) }

fn safest_windows(problem: Problem) -> Schedule? {
  answer_with_any_patience(problem, safest_schedule)
}

fn quiet(sizes: Sizes, windows: List<Window>, retries: Size, target: Fraction) -> Problem {
  Problem { sizes, noise: Fraction(0, 1), windows, retries, target, goal: everyone }
}

// With no noise, two meters fail with the chance 1 / (the product of the windows).
test "odds that equal the target reach it, and odds a hair below don't" {
  expect best_windows(quiet([2], [10], 5, Fraction(99, 100))) == [10, 10]
  just_above = Fraction(990_000_000_000_000_001, 1_000_000_000_000_000_000)
  expect best_windows(quiet([2], [10], 5, just_above)) == [10, 10, 10]
}

test "ties go to better odds, then fewer rounds, then a narrower start" {
  expect best_windows(quiet([2], [2, 3], 3, Fraction(7, 8))) == [3, 3]
  expect best_windows(quiet([2], [2, 4], 3, Fraction(3, 4))) == [4]
  expect best_windows(quiet([2], [3, 2], 3, Fraction(5, 6))) == [2, 3]
}

test "better odds win over fewer rounds, though the search meets the fewer rounds first" {
  expect best_windows(quiet([2], [3, 6], 3, Fraction(5, 6))) == [3, 3]
}

fn paused(problem: Problem, pause: Duration) -> Problem {
  Problem { ..problem, goal: Goal { ..problem.goal, timing: Timing { slot: 1s, pause } } }
}

// 2,2,2 and 8 are just as safe, and just as long if the pause is one slot.
test "a pause makes fewer rounds the best, as soon as it makes them as short" {
  problem = quiet([2], [2, 8], 3, Fraction(7, 8))
  expect best_windows(paused(problem, 1s - 1us)) == [2, 2, 2]
  expect best_windows(paused(problem, 1s)) == [8]
}

test "better odds win between schedules that a pause makes equally long" {
  problem = quiet([2], [3, 8], 3, Fraction(7, 8))
  expect best_windows(paused(problem, 2s)) == [3, 3]
  expect best_windows(paused(problem, 2s + 1us)) == [8]
}

test "between equally safe schedules, the pauses count toward which is shorter" {
  problem = Problem { ..quiet([2], [3, 9], 1, Fraction(1, 1)), goal: within_slots(11) }
  expect safest_windows(paused(problem, 3s - 1us)) == [3, 3]
  expect safest_windows(paused(problem, 3s + 1us)) == [9]
}

test "the first attempt isn't a retry" {
  expect best_windows(quiet([2], [2], 2, Fraction(7, 8))) == [2, 2, 2]
  expect best_windows(quiet([2], [2], 1, Fraction(7, 8))) is none
}

test "a schedule may end at the deadline, but not after it" {
  problem = quiet([2], [2], 7, Fraction(7, 8))
  expect best_windows(Problem { ..problem, goal: within_slots(6) }) == [2, 2, 2]
  expect best_windows(Problem { ..problem, goal: within_slots(5) }) is none
}

test "the pauses between its rounds count toward that, and no other" {
  problem = quiet([2], [2], 7, Fraction(7, 8))
  timing = Timing { slot: 1s, pause: 300ms }
  expect best_windows(Problem { ..problem, goal: Goal { timing, deadline: 6.6s } }) == [2, 2, 2]

  too_soon = Problem { ..problem, goal: Goal { timing, deadline: 6.6s - 1us } }
  expect best_windows(too_soon) is none and safest_windows(too_soon) == [2, 2]
}

fn by_deadline(sizes: Sizes, windows: List<Window>, noise: Fraction, max_slots: Size) -> Problem {
  Problem { ..quiet(sizes, windows, 3, Fraction(1, 1)), noise, goal: within_slots(max_slots) }
}

test "the safest has the best odds, then is shorter, has fewer rounds and has a narrower start" {
  none_lost = Fraction(0, 1)
  expect safest_windows(by_deadline([2], [2, 3, 6], none_lost, 6)) == [3, 3]
  expect safest_windows(by_deadline([2], [1, 3], none_lost, 4)) == [3]
  expect safest_windows(by_deadline([2], [2, 4], none_lost, 4)) == [4]
  expect safest_windows(by_deadline([2], [3, 2], none_lost, 5)) == [2, 3]
}

test "there's no safest schedule if none fits, or none has odds of one in a million" {
  expect safest_windows(by_deadline([1], [4], Fraction(0, 1), 3)) is none
  expect safest_windows(by_deadline([1], [4], Fraction(999_999, 1_000_000), 4)) == [4]
  a_hair_more = Fraction(999_999_000_000_000_001, 1_000_000_000_000_000_000)
  expect safest_windows(by_deadline([1], [4], a_hair_more, 4)) is none
}

test "if one meter is the worst size, the first schedule that does as well for the rest wins" {
  problem = Problem {
    sizes: [1, each(4, 12)],
    noise: Fraction(1, 2),
    windows: [1, 4, 6, 16],
    retries: 3,
    target: Fraction(each(85, 90), 100),
    goal: Goal {
      share: Fraction(1, 4),
      deadline: each(15s, 30s, 64s),
      timing: Timing { slot: 1s, pause: each(0s, 2.5s) },
    },
  }

  expect_both_as_by_trying_all(problem)
}

test "it's found without trying the 100 million schedules that are just as safe" {
  problem = by_deadline([1], List.filled_by(10, power => 1 << power), Fraction(1, 2), 5000)
  expect safest_windows(Problem { ..problem, retries: 7 }) == List.filled(8, 1)
}

test "a target that no number of slots could reach is given up without trying each number" {
  problem = quiet([2], List.filled_by(200, at => at + 1), 200, Fraction(99, 100))
  expect best_windows(Problem { ..problem, noise: Fraction(99, 100) }) is none

  endless = Problem { ..problem, retries: 1 << 55, noise: Fraction(1, 1) }
  expect best_windows(Problem { ..endless, goal: within_slots(50) }) is none
}

test "a schedule may have more slots than an Int holds" {
  widest = 1 << 56
  problem = Problem { ..quiet([1], [widest], 200, Fraction(1, 2)), noise: Fraction(199, 200) }
  expect best_windows(problem) == List.filled(139, widest)
}

// Works out every permitted schedule exactly, for every size, and lists those that have the given
// worst odds or better. They're in the order of the last two tie-breaks.
fn all_reaching(problem: Problem, target: Fraction) -> List<(Schedule, Fraction)> {
  var reaching = List<(Schedule, Fraction)>()
  for schedule in every_schedule(problem.windows, problem.retries + 1) {
    if problem.goal.deadline is some(limit) and end_of(schedule, problem.goal.timing) > limit {
      continue
    }

    var odds = problem.sizes.map(
      meters => forecast.forecast(meters, schedule, problem.noise, problem.goal).goal_odds
    )
    odds.sort_with((a, b) => a.compare(b) < 0)
    if odds[0].compare(target) >= 0 { reaching.push((schedule, odds[0])) }
  }

  reaching.sorted_by(entry => (entry.0.size, entry.0))
}

// The sorts are stable, so the last one counts the most.
fn best_by_trying_all(problem: Problem) -> Schedule? {
  var reaching = all_reaching(problem, problem.target)
  reaching.sort_with((a, b) => a.1.compare(b.1) > 0)
  reaching.sort_by(entry => end_of(entry.0, problem.goal.timing))
  (try reaching.first()).0
}

fn safest_by_trying_all(problem: Problem) -> Schedule? {
  var reaching = all_reaching(problem, Fraction(1, 1_000_000))
  reaching.sort_by(entry => end_of(entry.0, problem.goal.timing))
  reaching.sort_with((a, b) => a.1.compare(b.1) > 0)
  (try reaching.first()).0
}

fn expect_both_as_by_trying_all(problem: Problem) {
  expect best_windows(problem) == best_by_trying_all(problem)
  expect safest_windows(problem) == safest_by_trying_all(problem)
}

// A problem that's small enough to try every schedule, with this many sizes.
data Drawn<count> {
  sizes: [OneTo<6>; count],
  windows: [OneTo<16>; 3],
  retries: ZeroTo<3>,
  noise: Percent,
  target: Percent,
}

fn Drawn.problem(self, goal: Goal) -> Problem {
  Problem {
    sizes: @sizes.map(meters => meters),
    noise: Fraction(@noise, 100),
    windows: @windows.map(window => window),
    retries: @retries,
    target: Fraction(@target, 100),
    goal,
  }
}

data DrawnGoal { percent_heard: OneTo<100>, max_slots: ZeroTo<64>? }

fn DrawnGoal.with_pause(self, pause: Span) -> Goal {
  Goal {
    share: Fraction(@percent_heard, 100),
    deadline: @max_slots.map(slots => slots * 40ms),
    timing: Timing { slot: 40ms, pause },
  }
}

test "the search finds what trying every schedule does" (drawn: Drawn<2>) {
  problem = drawn.problem(everyone)
  expect best_windows(problem) == best_by_trying_all(problem)
}

test "it does so for a share and a deadline, where any size may be the worst" (
  drawn: Drawn<3>,
  goal: DrawnGoal,
) {
  expect_both_as_by_trying_all(drawn.problem(goal.with_pause(0s)))
}

// The pause is in quarters of a slot, so that schedules with different rounds often tie.
test "it does so with a pause" (drawn: Drawn<3>, goal: DrawnGoal, quarters: ZeroTo<40>) {
  expect_both_as_by_trying_all(drawn.problem(goal.with_pause(quarters * 10ms)))
}

test "it does so with more meters and rounds, where most schedules are ruled out" {
  problem = Problem {
    sizes: [12, 5],
    noise: Fraction(1, 20),
    windows: [4, 9, 16],
    retries: 5,
    target: Fraction(each(30, 80, 99), 100),
    goal: everyone,
  }

  best = best_windows(problem)
  expect best is not none and best == best_by_trying_all(problem)
}

// So little noise changes the odds by less than a float can show, so the estimates tie.
test "exact odds decide between equally short schedules that estimates can't tell apart" {
  problem = Problem {
    ..quiet([2], each([2, 3], [3, 2], [5, 3, 4]), 3, Fraction(each(80, 90, 97), 100)),
    noise: Fraction { numerator: fraction.nat(1), denominator: fraction.nat(10).pow(30) },
  }

  best = best_windows(problem)
  expect best is not none and best == best_by_trying_all(problem)
}

// With this many waiting, windows of 1, 2 and 3 are worth nothing or less than a float can show.
test "the safest schedule makes the best use of the slots that are left over" {
  set_time_limit(120s)
  problem = Problem {
    ..quiet(each([90], [1, 90]), [1, 2, 3, 32], 3, Fraction(1, 1)),
    noise: Fraction(1, 2),
    goal: Goal { ..within_slots(each(33, 37)), share: Fraction(each(1, 3), 100) },
  }

  safest = safest_windows(problem)
  expect safest is not none and safest == safest_by_trying_all(problem)
}

// The windows of 2 and 3 are there for the small size, and either size may be the worst.
test "beside a small size, the best order is found though a float can't tell it from the others" {
  set_time_limit(120s)
  problem = Problem {
    sizes: [each(1, 2, 3), 100],
    noise: Fraction(1, 2),
    windows: [each(1, 3), 2, 48],
    retries: 3,
    target: Fraction(each(85, 93), 100),
    goal: at_least(Fraction(each(6, 8), 100)),
  }

  expect best_windows(problem) == best_by_trying_all(problem)
}

// The estimates round at every step, and here any error upward would lose the best schedule.
test "a schedule is still found when the target is its exact odds" {
  problem = Problem {
    ..quiet([each(15..=30)], [8, 16, 40], 5, Fraction(9, 10)),
    noise: Fraction(3, 100),
  }

  best = best_schedule(problem) else panic("this target can be reached")
  expect best_windows(Problem { ..problem, target: best.worst().odds }) == best.schedule
}
