import ./estimate { nearest_float }
import ./forecast { Schedule, forecast }
import ./helpers { everyone }
import ./models { every_schedule }

fn listed(meters: Size, windows: [Window], noise: Fraction, max_risk: F64) -> List<Schedule> {
  var shortlist = Shortlist([meters], everyone, windows, noise, 4)
  var schedules = List<Schedule>()
  while shortlist.next_budget() is some(budget) {
    schedules.append(shortlist.candidates([budget], max_risk).map(candidate => candidate.schedule))
  }

  schedules
}

// For one meter, only the number of rounds matters.
test "if any risk will do for one meter, the first schedule of each budget is listed, shortest first" {
  windows: List<Window> = [2, 3, 4, 7]
  var firsts =
    every_schedule(windows, 4).sorted_by(schedule => (schedule.sum(), schedule.size, schedule))
  firsts.dedup_by(schedule => (schedule.sum(), schedule.size))
  expect listed(1, windows, Fraction(1, 10), 1.0) == firsts
}

// With no noise, two meters fail with the chance 1 / (the product of the windows).
test "otherwise, schedules that are as safe as each other are all listed" {
  of_twelve = listed(2, [2, 3, 7], Fraction(0, 1), 1.0)
    .filter(schedule => schedule.sum() == 12 and schedule.size == 3)
  expect of_twelve.sorted() == [[2, 3, 7], [2, 7, 3], [3, 2, 7], [3, 7, 2], [7, 2, 3], [7, 3, 2]]
}

test "just the safest schedules of each budget are listed, if their risk is low enough" {
  (meters, max_risk) = (each(1, 2, 5, 6), each(0.003, 0.07, 0.6, 1.0))
  windows: List<Window> = each([3, 8, 11], [2, 3, 7], [2, 3, 4])
  noise = Fraction(1, 20)
  all = every_schedule(windows, 4)
    .map(schedule => (schedule, forecast(meters, schedule, noise, everyone).odds.complement()))
  safest = all.filter(((schedule, risk)) => {
    nearest_float(risk) <= max_risk and not all.any(((other, other_risk)) => {
      (other.sum(), other.size) == (schedule.sum(), schedule.size)
        and (other_risk.compare(risk) < 0 or (meters == 1 and other < schedule))
    })
  })

  expect listed(meters, windows, noise, max_risk).sorted() == safest.map(entry => entry.0).sorted()
}
