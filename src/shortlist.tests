import ./estimate { nearest_float }
import ./forecast { forecast }
import ./models { every_schedule }

fn listed(meters: Size, windows: [Window], noise: Fraction, max_risk: F64) -> List<Schedule> {
  var shortlist = Shortlist(meters, windows, noise, 4)
  var schedules = List<Schedule>()
  while shortlist.next_budget() is some(budget) {
    schedules.append(shortlist.candidates(budget, max_risk).map(candidate => candidate.schedule))
  }

  schedules
}

test "if any risk will do, every schedule is listed once, the shortest first" {
  windows: List<Window> = [2, 3, 7]
  schedules = listed(5, windows, Fraction(1, 10), 1.0)
  expect schedules.sorted() == every_schedule(windows, 4).sorted()
  expect schedules.map(schedule => (schedule.sum(), schedule.size)).is_sorted()
}

test "just the schedules with a low enough risk are listed" {
  (meters, max_risk) = (each(1, 2, 6), each(0.003, 0.07, 0.6))
  windows: List<Window> = [3, 8, 11]
  noise = Fraction(1, 20)
  safe = every_schedule(windows, 4).filter(
    schedule => nearest_float(forecast(meters, schedule, noise).odds.complement()) <= max_risk
  )
  expect listed(meters, windows, noise, max_risk).sorted() == safe.sorted()
}
