import ./forecast { Schedule }
import ./helpers { exact_risk }

fn left_of(schedules: List<Schedule>, deciding: List<Need>) -> List<Schedule> {
  candidates = schedules.map(schedule => Candidate { schedule, least_risk: 0.0, deciding })
  finalists(candidates, Fraction(1, 10), Timing { slot: 1s }).map(candidate => candidate.schedule)
}

test "of schedules that are exactly as safe, only the one that wins the tie is left" {
  expect left_of([[8, 1, 4], [8, 4], [1, 8, 4]], [Need { needed: 3, spare: 1 }]) == [[8, 4]]
  expect left_of([[8, 2, 4], [4, 8, 2], [4, 2, 8]], [Need { needed: 1, spare: 9 }]) == [[4, 2, 8]]
  expect left_of([[1, 8], [4, 2], [2, 4]], [Need { needed: 1, spare: 0 }]) == [[2, 4]]
}

// With 200 or more waiting, four slots are worth about 1e-23, and two about 1e-58.
test "finer estimates tell apart rounds that are worth less than a float can show" {
  schedules: List<Schedule> = [
    [128],
    [128, 2, 2, 2],
    [4, 128, 2],
    [128, 2, 4],
    [128, 4, 2],
    [128, 4],
  ]
  need = Need { needed: 20, spare: 200 }
  var by_risk = schedules.map(schedule => (schedule, exact_risk(need, schedule, Fraction(1, 10))))
  by_risk.sort_with((a, b) => a.1.compare(b.1) < 0)
  expect left_of(schedules, [need]) == [by_risk[0].0]
}
