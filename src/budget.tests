import ./models { end_of, every_schedule }

test "with a pause, each budget still comes once, in order of length and then of rounds" {
  timing = Timing { slot: 4ms, pause: each(1us, 4ms, 6ms, 8ms, 1s) }
  windows: List<Window> = [2, 3, 7]
  var queue = BudgetQueue(windows, Goal { timing }, 4)
  var budgets = List<Budget>()
  while queue.next() is some(budget) { budgets.push(budget) }

  var expected = every_schedule(windows, 4)
    .sorted_by(schedule => (end_of(schedule, timing), schedule.size))
    .map(schedule => Budget { slots: schedule.sum(), rounds: schedule.size })
  expected.dedup()
  expect budgets == expected
}
