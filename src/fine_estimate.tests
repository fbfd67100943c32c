import ./helpers { OneTo, Percent, exact_risk }

test "the exact risk is from the estimate up to its margin above, however schedules overlap" (
  needed: OneTo<12>,
  spare: OneTo<12>,
  windows: [OneTo<40>; 4],
  percent: Percent,
  places: OneTo<300>,
) {
  (need, noise) = (Need { needed, spare: spare - 1 }, Fraction(percent, 100))
  [a, b, c, d] = windows
  schedules: List<List<Window>> = [[a, b, c, d], [a, b], [d, a], [a, b, d, c], [a, c, c], [a, b]]
  var estimator = FineEstimator { ..FineEstimator([need], noise), places }
  estimator.add_transitions([a, b, c, d])
  estimates = estimator.risks_of(schedules, 0)
  for schedule in schedules {
    exact = exact_risk(need, schedule, noise)
    least = estimates.get(schedule) else panic("each schedule has an estimate")
    most = least.add(estimator.margin(schedule.size))
    expect exact.compare(Fraction { numerator: least, denominator: nat(2).pow(places) }) >= 0
    expect exact.compare(Fraction { numerator: most, denominator: nat(2).pow(places) }) <= 0
  }
}

test "an estimator is never too high in either direction, and has places to spare for a low risk" (
  needed: OneTo<12>,
  spare: OneTo<12>,
  windows: [OneTo<40>; 4],
  percent: Percent,
  split: u8,
) {
  (need, noise) = (Need { needed, spare: spare - 1 }, Fraction(percent, 100))
  schedule: List<Window> = windows.map(window => window)
  var estimator = FineEstimator([need], noise)
  estimator.prepare(schedule[..2], 0.5)
  estimator.prepare(schedule, 1e-30)
  expect estimator.places > places_for(need.meters()) + 90

  var odds = estimator.odds_at_start(), later = estimator.risks_at_end()
  for window in schedule[..Int(split) % 5] { odds = estimator.odds_after(window, odds) }
  for window in reverse schedule[Int(split) % 5..] { later = estimator.risks_before(window, later) }

  exact = exact_risk(need, schedule, noise)
  (least, one) = (estimator.risks(odds, later)[0], nat(2).pow(estimator.places))
  expect exact.compare(Fraction { numerator: least, denominator: one }) >= 0
  expect exact.compare(Fraction { numerator: least.add(estimator.margin(5)), denominator: one })
    <= 0
}
