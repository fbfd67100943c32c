import ./forecast { Schedule }
import ./helpers { OneTo, Percent, exact_risk }

// Goes forward through the first rounds and backward through the rest, as the search does.
fn estimated_risk(need: Need, schedule: Schedule, noise: Fraction, split: Size) -> F64 {
  var odds = odds_at_start(need), risks = risks_at_end(need)
  for window in schedule[..split] {
    odds = Transition(window, noise, need.meters()).odds_after(odds, need)
  }

  for window in schedule[split..].reversed() {
    risks = Transition(window, noise, need.meters()).risks_before(risks, need)
  }

  overall_risk(odds, risks)
}

fn least_risk(need: Need, schedule: Schedule, noise: Fraction, split: Size) -> F64 {
  surely_at_least(estimated_risk(need, schedule, noise, split), need.needed, schedule.size)
}

fn most_risk(need: Need, schedule: Schedule, noise: Fraction, split: Size) -> F64 {
  surely_at_most(estimated_risk(need, schedule, noise, split), need.needed, schedule.size)
}

test "the exact risk is between an estimate's bounds, and is close to both" (
  needed: OneTo<30>,
  spare: OneTo<30>,
  windows: [OneTo<200>; 4],
  percent: Percent,
  split: u8,
) {
  schedule: Schedule = [windows[0], windows[1], windows[2], windows[3]]
  noise = Fraction(percent, 100)
  need = Need { needed, spare: each(0, spare) }
  exact = nearest_float(exact_risk(need, schedule, noise))
  expect exact * (1.0 - 1e-12) <= least_risk(need, schedule, noise, Int(split) % 5) <= exact
  expect exact <= most_risk(need, schedule, noise, Int(split) % 5) <= exact * (1.0 + 1e-12) + 1e-140
}

test "that holds for 150 meters too, where some chances are negligible" {
  set_time_limit(120s)
  schedule: Schedule = each([256, 128, 32, 8], [4, 16, 64, 512], [9000, 9000, 9000, 9000])
  need = Need { needed: 150, spare: 0 }
  exact = nearest_float(exact_risk(need, schedule, Fraction(1, 20)))
  expect exact * (1.0 - 1e-12) <= least_risk(need, schedule, Fraction(1, 20), 2) <= exact
  expect exact <= most_risk(need, schedule, Fraction(1, 20), 2) <= exact * (1.0 + 1e-12)
}

test "a negligible risk is dropped, and the upper bound allows for it" {
  noise = Fraction { numerator: nat(1), denominator: nat(10).pow(100) }
  (need, split) = (Need { needed: 1, spare: 0 }, each(0..=2))
  expect least_risk(need, [1, 1], noise, split) == 0.0
  expect most_risk(need, [1, 1], noise, split) >= nearest_float(exact_risk(need, [1, 1], noise))
}

test "a round is only said to go before another if that's as safe, whatever comes around them" (
  needed: OneTo<30>,
  spare: OneTo<30>,
  windows: [OneTo<200>; 4],
  percent: Percent,
) {
  [before, a, b, after] = windows
  (need, noise) = (Need { needed, spare: each(0, spare) }, Fraction(percent, 100))
  if Transition(a, noise, need.meters()).can_go_before(Transition(b, noise, need.meters()), need) {
    swapped = nearest_float(exact_risk(need, [before, b, a, after], noise))
    risk = nearest_float(exact_risk(need, [before, a, b, after], noise))
    expect risk <= at_most_when_sorted(swapped, needed, 4)
  }
}

test "a wider window can go before a narrower one, but not the other way around" {
  (need, noise) = (Need { needed: 20, spare: each(0, 10) }, Fraction(each(0, 30, 90), 100))
  (wide, narrow) = (Transition(each(17, 40), noise, 30), Transition(each(4, 16), noise, 30))
  expect wide.can_go_before(narrow, need) and not narrow.can_go_before(wide, need)
}
