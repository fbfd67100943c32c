import ./forecast { Schedule, forecast }

// Goes forward through the first rounds and backward through the rest, as the search does.
fn estimated_risk(meters: Size, schedule: Schedule, noise: Fraction, split: Size) -> F64 {
  var odds = odds_at_start(meters), risks = risks_at_end(meters)
  for window in schedule[..split] { odds = Transition(window, noise, meters).odds_after(odds) }
  for window in schedule[split..].reversed() {
    risks = Transition(window, noise, meters).risks_before(risks)
  }

  overall_risk(odds, risks)
}

fn least_risk(meters: Size, schedule: Schedule, noise: Fraction, split: Size) -> F64 {
  surely_at_least(estimated_risk(meters, schedule, noise, split), meters, schedule.size)
}

fn most_risk(meters: Size, schedule: Schedule, noise: Fraction, split: Size) -> F64 {
  surely_at_most(estimated_risk(meters, schedule, noise, split), meters, schedule.size)
}

fn exact_risk(meters: Size, schedule: Schedule, noise: Fraction) -> F64 {
  nearest_float(forecast(meters, schedule, noise).odds.complement())
}

type Few = Int where 1 <= it <= 30
type Slots = Int where 1 <= it <= 200
type Percent = Int where 0 <= it <= 100

test "the exact risk is between an estimate's bounds, and is close to both" (
  meters: Few,
  windows: [Slots; 4],
  percent: Percent,
  split: u8,
) {
  schedule: Schedule = [windows[0], windows[1], windows[2], windows[3]]
  noise = Fraction(percent, 100)
  exact = exact_risk(meters, schedule, noise)
  expect exact * (1.0 - 1e-12) <= least_risk(meters, schedule, noise, Int(split) % 5) <= exact
  expect exact
    <= most_risk(meters, schedule, noise, Int(split) % 5)
    <= exact * (1.0 + 1e-12) + 1e-140
}

test "that holds for 150 meters too, where some chances are negligible" {
  set_time_limit(120s)
  schedule: Schedule = each([256, 128, 32, 8], [4, 16, 64, 512], [9000, 9000, 9000, 9000])
  exact = exact_risk(150, schedule, Fraction(1, 20))
  expect exact * (1.0 - 1e-12) <= least_risk(150, schedule, Fraction(1, 20), 2) <= exact
  expect exact <= most_risk(150, schedule, Fraction(1, 20), 2) <= exact * (1.0 + 1e-12)
}

test "a negligible risk is dropped, and the upper bound allows for it" {
  noise = Fraction { numerator: nat(1), denominator: nat(10).pow(100) }
  split = each(0..=2)
  expect least_risk(1, [1, 1], noise, split) == 0.0
  expect most_risk(1, [1, 1], noise, split) >= exact_risk(1, [1, 1], noise)
}
