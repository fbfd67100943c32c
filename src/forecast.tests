import random
import ./fraction { sum_of }
import ./helpers { OneTo, Percent, at_least, everyone, within_slots }
import ./models { Noise, end_of, odds_of_waiting }
import ./timing { Timing }

fn equals(fraction: Fraction, numerator: Int, denominator: Int) -> Bool {
  fraction.compare(Fraction(numerator, denominator)) == 0
}

fn average_slots(found: Forecast) -> Fraction {
  found.average_time.times(Fraction(1, everyone.timing.slot.micros()))
}

test "two meters with windows of 2 and 4, worked out by hand" {
  pair = forecast(2, [2, 4], Fraction(0, 1), everyone)
  expect equals(pair.rounds[0].lone, 1, 1) and equals(pair.rounds[0].collided, 1, 1)
  expect equals(pair.rounds[1].lone, 3, 4) and equals(pair.rounds[1].collided, 1, 4)
  expect equals(pair.odds, 7, 8) and equals(pair.failures, 1, 4)

  // Half of the outages take 2 slots, and the rest take 6.
  expect equals(average_slots(pair), 4, 1)
}

test "meters that never get a slot to themselves all fail" {
  crowd = forecast(5, [1, 1, 1], Fraction(0, 1), everyone)
  expect equals(crowd.odds, 0, 1)
    and equals(crowd.failures, 5, 1)
    and equals(average_slots(crowd), 3, 1)
}

test "failures and the average time match following every outcome" {
  (meters, noise) = (each(1..=3), each(Noise.all))
  schedule: Schedule = [each(1..=3), each(2..=3), 2]
  var failures = Fraction(0, 1), slots = Fraction(0, 1)
  for waiting, chance in odds_of_waiting(meters, schedule, noise) {
    failures = sum_of(failures, chance.times(Fraction(waiting, 1)))
  }

  for round, window in schedule {
    is_needed = odds_of_waiting(meters, schedule[..round], noise)[0].complement()
    slots = sum_of(slots, is_needed.times(Fraction(window, 1)))
  }

  found = forecast(meters, schedule, noise.chance(), everyone)
  expect found.failures.compare(failures) == 0
  expect average_slots(found).compare(slots) == 0
}

test "an outage lasts until the round that hears its last meter ends, with the pauses before that" {
  (meters, noise) = (each(1..=3), each(Noise.all))
  schedule: Schedule = [each(1..=3), each(2..=3), 2]
  timing = Timing { slot: 40ms, pause: each(1us, 200ms) }
  found = forecast(meters, schedule, noise.chance(), Goal { timing })
  var average = Fraction(0, 1), over_before = Fraction(0, 1)
  for at, round in found.rounds {
    played = schedule[..at + 1]
    ends_at = end_of(played, timing).micros()
    expect round.ends_at == nat(ends_at)

    over = if played == schedule {
      Fraction(1, 1)
    } else {
      odds_of_waiting(meters, played, noise)[0]
    }

    average = sum_of(average, over.minus(over_before).times(Fraction(ends_at, 1)))
    over_before = over
  }

  expect found.average_time.compare(average) == 0
}

test "in each round, a waiting meter collides, is lost to noise or is heard" {
  var heard = Fraction(0, 1), waiting = Fraction(25, 1)
  for round in forecast(25, [16, 32, 4, 8], Fraction(1, 20), everyone).rounds {
    newly_heard = round.headcount.heard.minus(heard)
    expect round.lone.compare(sum_of(newly_heard, round.lost_to_noise)) == 0
    expect waiting.compare(sum_of(round.lone, round.collided)) == 0
    (heard, waiting) = (round.headcount.heard, round.headcount.waiting)
  }
}

test "a schedule is judged by its worst size, wherever that's listed" {
  sizes: Sizes = each([3, 1, 2], [1, 3, 2], [2, 1, 3], [3, 3, 1])
  assessment = assess([3], sizes, Fraction(0, 1), everyone)
  expect assessment.worst().meters == 3
  expect assessment.reaches(Fraction(2, 9))
  expect not assessment.reaches(Fraction(2_000_001, 9_000_000))
}

test "the odds that enough are heard match following every outcome" {
  (meters, noise, percent) = (each(1..=3), each(Noise.all), each(1, 34, 50, 66, 67, 100))
  schedule: Schedule = [each(1..=3), 2]
  found = forecast(meters, schedule, noise.chance(), at_least(Fraction(percent, 100)))
  for at, round in found.rounds {
    var odds = Fraction(0, 1)
    for waiting, chance in odds_of_waiting(meters, schedule[..at + 1], noise) {
      if (meters - waiting) * 100 >= meters * percent { odds = sum_of(odds, chance) }
    }

    expect round.odds_enough_heard.compare(odds) == 0
  }

  expect found.goal_odds == found.rounds[1].odds_enough_heard
}

test "only the rounds that end by the deadline count, and nothing else changes" {
  (max_slots, odds) = each((0, 0), (1, 0), (2, 4), (5, 4), (6, 7), (7, 7), (8, 7))
  timed = forecast(2, [2, 4, 1], Fraction(0, 1), within_slots(max_slots))
  expect equals(timed.goal_odds, odds, 8)

  untimed = forecast(2, [2, 4, 1], Fraction(0, 1), everyone)
  expect timed == Forecast { ..untimed, goal_odds: timed.goal_odds }
}

// The rounds end at 20, 75 and 110 ms.
test "the pauses before a round can make it too late, but the one after it can't" {
  (deadline, odds) =
    each((19_999us, 0), (20ms, 8), (74_999us, 8), (75ms, 14), (109_999us, 14), (110ms, 15))
  goal = Goal { deadline, timing: Timing { slot: 10ms, pause: 15ms } }
  expect equals(forecast(2, [2, 4, 2], Fraction(0, 1), goal).goal_odds, odds, 16)
}

test "a short round doesn't count after a long one that the deadline cuts short" {
  expect equals(forecast(1, [5, 1], Fraction(0, 1), within_slots(4)).goal_odds, 0, 1)
}

// Both need 19 heard, so the larger can spare one.
test "with a share, a smaller size can be the worst" {
  assessment = assess([64, 32], [19, 20], Fraction(1, 10), at_least(Fraction(95, 100)))
  expect assessment.worst().meters == 19
  expect not assessment.reaches(assessment.forecasts[1].goal_odds)
}

// The search relies on these two, since it leaves out the sizes that they show aren't the worst.
test "one more meter never improves the odds" (
  meters: OneTo<30>,
  windows: [OneTo<60>; 4],
  noise: Percent,
) {
  schedule: Schedule = [windows[0], windows[1], windows[2], windows[3]]
  assessment = assess(schedule, [meters, meters + 1], Fraction(noise, 100), everyone)
  expect assessment.worst().meters == meters + 1
}

test "nor does it if the same number may be left waiting" (
  needed: OneTo<30>,
  spare: OneTo<30>,
  windows: [OneTo<60>; 3],
  noise: Percent,
) {
  schedule: Schedule = [windows[0], windows[1], windows[2]]
  odds = [needed, needed + 1].map(heard => {
    goal = at_least(Fraction(heard, heard + spare))
    forecast(heard + spare, schedule, Fraction(noise, 100), goal).goal_odds
  })

  expect odds[1].compare(odds[0]) <= 0
}

// Plays out one outage, meter by meter, and returns how many are never heard.
fn play(edit rng: random.Rng, meters: Int, schedule: Schedule, noise_percent: Int) -> Int {
  var is_heard = List.filled(meters, false)
  for window in schedule {
    var callers = List.filled(window, List<Int>())
    for meter in 0..meters {
      if not is_heard[meter] { callers[rng.below(window)].push(meter) }
    }

    for slot in callers {
      if slot is [meter] and rng.below(100) >= noise_percent { is_heard[meter] = true }
    }
  }

  is_heard.count(heard => not heard)
}

test "10,000 simulated outages of 40 meters agree with the forecast" {
  schedule: Schedule = [48, 32, 16, 16, 8]
  var rng = random.new(2027)
  failures = List.filled_by(10_000, _ => play(edit rng, 40, schedule, 5))
  expected = forecast(40, schedule, Fraction(5, 100), everyone)

  // Each margin is at least four standard errors.
  completed = failures.count(failed => failed == 0)
  expect is_between(expected.odds, completed - 200, completed + 200)
  expect is_between(expected.failures, failures.sum() - 1000, failures.sum() + 1000)
}

fn is_between(average: Fraction, low: Int, high: Int) -> Bool {
  average.compare(Fraction(low, 10_000)) > 0 and average.compare(Fraction(high, 10_000)) < 0
}
