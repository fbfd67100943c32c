// Checks what the built program, $PROGRAM, recommends for neighborhoods of a real size, and that it
// doesn't take long to.
import error
import random
import ./problem { Problem, listed, risk_for_target, up_to }
import ./reference { Answer, all_in_time, best_of_all, best_of_hopeful }

const random_problems = 60
const problems_with_terms = 100
const close_problems = 12

// This is some 30 times what one of those needs, so that a slow or busy machine passes too.
const close_time_limit = 30s

fn expect_answer(problem: Problem, expected: Answer?) {
  report = problem.report()
  agrees = match expected {
    some(answer) => {
      odds = ((1.0 - answer.risk) * 1e6).floor() / 1e4
      report.starts_with("Best schedule: {listed(answer.schedule)} (")
        and report.contains("Worst odds that all are heard: {odds.to_fixed(4)}%")
    }
    none => report.starts_with("No permitted schedule reaches the target.")
  }

  if agrees { return }

  Console.print("For {problem}, the program says:\n{report.cut_text("\n\n").0}")
  if expected is some(answer) { Console.print("The reference says: {answer}") }
  fail error.other("the program and the reference disagree")
}

// Returns the first word of the report's verdict: Best, Safest or No. The reference can't rank
// close calls, so any schedule that's as safe as its own to 12 places will do.
fn expect_verdict(problem: Problem) -> Str {
  answers = all_in_time(problem)
  reaching = answers.filter(answer => answer.risk <= problem.max_risk())
  shortest = reaching.map(answer => problem.length(answer.schedule)).min()
  (title, rivals) = match shortest {
    some(time) => ("Best", reaching.filter(answer => problem.length(answer.schedule) == time))
    none => ("Safest", answers.filter(answer => answer.risk <= 0.999_999))
  }

  report = problem.report()
  if rivals.min_by(answer => answer.risk) is some(safest) {
    close = rivals.filter(answer => answer.risk <= safest.risk + 1e-12)
    if close.any(answer => report.contains("{title} schedule: {listed(answer.schedule)} (")) {
      return title
    }
  } else if report.starts_with("No permitted schedule has odds") {
    return "No"
  }

  Console.print("For {problem}, the program says:\n{report.cut_text("\n\n").0}")
  fail error.other("the program and the reference disagree")
}

// Up to 120 meters, with four windows of uneven sizes and up to 8 rounds.
fn random_problem(edit rng: random.Rng) -> Problem {
  meters = 13 + rng.below(108)
  Problem {
    sizes: [meters, 1 + rng.below(meters)],
    noise_percent: rng.below(20),
    windows: [
      2 + rng.below(10),
      12 + rng.below(meters),
      3 + rng.below(meters),
      meters + rng.below(2 * meters),
    ],
    retries: 3 + rng.below(5),
    risk_per_million: risk_for_target(50 + rng.below(50)),
  }
}

// Every window size in a range, so that a great many schedules are almost as good as the best.
fn close_problem(edit rng: random.Rng, meters: Int) -> Problem {
  narrowest = 1 + rng.below(4)
  Problem {
    sizes: [meters, 1 + rng.below(meters)],
    noise_percent: rng.below(10),
    windows: List.filled_by(meters + rng.below(meters / 2), at => narrowest + at),
    retries: 6 + rng.below(2),
    risk_per_million: risk_for_target(90 + rng.below(10)),
  }
}

// Random problems with a share, a deadline and a pause of up to `max_pause`.
fn expect_verdicts(edit rng: random.Rng, max_pause: Duration) {
  var verdicts = Set<Text>()
  for _ in 0..problems_with_terms {
    drawn = random_problem(edit rng)
    problem = Problem {
      ..drawn,
      sizes: drawn.sizes + [2 + rng.below(20)],
      retries: 2 + rng.below(4),
      heard_percent: 1 + rng.below(100),
      deadline: 40ms * (1 + rng.below(4 * drawn.sizes[0])) + max_pause,
      pause: if max_pause == 0s { 0s } else { 1ms * rng.below(max_pause.ms()) },
    }

    verdicts.add(expect_verdict(problem))
  }

  if verdicts.size != 3 {
    fail error.other("the problems should have all three kinds of answer")
  }
}

fn main() {
  // The example of a real size in README.md.
  example = Problem {
    sizes: [20, 100],
    noise_percent: 2,
    windows: [8, 16, 32, 64, 128, 256],
    retries: 7,
    risk_per_million: risk_for_target(99),
  }

  expect_answer(example, best_of_all(example))

  // The large neighborhood in large_inputs.sh, which has 19 million schedules.
  large = Problem {
    ..example,
    sizes: [100, 500],
    noise_percent: 5,
    windows: example.windows + [512, 1024],
  }

  expect_answer(large, best_of_all(large))

  // Its problem with every window size up to 64 and up to 16 rounds has too many to try them all.
  dense = Problem { ..large, sizes: [50], windows: up_to(64), retries: 15 }
  expect_answer(dense, best_of_hopeful(dense, 64 * 16))

  var rng = random.new(2027), solved = 0
  for _ in 0..random_problems {
    problem = random_problem(edit rng)
    best = best_of_all(problem)
    expect_answer(problem, best)
    if best is not none { solved += 1 }
  }

  if not (0 < solved < random_problems) {
    fail error.other("the problems should include some with an answer and some without")
  }

  // These would take the reference too long, but the program has to answer within the time limit.
  for _ in 0..close_problems {
    meters = 100 + rng.below(30)
    problem = close_problem(edit rng, meters)
    if not problem.report(close_time_limit).starts_with("Best schedule: ") {
      fail error.other("there should be a schedule for {problem}")
    }
  }

  // Smaller ones are within its reach.
  for _ in 0..close_problems {
    meters = 20 + rng.below(30)
    problem = close_problem(edit rng, meters)
    expect_answer(problem, best_of_hopeful(problem, problem.windows.sum()))
  }

  expect_verdicts(edit rng, 0s)
  expect_verdicts(edit rng, 2s)
}
