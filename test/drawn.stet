// Draws searches that have far too many schedules for the reference to try. The built program,
// $PROGRAM, has to answer each in seconds, with a schedule that none of its neighbors beats.
import error
import random
import ./problem { Problem, listed, up_to }
import ./reference { Judge }

// This is over ten times what any of them needs, so that a slow or busy machine passes too.
const time_limit = 30s

// Any schedule that's as safe as the answer to this many places may have lost by its exact odds.
const closeness = 1e-9

// The risk that a target of 99%, 99.9% and so on allows.
fn risk_for_nines(nines: Int) -> Int { 10.pow(6 - nines) }

fn best_schedule(problem: Problem) -> List<Int> {
  report = problem.report(time_limit)
  headline = report.strip_prefix("Best schedule: ") else fail error.other("no schedule was found")
  headline.cut(' ').0.split(',').filter_map(window => window.to_int())
}

// The schedules that have one window narrower, perhaps with another wider, or two windows swapped.
// A window may go down to nothing, and one may be added at the end.
fn neighbors(schedule: [Int]) -> List<List<Int>> {
  var found = List<List<Int>>()
  for narrowed in 0..schedule.size {
    var shorter = copy schedule + [0]
    shorter[narrowed] -= 1
    found.push(shorter)
    for other in 0..=schedule.size {
      var moved = copy shorter
      moved[other] += 1
      found.push(moved)
    }

    for other in 0..narrowed {
      var swapped = copy schedule
      swapped.swap(narrowed, other)
      found.push(swapped)
    }
  }

  found.map(windows => windows.filter(window => window > 0))
}

fn permits(problem: Problem, schedule: [Int]) -> Bool {
  schedule.size <= problem.retries + 1 and schedule.all(window => problem.windows.has(window))
}

fn expect_quick_answer(problem: Problem) {
  Console.print("Trying {problem}")
  answer = best_schedule(problem)
  judge = Judge(problem)
  (risk, max_risk) = (judge.worst_risk(answer), problem.max_risk())
  if not permits(problem, answer) or risk > max_risk * (1.0 + closeness) {
    fail error.other("{listed(answer)} won't do")
  }

  for rival in neighbors(answer).filter(rival => permits(problem, rival)) {
    to_beat = if rival.sum() < answer.sum() { max_risk } else { risk }
    if judge.worst_risk(rival) < to_beat * (1.0 - closeness) {
      fail error.other("{listed(rival)} beats {listed(answer)}")
    }
  }
}

// Every window size in a range, and more retries than the noise calls for.
fn noisy_line(edit rng: random.Rng) -> Problem {
  meters = 10 + rng.below(41)
  Problem {
    sizes: [meters],
    noise_percent: 20 + rng.below(36),
    windows: up_to(meters + rng.below(meters)),
    retries: 28 + rng.below(13),
    risk_per_million: risk_for_nines(2 + rng.below(3)),
    heard_percent: 100,
  }
}

// The small size wants many rounds, and the large one wants wide windows.
fn small_beside_large(edit rng: random.Rng) -> Problem {
  meters = 60 + rng.below(41)
  Problem {
    sizes: [2 + rng.below(4), meters],
    noise_percent: 25 + rng.below(11),
    windows: up_to(meters + rng.below(meters / 2)),
    retries: 9,
    risk_per_million: risk_for_nines(5 + rng.below(2)),
    heard_percent: 25 + rng.below(26),
  }
}

// The same with few windows and many retries, where millions of orders may be as safe, or nearly.
fn many_orders(edit rng: random.Rng) -> Problem {
  Problem {
    sizes: [1 + rng.below(3), 30 + rng.below(200)],
    noise_percent: 45 + rng.below(16),
    windows: List.filled_by(9, power => 1 << power),
    retries: 31,
    risk_per_million: risk_for_nines(6),
    heard_percent: 10 + rng.below(41),
  }
}

fn main() {
  var rng = random.new(2027)
  for _ in 0..12 { expect_quick_answer(noisy_line(edit rng)) }
  for _ in 0..12 { expect_quick_answer(small_beside_large(edit rng)) }
  for _ in 0..12 { expect_quick_answer(many_orders(edit rng)) }
}
