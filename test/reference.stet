// Finds the best schedule in the slow and obvious way, for the scripts to compare the program with.
//
// It shares no code with the program, and gets its odds another way: it drops the meters into the
// slots one at a time, and then lets noise spoil each slot. It works in floating point, so it can't
// rank two schedules whose odds agree to about 12 digits.
import ./problem { Problem }

// `risk` is the worst chance, across the sizes, that too few meters are ever heard.
pub data Answer { schedule: List<Int>, risk: F64 }

// `odds[waiting][left]` is the chance that a round with this window leaves `left` of `waiting`.
data Window { slots: Int, odds: List<List<F64>> }

fn Window.new(slots: Int, meters: Int, noise: F64) -> Window {
  // `usage[lone][shared]` is the chance that so many slots have one meter, and so many have more.
  nowhere = List.filled(meters + 1, List.filled(meters / 2 + 1, 0.0))
  var usage = copy nowhere
  usage[0][0] = 1.0
  var odds = List<List<F64>>()
  for waiting in 0..=meters {
    odds.push(odds_of_leaving(usage[..waiting + 1].map(row => total(row)), noise))
    if waiting == meters { break }

    var next = copy nowhere
    for lone, row in usage {
      for crowded, chance in row {
        if chance == 0.0 { continue }
        per_slot = chance / F64(slots)
        next[lone + 1][crowded] += per_slot * F64(slots - lone - crowded)
        if lone > 0 { next[lone - 1][crowded + 1] += per_slot * F64(lone) }
        next[lone][crowded] += per_slot * F64(crowded)
      }
    }

    usage = next
  }

  Window { slots, odds }
}

// Given the odds of each number of lone meters, lets noise have a try at each of them.
fn odds_of_leaving(odds_of_lone: [F64], noise: F64) -> List<F64> {
  waiting = odds_of_lone.size - 1
  var leaving = List.filled(waiting + 1, 0.0)
  var odds_of_heard = List.filled(waiting + 2, 0.0)
  odds_of_heard[0] = 1.0
  for lone, chance in odds_of_lone {
    for heard in reverse 0..lone + 1 {
      leaving[waiting - heard] += chance * odds_of_heard[heard]
      odds_of_heard[heard + 1] += odds_of_heard[heard] * (1.0 - noise)
      odds_of_heard[heard] *= noise
    }
  }

  leaving
}

fn total(chances: [F64]) -> F64 {
  var sum = 0.0
  for chance in chances { sum += chance }
  sum
}

fn weigh(odds: [F64], risks: [F64]) -> F64 {
  var sum = 0.0
  for waiting, chance in odds { sum += chance * risks[waiting] }
  sum
}

fn Window.odds_after(self, before: [F64]) -> List<F64> {
  var after = List.filled(before.size, 0.0)
  for waiting, chance in before {
    for left, share in @odds[waiting] { after[left] += chance * share }
  }

  after
}

// The first windows of a schedule, and for each size, the odds of each number waiting after them.
data Head { windows: List<Int>, slots: Int, odds: List<List<F64>> }

fn Head.then(self, window: Window) -> Head {
  Head {
    windows: @windows + [window.slots],
    slots: @slots + window.slots,
    odds: @odds.map(odds => window.odds_after(odds)),
  }
}

fn Head.worst_risk(self, risks: [F64]) -> F64 {
  var worst = 0.0
  for odds in @odds { worst = max(worst, weigh(odds, risks)) }
  worst
}

// The last windows of a schedule, and the risk from each number that's waiting before them.
data Tail { windows: List<Int>, slots: Int, risks: List<F64> }

fn Tail.after(self, window: Window) -> Tail {
  Tail {
    windows: [window.slots] + @windows,
    slots: @slots + window.slots,
    risks: window.odds.map(odds => weigh(odds, @risks)),
  }
}

type Search { windows: List<Window>, start: Head, end: Tail, max_risk: F64, best: Answer? = none }

fn Search.new(problem: Problem) -> Search {
  meters = problem.sizes.max() else panic("there's at least one size")
  noise = F64(problem.noise_percent) / 100.0
  odds = problem.sizes.map(size => List.filled_by(size + 1, left => if left == size {
    1.0
  } else {
    0.0
  }))

  risks = List.filled_by(meters + 1, left => if left == 0 { 0.0 } else { 1.0 })
  Search {
    windows: problem.windows.map(slots => Window(slots, meters, noise)),
    start: Head { windows: [], slots: 0, odds },
    end: Tail { windows: [], slots: 0, risks },
    max_risk: problem.max_risk(),
  }
}

// Keeps this schedule if it reaches the target, and is the shortest so far or a safer one as short.
fn keep_better(edit best: Answer?, head: Head, tail: Tail, max_risk: F64) {
  slots = head.slots + tail.slots
  if best is some(found) and slots > found.schedule.sum() { return }

  risk = head.worst_risk(tail.risks)
  if risk > max_risk { return }
  if best is some(found) and slots == found.schedule.sum() and risk >= found.risk { return }

  best = Answer { schedule: head.windows + tail.windows, risk }
}

// Whether all the meters are needed, and only the slots count toward a schedule's length.
fn is_plain(problem: Problem) -> Bool {
  problem.heard_percent is none and problem.deadline is none and problem.pause is none
}

// Tries every permitted schedule. It works out each half just once, so millions take seconds.
pub fn best_of_all(problem: Problem) -> Answer? {
  require is_plain(problem)

  var search = Search(problem)
  rounds = problem.retries + 1
  var tails: List<Tail> = [search.end]
  var heads: List<Head> = [search.start]
  for round in 0..rounds {
    if round % 2 == 0 {
      heads = heads.flat_map(head => search.windows.map(window => head.then(window)))
    } else {
      tails = tails.flat_map(tail => search.windows.map(window => tail.after(window)))
    }

    for head in heads {
      for tail in tails { keep_better(edit search.best, head, tail, search.max_risk) }
    }
  }

  search.best
}

// Lists every permitted schedule that ends by the deadline, with its risk.
pub fn all_in_time(problem: Problem) -> List<Answer> {
  deadline = problem.deadline else panic("there has to be a deadline")
  search = Search(problem)
  var answers = List<Answer>()
  var heads: List<Head> = [search.start]
  for _ in 0..=problem.retries {
    heads = heads.flat_map(head => {
      search.windows
        .filter(window => problem.length(copy head.windows + [window.slots]) <= deadline)
        .map(window => head.then(window))
    })

    for head in heads {
      answers.push(Answer {
        schedule: head.windows,
        risk: final_risk(head.odds, problem.heard_percent),
      })
    }
  }

  answers
}

// Works out the risk of any one schedule of a problem's windows.
pub type Judge { search: Search, heard_percent: Int? }

pub fn Judge.new(problem: Problem) -> Judge {
  Judge { search: Search(problem), heard_percent: problem.heard_percent }
}

pub fn Judge.worst_risk(self, schedule: [Int]) -> F64 {
  var by_size = copy @search.start.odds
  for slots in schedule {
    window = @search.windows.first_where(each => each.slots == slots) else panic("it's permitted")
    for edit odds in by_size { odds = window.odds_after(odds) }
  }

  final_risk(by_size, @heard_percent)
}

// The worst risk of a schedule that ends with these odds of each number waiting.
fn final_risk(by_size: [List<F64>], heard_percent: Int?) -> F64 {
  var risk = 0.0
  for odds in by_size {
    risk = max(risk, odds_of_too_few(odds, heard_percent else 100))
  }

  risk
}

fn odds_of_too_few(odds_of_waiting: [F64], heard_percent: Int) -> F64 {
  meters = odds_of_waiting.size - 1
  var sum = 0.0
  for waiting, chance in odds_of_waiting {
    if (meters - waiting) * 100 < meters * heard_percent { sum += chance }
  }

  sum
}

// With so many slots and rounds to spare, the least risks from each number of waiting meters, if
// each window could be chosen by someone who sees that number. No fixed schedule does better.
// `after_choosing` has the same for each window that may come next, by its position.
data Hope { risks: List<F64>, after_choosing: List<(Int, List<F64>)> }

// `hopes[slots][rounds]` has to hold those for fewer slots.
fn Hope.new(search: Search, hopes: [List<Hope>], slots: Int, rounds: Int) -> Hope {
  var hope = Hope { risks: search.end.risks, after_choosing: [] }
  for at, window in search.windows {
    if rounds == 0 or window.slots > slots { continue }

    risks = window.odds.map(odds => weigh(odds, hopes[slots - window.slots][rounds - 1].risks))
    for waiting, risk in risks { hope.risks[waiting] = min(hope.risks[waiting], risk) }
    hope.after_choosing.push((at, risks))
  }

  hope
}

// For a problem with too many schedules to try. It allows one more slot at a time, and skips the
// schedules that have no hope of reaching the target. The program's search has the same idea.
pub fn best_of_hopeful(problem: Problem, max_slots: Int) -> Answer? {
  require is_plain(problem)

  var search = Search(problem)
  start = copy search.start
  var hopes = List<List<Hope>>()
  for slots in 0..=max_slots {
    hopes.push(List.filled_by(problem.retries + 2, rounds => Hope(search, hopes, slots, rounds)))
    try_hopeful(edit search, start, hopes, slots, problem.retries + 1)
    if search.best is not none { break }
  }

  search.best
}

fn try_hopeful(edit search: Search, head: Head, hopes: [List<Hope>], slots: Int, rounds: Int) {
  keep_better(edit search.best, head, search.end, search.max_risk)
  for (at, risks) in hopes[slots][rounds].after_choosing {
    if head.worst_risk(risks) > search.max_risk * 1.000_001 { continue }

    slots_left = slots - search.windows[at].slots
    longer = head.then(search.windows[at])
    try_hopeful(edit search, longer, hopes, slots_left, rounds - 1)
  }
}
