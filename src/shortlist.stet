// Lists the safest schedules of each length, shortest first, without trying them all.
//
// Imagine a concentrator that could see how many meters are waiting before it picks each window.
// No fixed schedule with the same budget of slots and rounds can do better. So that risk is a
// *floor*, and if the floor for the rest of a schedule is too high, no way to finish it is tried.
// Each size has its own floor, and the highest is a floor for the worst of them.
import parallel
import sorted { SortedMap }
import ./contest { Window }
import ./estimate {
  Transition, odds_at_start, overall_risk, risks_at_end, surely_at_least, surely_at_most,
}
import ./forecast { Schedule, Sizes }
import ./fraction { Fraction }
import ./goal { Goal, Need }
import ./outcomes { ends_in_time }
import ./timing { Length, Timing }

// The exact totals of a schedule, or of the part of it that's left.
pub data Budget { slots: i128, rounds: Int }

pub fn Budget.length(self, timing: Timing) -> Length { timing.length(@slots, @rounds) }

// Shorter budgets come first, and then those with fewer rounds. No two have the same rank.
type Rank = (Length, Int)

fn Budget.rank(self, timing: Timing) -> Rank { (@length(timing), @rounds) }

const nothing_left = Budget { slots: 0, rounds: 0 }

fn Budget.without(self, window: Window) -> Budget {
  Budget { slots: @slots - window, rounds: @rounds - 1 }
}

// The schedule's exact worst risk is no lower than `least_risk`, and is that of a `deciding` need.
pub data Candidate { schedule: Schedule, least_risk: F64, deciding: List<Need> }

// For each need, the odds of each shortfall, or the risk from it.
type ByNeed = List<List<F64>>

// For each transition, the risk from each shortfall if that one's window comes first. It's none if
// no schedule with the budget in question begins so.
type ByWindow = List<List<F64>?>

pub type Shortlist {
  pub readonly goal: Goal,
  needs: List<Need>,
  most_needed: Size,
  pub readonly max_rounds: Int,
  pub readonly transitions: List<Transition>,
  // For each budget so far, its floors.
  floors: Map<Budget, ByNeed>,
  // The budgets that are one permitted window more than one of those.
  upcoming: SortedMap<Rank, Budget>,
  // Most budgets can be reached by many windows, and this saves timing them again.
  seen: Set<Budget>,
}
  claim @upcoming.is_valid()
  claim every entry in @upcoming.entries() {
    entry.value.rounds <= @max_rounds and @goal.has_time_for(entry.value.slots, entry.value.rounds)
  }

pub spec fn Shortlist.allows(self, budget: Budget) -> Bool {
  budget.rounds <= @max_rounds and @goal.has_time_for(budget.slots, budget.rounds)
}

pub spec fn Shortlist.knows(self, windows: [Window]) -> Bool {
  every window in windows { @transitions.any(known => known.window == window) }
}

pub spec fn Shortlist.permits(self, schedule: [Window]) -> Bool {
  schedule.size <= @max_rounds and ends_in_time(schedule, @goal) and @knows(schedule)
}

// Whether the windows are permitted, and add up with what's left to a budget that's allowed.
spec fn Shortlist.can_finish(self, opening: Opening) -> Bool {
  @knows(opening.windows)
    and @allows(opening.whole)
    and opening.windows.size + opening.rest.rounds == opening.whole.rounds
    and opening.windows.sum() + opening.rest.slots == opening.whole.slots
}

pub fn Shortlist.new(
  sizes: Sizes,
  goal: Goal,
  windows: [Window],
  noise: Fraction,
  max_rounds: Int,
) -> Shortlist {
  claim result.max_rounds == max_rounds and result.goal == goal
  claim every transition in result.transitions { windows.has(transition.window) }

  needs = goal.hardest_needs(sizes)
  largest = sizes.max() else panic("there's at least one size")
  var shortlist = Shortlist {
    goal,
    needs,
    most_needed: needs.map(need => need.needed).max() else panic("there's at least one size"),
    max_rounds,
    transitions: windows.map(window => Transition(window, noise, largest)),
    floors: Map(),
    upcoming: SortedMap.new(),
    seen: Set(),
  }

  shortlist.record(nothing_left, needs.map(need => risks_at_end(need)))
  shortlist
}

fn Shortlist.record(edit self, budget: Budget, take floors: ByNeed) {
  @floors[budget] = floors
  if budget.rounds >= @max_rounds { return }

  for transition in @transitions {
    longer = Budget { slots: budget.slots + transition.window, rounds: budget.rounds + 1 }
    if @seen.add(longer) and @goal.is_in_time(longer.slots, longer.rounds) {
      _ = @upcoming.put(longer.rank(@goal.timing), longer)
    }
  }
}

// For each need, the floors of this budget by its first window.
fn Shortlist.floors_by_window(self, budget: Budget) -> List<ByWindow> {
  List.filled_by(@needs.size, at => parallel.map(@transitions, transition => {
    transition.risks_before((try @floors.get(budget.without(transition.window)))[at], @needs[at])
  }))
}

// Returns each budget that some permitted schedule has, in order of length and then of rounds.
pub fn Shortlist.next_budget(edit self) -> Budget? {
  claim if result is some(budget) { @allows(budget) }

  budget = (try @upcoming.pop_first()).value
  var floors = List<List<F64>>()
  for at, by_window in @floors_by_window(budget) {
    var floor = List.filled(@needs[at].needed + 1, F64.infinity())
    for after_window in by_window {
      for shortfall, risk in after_window else continue {
        floor[shortfall] = min(floor[shortfall], risk)
      }
    }

    floors.push(floor)
  }

  @record(budget, floors)
  budget
}

// Lists the schedules that may be the safest of all that have one of these budgets, if their risk
// may be `max_risk` or less. Of several that are just as safe, it may leave out those that lose the
// tie. The budgets have to be ones that `next_budget` has returned, in that order.
pub fn Shortlist.candidates(self, budgets: [Budget], max_risk: F64) -> List<Candidate> {
  proved require every budget in budgets { @allows(budget) }
  claim every candidate in result { @permits(candidate.schedule) }

  var found = List<Candidate>()
  var risk_to_beat = max_risk
  var held_by_one_meter: Opening? = none
  var next_floors = Map<Budget, List<ByWindow>>()  // Many openings leave the same budget.
  var unfinished = most_hopeful_last(budgets.map(budget => @start(budget)))
  while unfinished.pop() is some(opening) {
    invariant every candidate in found { @permits(candidate.schedule) }
    invariant every each in unfinished { @can_finish(each) }

    rounds = opening.whole.rounds
    least_risk = surely_at_least(opening.floor, @most_needed, rounds)
    if least_risk > risk_to_beat { continue }
    if held_by_one_meter is some(held) and opening.loses_to(held, @goal.timing) { continue }

    if opening.rest == nothing_left {
      deciding = @deciding_needs(opening, least_risk)
      if deciding.all(need => need.meters() == 1) { held_by_one_meter = opening }

      found.push(Candidate { schedule: opening.windows, least_risk, deciding })
      risk_to_beat = min(risk_to_beat, surely_at_most(opening.floor, @most_needed, rounds))
      continue
    }

    var longer = List<Opening>()
    floors = next_floors.get_or_insert_by(opening.rest, () => @floors_by_window(opening.rest))
    for at, transition in @transitions {
      invariant every each in longer { @can_finish(each) }

      risk = worst_floor(opening.odds, floors, at) else continue
      if surely_at_least(risk, @most_needed, rounds) > risk_to_beat { continue }

      longer.push(Opening {
        windows: opening.windows + [transition.window],
        odds: List.filled_by(
          @needs.size,
          need => transition.odds_after(opening.odds[need], @needs[need]),
        ),
        whole: opening.whole,
        rest: opening.rest.without(transition.window),
        floor: risk,
      })
    }

    unfinished.append(most_hopeful_last(longer))
  }

  found.retain(candidate => candidate.least_risk <= risk_to_beat)
  found
}

fn Shortlist.start(self, budget: Budget) -> Opening {
  floors = @floors.get(budget) else panic("a budget is recorded before it's used")
  var floor = 0.0
  for at, need in @needs { floor = max(floor, floors[at][need.needed]) }

  odds = @needs.map(need => odds_at_start(need))
  Opening { windows: [], odds, whole: budget, rest: budget, floor }
}

// The needs whose risk may be the worst, for a finished schedule whose worst is `least_risk` or
// more.
fn Shortlist.deciding_needs(self, finished: Opening, least_risk: F64) -> List<Need> {
  var deciding = List<Need>()
  for at, need in @needs {
    risk = overall_risk(finished.odds[at], risks_at_end(need))
    if surely_at_most(risk, @most_needed, finished.whole.rounds) >= least_risk {
      deciding.push(need)
    }
  }

  deciding
}

// The last is tried first, so this makes the risk to beat fall soon. Openings that are as hopeful
// as each other are tried in the order that they were given.
fn most_hopeful_last(take openings: List<Opening>) -> List<Opening> {
  openings.sort_by(opening => opening.floor)
  openings.reverse()
  openings
}

// The highest floor from these odds, if the transition at this position comes next.
fn worst_floor(odds: ByNeed, floors: [ByWindow], transition: Size) -> F64? {
  var worst = 0.0
  for at, by_window in floors {
    worst = max(worst, overall_risk(odds[at], try by_window[transition]))
  }

  worst
}

// The first windows of a schedule, the odds of each shortfall after them, the schedule's budget and
// what they leave of it, and the floor for the schedules that begin with them.
data Opening { windows: List<Window>, odds: ByNeed, whole: Budget, rest: Budget, floor: F64 }

// Whether every way to finish this one loses to a schedule whose worst size is a single meter.
//
// That meter never collides, so only more rounds can improve its odds. Millions of schedules may
// then be exactly as safe, which no floor can rule out, but only the first of them can win.
fn Opening.loses_to(self, held: Opening, timing: Timing) -> Bool {
  @whole.rounds <= held.whole.rounds
    and (@whole.rank(timing), @windows) > (held.whole.rank(timing), held.windows)
}
