// Raises the floors of one budget, when they're too low to rule out enough of its schedules.
//
// A plain floor takes the best ending for each shortfall by itself, though a schedule has to use
// one ending for all of them, and for every size. With much noise, or with sizes that want
// different windows, millions of schedules fit in that gap. So here what's left of a budget has
// several floors, each for a group of endings that are much alike.
//
// There would be too many groups, if we didn't drop the endings that no opening can use. So the
// openings are grouped first, in the same way. Each pass drops some of both, which lets the next
// afford smaller groups. The grouping only affects the speed: a group is never riskier than any of
// its members, so a schedule is only dropped if it's surely too risky.
import parallel
import ./budget { Budget, nothing_left }
import ./estimate { ByNeed, from_odds_of_at_least, lower, odds_of_at_least, overall_risk }
import ./floors { Floors, Step, worst_risk }
import ./scope { Scope }

// The steps that are worth trying, by what's left of the budget. Where there's no entry, they're
// the plain ones.
pub type Routes = Map<Budget, List<Step>>

// One pass over the routes of a budget, which drops those whose estimated risk is over `limit`.
// `tolerance` is roughly how much lower a group's risk may be than that of its best member, as a
// share of the limit, or of its odds if they're lower.
pub data Pass { floors: read Floors, limit: F64, tolerance: F64, scope: Scope = :every_schedule }

// The odds after each group of the openings that leave `rest`, and the transitions that one of
// them can go on with.
data Stop { rest: Budget, openings: List<ByNeed>, transitions: List<Size> }

// Returns routes with higher floors, which still have every schedule in scope that's within the
// limit.
pub fn Pass.sharpen(self, routes: Routes, whole: Budget) -> Routes {
  var sharper = Routes()
  var endings = Map.of_pairs([(nothing_left, List.filled(1, @floors.estimator.risks_at_end()))])
  for stops in reverse @stops_by_round(routes, whole) {
    for (rest, steps, floors) in take parallel.map(stops, stop => @endings_from(stop, endings)) {
      sharper[rest] = steps
      endings[rest] = floors
    }
  }

  sharper
}

fn Pass.stops_by_round(self, routes: Routes, whole: Budget) -> List<List<Stop>> {
  var by_round = List<List<Stop>>()
  var arrivals = Map.of_pairs([(whole, List.filled(1, @floors.estimator.odds_at_start()))])
  for _ in 0..whole.rounds {
    visits = parallel.map(arrivals.keys(), rest => {
      odds = arrivals.get(rest) else panic("that's one of its keys")
      if routes.get(rest) is some(steps) {
        @visit(rest, odds, steps)
      } else {
        @visit(rest, odds, @floors.plain_steps(rest, @scope))
      }
    })

    arrivals = Map()
    var stops = List<Stop>()
    for (stop, departures) in take visits {
      stops.push(stop)
      for (rest, odds) in take departures { arrivals.get_or_insert(rest, []).append(odds) }
    }

    by_round.push(stops)
  }

  by_round
}

// Groups the openings that leave `rest`, and lists where each step takes those that can use it.
fn Pass.visit(
  self,
  rest: Budget,
  arrivals: [ByNeed],
  steps: [Step],
) -> (Stop, List<(Budget, List<ByNeed>)>) {
  var stop = Stop { rest, openings: @grouped_openings(arrivals, rest), transitions: [] }
  var departures = List<(Budget, List<ByNeed>)>()
  for step in steps {
    var after = List<ByNeed>()
    for odds in stop.openings {
      if step.floors.any(floor => worst_risk(odds, floor, @limit) is not none) {
        after.push(@floors.estimator.odds_after(step.transition, odds))
      }
    }

    if after.is_empty() { continue }

    stop.transitions.push(step.transition)
    departures.push((rest.without(@floors.estimator.window(step.transition)), after))
  }

  (stop, departures)
}

// Puts each of the stop's windows before the endings that can follow it. Returns those that one of
// its openings can use, both as steps and in groups.
fn Pass.endings_from(
  self,
  stop: Stop,
  endings: Map<Budget, List<ByNeed>>,
) -> (Budget, List<Step>, List<ByNeed>) {
  var steps = List<Step>()
  for transition in stop.transitions {
    rest = stop.rest.without(@floors.estimator.window(transition))
    later = endings.get(rest) else panic("each stop leads to those of the next round")
    var floors = later.map(risks => @floors.estimator.risks_before(transition, risks))
    floors.retain(floor => stop.openings.any(odds => worst_risk(odds, floor, @limit) is not none))
    if not floors.is_empty() { steps.push(Step { transition, floors }) }
  }

  groups = @grouped(steps.flat_map(step => step.floors), stop.openings[0])
  (stop.rest, steps, groups)
}

// A greater shortfall is never less risky, since one more waiting meter can only add collisions. So
// an opening is at least as safe as another if it has lower odds of each shortfall or more.
fn Pass.grouped_openings(self, openings: [ByNeed], rest: Budget) -> List<ByNeed> {
  weights = @floors.plain_floor(rest).map(risks => {
    List.filled_by(risks.size, at => if at == 0 { 0.0 } else { risks[at] - risks[at - 1] })
  })

  @grouped(openings.map(by_need => by_need.map(odds => odds_of_at_least(odds))), weights)
    .map(by_need => by_need.map(odds => from_odds_of_at_least(odds)))
}

// Puts the members in groups, safest first, and returns each group's lowest figures. The weights
// say about how much each figure adds to the risk.
fn Pass.grouped(self, members: [ByNeed], weights: ByNeed) -> List<ByNeed> {
  var by_risk = List.filled_by(members.size, at => (total(members[at], weights), at))
  by_risk.sort_by(entry => entry.0)

  max_loss = @tolerance * @limit * (1.0 - @limit)
  var groups = List<Group>(), scratch = List<F64>()
  for (_, at) in by_risk {
    member = members[at]
    if edit groups.first_where(group => group.can_take(member, weights, max_loss, edit scratch))
        is some(group) {
      lower(edit group.lowest, member)
    } else {
      groups.push(Group { first: member, lowest: member })
    }
  }

  groups.map(group => group.lowest)
}

fn total(figures: ByNeed, weights: ByNeed) -> F64 {
  var sum = 0.0
  for need, weight in weights { sum += overall_risk(weight, figures[need]) }
  sum
}

data Group { first: ByNeed, lowest: ByNeed }

// Whether taking this member would leave each need's risk within `max_loss` of the first member's.
simd fn Group.can_take(
  self,
  member: ByNeed,
  weights: ByNeed,
  max_loss: F64,
  edit gaps: List<F64>,
) -> Bool {
  for need in reverse 0..weights.size {
    size = weights[need].size
    (first, lowest, figures) = (@first[need][..size], @lowest[need][..size], member[need][..size])
    gaps.grow_to(size, 0.0)
    for at, edit gap in gaps[..size] { gap = first[at] - min(lowest[at], figures[at]) }
    if overall_risk(weights[need], gaps[..size]) > max_loss { return false }
  }

  true
}
