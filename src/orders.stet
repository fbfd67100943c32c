// Drops the routes that only put the same windows in a worse order.
//
// A narrow window that's there for a small size may do less for a large one than a float can show,
// and order doesn't matter at all to a size that needs just one meter. So millions of orders may be
// left, however high the floors are. But orders of the same windows share most of their work, which
// makes it cheap to give them floors of their own, to hundreds of binary places.
import big { Nat }
import parallel
import ./budget { Budget, budget_of }
import ./contest { Window }
import ./estimate { ByNeed, Estimator, from_odds_of_at_least, lower, odds_of_at_least }
import ./fine_estimate { FineByNeed, FineEstimator }
import ./floors { lowest_floor }
import ./routes { Routes }
import ./ties { essence, opening_rank }
import ./timing { Timing }

// The windows of some rounds, in ascending order.
type Mix = List<Window>

// Keeps just the steps of the orders that may be the best of their windows.
pub fn keep_best_orders(
  edit routes: Routes,
  estimator: Estimator,
  whole: Budget,
  timing: Timing,
  limit: F64,
  edit fine: FineEstimator,
) {
  moves = moves_by_round(routes, estimator, whole, limit)
  var kept = Set<(Budget, Window)>()
  for mix in Set.of(moves[whole.rounds - 1].map(move => move.to)) {
    fine.prepare(mix, limit)
    for order in best_orders(mix, moves, fine, timing) {
      for done, window in order { kept.add((whole.left_by(order[..done]), window)) }
    }
  }

  for rest, edit steps in routes {
    steps.retain(step => kept.has((rest, estimator.window(step.transition))))
  }
}

// One more window takes an opening from one mix to another.
data Move { from: Mix, window: Window, to: Mix }

// The moves that a schedule within the limit may make.
fn moves_by_round(
  routes: Routes,
  estimator: Estimator,
  whole: Budget,
  limit: F64,
) -> List<List<Move>> {
  var by_round = List<List<Move>>()

  // These odds are at least as safe as those after any order of the mix.
  var openings = Map.of_pairs([(Mix(), estimator.odds_at_start())])
  for _ in 0..whole.rounds {
    var moves = List<Move>(), safest = Map<Mix, ByNeed>()
    for mix, odds in openings {
      for step in routes.get(whole.left_by(mix)) else panic("sharpened routes have every stop") {
        if lowest_floor(odds, step.floors, limit) is none { continue }

        window = estimator.window(step.transition)
        sums = estimator.odds_after(step.transition, odds).map(each => odds_of_at_least(each))
        move = Move { from: mix, window, to: (mix + [window]).sorted() }
        lower(edit safest.get_or_insert(move.to, sums), sums)
        moves.push(move)
      }
    }

    by_round.push(moves)
    openings = Map()
    for mix, sums in safest {
      openings[mix] = sums.map(each => from_odds_of_at_least(each))
    }
  }

  by_round
}

// The windows that may come next on the way to a whole mix, and the floor for those ways.
data Ending { next: List<Window>, floor: FineByNeed }

fn endings_toward(whole: Mix, by_round: [List<Move>], fine: FineEstimator) -> Map<Mix, Ending> {
  var endings = Map<Mix, Ending>()
  endings[whole] = Ending { next: [], floor: fine.risks_at_end() }
  for round in reverse by_round {
    moves = round.filter(move => endings.has(move.to))
    floors = parallel.map(moves, move => {
      fine.risks_before(move.window, (endings.get(move.to) else panic("it has one")).floor)
    })

    for at, move in moves {
      edit ending = endings.get_or_insert(move.from, Ending { next: [], floor: floors[at] })
      ending.next.push(move.window)
      fine_estimate.lower(edit ending.floor, floors[at])
    }
  }

  endings
}

// Lists the orders of these windows that may be the safest, but perhaps not those that lose a tie.
fn best_orders(
  whole: Mix,
  by_round: [List<Move>],
  fine: FineEstimator,
  timing: Timing,
) -> List<List<Window>> {
  // Any order gives a risk to beat, and widest first gives a good one.
  var odds = fine.odds_at_start()
  for window in reverse whole { odds = fine.odds_after(window, odds) }

  widest_first = fine.risks(odds, fine.risks_at_end())
  var worst = 0
  for need, risk in widest_first {
    if risk.compare(widest_first[worst]) > 0 { worst = need }
  }

  margin = fine.margin(whole.size)
  endings = endings_toward(whole, by_round, fine)
  risk_to_beat = widest_first[worst].add(margin)
  orders = Orders { whole: budget_of(whole), timing, endings, fine, risk_to_beat }

  // If the orders that will do for the worst size are all alike to it, then none can beat the first
  // for which that size is surely the worst.
  are_alike =
    fine.needs[worst].needed == 1 or orders.within([worst], (found, _) => found > 1).size == 1
  all_needs: List<Size> = List.filled_by(widest_first.size, need => need)
  orders.within(all_needs, (_, risks) => {
    are_alike
      and all_needs.all(need => need == worst or risks[need].add(margin).compare(risks[worst]) <= 0)
  })
}

data Orders {
  whole: Budget,
  timing: Timing,
  endings: Map<Mix, Ending>,
  fine: read FineEstimator,
  risk_to_beat: Nat,
}

// Lists the orders that may beat the risk for the needs at these positions, by their rank in a tie.
// Of those that are alike to all these needs, it lists only the first. After each, it asks whether
// to stop, given how many it has and that one's risks.
fn Orders.within(self, needs: [Size], is_done: fn(Size, [Nat]) -> Bool) -> List<List<Window>> {
  var found = List<List<Window>>()
  var seen = Set<(Mix, List<List<Window>>)>()
  var unfinished = List.filled(1, (List<Window>(), @fine.odds_at_start()))
  while unfinished.pop() is some((order, odds)) {
    ending = @endings.get(order.sorted()) else panic("each order leads to the whole mix")
    risks = @fine.risks(odds, ending.floor)
    if needs.any(need => risks[need].compare(@risk_to_beat) > 0) { continue }

    essences = needs.map(need => essence(order, @fine.needs[need], @fine.noise))
    if not seen.add((order.sorted(), essences)) { continue }

    if ending.next.is_empty() {
      found.push(order)
      if is_done(found.size, risks) { break }
    }

    var longer = ending.next.map(window => (order + [window], @fine.odds_after(window, odds)))
    longer.sort_by(each => opening_rank(each.0, @whole, @timing))
    longer.reverse()
    unfinished.append(longer)
  }

  found
}
