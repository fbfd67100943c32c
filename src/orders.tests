import ./budget { budget_of }
import ./estimate { nearest_float }
import ./floors { floors_up_to }
import ./forecast { forecast }
import ./fraction { Fraction }
import ./helpers { at_least, everyone }
import ./routes { Pass }

// What's left of the orders of these windows, which have to be the only mix with their budget.
fn orders_left(windows: [Window], sizes: List<Window>, percent_heard: Int) -> List<List<Window>> {
  (goal, noise) = (at_least(Fraction(percent_heard, 100)), Fraction(1, 2))
  whole = budget_of(windows)
  floors = floors_up_to(whole.rounds, sizes, goal, Set.of(windows).keys(), noise)
  var routes = Pass { floors, limit: 1.0, tolerance: 1.0 }.sharpen(Routes(), whole)
  var fine = FineEstimator(floors.estimator.needs, noise)
  moves = moves_by_round(routes, floors.estimator, whole, 1.0)
  fine.prepare(windows, 1.0)
  orders = best_orders(windows.sorted(), moves, fine, goal.timing)

  keep_best_orders(edit routes, floors.estimator, whole, goal.timing, 1.0, edit fine)
  expect routes.values().sum(steps => steps.size) == whole.rounds
  orders
}

// With 90 or more waiting, two slots are worth about 1e-25.
test "of orders that a float can't tell apart, only the safest is left" {
  expect orders_left([2, 64, 2, 2, 64], [100], 10) == [[64, 64, 2, 2, 2]]
}

test "if the worst size needs one meter, only the order that wins the tie is left" {
  expect orders_left([9, 2, 9, 2, 2, 9], [3], 10) == [[2, 2, 2, 9, 9, 9]]
  expect orders_left([64, 2, 64, 2, 2, 64], [2, 40], 10) == [[2, 2, 2, 64, 64, 64]]
}

test "that's so too if the orders only differ in single slots, which a large size can't use" {
  expect orders_left([1, 32, 1, 1, 16], [1, 60], 25) == [[1, 1, 1, 32, 16]]
}

test "and if a small size can use them, but is better off than the large one" {
  expect orders_left([1, 64, 1, 1, 32], [5, 44], 90) == [[1, 1, 1, 64, 32]]
}

// The routes are loose, so worse orders of each mix get there first.
test "the moves of an order that's just within the limit are kept" {
  order: List<Window> = each([7, 6, 5, 4, 3, 2], [6, 5, 5, 4, 4, 3])
  (whole, noise) = (budget_of(order), Fraction(1, 2))
  floors = floors_up_to(whole.rounds, [6], everyone, [2, 3, 4, 5, 6, 7], noise)
  routes = Pass { floors, limit: 0.9, tolerance: 10.0 }.sharpen(Routes(), whole)
  limit = nearest_float(forecast(6, order, noise, everyone).odds.complement()) * (1.0 + 1e-12)
  for done, moves in moves_by_round(routes, floors.estimator, whole, limit) {
    expect moves.any(move => move.from == order[..done].sorted() and move.window == order[done])
  }
}
