import ./budget { budget_of }
import ./helpers { OneTo }

fn is_in_scope(schedule: [Window], scope: Scope) -> Bool {
  whole = budget_of(schedule)
  for done, window in schedule {
    if not scope.allows(window, whole.left_by(schedule[..done])) { return false }
  }

  true
}

test "any schedule is in scope once its narrow windows are sorted and put last" (
  windows: List<OneTo<9>>,
  narrow: OneTo<9>,
) {
  schedule: List<Window> = windows.map(window => window)
  sorted = schedule.sorted_by(window => if window > narrow { 0 } else { 1 + narrow - window })
  expect is_in_scope(sorted, :narrow_last(narrow))
}

expect not is_in_scope([2, 8], :narrow_last(2))
expect is_in_scope([3, 8], :narrow_last(2))
