// Which schedules are looked at, in a search that needn't look at them all.
import ./budget { Budget }
import ./contest { Window }

pub type Scope =
  | every_schedule
  | narrow_last(widest_narrow: Window)  // No window up to this size comes before a wider one.
  | only_windows(Set<Window>)

// It's false only if no schedule in scope can begin what's left of its budget with this window.
pub fn Scope.allows(self, window: Window, rest: Budget) -> Bool {
  match self {
    :every_schedule => true
    :narrow_last(widest_narrow) =>
      window > widest_narrow or rest.slots <= i128(window) * rest.rounds
    :only_windows(windows) => windows.has(window)
  }
}
