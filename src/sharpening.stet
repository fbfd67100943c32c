// Finishes the search of a budget whose plain floors leave too many openings to try.
//
// To *sharpen* its routes is to raise their floors, in passes with ever smaller groups
// (routes.stet). That's done twice: first to find which windows are of any use, and then with just
// those. If there's still too much to try, it's ties that are left, and orders.stet settles them.
import parallel
import ./contest { Window }
import ./estimate { Estimator, at_most_when_sorted, surely_at_most }
import ./fine_estimate { FineEstimator }
import ./openings { BudgetSearch, Candidate, Lead }
import ./orders { keep_best_orders }
import ./routes { Pass, Routes }
import ./scope { Scope }

// The tolerance of each pass over a budget's routes.
const tolerances = [3e-2, 1e-2, 3e-3, 1e-3, 3e-4, 1e-4, 1e-5, 1e-7, 1e-10]

// The narrow windows are the ones that can go almost anywhere in a schedule. Counting wider ones as
// narrow would take longer to check than it saves.
const widest_narrow_window = 16

// What's worked out once for all the budgets. Whichever windows a safe enough schedule has, one in
// `first_scope` has them too.
pub type Sharpener { first_scope: Scope, fine: FineEstimator }

pub fn Sharpener.new(estimator: Estimator) -> Sharpener {
  Sharpener {
    first_scope: if is_narrow_best_last(estimator) {
      :narrow_last(widest_narrow_window)
    } else {
      :every_schedule
    },
    fine: FineEstimator(estimator.needs, estimator.noise),
  }
}

// A narrow window seems always to do best after a wider one, but we know no proof, so this checks
// it for the problem at hand. If it's ever false, that only costs time.
fn is_narrow_best_last(estimator: Estimator) -> Bool {
  holds = parallel.map(estimator.transitions, wider => estimator.transitions.all(narrow => {
    narrow.window > widest_narrow_window
      or narrow.window >= wider.window
      or estimator.needs.all(need => wider.can_go_before(narrow, need))
  }))

  not holds.has(false)
}

// Lists the schedules that may take the lead, as `search.try_all` would with no end to its
// patience.
pub fn Sharpener.candidates(
  edit self,
  search: BudgetSearch,
  patience: Size,
  edit lead: Lead,
) -> List<Candidate> {
  claim search.includes(result)

  scope = Scope.only_windows(@useful_windows(search, patience, edit lead.risk_to_beat))
  var routes = Routes()
  if sharpen(edit routes, search, :candidates, scope, patience, edit lead) is some(found) {
    return found
  }

  (whole, estimator) = (search.whole, search.floors.estimator)
  limit = Aim.candidates.limit(search, lead)
  keep_best_orders(edit routes, estimator, whole, search.timing, limit, edit @fine)
  search.try_all(edit routes, none, edit lead) else panic("only a patience can run out")
}

// The windows that a schedule with this budget may have, if it's safe enough. If it is, so is the
// one with its narrow windows moved last, and there are far fewer routes like that.
fn Sharpener.useful_windows(
  self,
  search: BudgetSearch,
  patience: Size,
  edit risk_to_beat: F64,
) -> Set<Window> {
  var routes = Routes(), trial = Lead { risk_to_beat }
  _ = sharpen(edit routes, search, :useful_windows, @first_scope, patience, edit trial)
  risk_to_beat = trial.risk_to_beat

  estimator = search.floors.estimator
  Set.of(routes.values().flat_map(steps => steps.map(step => estimator.window(step.transition))))
}

// What the routes are being sharpened to find.
type Aim = useful_windows | candidates

// A route whose estimated risk is over this is of no use.
fn Aim.limit(self, search: BudgetSearch, lead: Lead) -> F64 {
  (most_needed, rounds) = (search.floors.estimator.most_needed, search.whole.rounds)
  match self {
    :useful_windows => at_most_when_sorted(lead.risk_to_beat, most_needed, rounds)
    :candidates => surely_at_most(lead.risk_to_beat, most_needed, rounds)
  }
}

// Makes passes until another wouldn't help the aim, and tries the routes after each. Returns what
// the last try listed, or none if that ran out of patience.
fn sharpen(
  edit routes: Routes,
  search: BudgetSearch,
  aim: Aim,
  scope: Scope,
  patience: Size,
  edit lead: Lead,
) -> List<Candidate>? {
  claim if result is some(candidates) { search.includes(candidates) }

  var found: List<Candidate>? = none
  for tolerance in tolerances {
    limit = aim.limit(search, lead)
    pass = Pass { floors: search.floors, limit, tolerance, scope: copy scope }
    routes = pass.sharpen(routes, search.whole)
    found = search.try_all(edit routes, patience, edit lead)
    is_done = match aim {
      :useful_windows => lead.held_by_one_meter is not none  // No floor can rule out its ties.
      :candidates => found is not none
    }

    if is_done { break }
  }

  found
}
