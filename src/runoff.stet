// Thins out the candidates that floating point can't tell apart.
//
// There can be thousands, and working out one exactly takes a second for 300 meters.
import ./contest { Window }
import ./forecast { Schedule, length }
import ./fraction { Fraction }
import ./goal { Need }
import ./shortlist { Candidate }

// Leaves out each candidate that's surely riskier than another, or as safe and loses the tie.
pub fn finalists(take candidates: List<Candidate>, noise: Fraction) -> List<Candidate> {
  candidates.sort_by(each => (length(each.schedule), each.schedule.size, each.schedule[..]))
  var seen = Set<List<(Need, List<Window>)>>()
  candidates.retain(
    each => seen.add(each.deciding.map(need => (need, essence(each.schedule, need, noise))))
  )
  candidates
}

// Windows that give this need exactly the odds that the schedule does. They're the same for
// schedules that only differ in ways that can't matter to it.
fn essence(schedule: Schedule, need: Need, noise: Fraction) -> List<Window> {
  if need.meters() == 1 { return List.filled(schedule.size, 1) }

  // A single slot can only hear the very last meter, and only noise can leave just one waiting.
  can_use_one_slot = need.spare == 0 and not noise.numerator.is_zero()
  windows = schedule.filter(window => window > 1 or can_use_one_slot)

  // If any one meter will do, a schedule fails only if each round does, with all of them calling.
  if need.needed == 1 { windows.sorted() } else { windows }
}
