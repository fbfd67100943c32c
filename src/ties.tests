import ./forecast { Schedule }
import ./helpers { exact_risk }
import ./models { Noise }

test "a schedule's essence has exactly its odds" {
  need = Need { needed: each(1..=3), spare: each(0..=2) }
  schedule: Schedule = [each(1, 2, 5), each(1, 3), each(1, 2, 4)]
  noise = each(Noise.all).chance()
  expect exact_risk(need, essence(schedule, need, noise), noise)
      .compare(exact_risk(need, schedule, noise))
    == 0
}
