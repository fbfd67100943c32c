// Slow and obvious versions of the rules, which share no counting with the program.
import ./contest { Window }
import ./forecast { Schedule }
import ./fraction { Fraction, sum_of }
import ./timing { Timing }

pub table Noise | spoiled: Int | tickets: Int {
  quiet         | 0            | 1
  third         | 1            | 3
  half          | 1            | 2
  jammed        | 1            | 1
}

pub fn Noise.chance(self) -> Fraction { Fraction(@spoiled, @tickets) }

// What happened to the meters that took part in one round.
pub data Outcome { lone: Int, heard: Int }

// Lists all the equally likely outcomes, by trying every slot and every noise ticket for each
// meter.
pub fn every_outcome(meters: Int, window: Int, noise: Noise) -> List<Outcome> {
  choices = window * noise.tickets
  List.filled_by(choices.pow(meters), combination => {
    picks = List.filled_by(meters, meter => combination / choices.pow(meter) % choices)
    lone = picks.filter(pick => picks.count(other => other % window == pick % window) == 1)
    Outcome { lone: lone.size, heard: lone.count(pick => pick / window >= noise.spoiled) }
  })
}

// The odds of each number of meters being left after these windows, by following every outcome.
pub fn odds_of_waiting(meters: Int, windows: [Int], noise: Noise) -> List<Fraction> {
  var odds =
    List.filled_by(meters + 1, waiting => Fraction(if waiting == meters { 1 } else { 0 }, 1))
  for window in windows {
    var next = List.filled(meters + 1, Fraction(0, 1))
    for waiting, chance in odds {
      outcomes = every_outcome(waiting, window, noise)
      for heard in 0..=waiting {
        share = Fraction(outcomes.count(outcome => outcome.heard == heard), outcomes.size)
        next[waiting - heard] = sum_of(next[waiting - heard], chance.times(share))
      }
    }

    odds = next.map(chance => chance.in_lowest_terms())
  }

  odds
}

// When the last of these rounds ends, by running a clock through them.
pub fn end_of(windows: [Window], timing: Timing) -> Duration {
  var start = 0s, end = 0s
  for window in windows {
    end = start + timing.slot * window
    start = end + timing.pause
  }

  end
}

// Every schedule of these windows that has from one to `max_rounds` rounds.
pub fn every_schedule(windows: [Window], max_rounds: Int) -> List<Schedule> {
  var schedules = List<Schedule>()
  for rounds in 1..=max_rounds {
    for number in 0..windows.size.pow(rounds) {
      schedules.push(
        List.filled_by(rounds, at => windows[number / windows.size.pow(at) % windows.size])
      )
    }
  }

  schedules
}
