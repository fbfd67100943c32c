// Words the results. Odds and heard meters are rounded down, and waiting meters are rounded up, so
// that a figure never looks better than it is.
import big { Nat }
import unicode
import ./forecast { Assessment, Forecast }
import ./fraction { Fraction, nat }
import ./goal { Goal, least_odds }
import ./inputs { Chance, Share }
import ./timing { Timing }

const meter_places = 3
const percent_places = 4

// `share` is the goal's share as it was typed. If none was, the report doesn't mention one.
pub data Style { shows_fractions: Bool, share: Share? = none }

// Why the report is about this schedule.
pub table Choice | title: Str {
  given          | "Schedule"
  best           | "Best schedule"
  safest         | "No permitted schedule reaches the target.\nSafest schedule"
  longest        | "No permitted schedule reaches the target.\nLongest schedule"
}

fn percent(odds: Fraction) -> Text {
  if not odds.numerator.is_zero() and odds.compare(least_odds) < 0 {
    return "<{percent(least_odds)}"
  }

  "{odds.times(Fraction(100, 1)).to_fixed(percent_places, :down)}%"
}

fn exact(odds: Fraction) -> Text {
  lowest = odds.in_lowest_terms()
  "{lowest.numerator}/{lowest.denominator}"
}

// There are enough places for any sum of the units to be exact.
fn seconds(micros: Fraction, units: [Duration]) -> Text {
  places = if units.all(unit => unit.micros() % 1000 == 0) { 3 } else { 6 }
  "{micros.times(Fraction(1, 1_000_000)).to_fixed(places, :half_even)} s"
}

fn end_of_round(micros: Nat, timing: Timing) -> Text {
  seconds(Fraction { numerator: micros, denominator: nat(1) }, [timing.slot, timing.pause])
}

fn within(deadline: Duration) -> Text {
  "within {seconds(Fraction(deadline.micros(), 1), [deadline])}"
}

// The whole report, if a search has no schedule worth showing.
pub fn no_schedule(deadline: Duration) -> Text {
  "No permitted schedule has odds of {percent(least_odds)} or more {within(deadline)}.\n"
}

// The schedule, its worst result and a table for each size.
pub fn describe(choice: Choice, assessment: Assessment, target: Chance, style: Style) -> Text {
  windows = assessment.schedule.map(window => "{window}").join(",")
  rounds = assessment.schedule.size.with_noun("round", "rounds")
  worst = assessment.worst()
  last = worst.rounds.last() else panic("a schedule has a round")
  goal = assessment.goal
  var report = "{choice.title}: {windows} ({rounds}, {end_of_round(last.ends_at, goal.timing)})\n"
  report += "Worst odds that {goal_wording(goal, style)}: {percent(worst.goal_odds)}, "
  report += "with {meter_count(worst)}\n"
  verdict = if assessment.reaches(target.fraction) { "reached" } else { "missed" }
  report += "Target: {target}, {verdict}\n"
  for forecast in assessment.forecasts {
    report += "\n{meter_count(forecast)}"
    if style.share is not none {
      report += ", {goal.needed(forecast.meters).with_commas()} needed"
    }

    report += "\n{round_table(forecast, goal, style)}{summary(forecast, goal, style)}"
  }

  report
}

fn goal_wording(goal: Goal, style: Style) -> Text {
  who = if style.share is some(share) { "at least {share}" } else { "all" }
  if goal.deadline is some(deadline) {
    "{who} are heard {within(deadline)}"
  } else {
    "{who} are heard"
  }
}

fn meter_count(forecast: Forecast) -> Text { forecast.meters.with_noun("meter", "meters") }

fn round_table(forecast: Forecast, goal: Goal, style: Style) -> Text {
  var rows: List<List<Text>> = [
    ["Round", "Slots", "Ends at", "Lone", "Collided", "Noise", "Heard", "Waiting", "All heard"],
  ]
  if style.share is not none { rows[0].push("Enough heard") }

  for at, round in forecast.rounds {
    rows.push([
      "{at + 1}",
      "{round.window}",
      end_of_round(round.ends_at, goal.timing),
      round.lone.to_fixed(meter_places, :down),
      round.collided.to_fixed(meter_places, :up),
      round.lost_to_noise.to_fixed(meter_places, :half_even),
      round.headcount.heard.to_fixed(meter_places, :down),
      round.headcount.waiting.to_fixed(meter_places, :up),
      percent(round.odds_all_heard),
    ])
    if style.share is not none { rows[at + 1].push(percent(round.odds_enough_heard)) }
  }

  unicode.format_table(rows, List.filled(rows[0].size, unicode.Align.right))
}

fn summary(forecast: Forecast, goal: Goal, style: Style) -> Text {
  failures = forecast.failures.to_fixed(meter_places, :up)
  var lines = "Average time until all are heard or retries run out: "
  lines += "{seconds(forecast.average_time, [goal.timing.slot, goal.timing.pause])}\n"
  lines += "Average failures (meters that run out of retries): {failures}\n"
  if style.shows_fractions {
    lines += "Exact odds that all are heard: {exact(forecast.odds)}\n"
    if style.share is not none or goal.deadline is not none {
      lines += "Exact odds for the target: {exact(forecast.goal_odds)}\n"
    }
  }

  lines
}
