// Reads the command line and prints the report. The other modules only compute.
import cli
import io
import time
import ./contest { Window }
import ./forecast { Assessment, assess }
import ./fraction { Fraction }
import ./goal { Goal, all_meters, least_odds }
import ./inputs { Chance, Counts, Share }
import ./outcomes { micros_taken, reaches_target }
import ./report
import ./search
import ./timing { Period, Span, Timing }

const default_retries = 7
const default_target: Target = Chance.read("99%") else panic("that's a chance")
const most_odds = least_odds.complement()
const size_warning = "reconnect: with over 1,000 meters, this can take minutes or hours"

// A `where`'s message can't interpolate, so end_to_end/refusals.tests holds it to this range.
type Target = Chance
  where it.fraction.compare(least_odds) >= 0 and it.fraction.compare(most_odds) <= 0,
    "has to be from 0.0001% to 99.9999%"

// Finds the shortest schedule of retry windows that reconnects enough meters with the target odds.
data Options {
  meters: Counts,  // the possible numbers of meters, such as 20,50,100
  slot: Period,    // the length of one slot, such as 40ms, in whole microseconds
  // the time between one round and the next, such as 200ms, in whole microseconds
  pause: Span = 0s,
  noise: Chance,                    // the chance that noise spoils a slot, such as 2%
  windows: Counts?,                 // the permitted window sizes, in slots, such as 16,32,64,128
  retries: Size?,                   // the most rounds after the first (default: 7)
  target: Target = default_target,  // the odds needed that enough meters are heard
  heard: Share?,                    // the share of the meters that's enough, such as 95%
  // the time within which they have to be heard, such as 30s, in whole microseconds
  deadline: Period?,
  schedule: Counts?,  // don't search, but report on these windows, such as 64,32,16
  fractions: Bool,    // also print the odds as exact fractions
}
  where windows is not none or schedule is not none, "--windows is needed, or else --schedule",
    schedule is none or (windows is none and retries is none),
    "--schedule can't be given with --windows or --retries"

Options is cli.Cli {
  meters as "--meters LIST",
  noise as "--noise CHANCE",
  windows as "--windows LIST",
  target as "--target CHANCE",
  heard as "--heard SHARE",
  schedule as "--schedule LIST"
}

fn Options.goal(self) -> Goal {
  claim result.share == if @heard is some(share) { share.portion } else { Fraction(1, 1) }
  claim result.deadline == @deadline
  claim result.timing.slot == @slot and result.timing.pause == @pause

  timing = Timing { slot: @slot, pause: @pause }
  Goal { share: @heard?.portion else all_meters, deadline: @deadline, timing }
}

// Whether this schedule's true odds are these or better, with the noise, the goal and every size
// that were typed.
spec fn Options.is_reached_by(self, schedule: [Window], odds: Fraction) -> Bool {
  every meters in @meters.numbers {
    reaches_target(schedule, meters, @noise.fraction, @goal(), odds)
  }
}

// This is README.md's 7, so that it checks `default_retries`.
spec fn Options.max_rounds(self) -> Int { (@retries else 7) + 1 }

// Whether a search may report this schedule.
spec fn Options.permits(self, schedule: [Window]) -> Bool {
  @windows is some(permitted)
    and (every window in schedule { permitted.numbers.has(window) })
    and schedule.size <= @max_rounds()
    and if @deadline is some(time) {
      micros_taken(schedule, Timing { slot: @slot, pause: @pause }) <= time.micros()
    } else {
      true
    }
}

// Whether a report on this assessment answers the command line. It spells out README.md's 0.0001%,
// so that it checks `least_odds`.
spec fn Options.is_answered_by(self, choice: report.Choice, assessment: Assessment) -> Bool {
  schedule = assessment.schedule
  assessment.noise == @noise.fraction
    and assessment.goal == @goal()
    and (every meters in @meters.numbers {
      any listed in assessment.forecasts { listed.meters == meters }
    })
    and (every listed in assessment.forecasts { @meters.numbers.has(listed.meters) })
    and match choice {
      :given => @schedule is some(given) and schedule == given.numbers
      :best => @permits(schedule) and @is_reached_by(schedule, @target.fraction)
      :safest => @deadline is not none
        and @permits(schedule)
        and @is_reached_by(schedule, Fraction(1, 1_000_000))
      :longest => @deadline is none
        and @permits(schedule)
        and schedule.size == @max_rounds()
        and @windows is some(permitted)
        and every window in schedule {
          every other in permitted.numbers { other <= window }
        }
    }
}

// Whether a search is given every schedule that's permitted, and all else as it was typed.
spec fn Options.is_asked_by(self, problem: search.Problem) -> Bool {
  @windows is some(permitted)
    and (every window in permitted.numbers { problem.windows.has(window) })
    and problem.retries + 1 == @max_rounds()
    and problem.target == @target.fraction
    and problem.goal == @goal()
    and problem.noise == @noise.fraction
    and problem.sizes == @meters.distinct()
}

// Returns the schedule to report on, and why it's that one. Only a deadline can leave none.
fn choose(options: Options) -> (report.Choice, Assessment)? {
  claim if result is some((choice, assessment)) { options.is_answered_by(choice, assessment) }

  claim before search.best_schedule(asked) { options.is_asked_by(asked) }
  claim before search.safest_schedule(asked) { options.is_asked_by(asked) }

  // Whatever the search finds is what's recommended, and failing that, whatever is safest.
  claim every search.best_schedule(_) returned found {
    if found is some(best) {
      result == some((report.Choice.best, best))
    } else {
      result is not some((:best | :given, _))
    }
  }

  claim every search.safest_schedule(_) returned found {
    if found is some(safest) {
      result == some((report.Choice.safest, safest))
    } else {
      result is none
    }
  }

  claim result is some((:given, _)) or search.best_schedule called
  claim result is some((:given | :best | :longest, _)) or search.safest_schedule called
  claim result is not none or options.deadline is not none

  sizes = options.meters.distinct()
  noise = options.noise.fraction
  goal = options.goal()
  if options.schedule is some(given) { return (:given, assess(given.numbers, sizes, noise, goal)) }

  windows = (options.windows else panic("there's a schedule or there are windows")).distinct()
  retries = options.retries else default_retries
  problem = search.Problem { sizes, noise, windows, retries, goal, target: options.target.fraction }
  if search.best_schedule(problem) is some(best) { return (:best, best) }
  if options.deadline is not none { return (:safest, try search.safest_schedule(problem)) }

  widest = windows.max() else panic("there's at least one window")
  (:longest, assess(List.filled(retries + 1, widest), sizes, noise, goal))
}

// The library says that a time isn't one, if it's only too fine.
fn reworded(refusal: cli.Error) -> cli.Error {
  if refusal.reason is not :bad_duration { return refusal }

  argument = "{Env.args()[refusal.position else panic("a bad value has a position")]}"
  typed = argument.trim_prefix("{refusal.name}=")
  if typed.starts_with("-") or time.parse_duration(typed) is none { return refusal }

  cli.invalid("reconnect", "{refusal.name} has to be in whole microseconds")
}

// Points out what may come as a surprise. A line that can't be written is ignored.
fn warn(options: Options) {
  noise = options.noise
  if not noise.has_percent_sign() and not noise.fraction.numerator.is_zero() {
    io.print_error("reconnect: --noise {noise} is read as {noise.percent()}")
  }

  if options.meters.numbers.any(meters => meters > 1000) { io.print_error(size_warning) }
}

fn main() -> u8 {
  // The report that's printed is about what was typed.
  claim before report.describe(choice, assessment, target, style) {
    last cli.read<Options>(_, _, _, _, _) returned options
      and options.is_answered_by(choice, assessment)
      and target == options.target
      and style.share == options.heard
  }

  claim before report.no_schedule(deadline) {
    last cli.read<Options>(_, _, _, _, _) returned options
      and options.deadline == deadline
      and last choose(options) returned none
  }

  claim before io.write_stdout(printed) {
    (last report.describe returned text and printed == text.bytes)
      or (last report.no_schedule returned line and printed == line.bytes)
  }

  // The exit code says whether the report got out, and then whether its true odds reach the target.
  claim (result == 3) == (io.write_stdout failed _)
  claim every report.describe(_, assessment, target, _) returned _ {
    result == 3 or result == if assessment.reaches(target.fraction) { 0 } else { 1 }
  }

  claim every report.no_schedule(_) returned _ { result == 3 or result == 1 }

  // Every command line that's accepted gets its report.
  claim cli.read<Options> failed _ or io.write_stdout called
  claim after report.describe(_, _, _, _) returned _ { io.write_stdout called }

  // Nobody waits for a very large neighborhood without being told, and a refusal stands alone.
  claim before choose(options) {
    (every meters in options.meters.numbers { meters <= 1000 })
      or io.print_error(size_warning) called
  }

  claim if cli.read<Options> failed _ { io.print_error never called }

  options = cli.read<Options>("reconnect", reject_repeats: true) catch e {
    return cli.report(reworded(e))
  }

  warn(options)
  chosen = choose(options)
  style = report.Style { shows_fractions: options.fractions, share: options.heard }
  text = match chosen {
    some((choice, assessment)) => report.describe(choice, assessment, options.target, style)
    none => report.no_schedule(options.deadline else panic("only a deadline can leave none"))
  }

  io.write_stdout(text) catch e {
    return io.report(3, "reconnect: the output is incomplete: {e}")
  }

  if chosen is some((_, assessment)) and assessment.reaches(options.target.fraction) {
    0
  } else {
    1
  }
}
