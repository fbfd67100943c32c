// Reads the command line and prints the report. The other modules only compute.
import cli
import io
import ./contest { Window }
import ./forecast { Assessment, assess }
import ./fraction { Fraction }
import ./goal { Goal, all_meters }
import ./inputs { Chance, Counts, Share }
import ./outcomes { reaches_target }
import ./report
import ./search

const default_retries = 7
const default_target: Target = Chance.read("99%") else panic("that's a chance")

type Period = Duration where it > 0s, "has to be longer than 0s"

// This is the range in which printed odds, and the search's estimates, tell schedules apart.
type Target = Chance
  where it.fraction.compare(Fraction(1, 1_000_000)) >= 0
      and it.fraction.compare(Fraction(999_999, 1_000_000)) <= 0,
    "has to be from 0.0001% to 99.9999%"

// Finds the shortest schedule of retry windows that reconnects enough meters with the target odds.
data Options {
  meters: Counts,                   // the possible numbers of meters, such as 20,50,100
  slot: Period,                     // the length of one slot, such as 40ms
  noise: Chance,                    // the chance that noise spoils a slot, such as 2%
  windows: Counts?,                 // the permitted window sizes, in slots, such as 16,32,64,128
  retries: Size?,                   // the most rounds after the first (default: 7)
  target: Target = default_target,  // the odds needed that enough meters are heard
  heard: Share?,                    // the share of the meters that's enough, such as 95%
  deadline: Period?,                // the time within which they have to be heard, such as 30s
  schedule: Counts?,                // don't search, but report on these windows, such as 64,32,16
  fractions: Bool,                  // also print the odds as exact fractions
}
  where windows is not none or schedule is not none, "--windows is needed, or else --schedule",
    schedule is none or (windows is none and retries is none),
    "--schedule can't be given with --windows or --retries"

Options is cli.Cli {
  meters as "--meters LIST",
  noise as "--noise CHANCE",
  windows as "--windows LIST",
  target as "--target CHANCE",
  heard as "--heard SHARE",
  schedule as "--schedule LIST"
}

fn Options.goal(self) -> Goal {
  Goal { share: @heard?.portion else all_meters, max_slots: @deadline.map(time => time / @slot) }
}

// Whether this schedule's true odds reach the target, with the noise, the goal and every size that
// were typed.
spec fn Options.is_reached_by(self, schedule: [Window]) -> Bool {
  every meters in @meters.numbers {
    reaches_target(schedule, meters, @noise.fraction, @goal(), @target.fraction)
  }
}

// Whether a report on this assessment answers the command line.
spec fn Options.is_answered_by(self, choice: report.Choice, assessment: Assessment) -> Bool {
  schedule = assessment.schedule
  rounds = (@retries else 7) + 1  // This is README.md's 7, so that it checks `default_retries`.
  assessment.noise == @noise.fraction
    and assessment.goal == @goal()
    and (every meters in @meters.numbers {
      any listed in assessment.forecasts { listed.meters == meters }
    })
    and (every listed in assessment.forecasts { @meters.numbers.has(listed.meters) })
    and match choice {
      :given => @schedule is some(given) and schedule == given.numbers
      :best => @windows is some(permitted)
        and schedule.size <= rounds
        and (every window in schedule { permitted.numbers.has(window) })
        and @is_reached_by(schedule)
      :safest => @windows is some(permitted)
        and schedule.size <= rounds
        and every window in schedule { permitted.numbers.has(window) }
      :longest => @windows is some(permitted)
        and schedule.size == rounds
        and every window in schedule {
          permitted.numbers.has(window) and every other in permitted.numbers { other <= window }
        }
    }
}

// Returns the schedule to report on, and why it's that one. Only a deadline can leave none.
fn choose(options: Options) -> (report.Choice, Assessment)? {
  claim if result is some((choice, assessment)) { options.is_answered_by(choice, assessment) }

  // The search is given every schedule that's permitted, and the target that was typed.
  claim before search.best_schedule(asked) {
    options.windows is some(permitted)
      and (every window in permitted.numbers { asked.windows.has(window) })
      and asked.retries == (options.retries else 7)
      and asked.target == options.target.fraction
      and asked.goal == options.goal()
  }

  // Whatever the search finds is what's recommended.
  claim every search.best_schedule(_) returned found {
    if found is some(best) {
      result == some((report.Choice.best, best))
    } else {
      result is not some((:best, _))
    }
  }

  claim result is some((:given, _)) or search.best_schedule called

  sizes = options.meters.distinct()
  noise = options.noise.fraction
  goal = options.goal()
  if options.schedule is some(given) { return (:given, assess(given.numbers, sizes, noise, goal)) }

  windows = (options.windows else panic("there's a schedule or there are windows")).distinct()
  retries = options.retries else default_retries
  problem = search.Problem { sizes, noise, windows, retries, goal, target: options.target.fraction }
  if search.best_schedule(problem) is some(best) { return (:best, best) }
  if options.deadline is not none { return (:safest, try search.safest_schedule(problem)) }

  widest = windows.max() else panic("there's at least one window")
  (:longest, assess(List.filled(retries + 1, widest), sizes, noise, goal))
}

fn main() -> u8 {
  // The report that's printed is about what was typed.
  claim before report.describe(choice, assessment, target, style) {
    last cli.read<Options>(_, _, _, _, _) returned options
      and options.is_answered_by(choice, assessment)
      and target == options.target
      and style.slot == options.slot
      and style.share == options.heard
      and style.deadline == options.deadline
  }

  claim before io.write_stdout(printed) {
    last report.describe returned text and printed == text.bytes
  }

  // The exit code says whether the report got out, and then whether its true odds reach the target.
  claim (result == 3) == (io.write_stdout failed _)
  claim every report.describe(_, assessment, target, _) returned _ {
    result == 3 or result == if assessment.reaches(target.fraction) { 0 } else { 1 }
  }

  // Every command line that's accepted gets its report.
  claim cli.read<Options> failed _ or io.write_stdout called
  claim after report.describe(_, _, _, _) returned _ { io.write_stdout called }

  options = cli.read<Options>("reconnect", reject_repeats: true) catch e { return cli.report(e) }
  chosen = choose(options)
  style = report.Style {
    slot: options.slot,
    shows_fractions: options.fractions,
    share: options.heard,
    deadline: options.deadline,
  }

  text = match chosen {
    some((choice, assessment)) => report.describe(choice, assessment, options.target, style)
    none => report.no_schedule(options.deadline else panic("only a deadline can leave none"))
  }

  io.write_stdout(text) catch e {
    return io.report(3, "reconnect: the output is incomplete: {e}")
  }

  if chosen is some((_, assessment)) and assessment.reaches(options.target.fraction) {
    0
  } else {
    1
  }
}
