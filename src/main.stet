// Reads the command line and prints the report. The other modules only compute.
import cli
import io
import ./forecast { Assessment, assess }
import ./fraction { Fraction }
import ./inputs { Chance, Counts }
import ./report
import ./search

const default_retries = 7
const default_target: Target = Chance.read("99%") else panic("that's a chance")

type SlotLength = Duration where it > 0s, "has to be longer than 0s"

// This is the range in which printed odds, and the search's estimates, tell schedules apart.
type Target = Chance
  where it.fraction.compare(Fraction(1, 1_000_000)) >= 0
      and it.fraction.compare(Fraction(999_999, 1_000_000)) <= 0,
    "has to be from 0.0001% to 99.9999%"

// Finds the shortest schedule of retry windows that reconnects every meter with the target odds.
data Options {
  meters: Counts,                   // the possible numbers of meters, such as 20,50,100
  slot: SlotLength,                 // the length of one slot, such as 40ms
  noise: Chance,                    // the chance that noise spoils a slot, such as 2%
  windows: Counts?,                 // the permitted window sizes, in slots, such as 16,32,64,128
  retries: Size?,                   // the most rounds after the first (default: 7)
  target: Target = default_target,  // the odds needed that all meters are heard
  schedule: Counts?,                // don't search, but report on these windows, such as 64,32,16
  fractions: Bool,                  // also print the odds as exact fractions
}
  where windows is not none or schedule is not none, "--windows is needed, or else --schedule",
    schedule is none or (windows is none and retries is none),
    "--schedule can't be given with --windows or --retries"

Options is cli.Cli {
  meters as "--meters LIST",
  noise as "--noise CHANCE",
  windows as "--windows LIST",
  target as "--target CHANCE",
  schedule as "--schedule LIST"
}

// Returns the schedule to report on, and why it's that one.
fn choose(options: Options) -> (report.Choice, Assessment) {
  sizes = options.meters.distinct()
  noise = options.noise.fraction
  if options.schedule is some(given) { return (:given, assess(given.numbers, sizes, noise)) }

  windows = (options.windows else panic("there's a schedule or there are windows")).distinct()
  retries = options.retries else default_retries
  problem = search.Problem { sizes, noise, windows, retries, target: options.target.fraction }
  if search.best_schedule(problem) is some(best) { return (:best, best) }

  widest = windows.max() else panic("there's at least one window")
  (:longest, assess(List.filled(retries + 1, widest), sizes, noise))
}

fn main() -> u8 {
  options = cli.read<Options>("reconnect", reject_repeats: true) catch e { return cli.report(e) }
  (choice, assessment) = choose(options)
  style = report.Style { slot: options.slot, shows_fractions: options.fractions }
  io.write_stdout(report.describe(choice, assessment, options.target, style)) catch e {
    return io.report(3, "reconnect: the output is incomplete: {e}")
  }

  if assessment.reaches(options.target.fraction) { 0 } else { 1 }
}
