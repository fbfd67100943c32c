// Reads the command line and prints the report. The other modules only compute.
import cli
import io
import ./forecast { assess }
import ./inputs { Chance, Counts }
import ./report

type SlotLength = Duration where it > 0s, "has to be longer than 0s"

// Calculates exactly how long meters take to reconnect after a power cut.
data Options {
  meters: Counts,    // the possible numbers of meters, such as 20,50,100
  slot: SlotLength,  // the length of one slot, such as 40ms
  noise: Chance,     // the chance that noise spoils a slot, such as 2%
  schedule: Counts,  // the window of each round, in slots, such as 64,32,16
  fractions: Bool,   // also print the odds as exact fractions
}

Options is cli.Cli {
  meters as "--meters LIST", noise as "--noise CHANCE", schedule as "--schedule LIST"
}

fn main() -> u8 {
  options = cli.read<Options>("reconnect", reject_repeats: true) catch e { return cli.report(e) }
  assessment = assess(options.schedule.numbers, options.meters.distinct(), options.noise.fraction)
  style = report.Style { slot: options.slot, shows_fractions: options.fractions }
  io.write_stdout(report.describe("Schedule", assessment, style)) catch e {
    return io.report(3, "reconnect: the output is incomplete: {e}")
  }

  0
}
