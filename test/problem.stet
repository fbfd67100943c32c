// A search, as best.stet and drawn.stet put it to the built program and to the reference.
import error
import exec { any_argument }
import system

const slot = 40ms

pub data Problem {
  sizes: List<Int>,
  noise_percent: Int,
  windows: List<Int>,
  retries: Int,
  // The risk that the target allows, so a target of 99% is 10,000.
  risk_per_million: Int,
  heard_percent: Int? = none,
  deadline: Duration? = none,
  pause: Duration? = none,
}

pub fn risk_for_target(percent: Int) -> Int { (100 - percent) * 10_000 }

pub fn Problem.max_risk(self) -> F64 { F64(@risk_per_million) / 1e6 }

// How long these windows take.
pub fn Problem.length(self, windows: [Int]) -> Duration {
  slot * windows.sum() + (@pause else 0s) * (windows.size - 1)
}

pub fn listed(numbers: [Int]) -> Text { numbers.map(number => "{number}").join(",") }

pub fn up_to(widest: Int) -> List<Int> { List.filled_by(widest, at => at + 1) }

fn typed(time: Duration?) -> Text? { time.map(given => "{given.micros()}us") }

// What the built program, $PROGRAM, prints. An option that's none is left out.
pub fn Problem.report(self, time_limit: Duration = 5m) -> Text {
  setting = Env.get("PROGRAM") else fail error.other("PROGRAM isn't set")
  program: Path = "{setting}"
  (noise, heard) = ("{@noise_percent}%", @heard_percent.map(percent => "{percent}%"))
  target = "0.{(1_000_000 - @risk_per_million).zero_pad(6)}"
  command: Command = """
    {program} --slot={any_argument(typed(slot))} --retries={any_argument("{@retries}")}
    --meters={any_argument(listed(@sizes))} --windows={any_argument(listed(@windows))}
    --noise={any_argument(noise)} --target={any_argument(target)} --heard={any_argument(heard)}
    --deadline={any_argument(typed(@deadline))} --pause={any_argument(typed(@pause))}
    """
  exec.run(command, timeout: time_limit).unchecked_output.utf8_lossy()
}
