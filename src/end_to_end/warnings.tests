// The lines on standard error that come before the work begins.
import server/scenarios { CommandResult, run_command }
import ../inputs { Chance }
import ../main { with_tool }

test "noise without a percent sign is said as a percentage, and the report is the same"
    with scenarios {
  with_tool(() => {
    (typed, percent, rest) = each(
      ("0.5", "50%", "--windows 4,8 --retries 2"),
      ("0.0250", "2.5%", "--schedule 16,8,4"),
      ("0.50", "50%", "--schedule 4"),
      (".001", "0.1%", "--schedule 4"),
      ("1", "100%", "--schedule 4"),
    )

    with_sign = run_command("--meters 3 --slot 40ms --noise {percent} {rest}")
    expect with_sign.stderr == "" and with_sign.stdout != ""
    expect run_command("--meters 3 --slot 40ms --noise {typed} {rest}")
      == CommandResult { ..with_sign, stderr: "reconnect: --noise {typed} is read as {percent}\n" }
  })
}

test "nothing is said about no noise" with scenarios {
  with_tool(() => {
    expect run_command("--meters 1 --slot 1s --noise {each("0", "0.00", "0%")} --schedule 1").stderr
      == ""
  })
}

type Digit = Int where 0 <= it <= 9

test "for any noise without the sign, the percentage is exact and has no needless zeros" (
  digits: List<Digit>,
) with scenarios {
  with_tool(() => {
    typed = "0.{digits.map(digit => "{digit}").join("")}"
    stderr = run_command("--meters 1 --slot 1s --noise {typed} --schedule 1").stderr
    if digits.all(digit => digit == 0) {
      expect stderr == ""
      return
    }

    expect stderr.starts_with("reconnect: --noise {typed} is read as ") and stderr.ends_with("%\n")
    percent = stderr.cut_text(" as ").1?.trim() else panic("it has those words")
    expect Chance.read(percent)?.fraction == Chance.read(typed)?.fraction
    expect percent.starts_with("0.") or (percent[0].is_digit() and percent[0] != '0')
    expect not (percent.contains(".") and percent.ends_with("0%")) and not percent.ends_with(".%")
  })
}

const over_1000 = "reconnect: with over 1,000 meters, this can take minutes or hours\n"

test "a size above 1,000 gets a warning, once, after any line on the noise" with scenarios {
  with_tool(() => {
    expect run_command("--meters 1001 --slot 40ms --noise 2% --schedule 1") == CommandResult {
      exit_code: 1,
      stderr: over_1000,
      stdout: """
        Schedule: 1 (1 round, 0.040 s)
        Worst odds that all are heard: 0.0000%, with 1,001 meters
        Target: 99%, missed

        1,001 meters
        Round  Slots  Ends at   Lone  Collided  Noise  Heard   Waiting  All heard
            1      1  0.040 s  0.000  1001.000  0.000  0.000  1001.000    0.0000%
        Average time until all are heard or retries run out: 0.040 s
        Average failures (meters that run out of retries): 1001.000

        """,
    }

    expect run_command("--meters 1002,1001,2 --slot 1s --noise 0.5 --windows 1 --retries 0").stderr
      == "reconnect: --noise 0.5 is read as 50%\n{over_1000}"
    expect run_command("--meters 1000,200 --slot 1s --noise 0 --schedule 1").stderr == ""
  })
}

test "a command line that's refused gets neither line" with scenarios {
  with_tool(() => {
    result = run_command("--meters 5000 --noise 0.5 --slot 1s {each("--windows 0", "--fractions")}")
    expect result.exit_code == 2 and result.stderr.lines().size == 1
    expect result.stderr.starts_with("reconnect: --windows")
  })
}
