// The command lines that are refused, and those that are only just accepted.
import server/scenarios { CommandResult, run_command }
import ../main { with_tool }

fn expect_refusal(arguments: Str, message: Str) {
  result = run_command(arguments)
  expect result.exit_code == 2 and result.stdout == ""
  expect result.stderr.contains(message)
}

test "a bad value is refused, with its option's name" with scenarios {
  with_tool(() => {
    expect_refusal("--meters 0 --slot 1s --noise 0 --schedule 2", "--meters has to be whole")
    expect_refusal("--meters 2 --slot 0s --noise 0 --schedule 2", "--slot: has to be longer")
    expect_refusal("--meters 2 --slot 1.5 --noise 0 --schedule 2", "--slot has to be a length")
    expect_refusal("--meters 2 --slot 1s --noise 5 --schedule 2", "--noise has to be a chance")
    expect_refusal("--meters 2 --slot 1s --schedule 2", "--noise is needed")
    expect_refusal("--meters 9 --meters 2 --slot 1s --noise 0 --schedule 2", "given twice")
  })
}

test "a number with a thousands separator isn't taken for two numbers" with scenarios {
  with_tool(() => {
    common = "--slot 1s --noise 0"
    expect_refusal("{common} --meters 10 --windows 256,512,1,024", "--windows has to be whole")
    expect_refusal("{common} --meters 1,050 --schedule 64,64,64", "--meters has to be whole")
    expect_refusal("{common} --meters 10 --schedule 4,096", "--schedule has to be whole")
    expect_refusal("--meters 20 --slot 40ms --noise 2% --windows 256,512,1,024", "--windows")
  })
}

test "the search's options are checked" with scenarios {
  with_tool(() => {
    common = "--meters 2 --slot 1s --noise 0"
    expect_refusal(common, "--windows is needed")
    expect_refusal("{common} --windows 2 --schedule 2", "--schedule can't be given with")
    expect_refusal("{common} --retries 2 --schedule 2", "--schedule can't be given with")
    expect_refusal("--meters 20 --slot 40ms --noise 2% --schedule 64,32 --retries 3", "--schedule")
    expect_refusal("{common} --windows 2 --retries -1", "--retries")
    expect_refusal("{common} --windows 2 --target 100%", "from 0.0001% to 99.9999%")
    expect_refusal("{common} --windows 2 --target 0", "from 0.0001% to 99.9999%")
  })
}

test "a target may be at either end of its range, but not past it" with scenarios {
  with_tool(() => {
    common = "--meters 1 --slot 1s --noise 0 --windows 2"
    expect run_command("{common} --target {each("0.0001%", "99.9999%")}").exit_code == 0
    expect_refusal("{common} --target {each("0.000099%", "99.999901%")}", "from 0.0001% to")
  })
}

test "a share that's out of range, or has no percent sign, is refused" with scenarios {
  with_tool(() => {
    expect_refusal(
      "--meters 20 --slot 40ms --noise 2% --windows 8,16 --heard {each("1", "0.95", "0%", "101%")}",
      "--heard has to be a share",
    )
  })
}

test "a deadline has to be a length of time above 0s" with scenarios {
  with_tool(() => {
    common = "--meters 2 --slot 1s --noise 0 --windows 2"
    expect_refusal("{common} --deadline 0s", "--deadline: has to be longer")
    expect_refusal("{common} --deadline {each("30", "soon")}", "--deadline has to be a length")
    expect_refusal("{common} --deadline=-1s", "--deadline")
  })
}

test "a pause has to be a length of time, and not below 0s" with scenarios {
  with_tool(() => {
    common = "--meters 20 --slot 40ms --noise 2% --schedule 64,32,16"
    expect_refusal("{common} --pause {each("200", "soon", "x=1s")}", "--pause has to be a length")
    expect_refusal("{common} --pause=-1us", "--pause has to be a length")
    expect_refusal("{common} --pause 1s --pause 1s", "given twice")
  })
}

test "a time that's finer than a microsecond is refused for that reason" with scenarios {
  with_tool(() => {
    common = "--meters 20 --noise 2% --schedule 64,32,16"
    time = each("833.333us", "1.5us", "500ns", "1h0.0000001s")
    expect run_command("{common} --slot {time}") == CommandResult {
      exit_code: 2,
      stderr: "reconnect: --slot has to be in whole microseconds (see --help)\n",
    }

    expect_refusal("--pause {time} {common} --slot 1s", "--pause has to be in whole microseconds")
    expect_refusal("{common} --slot 1s --deadline={time}", "--deadline has to be in whole micro")
  })
}

type Nanos = Int where 1 <= it <= 2_000_000_000

test "any time in any unit is accepted if it's whole microseconds, and else is told to be" (
  nanos: Nanos,
) with scenarios {
  with_tool(() => {
    typed = nanos * each(1, 1000)
    (unit, places) = each(("ns", 0), ("us", 3), ("ms", 6), ("s", 9))
    time = "{typed / 10.pow(places)}.{(typed % 10.pow(places)).zero_pad(places)}{unit}"
    (option, others) = each(("--slot", ""), ("--pause", "--slot 1us"), ("--deadline", "--slot 1us"))
    arguments = "--meters 1 --noise 0 --schedule 1 {others} {option} {time}"
    if typed % 1000 == 0 {
      expect run_command(arguments).exit_code == 0
    } else {
      expect_refusal(arguments, "{option} has to be in whole microseconds")
    }
  })
}
