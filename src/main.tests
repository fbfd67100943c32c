// These tests run the real main on a simulated machine.
import server/scenarios { CommandResult, run_command, start_command }

fn with_tool(scene: fn()) { scenarios.run(main, autostart: false, scene) }

test "a given schedule is reported round by round" with scenarios {
  with_tool(() => {
    result =
      run_command("--meters 2,1 --slot 500ms --noise 0 --schedule 2,4 --target 0.875 --fractions")
    expect result == CommandResult {
      stdout: """
        Schedule: 2,4 (2 rounds, 3.000 s)
        Worst odds that all are heard: 87.5000%, with 2 meters
        Target: 0.875, reached

        1 meter
        Round  Slots  Ends at   Lone  Collided  Noise  Heard  Waiting  All heard
            1      2  1.000 s  1.000     0.000  0.000  1.000    0.000  100.0000%
            2      4  3.000 s  0.000     0.000  0.000  1.000    0.000  100.0000%
        Average time until all are heard or retries run out: 1.000 s
        Average failures (meters that run out of retries): 0.000
        Exact odds that all are heard: 1/1

        2 meters
        Round  Slots  Ends at   Lone  Collided  Noise  Heard  Waiting  All heard
            1      2  1.000 s  1.000     1.000  0.000  1.000    1.000   50.0000%
            2      4  3.000 s  0.750     0.250  0.000  1.750    0.250   87.5000%
        Average time until all are heard or retries run out: 2.000 s
        Average failures (meters that run out of retries): 0.250
        Exact odds that all are heard: 7/8

        """,
    }
  })
}

// These figures came from a separate program, which tried every choice of slots with exact
// fractions and put the noise on the slots. In each column, rounding another way would change one
// of them.
test "a report with noise rounds each figure its own way, and keeps the windows as given"
    with scenarios {
  with_tool(() => {
    result = run_command("--meters 5,3,5 --slot 1500us --noise 7% --schedule 8,4,4 --fractions")
    expect result == CommandResult {
      exit_code: 1,
      stdout: """
        Schedule: 8,4,4 (3 rounds, 0.024000 s)
        Worst odds that all are heard: 80.2148%, with 5 meters
        Target: 99%, missed

        3 meters
        Round  Slots     Ends at   Lone  Collided  Noise  Heard  Waiting  All heard
            1      8  0.012000 s  2.296     0.704  0.161  2.136    0.864   52.7859%
            2      4  0.018000 s  0.655     0.209  0.046  2.746    0.254   85.4185%
            3      4  0.024000 s  0.198     0.056  0.014  2.930    0.070   95.9118%
        Average time until all are heard or retries run out: 0.015708 s
        Average failures (meters that run out of retries): 0.070
        Exact odds that all are heard: 1964274126152221061577/2048000000000000000000

        5 meters
        Round  Slots     Ends at   Lone  Collided  Noise  Heard  Waiting  All heard
            1      8  0.012000 s  2.930     2.070  0.205  2.725    2.275   14.2670%
            2      4  0.018000 s  1.327     0.947  0.093  3.960    1.040   53.2396%
            3      4  0.024000 s  0.691     0.348  0.048  4.604    0.396   80.2148%
        Average time until all are heard or retries run out: 0.019950 s
        Average failures (meters that run out of retries): 0.396
        Exact odds that all are heard: 1682227432263443327906263381827/2097152000000000000000000000000

        """,
    }
  })
}

test "if no schedule will do, the longest is reported with the given noise, for every size"
    with scenarios {
  with_tool(() => {
    result = run_command("--meters 3,2 --slot 1s --noise 10% --windows 2,1 --retries 2")
    expect result == CommandResult {
      exit_code: 1,
      stdout: """
        No permitted schedule reaches the target.
        Longest schedule: 2,2,2 (3 rounds, 6.000 s)
        Worst odds that all are heard: 55.4951%, with 3 meters
        Target: 99%, missed

        2 meters
        Round  Slots  Ends at   Lone  Collided  Noise  Heard  Waiting  All heard
            1      2  2.000 s  1.000     1.000  0.100  0.900    1.100   40.5000%
            2      2  4.000 s  0.595     0.505  0.060  1.435    0.565   69.0525%
            3      2  6.000 s  0.309     0.256  0.031  1.714    0.286   84.2815%
        Average time until all are heard or retries run out: 3.809 s
        Average failures (meters that run out of retries): 0.286

        3 meters
        Round  Slots  Ends at   Lone  Collided  Noise  Heard  Waiting  All heard
            1      2  2.000 s  0.750     2.250  0.075  0.675    2.325    0.0000%
            2      2  4.000 s  0.918     1.407  0.092  1.501    1.499   27.3375%
            3      2  6.000 s  0.700     0.798  0.070  2.132    0.868   55.4951%
        Average time until all are heard or retries run out: 5.453 s
        Average failures (meters that run out of retries): 0.868

        """,
    }
  })
}

// Returns the exit code, and the report as far as its first table.
fn headline(arguments: Str) -> (Int, Text) {
  result = run_command(arguments)
  (result.exit_code, result.stdout.cut_text("\n\n").0)
}

test "the best schedule is recommended" with scenarios {
  with_tool(() => {
    expect headline("--meters 1,2 --slot 1s --noise 0 --windows 5,4,200")
      == (
        0,
        """
          Best schedule: 4,5,5 (3 rounds, 14.000 s)
          Worst odds that all are heard: 99.0000%, with 2 meters
          Target: 99%, reached
          """,
      )
    expect headline("--meters 1,2 --slot 1s --noise 0 --windows 5,4,200 --retries 1")
      == (
        0,
        """
          Best schedule: 200 (1 round, 200.000 s)
          Worst odds that all are heard: 99.5000%, with 2 meters
          Target: 99%, reached
          """,
      )
  })
}

test "a missed target exits with 1, and still shows the odds" with scenarios {
  with_tool(() => {
    expect headline("--meters 2 --slot 1s --noise 0 --windows 2,1 --retries 2")
      == (
        1,
        """
          No permitted schedule reaches the target.
          Longest schedule: 2,2,2 (3 rounds, 6.000 s)
          Worst odds that all are heard: 87.5000%, with 2 meters
          Target: 99%, missed
          """,
      )
    expect headline("--meters 3,2 --slot 1s --noise 100% --schedule 9")
      == (
        1,
        """
          Schedule: 9 (1 round, 9.000 s)
          Worst odds that all are heard: 0.0000%, with 3 meters
          Target: 99%, missed
          """,
      )
  })
}

// One meter with a noise of 50% is still waiting after n rounds with the chance 1 / 2^n.
test "the search uses the given noise and target, and allows seven retries unless told"
    with scenarios {
  with_tool(() => {
    common = "--meters 1 --slot 1s --noise 50% --windows 1"
    expect headline("{common} --target 99.6%")
      == (
        0,
        """
          Best schedule: 1,1,1,1,1,1,1,1 (8 rounds, 8.000 s)
          Worst odds that all are heard: 99.6093%, with 1 meter
          Target: 99.6%, reached
          """,
      )
    expect headline("{common} --target 99.7%")
      == (
        1,
        """
          No permitted schedule reaches the target.
          Longest schedule: 1,1,1,1,1,1,1,1 (8 rounds, 8.000 s)
          Worst odds that all are heard: 99.6093%, with 1 meter
          Target: 99.7%, missed
          """,
      )
  })
}

test "output that can't be written exits with 3, whether or not the target is reached"
    with scenarios {
  with_tool(() => {
    process = start_command("--meters {each(1, 2)} --slot 1s --noise 0 --schedule 2")
    process.close_output()
    expect process.wait_for_exit(1m) == 3
    expect process.stderr().contains("reconnect: the output is incomplete")
  })
}

fn expect_refusal(arguments: Str, message: Str) {
  result = run_command(arguments)
  expect result.exit_code == 2 and result.stdout == ""
  expect result.stderr.contains(message)
}

test "a bad value is refused, with its option's name" with scenarios {
  with_tool(() => {
    expect_refusal("--meters 0 --slot 1s --noise 0 --schedule 2", "--meters has to be whole")
    expect_refusal("--meters 2 --slot 0s --noise 0 --schedule 2", "--slot: has to be longer")
    expect_refusal("--meters 2 --slot 1.5 --noise 0 --schedule 2", "--slot has to be a length")
    expect_refusal("--meters 2 --slot 1s --noise 5 --schedule 2", "--noise has to be a chance")
    expect_refusal("--meters 2 --slot 1s --schedule 2", "--noise is needed")
    expect_refusal("--meters 9 --meters 2 --slot 1s --noise 0 --schedule 2", "given twice")
  })
}

test "a number with a thousands separator isn't taken for two numbers" with scenarios {
  with_tool(() => {
    common = "--slot 1s --noise 0"
    expect_refusal("{common} --meters 10 --windows 256,512,1,024", "--windows has to be whole")
    expect_refusal("{common} --meters 1,050 --schedule 64,64,64", "--meters has to be whole")
    expect_refusal("{common} --meters 10 --schedule 4,096", "--schedule has to be whole")
  })
}

test "the search's options are checked" with scenarios {
  with_tool(() => {
    common = "--meters 2 --slot 1s --noise 0"
    expect_refusal(common, "--windows is needed")
    expect_refusal("{common} --windows 2 --schedule 2", "--schedule can't be given with")
    expect_refusal("{common} --retries 2 --schedule 2", "--schedule can't be given with")
    expect_refusal("{common} --windows 2 --retries -1", "--retries")
    expect_refusal("{common} --windows 2 --target 100%", "from 0.0001% to 99.9999%")
    expect_refusal("{common} --windows 2 --target 0", "from 0.0001% to 99.9999%")
  })
}

test "a target may be at either end of its range, but not past it" with scenarios {
  with_tool(() => {
    common = "--meters 1 --slot 1s --noise 0 --windows 2"
    expect run_command("{common} --target {each("0.0001%", "99.9999%")}").exit_code == 0
    expect_refusal("{common} --target {each("0.000099%", "99.999901%")}", "from 0.0001% to")
  })
}

test "with a share, the search and the report go by the odds that enough are heard" with scenarios {
  with_tool(() => {
    common = "--meters 9,10 --slot 40ms --noise 10% --windows 4,8,16"
    expect run_command("{common} --retries 3 --target 91% --heard 90%") == CommandResult {
      stdout: """
        Best schedule: 16,16,8,4 (4 rounds, 1.760 s)
        Worst odds that at least 90% are heard: 93.2860%, with 10 meters
        Target: 91%, reached

        9 meters, 9 needed
        Round  Slots  Ends at   Lone  Collided  Noise  Heard  Waiting  All heard  Enough heard
            1     16  0.640 s  5.370     3.630  0.537  4.833    4.167    2.3404%       2.3404%
            2     16  1.280 s  3.261     0.906  0.326  7.768    1.232   43.6316%      43.6316%
            3      8  1.600 s  0.990     0.242  0.099  8.659    0.341   80.9878%      80.9878%
            4      4  1.760 s  0.251     0.089  0.025  8.886    0.114   93.7292%      93.7292%
        Average time until all are heard or retries run out: 1.476 s
        Average failures (meters that run out of retries): 0.114

        10 meters, 9 needed
        Round  Slots  Ends at   Lone  Collided  Noise  Heard  Waiting  All heard  Enough heard
            1     16  0.640 s  5.594     4.406  0.559  5.034    4.966    0.9215%       1.9454%
            2     16  1.280 s  3.709     1.256  0.371  8.373    1.627   33.7928%      48.1998%
            3      8  1.600 s  1.251     0.376  0.125  9.499    0.501   74.1559%      82.9662%
            4      4  1.760 s  0.351     0.150  0.035  9.815    0.185   90.4450%      93.2860%
        Average time until all are heard or retries run out: 1.527 s
        Average failures (meters that run out of retries): 0.185

        """,
    }
  })
}

test "a share that's a whole number of meters needs no more than that" with scenarios {
  with_tool(() => {
    common = "--meters 25 --slot 40ms --noise 2%"
    expect run_command("{common} --schedule 32,16 --heard 28%") == CommandResult {
      stdout: """
        Schedule: 32,16 (2 rounds, 1.920 s)
        Worst odds that at least 28% are heard: 99.9722%, with 25 meters
        Target: 99%, reached

        25 meters, 7 needed
        Round  Slots  Ends at    Lone  Collided  Noise   Heard  Waiting  All heard  Enough heard
            1     32  1.280 s  11.668    13.332  0.233  11.435   13.565   <0.0001%      97.1021%
            2     16  1.920 s   5.909     7.656  0.118  17.226    7.774    0.9381%      99.9722%
        Average time until all are heard or retries run out: 1.920 s
        Average failures (meters that run out of retries): 7.774

        """,
    }
  })
}

test "a share of 100% is worded like any other, as it was typed" with scenarios {
  with_tool(() => {
    result = run_command(
      "--meters 1 --slot 1s --noise 50% --windows 1 --retries 0 --heard 100.0% --fractions"
    )
    expect result == CommandResult {
      exit_code: 1,
      stdout: """
        No permitted schedule reaches the target.
        Longest schedule: 1 (1 round, 1.000 s)
        Worst odds that at least 100.0% are heard: 50.0000%, with 1 meter
        Target: 99%, missed

        1 meter, 1 needed
        Round  Slots  Ends at   Lone  Collided  Noise  Heard  Waiting  All heard  Enough heard
            1      1  1.000 s  1.000     0.000  0.500  0.500    0.500   50.0000%      50.0000%
        Average time until all are heard or retries run out: 1.000 s
        Average failures (meters that run out of retries): 0.500
        Exact odds that all are heard: 1/2
        Exact odds for the target: 1/2

        """,
    }
  })
}

test "a share that's out of range, or has no percent sign, is refused" with scenarios {
  with_tool(() => {
    common = "--meters 20 --slot 40ms --noise 2% --windows 8,16"
    expect_refusal(
      "{common} --heard {each("1", "0.95", "0%", "101%")}",
      "--heard has to be a share",
    )
  })
}

test "the best schedule may end just at the deadline" with scenarios {
  with_tool(() => {
    common = "--meters 3,6 --slot 40ms --noise 2% --windows 4,8,16"
    expect run_command("{common} --retries 3 --target 90% --deadline 960ms") == CommandResult {
      stdout: """
        Best schedule: 8,8,4,4 (4 rounds, 0.960 s)
        Worst odds that all are heard within 0.960 s: 95.2194%, with 6 meters
        Target: 90%, reached

        3 meters
        Round  Slots  Ends at   Lone  Collided  Noise  Heard  Waiting  All heard
            1      8  0.320 s  2.296     0.704  0.046  2.250    0.750   61.7657%
            2      8  0.640 s  0.652     0.097  0.013  2.890    0.110   93.9297%
            3      4  0.800 s  0.084     0.025  0.002  2.973    0.027   98.6126%
            4      4  0.960 s  0.019     0.007  0.000  2.993    0.007   99.6537%
        Average time until all are heard or retries run out: 0.454 s
        Average failures (meters that run out of retries): 0.007

        6 meters
        Round  Slots  Ends at   Lone  Collided  Noise  Heard  Waiting  All heard
            1      8  0.320 s  3.077     2.923  0.062  3.015    2.985    6.8125%
            2      8  0.640 s  2.128     0.856  0.043  5.101    0.899   60.0264%
            3      4  0.800 s  0.599     0.299  0.012  5.689    0.311   85.4523%
            4      4  0.960 s  0.216     0.094  0.004  5.901    0.099   95.2194%
        Average time until all are heard or retries run out: 0.705 s
        Average failures (meters that run out of retries): 0.099

        """,
    }
  })
}

test "if a deadline puts the target out of reach, the safest schedule is reported" with scenarios {
  with_tool(() => {
    common = "--meters 3,6 --slot 40ms --noise 2% --windows 4,8,16"
    expect run_command("{common} --retries 3 --target 90% --deadline 959999us") == CommandResult {
      exit_code: 1,
      stdout: """
        No permitted schedule reaches the target.
        Safest schedule: 8,4,4,4 (4 rounds, 0.800 s)
        Worst odds that all are heard within 0.959999 s: 89.4973%, with 6 meters
        Target: 90%, missed

        3 meters
        Round  Slots  Ends at   Lone  Collided  Noise  Heard  Waiting  All heard
            1      8  0.320 s  2.296     0.704  0.046  2.250    0.750   61.7657%
            2      4  0.480 s  0.558     0.191  0.011  2.798    0.202   89.4726%
            3      4  0.640 s  0.152     0.049  0.003  2.948    0.052   97.2735%
            4      4  0.800 s  0.039     0.013  0.001  2.986    0.014   99.3104%
        Average time until all are heard or retries run out: 0.402 s
        Average failures (meters that run out of retries): 0.014

        6 meters
        Round  Slots  Ends at   Lone  Collided  Noise  Heard  Waiting  All heard
            1      8  0.320 s  3.077     2.923  0.062  3.015    2.985    6.8125%
            2      4  0.480 s  1.483     1.501  0.030  4.470    1.530   41.1138%
            3      4  0.640 s  0.912     0.618  0.018  5.364    0.636   72.5226%
            4      4  0.800 s  0.416     0.219  0.008  5.772    0.228   89.4973%
        Average time until all are heard or retries run out: 0.607 s
        Average failures (meters that run out of retries): 0.228

        """,
    }
  })
}

test "a given schedule is shown whole, but is judged by the rounds that end in time"
    with scenarios {
  with_tool(() => {
    common = "--meters 3,4 --slot 40ms --noise 0 --target 50%"
    expect run_command("{common} --schedule 4,4,2 --heard 75% --deadline 380ms --fractions")
      == CommandResult {
        stdout: """
          Schedule: 4,4,2 (3 rounds, 0.400 s)
          Worst odds that at least 75% are heard within 0.380 s: 60.0585%, with 4 meters
          Target: 50%, reached

          3 meters, 3 needed
          Round  Slots  Ends at   Lone  Collided  Noise  Heard  Waiting  All heard  Enough heard
              1      4  0.160 s  1.687     1.313  0.000  1.687    1.313   37.5000%      37.5000%
              2      4  0.320 s  0.949     0.364  0.000  2.636    0.364   82.0312%      82.0312%
              3      2  0.400 s  0.178     0.185  0.000  2.815    0.185   90.8203%      90.8203%
          Average time until all are heard or retries run out: 0.274 s
          Average failures (meters that run out of retries): 0.185
          Exact odds that all are heard: 465/512
          Exact odds for the target: 105/128

          4 meters, 3 needed
          Round  Slots  Ends at   Lone  Collided  Noise  Heard  Waiting  All heard  Enough heard
              1      4  0.160 s  1.687     2.313  0.000  1.687    2.313    9.3750%       9.3750%
              2      4  0.320 s  1.423     0.889  0.000  3.111    0.889   60.0585%      60.0585%
              3      2  0.400 s  0.376     0.512  0.000  3.488    0.512   76.7578%      76.7578%
          Average time until all are heard or retries run out: 0.337 s
          Average failures (meters that run out of retries): 0.512
          Exact odds that all are heard: 393/512
          Exact odds for the target: 615/1024

          """,
      }
  })
}

test "a share and a deadline work together in a search" with scenarios {
  with_tool(() => {
    common = "--meters 19,100 --slot 40ms --noise 10% --windows 8,16,32,64,128,256"
    expect run_command("{common} --retries 3 --heard 95% --deadline 30s") == CommandResult {
      stdout: """
        Best schedule: 256,128,64,64 (4 rounds, 20.480 s)
        Worst odds that at least 95% are heard within 30.000 s: 99.5941%, with 19 meters
        Target: 99%, reached

        19 meters, 19 needed
        Round  Slots   Ends at    Lone  Collided  Noise   Heard  Waiting  All heard  Enough heard
            1    256  10.240 s  17.707     1.293  1.771  15.936    3.064    6.8117%       6.8117%
            2    128  15.360 s   2.987     0.076  0.299  18.625    0.375   71.5958%      71.5958%
            3     64  17.920 s   0.370     0.004  0.037  18.959    0.041   96.2365%      96.2365%
            4     64  20.480 s   0.040     0.001  0.004  18.995    0.005   99.5941%      99.5941%
        Average time until all are heard or retries run out: 15.835 s
        Average failures (meters that run out of retries): 0.005

        100 meters, 95 needed
        Round  Slots   Ends at    Lone  Collided  Noise   Heard  Waiting  All heard  Enough heard
            1    256  10.240 s  67.876    32.124  6.788  61.089   38.911   <0.0001%      <0.0001%
            2    128  15.360 s  28.741    10.170  2.874  86.956   13.044    0.0294%       4.0956%
            3     64  17.920 s  10.539     2.504  1.054  96.442    3.558   12.6125%      78.2701%
            4     64  20.480 s   3.308     0.250  0.331  99.419    0.581   65.9898%      99.7053%
        Average time until all are heard or retries run out: 20.156 s
        Average failures (meters that run out of retries): 0.581

        """,
    }
  })
}

test "a search with no schedule worth showing says so in one line" with scenarios {
  with_tool(() => {
    common = "--meters 100 --slot 40ms --noise 2% --windows 8,16,32,64,128,256"
    (deadline, printed) = each(("4s", "4.000"), ("319999us", "0.319999"))
    expect run_command("{common} --deadline {deadline}{each("", " --heard 99% --fractions")}")
      == CommandResult {
        exit_code: 1,
        stdout: "No permitted schedule has odds of 0.0001% or more within {printed} s.\n",
      }
  })
}

// The deadline's decimals are its own, and not the slot's.
test "a given schedule with no round in time has odds of 0" with scenarios {
  with_tool(() => {
    result =
      run_command("--meters 1 --slot 1500us --noise 0 --schedule 2 --deadline 2ms --fractions")
    expect result == CommandResult {
      exit_code: 1,
      stdout: """
        Schedule: 2 (1 round, 0.003000 s)
        Worst odds that all are heard within 0.002 s: 0.0000%, with 1 meter
        Target: 99%, missed

        1 meter
        Round  Slots     Ends at   Lone  Collided  Noise  Heard  Waiting  All heard
            1      2  0.003000 s  1.000     0.000  0.000  1.000    0.000  100.0000%
        Average time until all are heard or retries run out: 0.003000 s
        Average failures (meters that run out of retries): 0.000
        Exact odds that all are heard: 1/1
        Exact odds for the target: 0/1

        """,
    }
  })
}

test "a deadline has to be a length of time above 0s" with scenarios {
  with_tool(() => {
    common = "--meters 2 --slot 1s --noise 0 --windows 2"
    expect_refusal("{common} --deadline 0s", "--deadline: has to be longer")
    expect_refusal("{common} --deadline {each("30", "soon")}", "--deadline has to be a length")
    expect_refusal("{common} --deadline=-1s", "--deadline")
  })
}

test "the help describes the share and the deadline" with scenarios {
  with_tool(() => {
    help = run_command("--help").stdout
    expect help.contains("--heard SHARE    the share of the meters that's enough")
    expect help.contains("--deadline TIME  the time within which")
  })
}

test "a pause is in each time that comes after it" with scenarios {
  with_tool(() => {
    common = "--meters 20 --slot 40ms --noise 2%"
    result = run_command("{common} --schedule 64,32,16 --pause 200ms")
    expect result == CommandResult {
      exit_code: 1,
      stdout: """
        Schedule: 64,32,16 (3 rounds, 4.880 s)
        Worst odds that all are heard: 93.3417%, with 20 meters
        Target: 99%, missed

        20 meters
        Round  Slots  Ends at    Lone  Collided  Noise   Heard  Waiting  All heard
            1     64  2.560 s  14.827     5.173  0.297  14.531    5.469    2.3973%
            2     32  4.040 s   4.589     0.880  0.092  19.028    0.972   59.4950%
            3     16  4.880 s   0.860     0.111  0.017  19.872    0.128   93.3417%
        Average time until all are heard or retries run out: 4.345 s
        Average failures (meters that run out of retries): 0.128

        """,
    }
  })
}

test "the average time includes a pause only for the outages that go on to the next round"
    with scenarios {
  with_tool(() => {
    common = "--meters 2 --slot 1s --noise 0"
    result = run_command("{common} --target 87.5% --schedule 2,2,2 --pause 1s --fractions")
    expect result == CommandResult {
      stdout: """
        Schedule: 2,2,2 (3 rounds, 8.000 s)
        Worst odds that all are heard: 87.5000%, with 2 meters
        Target: 87.5%, reached

        2 meters
        Round  Slots  Ends at   Lone  Collided  Noise  Heard  Waiting  All heard
            1      2  2.000 s  1.000     1.000  0.000  1.000    1.000   50.0000%
            2      2  5.000 s  0.500     0.500  0.000  1.500    0.500   75.0000%
            3      2  8.000 s  0.250     0.250  0.000  1.750    0.250   87.5000%
        Average time until all are heard or retries run out: 4.250 s
        Average failures (meters that run out of retries): 0.250
        Exact odds that all are heard: 7/8

        """,
    }
  })
}

test "one round has no pause, but a pause that isn't whole milliseconds still gives six decimals"
    with scenarios {
  with_tool(() => {
    common = "--meters 3 --slot 40ms --noise 10%"
    result = run_command("{common} --target 50% --schedule 16 --pause 250us")
    expect result == CommandResult {
      stdout: """
        Schedule: 16 (1 round, 0.640000 s)
        Worst odds that all are heard: 59.8007%, with 3 meters
        Target: 50%, reached

        3 meters
        Round  Slots     Ends at   Lone  Collided  Noise  Heard  Waiting  All heard
            1     16  0.640000 s  2.636     0.364  0.264  2.373    0.627   59.8007%
        Average time until all are heard or retries run out: 0.640000 s
        Average failures (meters that run out of retries): 0.627

        """,
    }
  })
}

test "a pause needn't be a whole number of slots, and works with a share" with scenarios {
  with_tool(() => {
    common = "--meters 10,20 --slot 40ms --noise 5%"
    result = run_command("{common} --schedule 32,32,16,16 --heard 90% --pause 1500us")
    expect result == CommandResult {
      stdout: """
        Schedule: 32,32,16,16 (4 rounds, 3.844500 s)
        Worst odds that at least 90% are heard: 99.5512%, with 20 meters
        Target: 99%, reached

        10 meters, 9 needed
        Round  Slots     Ends at   Lone  Collided  Noise  Heard  Waiting  All heard  Enough heard
            1     32  1.280000 s  7.514     2.486  0.376  7.138    2.862   12.4491%      19.0014%
            2     32  2.561500 s  2.608     0.254  0.130  9.616    0.384   77.3520%      87.4480%
            3     16  3.203000 s  0.359     0.025  0.018  9.957    0.043   97.1000%      98.7735%
            4     16  3.844500 s  0.040     0.002  0.002  9.996    0.004   99.7143%      99.9088%
        Average time until all are heard or retries run out: 2.565853 s
        Average failures (meters that run out of retries): 0.004

        20 meters, 18 needed
        Round  Slots     Ends at    Lone  Collided  Noise   Heard  Waiting  All heard  Enough heard
            1     32  1.280000 s  10.940     9.060  0.547  10.393    9.607    0.0155%       0.2916%
            2     32  2.561500 s   7.178     2.428  0.359  17.213    2.787   18.8438%      52.2147%
            3     16  3.203000 s   2.255     0.531  0.113  19.356    0.644   70.3629%      93.1598%
            4     16  3.844500 s   0.577     0.066  0.029  19.905    0.095   94.3624%      99.5512%
        Average time until all are heard or retries run out: 3.272039 s
        Average failures (meters that run out of retries): 0.095

        """,
    }
  })
}

test "a search reports its schedule with the pauses" with scenarios {
  with_tool(() => {
    common = "--meters 5,12 --slot 40ms --noise 2%"
    result = run_command("{common} --windows 32 --pause 150ms")
    expect result == CommandResult {
      stdout: """
        Best schedule: 32,32,32,32 (4 rounds, 5.570 s)
        Worst odds that all are heard: 99.9105%, with 12 meters
        Target: 99%, reached

        5 meters
        Round  Slots  Ends at   Lone  Collided  Noise  Heard  Waiting  All heard
            1     32  1.280 s  4.403     0.597  0.088  4.315    0.685   65.0982%
            2     32  2.710 s  0.659     0.025  0.013  4.961    0.039   97.4702%
            3     32  4.140 s  0.037     0.001  0.001  4.998    0.002   99.8845%
            4     32  5.570 s  0.001     0.001  0.000  4.999    0.001   99.9956%
        Average time until all are heard or retries run out: 1.817 s
        Average failures (meters that run out of retries): 0.001

        12 meters
        Round  Slots  Ends at   Lone  Collided  Noise   Heard  Waiting  All heard
            1     32  1.280 s  8.462     3.538  0.169   8.293    3.707    7.3613%
            2     32  2.710 s  3.294     0.413  0.066  11.521    0.479   76.2321%
            3     32  4.140 s  0.458     0.020  0.009  11.971    0.029   98.1464%
            4     32  5.570 s  0.028     0.001  0.001  11.998    0.002   99.9105%
        Average time until all are heard or retries run out: 2.971 s
        Average failures (meters that run out of retries): 0.002

        """,
    }
  })
}

test "a pause of 0s changes nothing" with scenarios {
  with_tool(() => {
    common = "--meters 6 --slot 40ms --noise 2%"
    result = run_command("{common} --windows 4,8,16 --retries 4{each(" --pause 0s", "")}")
    expect result == CommandResult {
      stdout: """
        Best schedule: 8,8,8,4,4 (5 rounds, 1.280 s)
        Worst odds that all are heard: 99.3111%, with 6 meters
        Target: 99%, reached

        6 meters
        Round  Slots  Ends at   Lone  Collided  Noise  Heard  Waiting  All heard
            1      8  0.320 s  3.077     2.923  0.062  3.015    2.985    6.8125%
            2      8  0.640 s  2.128     0.856  0.043  5.101    0.899   60.0264%
            3      8  0.960 s  0.739     0.160  0.015  5.826    0.174   91.1309%
            4      4  1.120 s  0.127     0.047  0.003  5.951    0.049   97.5405%
            5      4  1.280 s  0.035     0.013  0.001  5.986    0.014   99.3111%
        Average time until all are heard or retries run out: 0.764 s
        Average failures (meters that run out of retries): 0.014

        """,
    }
  })
}

// With no noise, two meters fail with the chance 1 / (the product of the windows).
test "the best schedule is the shortest with its pauses, and not the one with the fewest slots"
    with scenarios {
  with_tool(() => {
    (pause, best) = each(("999ms", "2,2,2 (3 rounds, 7.998 s)"), ("1001ms", "8 (1 round, 8.000 s)"))
    common = "--meters 2 --slot 1s --noise 0 --windows 2,8 --target 87.5%"
    expect headline("{common} --pause {pause}")
      == (
        0,
        """
          Best schedule: {best}
          Worst odds that all are heard: 87.5000%, with 2 meters
          Target: 87.5%, reached
          """,
      )
  })
}

// The deadline's decimals are its own, and not the pause's.
test "a round that a pause pushes past the deadline doesn't count, and a search leaves it out"
    with scenarios {
  with_tool(() => {
    common = "--meters 2 --slot 1s --noise 0 --target 87.5% --deadline 8s"
    expect run_command("{common} --pause 1s {each("--schedule 2,2,2", "--windows 2")}").exit_code
      == 0
    expect headline("{common} --pause 1000001us --schedule 2,2,2")
      == (
        1,
        """
          Schedule: 2,2,2 (3 rounds, 8.000002 s)
          Worst odds that all are heard within 8.000 s: 75.0000%, with 2 meters
          Target: 87.5%, missed
          """,
      )
    expect headline("{common} --pause 1000001us --windows 2")
      == (
        1,
        """
          No permitted schedule reaches the target.
          Safest schedule: 2,2 (2 rounds, 5.000001 s)
          Worst odds that all are heard within 8.000 s: 75.0000%, with 2 meters
          Target: 87.5%, missed
          """,
      )
  })
}

test "a pause has to be a length of time, and not below 0s" with scenarios {
  with_tool(() => {
    common = "--meters 20 --slot 40ms --noise 2% --schedule 64,32,16"
    expect_refusal("{common} --pause {each("200", "soon", "x=1s")}", "--pause has to be a length")
    expect_refusal("{common} --pause=-1us", "--pause has to be a length")
    expect_refusal("{common} --pause 1s --pause 1s", "given twice")
  })
}

test "the help describes the pause" with scenarios {
  with_tool(() => {
    expect run_command("--help").stdout
      .contains("--pause TIME     the time between one round and the next")
  })
}

test "noise without a percent sign is said as a percentage, and the report is the same"
    with scenarios {
  with_tool(() => {
    (typed, percent, rest) = each(
      ("0.5", "50%", "--windows 4,8 --retries 2"),
      ("0.0250", "2.5%", "--schedule 16,8,4"),
      ("0.50", "50%", "--schedule 4"),
      (".001", "0.1%", "--schedule 4"),
      ("1", "100%", "--schedule 4"),
    )

    with_sign = run_command("--meters 3 --slot 40ms --noise {percent} {rest}")
    expect with_sign.stderr == "" and with_sign.stdout != ""
    expect run_command("--meters 3 --slot 40ms --noise {typed} {rest}")
      == CommandResult { ..with_sign, stderr: "reconnect: --noise {typed} is read as {percent}\n" }
  })
}

test "nothing is said about no noise" with scenarios {
  with_tool(() => {
    expect run_command("--meters 1 --slot 1s --noise {each("0", "0.00", "0%")} --schedule 1").stderr
      == ""
  })
}

type Digit = Int where 0 <= it <= 9

test "for any noise without the sign, the percentage is exact and has no needless zeros" (
  digits: List<Digit>,
) with scenarios {
  with_tool(() => {
    typed = "0.{digits.map(digit => "{digit}").join("")}"
    stderr = run_command("--meters 1 --slot 1s --noise {typed} --schedule 1").stderr
    if digits.all(digit => digit == 0) {
      expect stderr == ""
      return
    }

    expect stderr.starts_with("reconnect: --noise {typed} is read as ") and stderr.ends_with("%\n")
    percent = stderr.cut_text(" as ").1?.trim() else panic("it has those words")
    expect Chance.read(percent)?.fraction == Chance.read(typed)?.fraction
    expect percent.starts_with("0.") or (percent[0].is_digit() and percent[0] != '0')
    expect not (percent.contains(".") and percent.ends_with("0%")) and not percent.ends_with(".%")
  })
}

const over_1000 = "reconnect: with over 1,000 meters, this can take minutes or hours\n"

test "a size above 1,000 gets a warning, once, after any line on the noise" with scenarios {
  with_tool(() => {
    expect run_command("--meters 1001 --slot 40ms --noise 2% --schedule 1") == CommandResult {
      exit_code: 1,
      stderr: over_1000,
      stdout: """
        Schedule: 1 (1 round, 0.040 s)
        Worst odds that all are heard: 0.0000%, with 1,001 meters
        Target: 99%, missed

        1,001 meters
        Round  Slots  Ends at   Lone  Collided  Noise  Heard   Waiting  All heard
            1      1  0.040 s  0.000  1001.000  0.000  0.000  1001.000    0.0000%
        Average time until all are heard or retries run out: 0.040 s
        Average failures (meters that run out of retries): 1001.000

        """,
    }

    expect run_command("--meters 1002,1001,2 --slot 1s --noise 0.5 --windows 1 --retries 0").stderr
      == "reconnect: --noise 0.5 is read as 50%\n{over_1000}"
    expect run_command("--meters 1000,200 --slot 1s --noise 0 --schedule 1").stderr == ""
  })
}

test "a command line that's refused gets neither line" with scenarios {
  with_tool(() => {
    result = run_command("--meters 5000 --noise 0.5 --slot 1s {each("--windows 0", "--fractions")}")
    expect result.exit_code == 2 and result.stderr.lines().size == 1
    expect result.stderr.starts_with("reconnect: --windows")
  })
}

test "a time that's finer than a microsecond is refused for that reason" with scenarios {
  with_tool(() => {
    common = "--meters 20 --noise 2% --schedule 64,32,16"
    time = each("833.333us", "1.5us", "500ns", "1h0.0000001s")
    expect run_command("{common} --slot {time}") == CommandResult {
      exit_code: 2,
      stderr: "reconnect: --slot has to be in whole microseconds (see --help)\n",
    }

    expect_refusal("--pause {time} {common} --slot 1s", "--pause has to be in whole microseconds")
    expect_refusal("{common} --slot 1s --deadline={time}", "--deadline has to be in whole micro")
  })
}

test "the help says that times are in whole microseconds" with scenarios {
  with_tool(() => {
    lines = run_command("--help").stdout.lines().filter(line => line.contains(" TIME "))
    expect lines.size == 3 and lines.all(line => line.contains("in whole microseconds"))
  })
}

type Nanos = Int where 1 <= it <= 2_000_000_000

test "any time in any unit is accepted if it's whole microseconds, and else is told to be" (
  nanos: Nanos,
) with scenarios {
  with_tool(() => {
    typed = nanos * each(1, 1000)
    (unit, places) = each(("ns", 0), ("us", 3), ("ms", 6), ("s", 9))
    time = "{typed / 10.pow(places)}.{(typed % 10.pow(places)).zero_pad(places)}{unit}"
    (option, others) = each(("--slot", ""), ("--pause", "--slot 1us"), ("--deadline", "--slot 1us"))
    arguments = "--meters 1 --noise 0 --schedule 1 {others} {option} {time}"
    if typed % 1000 == 0 {
      expect run_command(arguments).exit_code == 0
    } else {
      expect_refusal(arguments, "{option} has to be in whole microseconds")
    }
  })
}
