// What `--heard` does.
import server/scenarios { CommandResult, run_command }
import ../main { with_tool }

test "a share that's a whole number of meters needs no more than that" with scenarios {
  with_tool(() => {
    result = run_command("--meters 25 --slot 40ms --noise 2% --schedule 32,16 --heard 28%")
    expect result == CommandResult {
      stdout: """
        Schedule: 32,16 (2 rounds, 1.920 s)
        Worst odds that at least 28% are heard: 99.9722%, with 25 meters
        Target: 99%, reached

        25 meters, 7 needed
        Round  Slots  Ends at    Lone  Collided  Noise   Heard  Waiting  All heard  Enough heard
            1     32  1.280 s  11.668    13.332  0.233  11.435   13.565   <0.0001%      97.1021%
            2     16  1.920 s   5.909     7.656  0.118  17.226    7.774    0.9381%      99.9722%
        Average time until all are heard or retries run out: 1.920 s
        Average failures (meters that run out of retries): 7.774

        """,
    }
  })
}

test "a share of 100% is worded like any other, as it was typed" with scenarios {
  with_tool(() => {
    result = run_command(
      "--meters 1 --slot 1s --noise 50% --windows 1 --retries 0 --heard 100.0% --fractions"
    )
    expect result == CommandResult {
      exit_code: 1,
      stdout: """
        No permitted schedule reaches the target.
        Longest schedule: 1 (1 round, 1.000 s)
        Worst odds that at least 100.0% are heard: 50.0000%, with 1 meter
        Target: 99%, missed

        1 meter, 1 needed
        Round  Slots  Ends at   Lone  Collided  Noise  Heard  Waiting  All heard  Enough heard
            1      1  1.000 s  1.000     0.000  0.500  0.500    0.500   50.0000%      50.0000%
        Average time until all are heard or retries run out: 1.000 s
        Average failures (meters that run out of retries): 0.500
        Exact odds that all are heard: 1/2
        Exact odds for the target: 1/2

        """,
    }
  })
}

test "with a share, the search and the report go by the odds that enough are heard" with scenarios {
  with_tool(() => {
    result = run_command(
      "--meters 9,10 --slot 40ms --noise 10% --windows 4,8,16 --retries 3 --target 91% --heard 90%"
    )
    expect result == CommandResult {
      stdout: """
        Best schedule: 16,16,8,4 (4 rounds, 1.760 s)
        Worst odds that at least 90% are heard: 93.2860%, with 10 meters
        Target: 91%, reached

        9 meters, 9 needed
        Round  Slots  Ends at   Lone  Collided  Noise  Heard  Waiting  All heard  Enough heard
            1     16  0.640 s  5.370     3.630  0.537  4.833    4.167    2.3404%       2.3404%
            2     16  1.280 s  3.261     0.906  0.326  7.768    1.232   43.6316%      43.6316%
            3      8  1.600 s  0.990     0.242  0.099  8.659    0.341   80.9878%      80.9878%
            4      4  1.760 s  0.251     0.089  0.025  8.886    0.114   93.7292%      93.7292%
        Average time until all are heard or retries run out: 1.476 s
        Average failures (meters that run out of retries): 0.114

        10 meters, 9 needed
        Round  Slots  Ends at   Lone  Collided  Noise  Heard  Waiting  All heard  Enough heard
            1     16  0.640 s  5.594     4.406  0.559  5.034    4.966    0.9215%       1.9454%
            2     16  1.280 s  3.709     1.256  0.371  8.373    1.627   33.7928%      48.1998%
            3      8  1.600 s  1.251     0.376  0.125  9.499    0.501   74.1559%      82.9662%
            4      4  1.760 s  0.351     0.150  0.035  9.815    0.185   90.4450%      93.2860%
        Average time until all are heard or retries run out: 1.527 s
        Average failures (meters that run out of retries): 0.185

        """,
    }
  })
}

test "if the worst size needs one meter, its narrow windows win the tie by coming first"
    with scenarios {
  with_tool(() => {
    result = run_command(
      "--meters 2,40 --slot 40ms --noise 50% --windows 2,4,32 --retries 5 --target 97%"
        + " --heard 10%"
    )
    expect result == CommandResult {
      stdout: """
        Best schedule: 2,2,32,32 (4 rounds, 2.720 s)
        Worst odds that at least 10% are heard: 97.0793%, with 2 meters
        Target: 97%, reached

        2 meters, 1 needed
        Round  Slots  Ends at   Lone  Collided  Noise  Heard  Waiting  All heard  Enough heard
            1      2  0.080 s  1.000     1.000  0.500  0.500    1.500   12.5000%      37.5000%
            2      2  0.160 s  0.875     0.625  0.438  0.937    1.063   32.8125%      60.9375%
            3     32  1.440 s  1.038     0.025  0.519  1.456    0.544   56.3354%      89.3188%
            4     32  2.720 s  0.536     0.007  0.268  1.724    0.276   75.4139%      97.0793%
        Average time until all are heard or retries run out: 1.569 s
        Average failures (meters that run out of retries): 0.276

        40 meters, 4 needed
        Round  Slots  Ends at    Lone  Collided  Noise   Heard  Waiting  All heard  Enough heard
            1      2  0.080 s   0.000    40.000  0.000   0.000   40.000    0.0000%       0.0000%
            2      2  0.160 s   0.000    40.000  0.000   0.000   40.000    0.0000%       0.0000%
            3     32  1.440 s  11.596    28.404  5.798   5.798   34.202    0.0000%      85.7665%
            4     32  2.720 s  11.895    22.307  5.948  11.745   28.255   <0.0001%      99.8543%
        Average time until all are heard or retries run out: 2.720 s
        Average failures (meters that run out of retries): 28.255

        """,
    }
  })
}
