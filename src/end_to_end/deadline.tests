// What `--deadline` does, alone or with a share.
import server/scenarios { CommandResult, run_command }
import ../main { with_tool }

test "a given schedule is shown whole, but is judged by the rounds that end in time"
    with scenarios {
  with_tool(() => {
    result = run_command(
      "--meters 3,4 --slot 40ms --noise 0 --target 50% --schedule 4,4,2"
        + " --heard 75% --deadline 380ms --fractions"
    )
    expect result == CommandResult {
      stdout: """
        Schedule: 4,4,2 (3 rounds, 0.400 s)
        Worst odds that at least 75% are heard within 0.380 s: 60.0585%, with 4 meters
        Target: 50%, reached

        3 meters, 3 needed
        Round  Slots  Ends at   Lone  Collided  Noise  Heard  Waiting  All heard  Enough heard
            1      4  0.160 s  1.687     1.313  0.000  1.687    1.313   37.5000%      37.5000%
            2      4  0.320 s  0.949     0.364  0.000  2.636    0.364   82.0312%      82.0312%
            3      2  0.400 s  0.178     0.185  0.000  2.815    0.185   90.8203%      90.8203%
        Average time until all are heard or retries run out: 0.274 s
        Average failures (meters that run out of retries): 0.185
        Exact odds that all are heard: 465/512
        Exact odds for the target: 105/128

        4 meters, 3 needed
        Round  Slots  Ends at   Lone  Collided  Noise  Heard  Waiting  All heard  Enough heard
            1      4  0.160 s  1.687     2.313  0.000  1.687    2.313    9.3750%       9.3750%
            2      4  0.320 s  1.423     0.889  0.000  3.111    0.889   60.0585%      60.0585%
            3      2  0.400 s  0.376     0.512  0.000  3.488    0.512   76.7578%      76.7578%
        Average time until all are heard or retries run out: 0.337 s
        Average failures (meters that run out of retries): 0.512
        Exact odds that all are heard: 393/512
        Exact odds for the target: 615/1024

        """,
    }
  })
}

// The deadline's decimals are its own, and not the slot's.
test "a given schedule with no round in time has odds of 0" with scenarios {
  with_tool(() => {
    result =
      run_command("--meters 1 --slot 1500us --noise 0 --schedule 2 --deadline 2ms --fractions")
    expect result == CommandResult {
      exit_code: 1,
      stdout: """
        Schedule: 2 (1 round, 0.003000 s)
        Worst odds that all are heard within 0.002 s: 0.0000%, with 1 meter
        Target: 99%, missed

        1 meter
        Round  Slots     Ends at   Lone  Collided  Noise  Heard  Waiting  All heard
            1      2  0.003000 s  1.000     0.000  0.000  1.000    0.000  100.0000%
        Average time until all are heard or retries run out: 0.003000 s
        Average failures (meters that run out of retries): 0.000
        Exact odds that all are heard: 1/1
        Exact odds for the target: 0/1

        """,
    }
  })
}

test "the best schedule may end just at the deadline" with scenarios {
  with_tool(() => {
    result = run_command(
      "--meters 3,6 --slot 40ms --noise 2% --windows 4,8,16 --retries 3 --target 90%"
        + " --deadline 960ms"
    )
    expect result == CommandResult {
      stdout: """
        Best schedule: 8,8,4,4 (4 rounds, 0.960 s)
        Worst odds that all are heard within 0.960 s: 95.2194%, with 6 meters
        Target: 90%, reached

        3 meters
        Round  Slots  Ends at   Lone  Collided  Noise  Heard  Waiting  All heard
            1      8  0.320 s  2.296     0.704  0.046  2.250    0.750   61.7657%
            2      8  0.640 s  0.652     0.097  0.013  2.890    0.110   93.9297%
            3      4  0.800 s  0.084     0.025  0.002  2.973    0.027   98.6126%
            4      4  0.960 s  0.019     0.007  0.000  2.993    0.007   99.6537%
        Average time until all are heard or retries run out: 0.454 s
        Average failures (meters that run out of retries): 0.007

        6 meters
        Round  Slots  Ends at   Lone  Collided  Noise  Heard  Waiting  All heard
            1      8  0.320 s  3.077     2.923  0.062  3.015    2.985    6.8125%
            2      8  0.640 s  2.128     0.856  0.043  5.101    0.899   60.0264%
            3      4  0.800 s  0.599     0.299  0.012  5.689    0.311   85.4523%
            4      4  0.960 s  0.216     0.094  0.004  5.901    0.099   95.2194%
        Average time until all are heard or retries run out: 0.705 s
        Average failures (meters that run out of retries): 0.099

        """,
    }
  })
}

test "if a deadline puts the target out of reach, the safest schedule is reported" with scenarios {
  with_tool(() => {
    result = run_command(
      "--meters 3,6 --slot 40ms --noise 2% --windows 4,8,16 --retries 3 --target 90%"
        + " --deadline 959999us"
    )
    expect result == CommandResult {
      exit_code: 1,
      stdout: """
        No permitted schedule reaches the target.
        Safest schedule: 8,4,4,4 (4 rounds, 0.800 s)
        Worst odds that all are heard within 0.959999 s: 89.4973%, with 6 meters
        Target: 90%, missed

        3 meters
        Round  Slots  Ends at   Lone  Collided  Noise  Heard  Waiting  All heard
            1      8  0.320 s  2.296     0.704  0.046  2.250    0.750   61.7657%
            2      4  0.480 s  0.558     0.191  0.011  2.798    0.202   89.4726%
            3      4  0.640 s  0.152     0.049  0.003  2.948    0.052   97.2735%
            4      4  0.800 s  0.039     0.013  0.001  2.986    0.014   99.3104%
        Average time until all are heard or retries run out: 0.402 s
        Average failures (meters that run out of retries): 0.014

        6 meters
        Round  Slots  Ends at   Lone  Collided  Noise  Heard  Waiting  All heard
            1      8  0.320 s  3.077     2.923  0.062  3.015    2.985    6.8125%
            2      4  0.480 s  1.483     1.501  0.030  4.470    1.530   41.1138%
            3      4  0.640 s  0.912     0.618  0.018  5.364    0.636   72.5226%
            4      4  0.800 s  0.416     0.219  0.008  5.772    0.228   89.4973%
        Average time until all are heard or retries run out: 0.607 s
        Average failures (meters that run out of retries): 0.228

        """,
    }
  })
}

test "a search with no schedule worth showing says so in one line" with scenarios {
  with_tool(() => {
    (deadline, printed) = each(("4s", "4.000"), ("319999us", "0.319999"))
    result = run_command(
      "--meters 100 --slot 40ms --noise 2% --windows 8,16,32,64,128,256"
        + " --deadline {deadline}{each("", " --heard 99% --fractions")}"
    )
    expect result == CommandResult {
      exit_code: 1,
      stdout: "No permitted schedule has odds of 0.0001% or more within {printed} s.\n",
    }
  })
}

test "a share and a deadline work together in a search" with scenarios {
  with_tool(() => {
    result = run_command(
      "--meters 19,100 --slot 40ms --noise 10% --windows 8,16,32,64,128,256 --retries 3"
        + " --heard 95% --deadline 30s"
    )
    expect result == CommandResult {
      stdout: """
        Best schedule: 256,128,64,64 (4 rounds, 20.480 s)
        Worst odds that at least 95% are heard within 30.000 s: 99.5941%, with 19 meters
        Target: 99%, reached

        19 meters, 19 needed
        Round  Slots   Ends at    Lone  Collided  Noise   Heard  Waiting  All heard  Enough heard
            1    256  10.240 s  17.707     1.293  1.771  15.936    3.064    6.8117%       6.8117%
            2    128  15.360 s   2.987     0.076  0.299  18.625    0.375   71.5958%      71.5958%
            3     64  17.920 s   0.370     0.004  0.037  18.959    0.041   96.2365%      96.2365%
            4     64  20.480 s   0.040     0.001  0.004  18.995    0.005   99.5941%      99.5941%
        Average time until all are heard or retries run out: 15.835 s
        Average failures (meters that run out of retries): 0.005

        100 meters, 95 needed
        Round  Slots   Ends at    Lone  Collided  Noise   Heard  Waiting  All heard  Enough heard
            1    256  10.240 s  67.876    32.124  6.788  61.089   38.911   <0.0001%      <0.0001%
            2    128  15.360 s  28.741    10.170  2.874  86.956   13.044    0.0294%       4.0956%
            3     64  17.920 s  10.539     2.504  1.054  96.442    3.558   12.6125%      78.2701%
            4     64  20.480 s   3.308     0.250  0.331  99.419    0.581   65.9898%      99.7053%
        Average time until all are heard or retries run out: 20.156 s
        Average failures (meters that run out of retries): 0.581

        """,
    }
  })
}
