// The report on a schedule that's given, and its exit code.
import server/scenarios { CommandResult, run_command, start_command }
import ../main { with_tool }

test "a given schedule is reported round by round" with scenarios {
  with_tool(() => {
    result =
      run_command("--meters 2,1 --slot 500ms --noise 0 --schedule 2,4 --target 0.875 --fractions")
    expect result == CommandResult {
      stdout: """
        Schedule: 2,4 (2 rounds, 3.000 s)
        Worst odds that all are heard: 87.5000%, with 2 meters
        Target: 0.875, reached

        1 meter
        Round  Slots  Ends at   Lone  Collided  Noise  Heard  Waiting  All heard
            1      2  1.000 s  1.000     0.000  0.000  1.000    0.000  100.0000%
            2      4  3.000 s  0.000     0.000  0.000  1.000    0.000  100.0000%
        Average time until all are heard or retries run out: 1.000 s
        Average failures (meters that run out of retries): 0.000
        Exact odds that all are heard: 1/1

        2 meters
        Round  Slots  Ends at   Lone  Collided  Noise  Heard  Waiting  All heard
            1      2  1.000 s  1.000     1.000  0.000  1.000    1.000   50.0000%
            2      4  3.000 s  0.750     0.250  0.000  1.750    0.250   87.5000%
        Average time until all are heard or retries run out: 2.000 s
        Average failures (meters that run out of retries): 0.250
        Exact odds that all are heard: 7/8

        """,
    }
  })
}

// These figures came from a separate program, which tried every choice of slots with exact
// fractions and put the noise on the slots. In each column, rounding another way would change one
// of them.
test "a report with noise rounds each figure its own way, and keeps the windows as given"
    with scenarios {
  with_tool(() => {
    result = run_command("--meters 5,3,5 --slot 1500us --noise 7% --schedule 8,4,4 --fractions")
    expect result == CommandResult {
      exit_code: 1,
      stdout: """
        Schedule: 8,4,4 (3 rounds, 0.024000 s)
        Worst odds that all are heard: 80.2148%, with 5 meters
        Target: 99%, missed

        3 meters
        Round  Slots     Ends at   Lone  Collided  Noise  Heard  Waiting  All heard
            1      8  0.012000 s  2.296     0.704  0.161  2.136    0.864   52.7859%
            2      4  0.018000 s  0.655     0.209  0.046  2.746    0.254   85.4185%
            3      4  0.024000 s  0.198     0.056  0.014  2.930    0.070   95.9118%
        Average time until all are heard or retries run out: 0.015708 s
        Average failures (meters that run out of retries): 0.070
        Exact odds that all are heard: 1964274126152221061577/2048000000000000000000

        5 meters
        Round  Slots     Ends at   Lone  Collided  Noise  Heard  Waiting  All heard
            1      8  0.012000 s  2.930     2.070  0.205  2.725    2.275   14.2670%
            2      4  0.018000 s  1.327     0.947  0.093  3.960    1.040   53.2396%
            3      4  0.024000 s  0.691     0.348  0.048  4.604    0.396   80.2148%
        Average time until all are heard or retries run out: 0.019950 s
        Average failures (meters that run out of retries): 0.396
        Exact odds that all are heard: 1682227432263443327906263381827/2097152000000000000000000000000

        """,
    }
  })
}

test "sizes are reported in order and once each, and the largest is named if they tie"
    with scenarios {
  with_tool(() => {
    result = run_command("--meters 3,1,3 --slot 40ms --noise 100% --schedule 4")
    expect result == CommandResult {
      exit_code: 1,
      stdout: """
        Schedule: 4 (1 round, 0.160 s)
        Worst odds that all are heard: 0.0000%, with 3 meters
        Target: 99%, missed

        1 meter
        Round  Slots  Ends at   Lone  Collided  Noise  Heard  Waiting  All heard
            1      4  0.160 s  1.000     0.000  1.000  0.000    1.000    0.0000%
        Average time until all are heard or retries run out: 0.160 s
        Average failures (meters that run out of retries): 1.000

        3 meters
        Round  Slots  Ends at   Lone  Collided  Noise  Heard  Waiting  All heard
            1      4  0.160 s  1.687     1.313  1.688  0.000    3.000    0.0000%
        Average time until all are heard or retries run out: 0.160 s
        Average failures (meters that run out of retries): 3.000

        """,
    }
  })
}

test "output that can't be written exits with 3, whether or not the target is reached"
    with scenarios {
  with_tool(() => {
    process = start_command("--meters {each(1, 2)} --slot 1s --noise 0 --schedule 2")
    process.close_output()
    expect process.wait_for_exit(1m) == 3
    expect process.stderr().contains("reconnect: the output is incomplete")
  })
}
