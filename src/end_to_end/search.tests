// The search for the best schedule, when all the meters are needed and there's no deadline.
import server/scenarios { CommandResult, run_command }
import ../main { headline, with_tool }

test "the best schedule is recommended" with scenarios {
  with_tool(() => {
    expect headline("--meters 1,2 --slot 1s --noise 0 --windows 5,4,200")
      == (
        0,
        """
          Best schedule: 4,5,5 (3 rounds, 14.000 s)
          Worst odds that all are heard: 99.0000%, with 2 meters
          Target: 99%, reached
          """,
      )
    expect headline("--meters 1,2 --slot 1s --noise 0 --windows 5,4,200 --retries 1")
      == (
        0,
        """
          Best schedule: 200 (1 round, 200.000 s)
          Worst odds that all are heard: 99.5000%, with 2 meters
          Target: 99%, reached
          """,
      )
  })
}

test "odds that equal the target reach it, and the narrower start wins a tie" with scenarios {
  with_tool(() => {
    result = run_command("--meters 2 --slot 40ms --noise 0 --windows 5,4 --retries 3 --target 95%")
    expect result == CommandResult {
      stdout: """
        Best schedule: 4,5 (2 rounds, 0.360 s)
        Worst odds that all are heard: 95.0000%, with 2 meters
        Target: 95%, reached

        2 meters
        Round  Slots  Ends at   Lone  Collided  Noise  Heard  Waiting  All heard
            1      4  0.160 s  1.500     0.500  0.000  1.500    0.500   75.0000%
            2      5  0.360 s  0.400     0.100  0.000  1.900    0.100   95.0000%
        Average time until all are heard or retries run out: 0.210 s
        Average failures (meters that run out of retries): 0.100

        """,
    }
  })
}

// One meter with a noise of 50% is still waiting after n rounds with the chance 1 / 2^n.
test "the search uses the given noise and target, and allows seven retries unless told"
    with scenarios {
  with_tool(() => {
    common = "--meters 1 --slot 1s --noise 50% --windows 1"
    expect headline("{common} --target 99.6%")
      == (
        0,
        """
          Best schedule: 1,1,1,1,1,1,1,1 (8 rounds, 8.000 s)
          Worst odds that all are heard: 99.6093%, with 1 meter
          Target: 99.6%, reached
          """,
      )
    expect headline("{common} --target 99.7%")
      == (
        1,
        """
          No permitted schedule reaches the target.
          Longest schedule: 1,1,1,1,1,1,1,1 (8 rounds, 8.000 s)
          Worst odds that all are heard: 99.6093%, with 1 meter
          Target: 99.7%, missed
          """,
      )
  })
}

test "if no schedule will do, the longest is reported with the given noise, for every size"
    with scenarios {
  with_tool(() => {
    result = run_command("--meters 3,2 --slot 1s --noise 10% --windows 2,1 --retries 2")
    expect result == CommandResult {
      exit_code: 1,
      stdout: """
        No permitted schedule reaches the target.
        Longest schedule: 2,2,2 (3 rounds, 6.000 s)
        Worst odds that all are heard: 55.4951%, with 3 meters
        Target: 99%, missed

        2 meters
        Round  Slots  Ends at   Lone  Collided  Noise  Heard  Waiting  All heard
            1      2  2.000 s  1.000     1.000  0.100  0.900    1.100   40.5000%
            2      2  4.000 s  0.595     0.505  0.060  1.435    0.565   69.0525%
            3      2  6.000 s  0.309     0.256  0.031  1.714    0.286   84.2815%
        Average time until all are heard or retries run out: 3.809 s
        Average failures (meters that run out of retries): 0.286

        3 meters
        Round  Slots  Ends at   Lone  Collided  Noise  Heard  Waiting  All heard
            1      2  2.000 s  0.750     2.250  0.075  0.675    2.325    0.0000%
            2      2  4.000 s  0.918     1.407  0.092  1.501    1.499   27.3375%
            3      2  6.000 s  0.700     0.798  0.070  2.132    0.868   55.4951%
        Average time until all are heard or retries run out: 5.453 s
        Average failures (meters that run out of retries): 0.868

        """,
    }
  })
}

test "a missed target exits with 1, and still shows the odds" with scenarios {
  with_tool(() => {
    expect headline("--meters 2 --slot 1s --noise 0 --windows 2,1 --retries 2")
      == (
        1,
        """
          No permitted schedule reaches the target.
          Longest schedule: 2,2,2 (3 rounds, 6.000 s)
          Worst odds that all are heard: 87.5000%, with 2 meters
          Target: 99%, missed
          """,
      )
    expect headline("--meters 3,2 --slot 1s --noise 100% --schedule 9")
      == (
        1,
        """
          Schedule: 9 (1 round, 9.000 s)
          Worst odds that all are heard: 0.0000%, with 3 meters
          Target: 99%, missed
          """,
      )
  })
}
