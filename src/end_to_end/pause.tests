// What `--pause` does, alone or with a share or a deadline.
import server/scenarios { CommandResult, run_command }
import ../main { headline, with_tool }

test "a pause is in each time that comes after it" with scenarios {
  with_tool(() => {
    result = run_command("--meters 20 --slot 40ms --noise 2% --schedule 64,32,16 --pause 200ms")
    expect result == CommandResult {
      exit_code: 1,
      stdout: """
        Schedule: 64,32,16 (3 rounds, 4.880 s)
        Worst odds that all are heard: 93.3417%, with 20 meters
        Target: 99%, missed

        20 meters
        Round  Slots  Ends at    Lone  Collided  Noise   Heard  Waiting  All heard
            1     64  2.560 s  14.827     5.173  0.297  14.531    5.469    2.3973%
            2     32  4.040 s   4.589     0.880  0.092  19.028    0.972   59.4950%
            3     16  4.880 s   0.860     0.111  0.017  19.872    0.128   93.3417%
        Average time until all are heard or retries run out: 4.345 s
        Average failures (meters that run out of retries): 0.128

        """,
    }
  })
}

test "the average time includes a pause only for the outages that go on to the next round"
    with scenarios {
  with_tool(() => {
    result = run_command(
      "--meters 2 --slot 1s --noise 0 --target 87.5% --schedule 2,2,2 --pause 1s --fractions"
    )
    expect result == CommandResult {
      stdout: """
        Schedule: 2,2,2 (3 rounds, 8.000 s)
        Worst odds that all are heard: 87.5000%, with 2 meters
        Target: 87.5%, reached

        2 meters
        Round  Slots  Ends at   Lone  Collided  Noise  Heard  Waiting  All heard
            1      2  2.000 s  1.000     1.000  0.000  1.000    1.000   50.0000%
            2      2  5.000 s  0.500     0.500  0.000  1.500    0.500   75.0000%
            3      2  8.000 s  0.250     0.250  0.000  1.750    0.250   87.5000%
        Average time until all are heard or retries run out: 4.250 s
        Average failures (meters that run out of retries): 0.250
        Exact odds that all are heard: 7/8

        """,
    }
  })
}

test "one round has no pause, but a pause that isn't whole milliseconds still gives six decimals"
    with scenarios {
  with_tool(() => {
    result =
      run_command("--meters 3 --slot 40ms --noise 10% --target 50% --schedule 16 --pause 250us")
    expect result == CommandResult {
      stdout: """
        Schedule: 16 (1 round, 0.640000 s)
        Worst odds that all are heard: 59.8007%, with 3 meters
        Target: 50%, reached

        3 meters
        Round  Slots     Ends at   Lone  Collided  Noise  Heard  Waiting  All heard
            1     16  0.640000 s  2.636     0.364  0.264  2.373    0.627   59.8007%
        Average time until all are heard or retries run out: 0.640000 s
        Average failures (meters that run out of retries): 0.627

        """,
    }
  })
}

test "a pause needn't be a whole number of slots, and works with a share" with scenarios {
  with_tool(() => {
    result = run_command(
      "--meters 10,20 --slot 40ms --noise 5% --schedule 32,32,16,16 --heard 90% --pause 1500us"
    )
    expect result == CommandResult {
      stdout: """
        Schedule: 32,32,16,16 (4 rounds, 3.844500 s)
        Worst odds that at least 90% are heard: 99.5512%, with 20 meters
        Target: 99%, reached

        10 meters, 9 needed
        Round  Slots     Ends at   Lone  Collided  Noise  Heard  Waiting  All heard  Enough heard
            1     32  1.280000 s  7.514     2.486  0.376  7.138    2.862   12.4491%      19.0014%
            2     32  2.561500 s  2.608     0.254  0.130  9.616    0.384   77.3520%      87.4480%
            3     16  3.203000 s  0.359     0.025  0.018  9.957    0.043   97.1000%      98.7735%
            4     16  3.844500 s  0.040     0.002  0.002  9.996    0.004   99.7143%      99.9088%
        Average time until all are heard or retries run out: 2.565853 s
        Average failures (meters that run out of retries): 0.004

        20 meters, 18 needed
        Round  Slots     Ends at    Lone  Collided  Noise   Heard  Waiting  All heard  Enough heard
            1     32  1.280000 s  10.940     9.060  0.547  10.393    9.607    0.0155%       0.2916%
            2     32  2.561500 s   7.178     2.428  0.359  17.213    2.787   18.8438%      52.2147%
            3     16  3.203000 s   2.255     0.531  0.113  19.356    0.644   70.3629%      93.1598%
            4     16  3.844500 s   0.577     0.066  0.029  19.905    0.095   94.3624%      99.5512%
        Average time until all are heard or retries run out: 3.272039 s
        Average failures (meters that run out of retries): 0.095

        """,
    }
  })
}

test "a search reports its schedule with the pauses" with scenarios {
  with_tool(() => {
    result = run_command("--meters 5,12 --slot 40ms --noise 2% --windows 32 --pause 150ms")
    expect result == CommandResult {
      stdout: """
        Best schedule: 32,32,32,32 (4 rounds, 5.570 s)
        Worst odds that all are heard: 99.9105%, with 12 meters
        Target: 99%, reached

        5 meters
        Round  Slots  Ends at   Lone  Collided  Noise  Heard  Waiting  All heard
            1     32  1.280 s  4.403     0.597  0.088  4.315    0.685   65.0982%
            2     32  2.710 s  0.659     0.025  0.013  4.961    0.039   97.4702%
            3     32  4.140 s  0.037     0.001  0.001  4.998    0.002   99.8845%
            4     32  5.570 s  0.001     0.001  0.000  4.999    0.001   99.9956%
        Average time until all are heard or retries run out: 1.817 s
        Average failures (meters that run out of retries): 0.001

        12 meters
        Round  Slots  Ends at   Lone  Collided  Noise   Heard  Waiting  All heard
            1     32  1.280 s  8.462     3.538  0.169   8.293    3.707    7.3613%
            2     32  2.710 s  3.294     0.413  0.066  11.521    0.479   76.2321%
            3     32  4.140 s  0.458     0.020  0.009  11.971    0.029   98.1464%
            4     32  5.570 s  0.028     0.001  0.001  11.998    0.002   99.9105%
        Average time until all are heard or retries run out: 2.971 s
        Average failures (meters that run out of retries): 0.002

        """,
    }
  })
}

// Without the option, this is the first example in README.md.
test "a pause of 0s changes nothing" with scenarios {
  with_tool(() => {
    result = run_command(
      "--meters 6 --slot 40ms --noise 2% --windows 4,8,16 --retries 4{each(" --pause 0s", "")}"
    )
    expect result == CommandResult {
      stdout: """
        Best schedule: 8,8,8,4,4 (5 rounds, 1.280 s)
        Worst odds that all are heard: 99.3111%, with 6 meters
        Target: 99%, reached

        6 meters
        Round  Slots  Ends at   Lone  Collided  Noise  Heard  Waiting  All heard
            1      8  0.320 s  3.077     2.923  0.062  3.015    2.985    6.8125%
            2      8  0.640 s  2.128     0.856  0.043  5.101    0.899   60.0264%
            3      8  0.960 s  0.739     0.160  0.015  5.826    0.174   91.1309%
            4      4  1.120 s  0.127     0.047  0.003  5.951    0.049   97.5405%
            5      4  1.280 s  0.035     0.013  0.001  5.986    0.014   99.3111%
        Average time until all are heard or retries run out: 0.764 s
        Average failures (meters that run out of retries): 0.014

        """,
    }
  })
}

// With no noise, two meters fail with the chance 1 / (the product of the windows).
test "the best schedule is the shortest with its pauses, and not the one with the fewest slots"
    with scenarios {
  with_tool(() => {
    (pause, best) = each(("999ms", "2,2,2 (3 rounds, 7.998 s)"), ("1001ms", "8 (1 round, 8.000 s)"))
    expect headline("--meters 2 --slot 1s --noise 0 --windows 2,8 --target 87.5% --pause {pause}")
      == (
        0,
        """
          Best schedule: {best}
          Worst odds that all are heard: 87.5000%, with 2 meters
          Target: 87.5%, reached
          """,
      )
  })
}

test "a long pause makes a few wide windows the best" with scenarios {
  with_tool(() => {
    result =
      run_command("--meters 6 --slot 40ms --noise 2% --windows 4,8,16,32 --retries 4 --pause 1s")
    expect result == CommandResult {
      stdout: """
        Best schedule: 32,16,8 (3 rounds, 4.240 s)
        Worst odds that all are heard: 99.2420%, with 6 meters
        Target: 99%, reached

        6 meters
        Round  Slots  Ends at   Lone  Collided  Noise  Heard  Waiting  All heard
            1     32  1.280 s  5.119     0.881  0.102  5.016    0.984   53.8281%
            2     16  2.920 s  0.898     0.085  0.018  5.897    0.103   94.1832%
            3      8  4.240 s  0.090     0.012  0.002  5.986    0.014   99.2420%
        Average time until all are heard or retries run out: 2.114 s
        Average failures (meters that run out of retries): 0.014

        """,
    }
  })
}

// The deadline's decimals are its own, and not the pause's.
test "a round that a pause pushes past the deadline doesn't count, and a search leaves it out"
    with scenarios {
  with_tool(() => {
    common = "--meters 2 --slot 1s --noise 0 --target 87.5% --deadline 8s"
    expect run_command("{common} --pause 1s {each("--schedule 2,2,2", "--windows 2")}").exit_code
      == 0
    expect headline("{common} --pause 1000001us --schedule 2,2,2")
      == (
        1,
        """
          Schedule: 2,2,2 (3 rounds, 8.000002 s)
          Worst odds that all are heard within 8.000 s: 75.0000%, with 2 meters
          Target: 87.5%, missed
          """,
      )
    expect headline("{common} --pause 1000001us --windows 2")
      == (
        1,
        """
          No permitted schedule reaches the target.
          Safest schedule: 2,2 (2 rounds, 5.000001 s)
          Worst odds that all are heard within 8.000 s: 75.0000%, with 2 meters
          Target: 87.5%, missed
          """,
      )
  })
}

test "the exact odds for the target leave out a round that the pauses make too late"
    with scenarios {
  with_tool(() => {
    result = run_command(
      "--meters 3 --slot 40ms --noise 10% --target 80% --schedule 8,8,4 --deadline 900ms"
        + " --pause 100ms --fractions"
    )
    expect result == CommandResult {
      stdout: """
        Schedule: 8,8,4 (3 rounds, 1.000 s)
        Worst odds that all are heard within 0.900 s: 86.7275%, with 3 meters
        Target: 80%, reached

        3 meters
        Round  Slots  Ends at   Lone  Collided  Noise  Heard  Waiting  All heard
            1      8  0.320 s  2.296     0.704  0.230  2.067    0.933   47.8406%
            2      8  0.740 s  0.820     0.113  0.082  2.805    0.195   86.7275%
            3      4  1.000 s  0.162     0.032  0.016  2.951    0.049   96.8475%
        Average time until all are heard or retries run out: 0.574 s
        Average failures (meters that run out of retries): 0.049
        Exact odds that all are heard: 7933753876887/8192000000000
        Exact odds for the target: 888090399/1024000000

        """,
    }
  })
}

test "if one meter is the worst size, the safest schedule is the shortest with the most rounds"
    with scenarios {
  with_tool(() => {
    result = run_command(
      "--meters 1,12 --slot 40ms --noise 50% --windows 1,4,6,16 --retries 3 --heard 25%"
        + " --deadline 2s --pause 100ms"
    )
    expect result == CommandResult {
      exit_code: 1,
      stdout: """
        No permitted schedule reaches the target.
        Safest schedule: 1,1,16,16 (4 rounds, 1.660 s)
        Worst odds that at least 25% are heard within 2.000 s: 93.7500%, with 1 meter
        Target: 99%, missed

        1 meter, 1 needed
        Round  Slots  Ends at   Lone  Collided  Noise  Heard  Waiting  All heard  Enough heard
            1      1  0.040 s  1.000     0.000  0.500  0.500    0.500   50.0000%      50.0000%
            2      1  0.180 s  0.500     0.000  0.250  0.750    0.250   75.0000%      75.0000%
            3     16  0.920 s  0.250     0.000  0.125  0.875    0.125   87.5000%      87.5000%
            4     16  1.660 s  0.125     0.000  0.062  0.937    0.063   93.7500%      93.7500%
        Average time until all are heard or retries run out: 0.388 s
        Average failures (meters that run out of retries): 0.063

        12 meters, 3 needed
        Round  Slots  Ends at   Lone  Collided  Noise  Heard  Waiting  All heard  Enough heard
            1      1  0.040 s  0.000    12.000  0.000  0.000   12.000    0.0000%       0.0000%
            2      1  0.180 s  0.000    12.000  0.000  0.000   12.000    0.0000%       0.0000%
            3     16  0.920 s  5.900     6.100  2.950  2.950    9.050   <0.0001%      58.8691%
            4     16  1.660 s  5.316     3.734  2.658  5.608    6.392    0.0931%      94.8508%
        Average time until all are heard or retries run out: 1.660 s
        Average failures (meters that run out of retries): 6.392

        """,
    }
  })
}
