// These tests run the real main on a simulated machine.
import server/scenarios { CommandResult, run_command }

fn with_tool(scene: fn()) { scenarios.run(main, autostart: false, scene) }

test "a given schedule is reported round by round" with scenarios {
  with_tool(() => {
    result = run_command("--meters 2,1 --slot 500ms --noise 0 --schedule 2,4 --fractions")
    expect result == CommandResult {
      stdout: """
        Schedule: 2,4 (2 rounds, 3.000 s)
        Worst odds that all are heard: 87.5000%, with 2 meters

        1 meter
        Round  Slots  Ends at   Lone  Collided  Noise  Heard  Waiting  All heard
            1      2  1.000 s  1.000     0.000  0.000  1.000    0.000  100.0000%
            2      4  3.000 s  0.000     0.000  0.000  1.000    0.000  100.0000%
        Average time until all are heard or retries run out: 1.000 s
        Average failures (meters that run out of retries): 0.000
        Exact odds that all are heard: 1/1

        2 meters
        Round  Slots  Ends at   Lone  Collided  Noise  Heard  Waiting  All heard
            1      2  1.000 s  1.000     1.000  0.000  1.000    1.000   50.0000%
            2      4  3.000 s  0.750     0.250  0.000  1.750    0.250   87.5000%
        Average time until all are heard or retries run out: 2.000 s
        Average failures (meters that run out of retries): 0.250
        Exact odds that all are heard: 7/8

        """,
    }
  })
}

fn expect_refusal(arguments: Str, message: Str) {
  result = run_command(arguments)
  expect result.exit_code == 2 and result.stdout == ""
  expect result.stderr.contains(message)
}

test "a bad value is refused, with its option's name" with scenarios {
  with_tool(() => {
    expect_refusal("--meters 0 --slot 1s --noise 0 --schedule 2", "--meters has to be whole")
    expect_refusal("--meters 2 --slot 0s --noise 0 --schedule 2", "--slot: has to be longer")
    expect_refusal("--meters 2 --slot 1s --noise 5 --schedule 2", "--noise has to be a chance")
    expect_refusal("--meters 2 --slot 1s --schedule 2", "--noise is needed")
    expect_refusal("--meters 9 --meters 2 --slot 1s --noise 0 --schedule 2", "given twice")
  })
}
