// These tests run the real main on a simulated machine.
import server/scenarios { CommandResult, run_command }

fn with_tool(scene: fn()) { scenarios.run(main, autostart: false, scene) }

test "a given schedule is reported round by round" with scenarios {
  with_tool(() => {
    result =
      run_command("--meters 2,1 --slot 500ms --noise 0 --schedule 2,4 --target 0.875 --fractions")
    expect result == CommandResult {
      stdout: """
        Schedule: 2,4 (2 rounds, 3.000 s)
        Worst odds that all are heard: 87.5000%, with 2 meters
        Target: 0.875, reached

        1 meter
        Round  Slots  Ends at   Lone  Collided  Noise  Heard  Waiting  All heard
            1      2  1.000 s  1.000     0.000  0.000  1.000    0.000  100.0000%
            2      4  3.000 s  0.000     0.000  0.000  1.000    0.000  100.0000%
        Average time until all are heard or retries run out: 1.000 s
        Average failures (meters that run out of retries): 0.000
        Exact odds that all are heard: 1/1

        2 meters
        Round  Slots  Ends at   Lone  Collided  Noise  Heard  Waiting  All heard
            1      2  1.000 s  1.000     1.000  0.000  1.000    1.000   50.0000%
            2      4  3.000 s  0.750     0.250  0.000  1.750    0.250   87.5000%
        Average time until all are heard or retries run out: 2.000 s
        Average failures (meters that run out of retries): 0.250
        Exact odds that all are heard: 7/8

        """,
    }
  })
}

// Returns the exit code, and the report as far as its first table.
fn headline(arguments: Str) -> (Int, Text) {
  result = run_command(arguments)
  (result.exit_code, result.stdout.cut_text("\n\n").0)
}

test "the best schedule is recommended" with scenarios {
  with_tool(() => {
    expect headline("--meters 1,2 --slot 1s --noise 0 --windows 5,4,200")
      == (
        0,
        """
          Best schedule: 4,5,5 (3 rounds, 14.000 s)
          Worst odds that all are heard: 99.0000%, with 2 meters
          Target: 99%, reached
          """,
      )
    expect headline("--meters 1,2 --slot 1s --noise 0 --windows 5,4,200 --retries 1")
      == (
        0,
        """
          Best schedule: 200 (1 round, 200.000 s)
          Worst odds that all are heard: 99.5000%, with 2 meters
          Target: 99%, reached
          """,
      )
  })
}

test "a missed target exits with 1, and still shows the odds" with scenarios {
  with_tool(() => {
    expect headline("--meters 2 --slot 1s --noise 0 --windows 2,1 --retries 2")
      == (
        1,
        """
          No permitted schedule reaches the target.
          Longest schedule: 2,2,2 (3 rounds, 6.000 s)
          Worst odds that all are heard: 87.5000%, with 2 meters
          Target: 99%, missed
          """,
      )
    expect headline("--meters 3,2 --slot 1s --noise 100% --schedule 9")
      == (
        1,
        """
          Schedule: 9 (1 round, 9.000 s)
          Worst odds that all are heard: 0.0000%, with 3 meters
          Target: 99%, missed
          """,
      )
  })
}

fn expect_refusal(arguments: Str, message: Str) {
  result = run_command(arguments)
  expect result.exit_code == 2 and result.stdout == ""
  expect result.stderr.contains(message)
}

test "a bad value is refused, with its option's name" with scenarios {
  with_tool(() => {
    expect_refusal("--meters 0 --slot 1s --noise 0 --schedule 2", "--meters has to be whole")
    expect_refusal("--meters 2 --slot 0s --noise 0 --schedule 2", "--slot: has to be longer")
    expect_refusal("--meters 2 --slot 1s --noise 5 --schedule 2", "--noise has to be a chance")
    expect_refusal("--meters 2 --slot 1s --schedule 2", "--noise is needed")
    expect_refusal("--meters 9 --meters 2 --slot 1s --noise 0 --schedule 2", "given twice")
  })
}

test "the search's options are checked" with scenarios {
  with_tool(() => {
    common = "--meters 2 --slot 1s --noise 0"
    expect_refusal(common, "--windows is needed")
    expect_refusal("{common} --windows 2 --schedule 2", "--schedule can't be given with")
    expect_refusal("{common} --retries 2 --schedule 2", "--schedule can't be given with")
    expect_refusal("{common} --windows 2 --retries -1", "--retries")
    expect_refusal("{common} --windows 2 --target 100%", "from 0.0001% to 99.9999%")
    expect_refusal("{common} --windows 2 --target 0", "from 0.0001% to 99.9999%")
  })
}
