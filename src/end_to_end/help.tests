// What `--help` says.
import server/scenarios { run_command }
import ../main { with_tool }

test "the help describes the share, the deadline and the pause, with times in whole microseconds"
    with scenarios {
  with_tool(() => {
    help = run_command("--help").stdout
    expect help.contains("--heard SHARE    the share of the meters that's enough")
    expect help.contains("--deadline TIME  the time within which")
    expect help.contains("--pause TIME     the time between one round and the next")

    times = help.lines().filter(line => line.contains(" TIME "))
    expect times.size == 3 and times.all(line => line.contains("in whole microseconds"))
  })
}
