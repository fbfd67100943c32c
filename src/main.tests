// Runs the real main on a simulated machine, for the tests in end_to_end/, which has a file for
// each subject.
import server/scenarios { run_command }

pub fn with_tool(scene: fn()) { scenarios.run(main, autostart: false, scene) }

// Returns the exit code, and the report as far as its first table.
pub fn headline(arguments: Str) -> (Int, Text) {
  result = run_command(arguments)
  (result.exit_code, result.stdout.cut_text("\n\n").0)
}
