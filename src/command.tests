// Runs the real main on a depot, both from a file and from standard input.
import server/scenarios { CommandResult, run_command }
import ./main

pub fn report_on(depot: Str, options: Str = "") -> CommandResult {
  var outcome = CommandResult {}
  scenarios.run(main.main, autostart: false, files: [("depot.txt", depot)], () => {
    outcome = run_command("depot.txt {options}")
    expect run_command("- {options}", input: depot) == outcome
  })

  outcome
}
