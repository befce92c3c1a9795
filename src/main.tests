// Runs the real main on a simulated machine. These tests cover its command line, input and output,
// and report.tests has what it prints about a depot.
import server/scenarios { CommandResult, run_command, start_command, write_file }

// Runs the command on a depot, which has to give the same from a file as from standard input.
pub fn report_on(depot: Str, options: Str = "") -> CommandResult {
  var outcome = CommandResult {}
  scenarios.run(main, autostart: false, files: [("depot.txt", depot)], () => {
    outcome = run_command("depot.txt {options}")
    expect run_command("- {options}", input: depot) == outcome
  })

  outcome
}

pub const one_siding = "train A 100\ntrain B 100\ntrain C 80,5\nsiding S 200\n"

test "a second --order is refused, and can't hide an impossible first one" with scenarios {
  expect report_on(one_siding, "--order 'C A B' --order 'A B C'")
    == CommandResult { exit_code: 2, stderr: "sidings: --order was given twice (see --help)\n" }
}

test "bad input exits with 2, and prints no results" with scenarios {
  expect report_on("train A")
    == CommandResult { exit_code: 2, stderr: "sidings: line 1: expected \"train NAME LENGTH\"\n" }
  expect report_on(one_siding, "--order 'C A'")
    == CommandResult { exit_code: 2, stderr: "sidings: the order leaves out B\n" }
  scenarios.run(main, autostart: false, () => {
    expect run_command("x")
      == CommandResult { exit_code: 2, stderr: "sidings: \"x\": no such file or folder\n" }
    write_file("latin1", [u8(0xe9)])
    expect run_command("latin1")
      == CommandResult { exit_code: 2, stderr: "sidings: the depot file isn't UTF-8 text\n" }
    expect run_command("").exit_code == 2
  })
}

test "a reader that goes away ends the tool with 141" with scenarios {
  scenarios.run(main, autostart: false, files: [("depot.txt", one_siding)], () => {
    process = start_command("depot.txt")
    process.close_output()
    expect process.wait_for_exit(1m) == 141
  })
}
