// These tests run the real main on a simulated machine.
import server/scenarios { CommandResult, run_command, start_command, write_file }

// Runs the command on a depot, which has to give the same from a file as from standard input.
pub fn report_on(depot: Str, options: Str = "") -> CommandResult {
  var outcome = CommandResult {}
  scenarios.run(main, autostart: false, files: [("depot.txt", depot)], () => {
    outcome = run_command("depot.txt {options}")
    expect run_command("- {options}", input: depot) == outcome
  })

  outcome
}

const one_siding = "train A 100\ntrain B 100\ntrain C 80,5\nsiding S 200\n"

test "reports on a depot from a file or from standard input" with scenarios {
  stdout = """
    Arrivals: A (100 m), B (100 m), C (80.5 m)
    A train may run straight through on the main line.

    Possible departure orders: 5 of 6

    Track closed  Kind    Length  Orders lost  Orders left
    S             siding   200 m            4            1

    """
  expect report_on(one_siding) == CommandResult { stdout }
}

test "prints each required order's moves, and exits with 1 if one is impossible" with scenarios {
  stdout = """
    Arrivals: A (100 m), B (100 m), C (80.5 m)
    A train may run straight through on the main line.

    Possible departure orders: 5 of 6
    Possible required orders: 1 of 2

    Order C B A is possible:
       1.  A enters S               S holds A (100 of 200 m)
       2.  B enters S               S holds A B (200 of 200 m)
       3.  C runs straight through
       4.  B departs from S         S holds A (100 of 200 m)
       5.  A departs from S         S is empty
    It's lost if S is closed.

    Order C A B is impossible.

    Track closed  Kind    Length  Orders lost  Orders left  Required orders lost
    S             siding   200 m            4            1                     1

    """
  expect report_on("{one_siding}order C B A\norder C A B") == CommandResult { exit_code: 1, stdout }
  expect report_on("{one_siding}order C B A").exit_code == 0
}

test "--order answers for that order alone" with scenarios {
  two_tracks = "train A 1\ntrain B 1\nsiding S 1\nloop L 2\nmain-line no\norder A B"
  expect report_on(two_tracks, "--order 'B A'") == CommandResult {
    stdout: """
      Order B A is possible:
         1.  A enters L        L holds A (1 of 2 m)
         2.  B enters S        S holds B (1 of 1 m)
         3.  B departs from S  S is empty
         4.  A departs from L  L is empty
      It's lost if L or S is closed.

      """,
  }

  expect report_on(two_tracks, "--order 'A B'").stdout
    .ends_with("It survives the closure of any one track.\n")
  expect report_on(one_siding, "--order 'C A B'")
    == CommandResult { exit_code: 1, stdout: "Order C A B is impossible.\n" }
  expect report_on(one_siding, "--order 'C A'")
    == CommandResult { exit_code: 2, stderr: "sidings: the order leaves out B\n" }
}

test "a second --order is refused, and can't hide an impossible first one" with scenarios {
  expect report_on(one_siding, "--order 'C A B' --order 'A B C'")
    == CommandResult { exit_code: 2, stderr: "sidings: --order was given twice (see --help)\n" }
}

test "bad input exits with 2, and prints no results" with scenarios {
  expect report_on("train A")
    == CommandResult { exit_code: 2, stderr: "sidings: line 1: expected \"train NAME LENGTH\"\n" }
  scenarios.run(main, autostart: false, () => {
    expect run_command("x")
      == CommandResult { exit_code: 2, stderr: "sidings: \"x\": no such file or folder\n" }
    write_file("latin1", [u8(0xe9)])
    expect run_command("latin1")
      == CommandResult { exit_code: 2, stderr: "sidings: the depot file isn't UTF-8 text\n" }
    expect run_command("").exit_code == 2
  })
}

test "a reader that goes away ends the tool with 141" with scenarios {
  scenarios.run(main, autostart: false, files: [("depot.txt", one_siding)], () => {
    process = start_command("depot.txt")
    process.close_output()
    expect process.wait_for_exit(1m) == 141
  })
}
