// Runs the real main on depots with times, and compares all that it prints.
import server/scenarios { CommandResult, run_command }
import ./main

fn report_on(depot: Str, options: Str = "") -> CommandResult {
  var outcome = CommandResult {}
  scenarios.run(main.main, autostart: false, files: [("depot.txt", depot)], () => {
    outcome = run_command("depot.txt {options}")
    expect run_command("- {options}", input: depot) == outcome
  })

  outcome
}

test "the counts and the closure table keep to the times" with scenarios {
  depot = """
    train A 200 20:00
    train B 80 20:30
    train C 110 21:00
    train D 55 22:00
    train E 110 23:00
    train F 80 24:30
    departures 21:45 29:00 29:20 29:40 30:00 30:20
    loop V1 60
    siding V2 200
    siding V3 110
    loop V4 165
    siding V5 80
    main-line no
    """
  stdout = """
    Arrivals: A (200 m) at 20:00, B (80 m) at 20:30, C (110 m) at 21:00, D (55 m) at 22:00, E (110 m) at 23:00, F (80 m) at 24:30
    Departures: 21:45, 29:00, 29:20, 29:40, 30:00, 30:20
    There's no main line, so every train has to use a track.

    Possible departure orders: 360 of 720

    Track closed  Kind    Length  Orders lost  Orders left
    V2            siding   200 m          360            0
    V4            loop     165 m          300           60
    V3            siding   110 m          300           60
    V5            siding    80 m          200          160
    V1            loop      60 m           30          330

    """
  expect report_on(depot) == CommandResult { stdout }
}

test "a train that leaves as it arrives runs through, whatever the minimum stay" with scenarios {
  depot = """
    min-stay 20
    departures 9:15 09:25 10:00
    train A 100 9:05
    train B 300 9:15
    train C 80 9:40
    loop L1 100
    """
  stdout = """
    Order B A C is possible:
       1.  09:05  A enters L1              L1 holds A (100 of 100 m)
       2.  09:15  B runs straight through
       3.  09:25  A departs from L1        L1 is empty
       4.  09:40  C enters L1              L1 holds C (80 of 100 m)
       5.  10:00  C departs from L1        L1 is empty
    It's lost if L1 is closed.

    """
  expect report_on(depot, "--order 'B A C'") == CommandResult { stdout }
}

test "without a main line, it enters a track and leaves in the same minute" with scenarios {
  depot = """
    train A 100 00:00
    train B 50 00:10
    departures 00:10 00:20
    siding S1 150
    main-line no
    """
  stdout = """
    Order B A is possible:
       1.  00:00  A enters S1        S1 holds A (100 of 150 m)
       2.  00:10  B enters S1        S1 holds A B (150 of 150 m)
       3.  00:10  B departs from S1  S1 holds A (100 of 150 m)
       4.  00:20  A departs from S1  S1 is empty
    It's lost if S1 is closed.

    """
  expect report_on(depot, "--order 'B A'") == CommandResult { stdout }
}

test "the next morning's times are refused unless their hours run on" with scenarios {
  outcome =
    report_on("train A 100 22:15\ntrain B 100 23:40\ndepartures 05:40 06:05\nsiding S1 200\n")
  expect outcome.exit_code == 2 and outcome.stdout == "" and outcome.stderr.contains("midnight")
}
