// Runs the real main on depots with times, and compares all that it prints.
import server/scenarios { CommandResult }
import ./main { report_on }

test "the counts and the closure table keep to the times" with scenarios {
  depot = """
    train A 200 20:00
    train B 80 20:30
    train C 110 21:00
    train D 55 22:00
    train E 110 23:00
    train F 80 24:30
    departures 21:45 29:00 29:20 29:40 30:00 30:20
    loop V1 60
    siding V2 200
    siding V3 110
    loop V4 165
    siding V5 80
    main-line no
    """
  stdout = """
    Arrivals: A (200 m) at 20:00, B (80 m) at 20:30, C (110 m) at 21:00, D (55 m) at 22:00, E (110 m) at 23:00, F (80 m) at 24:30
    Departures: 21:45, 29:00, 29:20, 29:40, 30:00, 30:20
    There's no main line, so every train has to use a track.

    Possible departure orders: 360 of 720

    Track closed  Kind    Length  Orders lost  Orders left
    V2            siding   200 m          360            0
    V4            loop     165 m          300           60
    V3            siding   110 m          300           60
    V5            siding    80 m          200          160
    V1            loop      60 m           30          330

    """
  expect report_on(depot) == CommandResult { stdout }
}

test "a train that leaves as it arrives runs through, whatever the minimum stay" with scenarios {
  depot = """
    min-stay 20
    departures 9:15 09:25 10:00
    train A 100 9:05
    train B 300 9:15
    train C 80 9:40
    loop L1 100
    """
  stdout = """
    Order B A C is possible:
       1.  09:05  A enters L1              L1 holds A (100 of 100 m)
       2.  09:15  B runs straight through
       3.  09:25  A departs from L1        L1 is empty
       4.  09:40  C enters L1              L1 holds C (80 of 100 m)
       5.  10:00  C departs from L1        L1 is empty
    It's lost if L1 is closed.

    """
  expect report_on(depot, "--order 'B A C'") == CommandResult { stdout }
}

test "without a main line, it enters a track and leaves in the same minute" with scenarios {
  depot = """
    train A 100 00:00
    train B 50 00:10
    departures 00:10 00:20
    siding S1 150
    main-line no
    """
  stdout = """
    Order B A is possible:
       1.  00:00  A enters S1        S1 holds A (100 of 150 m)
       2.  00:10  B enters S1        S1 holds A B (150 of 150 m)
       3.  00:10  B departs from S1  S1 holds A (100 of 150 m)
       4.  00:20  A departs from S1  S1 is empty
    It's lost if S1 is closed.

    """
  expect report_on(depot, "--order 'B A'") == CommandResult { stdout }
}

test "an order breaks down where a train is blocked" with scenarios {
  depot = """
    train TGV 200.19 21:40
    train TER1 72.36 22:15
    train TER2 110 24:05
    departures 29:40 30:05 30:30
    siding S1 320
    loop L1 100
    order TER2 TGV TER1
    order TGV TER1 TER2
    """
  stdout = """
    Arrivals: TGV (200.19 m) at 21:40, TER1 (72.36 m) at 22:15, TER2 (110 m) at 24:05
    Departures: 29:40, 30:05, 30:30
    A train may run straight through on the main line.

    Possible departure orders: 3 of 6
    Possible required orders: 1 of 2

    Order TER2 TGV TER1 is possible:
       1.  21:40  TGV enters S1         S1 holds TGV (200.19 of 320 m)
       2.  22:15  TER1 enters L1        L1 holds TER1 (72.36 of 100 m)
       3.  24:05  TER2 enters S1        S1 holds TGV TER2 (310.19 of 320 m)
       4.  29:40  TER2 departs from S1  S1 holds TGV (200.19 of 320 m)
       5.  30:05  TGV departs from S1   S1 is empty
       6.  30:30  TER1 departs from L1  L1 is empty
    It's lost if S1 or L1 is closed.

    Order TGV TER1 TER2 is impossible.
    At 29:40 TGV is blocked by another train.

    Track closed  Kind    Length  Orders lost  Orders left  Required orders lost
    S1            siding   320 m            3            0                     1
    L1            loop     100 m            3            0                     1

    """
  expect report_on(depot) == CommandResult { exit_code: 1, stdout }
}

test "an order breaks down where a train can't spend the night" with scenarios {
  depot = """
    train TGV 200.19 21:40
    train TER1 72.36 22:15
    train TER2 110 22:50
    train Fret 300 23:10
    departures 29:40 30:05 30:30 47:59
    siding S1 320
    loop L1 200
    order Fret TER2 TGV TER1
    """
  stdout = """
    Arrivals: TGV (200.19 m) at 21:40, TER1 (72.36 m) at 22:15, TER2 (110 m) at 22:50, Fret (300 m) at 23:10
    Departures: 29:40, 30:05, 30:30, 47:59
    A train may run straight through on the main line.

    Possible departure orders: 0 of 24
    Possible required orders: 0 of 1

    Order Fret TER2 TGV TER1 is impossible.
    At 23:10 there's no room for Fret.

    Track closed  Kind    Length  Orders lost  Orders left  Required orders lost
    S1            siding   320 m            0            0                     0
    L1            loop     200 m            0            0                     0

    """
  expect report_on(depot) == CommandResult { exit_code: 1, stdout }
}

test "an arrival with no room is named before a departure in the same minute" with scenarios {
  depot = """
    train A 100 08:00
    train B 100 08:11
    train C 100 08:30
    train D 100 08:50
    departures 08:30 08:50 09:00 09:30
    min-stay 20
    loop L1 200
    order C A B D
    order A B C D
    order D A B C
    """
  stdout = """
    Arrivals: A (100 m) at 08:00, B (100 m) at 08:11, C (100 m) at 08:30, D (100 m) at 08:50
    Departures: 08:30, 08:50, 09:00, 09:30
    Minimum stay: 20 min
    A train may run straight through on the main line.

    Possible departure orders: 1 of 24
    Possible required orders: 0 of 3

    Order C A B D is impossible.
    At 08:50 there's no room for D.

    Order A B C D is impossible.
    At 08:30 there's no room for C.

    Order D A B C is impossible.
    At 08:30 there's no room for C.

    Track closed  Kind  Length  Orders lost  Orders left  Required orders lost
    L1            loop   200 m            1            0                     0

    """
  expect report_on(depot) == CommandResult { exit_code: 1, stdout }
}

test "a departure gets the first reason that's true" with scenarios {
  depot = """
    train A 100 08:00
    train B 100 08:11
    train C 100 08:45
    departures 08:30 09:05 09:30
    min-stay 20
    siding S1 200
    order B A C
    order C A B
    order A C B
    order A B C
    """
  stdout = """
    Arrivals: A (100 m) at 08:00, B (100 m) at 08:11, C (100 m) at 08:45
    Departures: 08:30, 09:05, 09:30
    Minimum stay: 20 min
    A train may run straight through on the main line.

    Possible departure orders: 0 of 6
    Possible required orders: 0 of 4

    Order B A C is impossible.
    At 08:30 B hasn't stayed long enough.

    Order C A B is impossible.
    At 08:30 C hasn't arrived.

    Order A C B is impossible.
    At 08:30 A is blocked by another train.

    Order A B C is impossible.
    At 08:30 A is blocked by another train.

    Track closed  Kind    Length  Orders lost  Orders left  Required orders lost
    S1            siding   200 m            0            0                     0

    """
  expect report_on(depot) == CommandResult { exit_code: 1, stdout }
}
