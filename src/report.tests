// Runs the real main on depots that were written by hand, and compares all that it prints.
// whole_report.tests does the same for generated ones.
import server/scenarios { CommandResult }
import ./depot { Length, TrackKind }
import ./main { one_siding, report_on }

// What follows the heading in the report on examples/night.txt, and on depots much like it.
const night_results = """
  Possible departure orders: 3 of 6
  Possible required orders: 1 of 2

  Order TER2 TGV TER1 is possible:
     1.  21:40  TGV enters S1         S1 holds TGV (200.19 of 320 m)
     2.  22:15  TER1 enters L1        L1 holds TER1 (72.36 of 100 m)
     3.  24:05  TER2 enters S1        S1 holds TGV TER2 (310.19 of 320 m)
     4.  29:40  TER2 departs from S1  S1 holds TGV (200.19 of 320 m)
     5.  30:05  TGV departs from S1   S1 is empty
     6.  30:30  TER1 departs from L1  L1 is empty
  It's lost if S1 or L1 is closed.

  Order TGV TER1 TER2 is impossible.
  At 29:40 TGV is blocked by another train.

  Track closed  Kind    Length  Orders lost  Orders left  Required orders lost
  S1            siding   320 m            3            0                     1
  L1            loop     100 m            3            0                     1

  """

// Counts, orders and closures

test "counts the orders, and those that closing each track loses" with scenarios {
  stdout = """
    Arrivals: A (100 m), B (100 m), C (80.5 m)
    A train may run straight through on the main line.

    Possible departure orders: 5 of 6

    Track closed  Kind    Length  Orders lost  Orders left
    S             siding   200 m            4            1

    """
  expect report_on(one_siding) == CommandResult { stdout }
}

test "prints each required order's moves, and exits with 1 if one is impossible" with scenarios {
  stdout = """
    Arrivals: A (100 m), B (100 m), C (80.5 m)
    A train may run straight through on the main line.

    Possible departure orders: 5 of 6
    Possible required orders: 1 of 2

    Order C B A is possible:
       1.  A enters S               S holds A (100 of 200 m)
       2.  B enters S               S holds A B (200 of 200 m)
       3.  C runs straight through
       4.  B departs from S         S holds A (100 of 200 m)
       5.  A departs from S         S is empty
    It's lost if S is closed.

    Order C A B is impossible.

    Track closed  Kind    Length  Orders lost  Orders left  Required orders lost
    S             siding   200 m            4            1                     1

    """
  expect report_on("{one_siding}order C B A\norder C A B") == CommandResult { exit_code: 1, stdout }
  expect report_on("{one_siding}order C B A").exit_code == 0
}

test "an order that's required twice is tested and counted once" with scenarios {
  depot = """
    order Fret TER TGV
    train TGV 200
    train TER 80
    train Fret 300
    siding S1 280
    order fret ter tgv
    order Fret TGV TER
    """
  stdout = """
    Arrivals: TGV (200 m), TER (80 m), Fret (300 m)
    A train may run straight through on the main line.

    Possible departure orders: 5 of 6
    Possible required orders: 1 of 2

    Order Fret TER TGV is possible:
       1.  TGV enters S1               S1 holds TGV (200 of 280 m)
       2.  TER enters S1               S1 holds TGV TER (280 of 280 m)
       3.  Fret runs straight through
       4.  TER departs from S1         S1 holds TGV (200 of 280 m)
       5.  TGV departs from S1         S1 is empty
    It's lost if S1 is closed.

    Order Fret TGV TER is impossible.

    Track closed  Kind    Length  Orders lost  Orders left  Required orders lost
    S1            siding   280 m            4            1                     1

    """
  expect report_on(depot) == CommandResult { exit_code: 1, stdout }
}

test "--order answers for that order alone" with scenarios {
  two_tracks = "train A 1\ntrain B 1\nsiding S 1\nloop L 2\nmain-line no\norder A B"
  expect report_on(two_tracks, "--order 'B A'") == CommandResult {
    stdout: """
      Order B A is possible:
         1.  A enters L        L holds A (1 of 2 m)
         2.  B enters S        S holds B (1 of 1 m)
         3.  B departs from S  S is empty
         4.  A departs from L  L is empty
      It's lost if L or S is closed.

      """,
  }

  expect report_on(two_tracks, "--order 'A B'").stdout
    .ends_with("It survives the closure of any one track.\n")
  expect report_on(one_siding, "--order 'C A B'")
    == CommandResult { exit_code: 1, stdout: "Order C A B is impossible.\n" }
}

test "--order takes names in any case, and prints them as the file has them" with scenarios {
  depot = """
    train A 100
    train B 100
    loop L1 99.99
    order B A
    """
  stdout = """
    Order A B is possible:
       1.  A runs straight through
       2.  B runs straight through
    It survives the closure of any one track.

    """
  expect report_on(depot, "--order 'a b'") == CommandResult { stdout }
}

// Times

test "the counts and the closure table keep to the times" with scenarios {
  depot = """
    train A 200 20:00
    train B 80 20:30
    train C 110 21:00
    train D 55 22:00
    train E 110 23:00
    train F 80 24:30
    departures 21:45 29:00 29:20 29:40 30:00 30:20
    loop V1 60
    siding V2 200
    siding V3 110
    loop V4 165
    siding V5 80
    main-line no
    """
  stdout = """
    Arrivals: A (200 m) at 20:00, B (80 m) at 20:30, C (110 m) at 21:00, D (55 m) at 22:00, E (110 m) at 23:00, F (80 m) at 24:30
    Departures: 21:45, 29:00, 29:20, 29:40, 30:00, 30:20
    There's no main line, so every train has to use a track.

    Possible departure orders: 360 of 720

    Track closed  Kind    Length  Orders lost  Orders left
    V2            siding   200 m          360            0
    V4            loop     165 m          300           60
    V3            siding   110 m          300           60
    V5            siding    80 m          200          160
    V1            loop      60 m           30          330

    """
  expect report_on(depot) == CommandResult { stdout }
}

test "with times, the closure table covers more tracks than there are trains" with scenarios {
  depot = """
    train A 100 22:00
    train B 200 22:30
    train C 200 23:00
    departures 29:00 29:30 30:00
    loop L1 100
    loop L2 100
    loop L3 100
    loop L4 100
    loop L5 100
    loop L6 100
    loop L7 100
    loop L8 100
    loop L9 100
    loop L10 100
    siding S1 200
    siding S2 300
    """
  stdout = """
    Arrivals: A (100 m) at 22:00, B (200 m) at 22:30, C (200 m) at 23:00
    Departures: 29:00, 29:30, 30:00
    A train may run straight through on the main line.

    Possible departure orders: 6 of 6

    Track closed  Kind    Length  Orders lost  Orders left
    S2            siding   300 m            6            0
    S1            siding   200 m            6            0
    L1            loop     100 m            0            6
    L2            loop     100 m            0            6
    L3            loop     100 m            0            6
    L4            loop     100 m            0            6
    L5            loop     100 m            0            6
    L6            loop     100 m            0            6
    L7            loop     100 m            0            6
    L8            loop     100 m            0            6
    L9            loop     100 m            0            6
    L10           loop     100 m            0            6

    """
  expect report_on(depot) == CommandResult { stdout }
}

test "a train that leaves as it arrives runs through, whatever the minimum stay" with scenarios {
  depot = """
    min-stay 20
    departures 9:15 09:25 10:00
    train A 100 9:05
    train B 300 9:15
    train C 80 9:40
    loop L1 100
    """
  stdout = """
    Order B A C is possible:
       1.  09:05  A enters L1              L1 holds A (100 of 100 m)
       2.  09:15  B runs straight through
       3.  09:25  A departs from L1        L1 is empty
       4.  09:40  C enters L1              L1 holds C (80 of 100 m)
       5.  10:00  C departs from L1        L1 is empty
    It's lost if L1 is closed.

    """
  expect report_on(depot, "--order 'B A C'") == CommandResult { stdout }
}

test "without a main line, it enters a track and leaves in the same minute" with scenarios {
  depot = """
    train A 100 00:00
    train B 50 00:10
    departures 00:10 00:20
    siding S1 150
    main-line no
    """
  stdout = """
    Order B A is possible:
       1.  00:00  A enters S1        S1 holds A (100 of 150 m)
       2.  00:10  B enters S1        S1 holds A B (150 of 150 m)
       3.  00:10  B departs from S1  S1 holds A (100 of 150 m)
       4.  00:20  A departs from S1  S1 is empty
    It's lost if S1 is closed.

    """
  expect report_on(depot, "--order 'B A'") == CommandResult { stdout }
}

// Where an order breaks down

test "an order breaks down where a train is blocked" with scenarios {
  depot = """
    train TGV 200.19 21:40
    train TER1 72.36 22:15
    train TER2 110 24:05
    departures 29:40 30:05 30:30
    siding S1 320
    loop L1 100
    order TER2 TGV TER1
    order TGV TER1 TER2
    """
  stdout = """
    Arrivals: TGV (200.19 m) at 21:40, TER1 (72.36 m) at 22:15, TER2 (110 m) at 24:05
    Departures: 29:40, 30:05, 30:30
    A train may run straight through on the main line.

    {night_results}
    """
  expect report_on(depot) == CommandResult { exit_code: 1, stdout }
}

test "an order breaks down where a train can't spend the night" with scenarios {
  depot = """
    train TGV 200.19 21:40
    train TER1 72.36 22:15
    train TER2 110 22:50
    train Fret 300 23:10
    departures 29:40 30:05 30:30 47:59
    siding S1 320
    loop L1 200
    order Fret TER2 TGV TER1
    """
  stdout = """
    Arrivals: TGV (200.19 m) at 21:40, TER1 (72.36 m) at 22:15, TER2 (110 m) at 22:50, Fret (300 m) at 23:10
    Departures: 29:40, 30:05, 30:30, 47:59
    A train may run straight through on the main line.

    Possible departure orders: 0 of 24
    Possible required orders: 0 of 1

    Order Fret TER2 TGV TER1 is impossible.
    At 23:10 there's no room for Fret.

    Track closed  Kind    Length  Orders lost  Orders left  Required orders lost
    S1            siding   320 m            0            0                     0
    L1            loop     200 m            0            0                     0

    """
  expect report_on(depot) == CommandResult { exit_code: 1, stdout }
}

test "an arrival with no room is named before a departure in the same minute" with scenarios {
  depot = """
    train A 100 08:00
    train B 100 08:11
    train C 100 08:30
    train D 100 08:50
    departures 08:30 08:50 09:00 09:30
    min-stay 20
    loop L1 200
    order C A B D
    order A B C D
    order D A B C
    """
  stdout = """
    Arrivals: A (100 m) at 08:00, B (100 m) at 08:11, C (100 m) at 08:30, D (100 m) at 08:50
    Departures: 08:30, 08:50, 09:00, 09:30
    Minimum stay: 20 min
    A train may run straight through on the main line.

    Possible departure orders: 1 of 24
    Possible required orders: 0 of 3

    Order C A B D is impossible.
    At 08:50 there's no room for D.

    Order A B C D is impossible.
    At 08:30 there's no room for C.

    Order D A B C is impossible.
    At 08:30 there's no room for C.

    Track closed  Kind  Length  Orders lost  Orders left  Required orders lost
    L1            loop   200 m            1            0                     0

    """
  expect report_on(depot) == CommandResult { exit_code: 1, stdout }
}

test "a departure gets the first reason that's true" with scenarios {
  depot = """
    train A 100 08:00
    train B 100 08:11
    train C 100 08:45
    departures 08:30 09:05 09:30
    min-stay 20
    siding S1 200
    order B A C
    order C A B
    order A C B
    order A B C
    """
  stdout = """
    Arrivals: A (100 m) at 08:00, B (100 m) at 08:11, C (100 m) at 08:45
    Departures: 08:30, 09:05, 09:30
    Minimum stay: 20 min
    A train may run straight through on the main line.

    Possible departure orders: 0 of 6
    Possible required orders: 0 of 4

    Order B A C is impossible.
    At 08:30 B hasn't stayed long enough.

    Order C A B is impossible.
    At 08:30 C hasn't arrived.

    Order A C B is impossible.
    At 08:30 A is blocked by another train.

    Order A B C is impossible.
    At 08:30 A is blocked by another train.

    Track closed  Kind    Length  Orders lost  Orders left  Required orders lost
    S1            siding   200 m            0            0                     0

    """
  expect report_on(depot) == CommandResult { exit_code: 1, stdout }
}

// Millimeters and rounding

test "a file may mix meters and millimeters" with scenarios {
  depot = """
    train TGV 200190mm
    train TER1 72360mm
    train TER2 110
    train Fret 300000mm
    siding S1 320
    loop L1 200000mm
    """
  stdout = """
    Arrivals: TGV (200.19 m), TER1 (72.36 m), TER2 (110 m), Fret (300 m)
    A train may run straight through on the main line.

    Possible departure orders: 23 of 24

    Track closed  Kind    Length  Orders lost  Orders left
    S1            siding   320 m           18            5
    L1            loop     200 m           10           13

    """
  expect report_on(depot) == CommandResult { stdout }
}

test "a length is shown to the nearest centimeter, with 5 mm going up" with scenarios {
  depot = """
    train A 72364mm
    train B 72365mm
    train C 99995mm
    loop L1 120005mm
    siding S1 180004mm
    main-line no
    """
  stdout = """
    Arrivals: A (72.36 m), B (72.37 m), C (100 m)
    There's no main line, so every train has to use a track.
    Exact lengths: train A 72364mm, train B 72365mm, train C 99995mm, siding S1 180004mm, loop L1 120005mm

    Possible departure orders: 6 of 6

    Track closed  Kind      Length  Orders lost  Orders left
    S1            siding     180 m            5            1
    L1            loop    120.01 m            2            4

    """
  expect report_on(depot) == CommandResult { stdout }
}

test "the report gives the millimeters that keep a train off a track" with scenarios {
  depot = "train A 200004mm\nloop L1 120005mm\nsiding S 200\nmain-line no\n"
  stdout = """
    Arrivals: A (200 m)
    There's no main line, so every train has to use a track.
    Exact lengths: train A 200004mm, loop L1 120005mm

    Possible departure orders: 0 of 1

    Track closed  Kind      Length  Orders lost  Orders left
    S             siding     200 m            0            0
    L1            loop    120.01 m            0            0

    """
  expect report_on(depot) == CommandResult { stdout }
}

test "a file with times may have millimeters" with scenarios {
  depot = """
    train TGV 200190mm 21:40
    train TER1 72364mm 22:15
    train TER2 110 24:05
    departures 29:40 30:05 30:30
    min-stay 20
    siding S1 320000mm
    loop L1 100
    order TER2 TGV TER1
    order TGV TER1 TER2
    """
  stdout = """
    Arrivals: TGV (200.19 m) at 21:40, TER1 (72.36 m) at 22:15, TER2 (110 m) at 24:05
    Departures: 29:40, 30:05, 30:30
    Minimum stay: 20 min
    A train may run straight through on the main line.
    Exact lengths: train TER1 72364mm

    {night_results}
    """
  expect report_on(depot) == CommandResult { exit_code: 1, stdout }
}

test "lengths in the two forms may fill a track exactly" with scenarios {
  depot = """
    train A 100190mm 22:00
    train B 99.81 23:00
    departures 29:00 30:00
    siding S1 200000mm
    loop L1 99
    """
  stdout = """
    Order B A is possible:
       1.  22:00  A enters S1        S1 holds A (100.19 of 200 m)
       2.  23:00  B enters S1        S1 holds A B (200 of 200 m)
       3.  29:00  B departs from S1  S1 holds A (100.19 of 200 m)
       4.  30:00  A departs from S1  S1 is empty
    It's lost if S1 is closed.

    """
  expect report_on(depot, "--order 'B A'") == CommandResult { stdout }
}

test "the shortest and longest lengths are taken in either form" with scenarios {
  depot = """
    train A 10000000mm
    train B 10mm
    siding S1 10000
    loop L1 0.01
    main-line no
    """
  stdout = """
    Arrivals: A (10000 m), B (0.01 m)
    There's no main line, so every train has to use a track.

    Possible departure orders: 2 of 2

    Track closed  Kind     Length  Orders lost  Orders left
    S1            siding  10000 m            2            0
    L1            loop     0.01 m            1            1

    """
  expect report_on(depot) == CommandResult { stdout }
}

test "millimeters that the report doesn't show can't overfill a track" with scenarios {
  trains = each("train A 100004mm\ntrain B 100004mm", "train A 100001mm\ntrain B 100")
  expect report_on("{trains}\ntrain C 300\nsiding S 200", "--order 'C B A'")
    == CommandResult { exit_code: 1, stdout: "Order C B A is impossible.\n" }
}

test "a track that's a millimeter short has no room" with scenarios {
  expect report_on("train A 100 8:00\ndepartures 9:00\nloop L 99999mm", "--order A")
    == CommandResult {
      exit_code: 1,
      stdout: "Order A is impossible.\nAt 08:00 there's no room for A.\n",
    }
}

test "trains that fill a track exactly still fit, though both are rounded up" with scenarios {
  depot = "train A 100005mm\ntrain B 99995mm\ntrain C 300\nsiding S 200"
  stdout = """
    Order C B A is possible:
       1.  A enters S               S holds A (100.01 of 200 m)
       2.  B enters S               S holds A B (200 of 200 m)
       3.  C runs straight through
       4.  B departs from S         S holds A (100.01 of 200 m)
       5.  A departs from S         S is empty
    It's lost if S is closed.

    """
  expect report_on(depot, "--order 'C B A'") == CommandResult { stdout }
}

fn millimeters_in(meters: Str) -> Int {
  (whole, decimals) = meters.cut('.')
  "{whole}{(decimals else "").pad_end(3, '0')}".to_int() else panic("{meters} isn't a figure")
}

// Returns each length as a reader would take it from a report, under a key such as "train A". One
// that's given in millimeters overrides its figure in meters.
fn lengths_read_from(report: Str) -> Map<Text, Int> {
  var lengths = Map<Text, Int>()
  for line in report.lines() {
    if line.strip_prefix("Arrivals: ") is some(trains) {
      for train in trains.split(',') {
        words = train.words().list()
        lengths["train {words[0]}"] = millimeters_in(words[1].trim_prefix("("))
      }
    } else if line.words().list() is [name, kind, meters, "m", _, _] {
      lengths["{kind} {name}"] = millimeters_in(meters)
    }
  }

  for line in report.lines() {
    for entry in (line.strip_prefix("Exact lengths: ") else continue).split(',') {
      (key, some(figure)) = entry.trim().cut_last(' ') else panic("{entry} has no length")
      lengths[key] = figure.trim_suffix("mm").to_int() else panic("{figure} isn't a figure")
    }
  }

  lengths
}

type FewTrains = List<Length> where 1 <= it.size <= 4
type FewTracks = List<(TrackKind, Length)> where it.size <= 4

// Trains and tracks share their names here, so a name alone can't say whose length it is.
test "every exact length can be read from the report" (trains: FewTrains, tracks: FewTracks)
    with scenarios {
  var lengths = Map<Text, Int>()
  for id, length in trains { lengths["train N{id}"] = length }
  for id, (kind, length) in tracks { lengths["{kind.noun} N{id}"] = length }

  depot = lengths.map((key, length) => "{key} {length}mm").join("\n")
  expect lengths_read_from(report_on(depot).stdout) == lengths
}
