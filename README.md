# sidings

Counts the departure orders that a depot's dead-end sidings and through loops can produce. It also
tests the orders that you require, prints their moves, and shows how many orders are lost when each
track is closed.

    stet build -o tmp/sidings
    tmp/sidings examples/depot.txt                               # the whole report
    tmp/sidings examples/depot.txt --order "TER1 TGV Fret TER2"  # one order and its moves

Give `-` to read the depot from standard input. The exit code is 0 if every order asked for is
possible, 1 if any is impossible, 2 for bad input, and 3 if the output couldn't be written. Nine
trains have 362,880 orders, and the report on them usually takes under a second on four cores. The
slowest of 200 random depots took 7 seconds.

Each train enters one track and departs from it, or runs straight through on the main line. No train
is shunted from one track to another. [NOTES.md](NOTES.md) has the other assumptions.

## The depot file
Each line is one of these, and `#` starts a comment.

| Line | Meaning |
|-|-|
| `train NAME LENGTH` | The next train to arrive. There can be up to nine. |
| `siding NAME LENGTH` | A dead-end track, which releases the last train in. |
| `loop NAME LENGTH` | A through track, which releases the first train in. |
| `order NAME NAME ...` | A required departure order, which names every train once. |
| `main-line no` | No train can run straight through without using a track. The default is `yes`. |

A name is one word. A length is in meters, with up to two decimals, as in `200.19` or `200,19`.

This is examples/depot.txt:

    # The trains, in the order that they arrive.
    train TGV 200.19
    train TER1 72.36
    train TER2 110
    train Fret 300

    siding S1 320
    loop L1 200

    order Fret TER2 TGV TER1
    order Fret TGV TER2 TER1

And this is its report. A track's trains are shown in the order that they came in. The last table
closes one track at a time, longest first.

    Arrivals: TGV (200.19 m), TER1 (72.36 m), TER2 (110 m), Fret (300 m)
    A train may run straight through on the main line.

    Possible departure orders: 23 of 24
    Possible required orders: 1 of 2

    Order Fret TER2 TGV TER1 is possible:
       1.  TGV enters S1               S1 holds TGV (200.19 of 320 m)
       2.  TER1 enters L1              L1 holds TER1 (72.36 of 200 m)
       3.  TER2 enters S1              S1 holds TGV TER2 (310.19 of 320 m)
       4.  Fret runs straight through
       5.  TER2 departs from S1        S1 holds TGV (200.19 of 320 m)
       6.  TGV departs from S1         S1 is empty
       7.  TER1 departs from L1        L1 is empty
    It's lost if S1 or L1 is closed.

    Order Fret TGV TER2 TER1 is impossible.

    Track closed  Kind    Length  Orders lost  Orders left  Required orders lost
    S1            siding   320 m           18            5                     1
    L1            loop     200 m           10           13                     1

## What's proved
src/timetable.stet says what a legal timetable is: when each train comes and goes, and by which
track. The following are proved against it, for every depot. They hold for any run that finishes,
and it's only tested that runs do finish.

- The timetable found for an order gives that order. In it, no track ever holds more than its
  length, and no train passes through another.
- An order is called impossible only if no legal timetable at all gives it.
- The count takes in every possible order exactly once.
- The orders lost by closing a track are exactly the possible ones that no legal timetable gives
  without it.

## What's checked as it runs
Turning a timetable into a list of moves isn't proved. So before any moves are printed, they're
carried out on separate tracks (src/yard.stet), and the program stops if one is illegal or they give
another order.

## What's only tested
- Reading the depot file, and turning the proved answers into the report and the exit code.
- That the timetable rules match what trains can do move by move. The orders are compared with a
  model that tries every move, and the counts with known ones such as the Catalan numbers.
