# sidings

Counts the departure orders that a depot's dead-end sidings and through loops can produce. It also
tests the orders that you require, prints their moves, and shows how many orders are lost when each
track is closed.

    stet build -o tmp/sidings
    tmp/sidings examples/depot.txt                               # the whole report
    tmp/sidings examples/depot.txt --order "TER1 TGV Fret TER2"  # one order and its moves

Give `-` to read the depot from standard input. The exit code is 0 if every order asked for is
possible, 1 if any is impossible, 2 for bad input, and 3 if the output couldn't be written, or 141 if
its pipe was closed. Nine trains have 362,880 orders, and the report on them usually takes under a
second on four cores. The slowest of 200 random depots took 7 seconds.

Each train enters one track and departs from it, or runs straight through on the main line. No train
is shunted from one track to another. [NOTES.md](NOTES.md) has the other assumptions.

## The depot file
Each line is one of these, and `#` starts a comment.

| Line | Meaning |
|-|-|
| `train NAME LENGTH` | The next train to arrive. There can be up to nine. |
| `siding NAME LENGTH` | A dead-end track, which releases the last train in. |
| `loop NAME LENGTH` | A through track, which releases the first train in. |
| `order NAME NAME ...` | A required departure order, which names every train once. |
| `main-line no` | No train can run straight through without using a track. The default is `yes`. |

A name is one word. A length is in meters, with up to two decimals, as in `200.19` or `200,19`.

This is examples/depot.txt:

    # The trains, in the order that they arrive.
    train TGV 200.19
    train TER1 72.36
    train TER2 110
    train Fret 300

    siding S1 320
    loop L1 200

    order Fret TER2 TGV TER1
    order Fret TGV TER2 TER1

And this is its report. A track's trains are shown in the order that they came in. The last table
closes one track at a time, longest first.

    Arrivals: TGV (200.19 m), TER1 (72.36 m), TER2 (110 m), Fret (300 m)
    A train may run straight through on the main line.

    Possible departure orders: 23 of 24
    Possible required orders: 1 of 2

    Order Fret TER2 TGV TER1 is possible:
       1.  TGV enters S1               S1 holds TGV (200.19 of 320 m)
       2.  TER1 enters L1              L1 holds TER1 (72.36 of 200 m)
       3.  TER2 enters S1              S1 holds TGV TER2 (310.19 of 320 m)
       4.  Fret runs straight through
       5.  TER2 departs from S1        S1 holds TGV (200.19 of 320 m)
       6.  TGV departs from S1         S1 is empty
       7.  TER1 departs from L1        L1 is empty
    It's lost if S1 or L1 is closed.

    Order Fret TGV TER2 TER1 is impossible.

    Track closed  Kind    Length  Orders lost  Orders left  Required orders lost
    S1            siding   320 m           18            5                     1
    L1            loop     200 m           10           13                     1

## What's proved
src/moves.stet says which moves are legal: trains arrive in the order listed, a train only enters a
track that has room for it, a siding releases its last train in, and a loop its first. The search
works with timetables (src/timetable.stet), which are proved to allow exactly the same orders.

These hold for every depot, from the point where its file has been read:

- An order is called possible exactly when some sequence of legal moves gives it.
- The moves found for an order are legal, and give that order. So no track ever holds more than its
  length, and no train passes through another. No move loses a train or puts it in two places.
- The count takes in every possible order exactly once, and a required order that's listed twice
  counts once.
- The orders lost by closing a track are exactly the possible ones that no legal moves give without
  it. The tracks found to be needed for an order are exactly those that it can't do without.
- The two lines of counts, and the three counts in each track's row, show those numbers.
- Unless the output is lost, the exit code is 0 if every order asked for is possible, and else 1.
- Working out the report always comes to an end, and the search can't crash, unless memory or the
  stack runs out.

The proofs stop at the pieces of the report: a line of counts, a verdict, a list of moves or a row.
They show that those are right, but don't rule out a crash while they're counted or written out.

## What's checked as it runs
Before an order's moves are printed, they're also carried out on separate tracks (src/yard.stet).
The program would stop if one were illegal, or they gave another order.

## What's only tested
- Reading the depot file: that its names, lengths and orders are taken as they were written.
- Putting the pieces into a report: that none is left out, the headings, the arrivals, and how an
  order's names, its moves and the needed tracks are written out. On generated depots of three to five
  trains, every line is compared with a separate model that tries every move, and the printed moves
  are replayed on it. The example above is run too.
- That the rules in src/moves.stet are the ones that the spec means. The orders are compared with
  that model's, and the counts with known ones such as the Catalan numbers.
- That the stack is deep enough, on nine trains and up to 200,000 tracks.
