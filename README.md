# sidings

`sidings` tells a railway engineer how much a proposed depot can reorder its trains. You list up to
nine arriving trains and the depot's tracks, with their lengths. It counts the orders in which the
trains can depart, prints the moves for the orders that you require, and shows how many orders are
lost when each track is closed. If you give the trains' times, it keeps to them.

A track is either a dead-end siding, which releases the last train in, or a through loop, which
releases the first. Each train enters one track and departs from it, or runs straight through on the
main line without stopping. No train is shunted from one track to another.

## A first report
You describe a depot in a text file, with lengths in meters. This is examples/depot.txt:

    # The trains, in the order that they arrive.
    train TGV 200.19
    train TER1 72.36
    train TER2 110
    train Fret 300

    siding S1 320
    loop L1 200

    order Fret TER2 TGV TER1
    order Fret TGV TER2 TER1

Build the program, and run it on that file, from the top of this project:

    stet build -o tmp/sidings
    tmp/sidings examples/depot.txt

It prints this report:

    Arrivals: TGV (200.19 m), TER1 (72.36 m), TER2 (110 m), Fret (300 m)
    A train may run straight through on the main line.

    Possible departure orders: 23 of 24
    Possible required orders: 1 of 2

    Order Fret TER2 TGV TER1 is possible:
       1.  TGV enters S1               S1 holds TGV (200.19 of 320 m)
       2.  TER1 enters L1              L1 holds TER1 (72.36 of 200 m)
       3.  TER2 enters S1              S1 holds TGV TER2 (310.19 of 320 m)
       4.  Fret runs straight through
       5.  TER2 departs from S1        S1 holds TGV (200.19 of 320 m)
       6.  TGV departs from S1         S1 is empty
       7.  TER1 departs from L1        L1 is empty
    It's lost if S1 or L1 is closed.

    Order Fret TGV TER2 TER1 is impossible.

    Track closed  Kind    Length  Orders lost  Orders left  Required orders lost
    S1            siding   320 m           18            5                     1
    L1            loop     200 m           10           13                     1

Beside each move are the trains that its track then holds, in the order that they came in. The last
table closes one track at a time, longest first, and counts what's lost of all the orders and of the
required ones.

To test just one order, and skip the counts, name its trains:

    tmp/sidings examples/depot.txt --order "TER1 TGV Fret TER2"

That prints only its verdict and its moves:

    Order TER1 TGV Fret TER2 is possible:
       1.  TGV enters S1               S1 holds TGV (200.19 of 320 m)
       2.  TER1 runs straight through
       3.  TGV departs from S1         S1 is empty
       4.  TER2 enters S1              S1 holds TER2 (110 of 320 m)
       5.  Fret runs straight through
       6.  TER2 departs from S1        S1 is empty
    It's lost if S1 is closed.

## The depot file
Each line is one of these, and `#` starts a comment.

| Line | Meaning |
|-|-|
| `train NAME LENGTH` | The next train to arrive. There can be up to nine. |
| `train NAME LENGTH TIME` | The same, with the time that it arrives. |
| `siding NAME LENGTH` | A dead-end track, which releases the last train in. |
| `loop NAME LENGTH` | A through track, which releases the first train in. |
| `order NAME NAME ...` | A required departure order, which names every train once. If it's listed twice, it's tested and counted once. |
| `main-line no` | No train can run straight through, so each has to enter a track that it fits. The default is `yes`. |
| `departures TIME TIME ...` | A time for each train. An order's first train leaves at the first, and so on. |
| `min-stay MINUTES` | How long a train has to stay on a track, from 0, the default, to 2880. |

A name is one word, and its case doesn't matter. [NOTES.md](NOTES.md) has the finer rules.

### Lengths
A length is one word, with no space between thousands or before a unit. Give it in meters, with up
to two decimals, as in `200.19` or `200,19`, or in whole millimeters, as in `200190mm`: digits only,
and then `mm` in lower case. A file may mix the two forms. `1,200` and `1.200` are refused, since
they could mean 1.2 m or 1200 m. A length has to be from 0.01 m to 10000 m, which is `10mm` to
`10000000mm`, so a figure such as `200190` that has lost its `mm` is refused too.

The report is in meters, to the nearest centimeter, with 5 mm going up: `72365mm` is shown as
72.37 m. But trains are fitted by their exact lengths. So two trains of `100004mm` don't fit on a
200 m siding, though each is shown as 100 m.

If any length isn't a whole number of centimeters, a line under the report's sentence on the main
line gives just those lengths: trains as they arrive, and then tracks as in the last table. `--order`
doesn't print it.

    Exact lengths: train A 200004mm, loop L1 120005mm

### Times
A time is `H:MM` or `HH:MM`, from 0:00 to 47:59. Hours run on past midnight, so 29:40 is 05:40 next
morning. Give either no times at all, or one for every train and a `departures` line. Arrival times
have to rise, and so do departure times, and the nth departure can't be before the nth arrival.

- Every train arrives and leaves at exactly its times. None waits outside.
- If an arrival and a departure share a minute, the arrival comes first.
- A train that leaves in the minute that it arrives runs straight through if there's a main line,
  whatever the minimum stay. Any other train enters a track, and stays there at least the minimum.

This is examples/night.txt:

    train TGV 200.19 21:40
    train TER1 72.36 22:15
    train TER2 110 24:05
    departures 29:40 30:05 30:30
    min-stay 20

    siding S1 320
    loop L1 100

    order TER2 TGV TER1
    order TGV TER1 TER2

And this is the night's report:

    Arrivals: TGV (200.19 m) at 21:40, TER1 (72.36 m) at 22:15, TER2 (110 m) at 24:05
    Departures: 29:40, 30:05, 30:30
    Minimum stay: 20 min
    A train may run straight through on the main line.

    Possible departure orders: 3 of 6
    Possible required orders: 1 of 2

    Order TER2 TGV TER1 is possible:
       1.  21:40  TGV enters S1         S1 holds TGV (200.19 of 320 m)
       2.  22:15  TER1 enters L1        L1 holds TER1 (72.36 of 100 m)
       3.  24:05  TER2 enters S1        S1 holds TGV TER2 (310.19 of 320 m)
       4.  29:40  TER2 departs from S1  S1 holds TGV (200.19 of 320 m)
       5.  30:05  TGV departs from S1   S1 is empty
       6.  30:30  TER1 departs from L1  L1 is empty
    It's lost if S1 or L1 is closed.

    Order TGV TER1 TER2 is impossible.
    At 29:40 TGV is blocked by another train.

    Track closed  Kind    Length  Orders lost  Orders left  Required orders lost
    S1            siding   320 m            3            0                     1
    L1            loop     100 m            3            0                     1

The line after an impossible order names its first arrival or departure that can't be made, however
the trains before it were placed. An arrival has no room. A departing train hasn't arrived, hasn't
stayed long enough or is blocked by another, and the first of those that's true is given.

## Using it in a script
Give `-` in place of the file's name to read the depot from standard input. Byte order marks at the
start of any line are skipped, so files can be joined, as in
`cat trains.txt tracks.txt | tmp/sidings -`. Each file has to end with a line ending, or the next
one's first line runs on from its last. If that last line has a comment, the next is silently lost.

The exit code is 0 if every order asked for is possible, 1 if any is impossible, and 2 for bad input.
It's 3 if the output couldn't be written, or 141 if its pipe was closed.

## Limits
- There can be at most nine trains. They have 362,880 orders, and the report on them usually takes
  under a second on four cores, with times or without. The slowest of 200 random depots without times
  took 7 seconds.
- A wrong figure within the limits is taken as written: `9500` without its `mm`, `200mm` meant as
  meters, a file that's cut off inside a number, or `siding Voie 12` with its length forgotten.
- Names are compared without regard to case, by Unicode's default rules. So Turkish `Işık` and `IŞIK`
  are different names.

## What's proved
The proofs are about legal moves, as src/moves.stet defines them: trains arrive in the order listed,
a train only enters a track that has room for it, a siding releases its last train in, and a loop its
first. With times, a move also has to be the one that's due, and to keep the three rules under Times.

These hold for every depot, with times or without, from the point where its file has been read:

- An order is called possible exactly when some sequence of legal moves gives it.
- The moves found for an order are legal, and give that order. So no track ever holds more than its
  length, and no train passes through another. No move loses a train or puts it in two places.
- With times, each of those moves is at its given arrival or departure time, the times never run
  backward, and no train leaves a track before its minimum stay is over.
- With times, every impossible order, and no other, is found to break down at one move. There's a way
  to make all the moves before it, and no way to make that one too. The train and the time found are
  that move's, and the reason is the first that's true.
- The count takes in every possible order exactly once, and a required order that's listed twice
  counts once.
- The orders lost by closing a track are exactly the possible ones that no legal moves give without
  it. The tracks found to be needed for an order are exactly those that it can't do without.
- The report's two `Possible ... orders` lines, and the counts in its last table, show those numbers.
- Unless the output is lost, the exit code is 0 if every order asked for is possible, and else 1.
- Working out the report always comes to an end, and the search can't crash, unless memory or the
  stack runs out.

Two steps in handling a length are also proved:

- A length in `mm` is accepted exactly when it's a whole number from 10 to 10000000, and it's read
  without rounding.
- Rounding gives the nearest centimeter, with 5 mm going up. If trains fit on a track, their rounded
  total is never more than its rounded length.

Before an order's moves are printed, they're also checked on every run, by carrying them out on
separate tracks (src/yard.stet). The program would stop if one were illegal or out of time, or they
gave another order.

## What's only tested
- Reading the depot file is only tested: that its names, times and orders are taken as they were
  written, that meters are read rightly, that each train and track gets the length on its line, that
  a length gives the same report in either form, and that bad lengths and times are refused.
- So are the messages for bad input, such as those for a spaced length or an invisible character.
- The proofs cover the pieces of the report, such as a count, a verdict or a list of moves, but not
  how they're put together. Nor do they rule out a crash while those are counted or written out. So
  it's only tested that no piece is left out, and that the headings, the arrivals, the rounded
  figures, the exact lengths, and an order's names, moves, times, breakdown and needed tracks are
  written out rightly. On generated depots of three to five trains, with times and without, and with
  lengths in both forms, every line is compared with a separate model that tries every move, and the
  printed moves are replayed on it. The examples above are run too.
- Tests check that every exact length can be read back from the report.
- No proof can show that the rules in src/moves.stet are the ones that the spec means. So the orders
  are compared with that model's, and the counts with known ones such as the Catalan numbers.
- Tests show that the stack is deep enough for nine trains and up to 200,000 tracks.

`stet prove` checks the proofs, and `stet test --scripts` runs the tests.
