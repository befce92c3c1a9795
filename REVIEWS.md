# Reviews

## 2027-01-09, at d7dadb3 (after "Take lengths in millimeters")
One small bug, in an error message. I found no wrong count, verdict or move, and no crash.

### Bug: a length with a space between its thousands doesn't get the message about lengths
French writes 200190 mm as `200 190 mm`, and the ticket has the engineer copy figures as they stand.

| Line in the file | What the program says, after the line's number |
|-|-|
| `train TGV 200 190 mm` | `expected "train NAME LENGTH TIME"` |
| `train TGV 200 190mm` | `"190mm" isn't a usable time: give H:MM or HH:MM, from 0:00 to 47:59` |
| `siding S1 320 000 mm`, or `320 000mm` | `expected "siding NAME LENGTH"` |

No-break spaces do the same, and so do `1 200` and `200 m` in place of the length.

The right answer is the message that `200190 mm` and `200,190mm` get, with the limits and both forms.
The ticket says that the message for an unusable length "always has the word `mm`", and NOTES.md says
that a length with a space before its `mm` gets it too. The file is rightly refused, with exit code 2
and the right line. But the engineer isn't told what's wrong with the length, and for a train is sent
to look for a time, in a file that has none.

### For the owner to decide
These follow the rules as written, but could mislead a user.

- **The limits catch only some slips of unit.** A figure of up to 10000 that has lost its `mm` is
  meters: `train Y 9500` is a 9.5 km train, and `siding S 9500` takes a TGV. And `train A 200mm`, meant
  as 200 m, is a 0.2 m train. The report shows those lengths, with no warning.
- **A report can seem to contradict itself,** which is NOTES.md's open question. With
  `train A 200004mm`, `siding S 200` and `main-line no`, it shows a 200 m train, a 200 m siding and
  0 of 1 orders. Nothing in it shows the 4 mm.
- **A file that's cut short may still be valid.** A last line of `siding S1 32`, cut from `320`, is
  taken as 32 m.
- You've already settled these two, and they work as NOTES.md says:
  - A siding of 100 m that's listed as both `l'Est` and `l’Est` counts twice, so three 100 m trains get
    6 of 6 orders and not 4. So does `V1` beside `V1` with a blank Braille cell (U+2800) after it.
  - Trains move up on a loop with no move printed. `C A E B D`, for five 100 m trains and a 200 m loop,
    is possible only for that reason.

### What I tried
- About 17,700 random depots of one to seven trains and up to 13 tracks, with times and without, and
  with tracks that fit to within a millimeter. Counts, verdicts, breakdowns, closures and exit codes
  matched a separate model that tries every move, and the printed moves replayed on it. Each depot
  gave the same report in mixed forms as in millimeters alone.
- The program from before the ticket, on 302 depots in meters: the same reports. On the two slow ones
  among them, the new one took from 1% to 8% longer, in two runs of each.
- Lengths at each limit and rounding edge, huge figures, leading zeros, odd digits and spaces, odd
  names, line endings and encodings, the limits of times, and odd uses of `--order`.
- A link, a folder, a pipe, the same file twice, the report fed back in, and a full or closed output.
- A search for slow nine-train depots: the worst of 750 took about 4 s. A million tracks took 1 s.
  Requiring all 362,880 orders took up to 28 s and 1.4 GB, for a report of about 400 MB.

## 2027-01-09, at 91b31dc (a second look at the same code)
I found no new bug. The code hasn't changed since the review above, so its bug is still there.

### For the owner to decide
These are small, and are in addition to those above.

- **A number in a name can be taken for a missing length.** `siding Voie 12`, with its length
  forgotten, is a 12 m siding called Voie, and `train TGV 6231` is a 6231 m train. The report shows
  those lengths, with no warning. With the length, as in `siding Voie 12 320`, the line is refused.
- **A message can quote an invisible character, and so look wrong.** Join two files that each start
  with a byte order mark, as in `cat trains.txt tracks.txt | sidings -`. The second mark is refused,
  with `line 2: "siding" isn't train, siding, loop, ...`. A zero-width space after a length gives
  `"200" isn't a usable length`. In a name, such a character is pointed out by its code.
- **Turkish is an exception to NOTES.md's rule on case.** A 100 m siding that's listed as both `Işık`
  and `IŞIK` counts twice, so three 100 m trains get 6 of 6 orders and not 4. That follows Unicode's
  default rules, in which `I` goes with `i` and not with `ı`.

### What I tried
- Eight and nine trains, where the last review's model stopped at seven: 1,174 random depots of one to
  five tracks, half of them with times, and with tracks that fit to within a millimeter. The count of
  orders and each closure's losses matched a new, separate model. I didn't replay their moves.
- A search that kept changing a nine-train depot to make it slower, with times and without. The worst
  of about 1,500 took 9.5 s on one core, and 2.3 s on four. The counts of the four slowest matched the
  model too.
- About 16,400 pairs of names that differ only in case or in how an accent is typed, across Unicode.
  Only `ı` and `I` weren't matched. Also names such as `mm`, `order`, `01` and `--help`, a `#` inside
  a word, and control characters in comments.
- One core, a small stack, an empty environment, closed standard streams, a limit on the output file's
  size, and file names that aren't UTF-8 or start with a dash.
- Input from a terminal, from a named pipe, or split in the middle of a character, non-blocking pipes,
  and a writer or a reader that stalls for 35 s.
