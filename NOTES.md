# Notes

## Open questions about the spec
- Should a byte order mark inside a comment be refused? If a file ends in a comment with no line
  ending, `cat` makes the next file's first line part of that comment, and its train, track or order
  is lost without a word. The mark would give that away, but a comment may hold any invisible
  character, so the program accepts it.

## Rules that must always hold
1. No track ever holds more than its length.
2. No train passes through another: a siding releases its last train in, a loop its first, and
   trains arrive in the order listed.
3. The moves printed for an order really give that order.
4. An order is called impossible only if there's no way at all to give it.
5. An order is counted once, however many ways there are to reach it, and none is missed.
6. Closing a track is said to lose exactly the orders that can't be given without it.
7. With times, every printed move happens at its given time, and no train leaves a track before its
   minimum stay is over. Rules 1 to 6 hold with times as without.
8. Where an order is said to break down, some way gets through everything before that move, and no
   way gets through that move too.
9. A length gives the same report in either form, as `200190mm` and `200.19` do.
10. Every train's and track's exact length can be read from the whole report.
11. No message quotes a word of the depot file with an invisible character hidden in it.

## Other rules
- There's a main line unless the file says `main-line no`. A train may run straight through on it,
  but can't stop there. Without one, every train has to enter a track that it fits.
- No train is shunted from one track to another.
- Trains move up on a loop as the one in front leaves, so all of a track's free length is usable.
  That isn't printed as a move.
- A closed track's losses are shown both for all orders and for the required ones.
- One train moves at a time. Without times, trains arrive when they're called for.
- With times, no train waits outside, and an order's nth train leaves at the nth departure time. If
  an arrival and a departure share a minute, the arrival comes first.
- A train that leaves in the minute that it arrives runs straight through if there's a main line,
  whatever the minimum stay. Any other train enters a track, and stays there at least the minimum.
- With times, an impossible order is followed by the first of its arrivals and departures that can't
  be made, however the trains before it were placed.
- Times are given for all trains and all departures, or not at all. Arrivals strictly rise, so do
  departures, and the nth departure is no earlier than the nth arrival.
- Trains of equal length are still different trains.
- Names that differ only in case, or in how an accent was typed, are the same name. Two trains can't
  share one, and nor can two tracks. Case follows Unicode's default rules, so Turkish `Işık` and
  `IŞIK` are different names.
- Names that only look alike are different, as with `l'Est` and `l’Est`, or a Latin and a Cyrillic
  `A`. A track that's listed once in each spelling counts twice.
- A name with a control character or an invisible one, such as a zero-width space or a soft hyphen, is
  refused, since two names could then look the same.
- An invisible character is refused anywhere outside a comment, apart from byte order marks at the
  start of a line. The message gives the line and the first one's code, as `U+200B`, in place of any
  other complaint about that line's words, even one about a control character.
- A direction mark, such as U+200E, counts as a control character. Where a message quotes a control
  character, it's shown as an escape.
- A length such as `1,200` or `1.200` is refused, since it could mean 1.2 m or 1200 m.
- A length has to be from 0.01 m to 10000 m before any rounding, so `9mm` and `10000001mm` are refused.
- The message for an unusable length gives its line, the limits and both forms.
- A train, siding or loop line also gets that message if its fourth word is `m` or `mm`, in any case,
  or starts with exactly three digits and has no colon. It then quotes from the third word on, up to
  any later word with a colon, and adds that neither a name nor a length may have a space. A no-break
  space counts as a space.
- Trains are fitted, and tracks are ranked by length, to the millimeter. The report shows each length
  to the nearest centimeter, with 5 mm going up. What a track holds is added up first and rounded
  once, so it's never shown as more than the track's length.
- Lines end with LF or CR LF. A comment that has another kind of line break in it, such as a lone
  CR, a vertical tab or a form feed, is refused, since it could hide a train, a track or an order.
- A depot needs at least one train, and may have any number of tracks, or none.
- A required order that's listed twice is tested and counted once.
- `--order` can be given once. It's answered alone, and the file's required orders aren't tested.
