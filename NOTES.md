# Notes

## Rules that must always hold
1. No track ever holds more than its length.
2. No train passes through another: a siding releases its last train in, a loop its first, and
   trains arrive in the order listed.
3. The moves printed for an order really give that order.
4. An order is called impossible only if there's no way at all to give it.
5. An order is counted once, however many ways there are to reach it, and none is missed.
6. Closing a track is said to lose exactly the orders that can't be given without it.
7. With times, every printed move happens at its given time, and no train leaves a track before its
   minimum stay is over.
8. Where an order is said to break down, some way gets through everything before that move, and no
   way gets through that move too.
9. A length gives the same report in either form, as `200190mm` and `200.19` do.
10. Every train's and track's exact length can be read from the whole report.
11. No message quotes a word of the depot file with an invisible character hidden in it.

## Other rules
These are the ones that neither SPEC.md nor README.md gives.

- One train moves at a time. Without times, trains arrive when they're called for.
- Trains move up on a loop as the one in front leaves, so all of a track's free length is usable.
  That isn't printed as a move.
- Trains of equal length are still different trains.
- A depot needs at least one train, and may have any number of tracks, or none.
- Tracks are ranked by length to the millimeter. What a track holds is added up first and rounded
  once, so it's never shown as more than the track's length.
- Two trains can't share a name, and nor can two tracks. How an accent was typed makes no difference,
  but names that only look alike are different, as with `l'Est` and `l’Est`, or a Latin and a
  Cyrillic `A`. A track that's listed once in each spelling counts twice.
- An invisible character, such as a zero-width space or a soft hyphen, is refused anywhere but in a
  comment, apart from byte order marks at the start of a line. The message gives the line and the
  first one's code, as `U+200B`, in place of any other complaint about that line's words. A control
  character, which includes a direction mark such as U+200E, is refused in a name, and is shown as
  an escape where a message quotes it.
- The message for an unusable length gives its line, the limits and both forms. A train, siding or
  loop line also gets it if its fourth word is `m` or `mm`, in any case, or starts with exactly three
  digits and has no colon. It then quotes from the third word on, up to any later word with a colon,
  and adds that neither a name nor a length may have a space. A no-break space counts as a space.
- Lines end with LF or CR LF. A comment that has another kind of line break in it, such as a lone
  CR, a vertical tab or a form feed, is refused, since it could hide a train, a track or an order.
- `--order` can be given once. It's answered alone, and the file's required orders aren't tested.
