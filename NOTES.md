# Notes

## Open questions about the spec
- **Is there a main line beside the tracks?** The spec doesn't say. We assume so: a train may run
  straight through without using any track, but can't stop there. A depot file can say
  `main-line no`, and then every train has to enter a track that it fits.
- **Can a train go from one track to another?** The spec lists tracks but no connections, so we
  assume not. Each track is entered from the arrival line and releases to the departure line. A depot
  that allows shunting between tracks may permit orders that we call impossible. The impossible order
  in README.md's example is one, if TER1 can move from L1 to S1.
- **Can trains move up on a loop?** We assume that they do as the one in front leaves, so all of a
  track's free length is usable. That isn't printed as a move. If they have to stay where they stop,
  some orders that we call possible aren't, such as C A E B D for five equal trains, a main line and
  a loop that holds two.
- **Does "how many are lost" mean all orders, or the required ones?** We show both.
- **Should names that only look alike be refused?** We treat them as different, as with `l'Est` and
  `l’Est`, or a Latin and a Cyrillic `A`. A track that's listed once in each spelling counts twice.

## Rules that must always hold
1. No track ever holds more than its length.
2. No train passes through another: a siding releases its last train in, a loop its first, and
   trains arrive in the order listed.
3. The moves printed for an order really give that order.
4. An order is called impossible only if there's no way at all to give it.
5. An order is counted once, however many ways there are to reach it, and none is missed.
6. Closing a track is said to lose exactly the orders that can't be given without it.

## Other rules
- Trains arrive when they're called for. There are no times, and one train moves at a time.
- Trains of equal length are still different trains.
- Names that differ only in case, or in how an accent was typed, are the same name. Two trains can't
  share one, and nor can two tracks.
- A name with a control character or an invisible one, such as a zero-width space or a soft hyphen, is
  refused, since two names could then look the same.
- A length such as `1,200` or `1.200` is refused, since it could mean 1.2 m or 1200 m. So is one above
  10^16 m, which couldn't be added up exactly.
- Lines end with LF or CR LF. A comment that has another kind of line break in it, such as a lone
  CR, a vertical tab or a form feed, is refused, since it could hide a train, a track or an order.
- A depot needs at least one train, and may have any number of tracks, or none.
- A required order that's listed twice is tested and counted once.
- `--order` can be given once. It's answered alone, and the file's required orders aren't tested.
