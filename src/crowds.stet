// Works out, once for all orders, which sets of trains are too long to be in the depot together.
//
// A schedule can keep all the trains there at once, whatever their order. If they don't fit, every
// order's search would otherwise have to find that out for itself.
part of planner

// A plan never needs a later track, as these are the longest and have one for each train even when
// one of them is closed.
const tracks_in_use = max_trains + 1

// Returns the sets that don't fit with each of the first tracks closed, and last with none closed.
fn Planner.find_crowds(self) -> List<Failures> {
  claim every index, known in result { are_crowds(@depot, known, closed_in(index, result.size)) }

  count = min(@depot.tracks.size, tracks_in_use) + 1
  List.filled_by(count, index => @crowds_without(closed_in(index, count)))
}

fn closed_in(index: Size, count: Size) -> TrackId? {
  if index + 1 < count { index } else { none }
}

// Searches as if every train had arrived and none were to leave, so that only lengths matter.
fn Planner.crowds_without(self, closed: TrackId?) -> Failures {
  claim are_crowds(@depot, result, closed)

  count = @depot.trains.size
  last_first: Order = List.filled_by(count, turn => TrainId(count - 1 - turn))
  stays = Stays.new(last_first, none, Stage { arrived: count, departed: 0 })
  puzzle = Puzzle { planner: self, stays, closed, crowds: none }

  var failures = Failures { from_track: [@depot.tracks.size; set_count] }
  for track in reverse 0..min(@depot.tracks.size, tracks_in_use) {
    invariant puzzle.are_real(failures)

    for bits in 0..1 << count { _ = puzzle.park(TrainSet { bits }, track, edit failures) }
  }

  proof failures_are_crowds(puzzle, failures)
  failures
}

// What doesn't fit with every track open doesn't fit with a later track closed either.
fn Planner.crowds_for(self, closed: TrackId?) -> read Failures? {
  claim if result is some(known) { are_crowds(@depot, known, closed) }

  proof if @crowds.last() is some(known) { closing_keeps_crowds(@depot, known, closed) }
  if closed is some(track) and track < @crowds.size { @crowds[track] } else { @crowds.last() }
}

// Tests whether the train and those that it meets can't all fit, from this track on.
inline fn Puzzle.is_crowded(self, trains: TrainSet, track: TrackId, train: TrainId) -> Bool {
  crowds = @crowds else return false
  track >= crowds.from_track[trains.intersection(@stays.present[train]).plus(train).bits]
}
