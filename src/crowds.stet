// Works out, once for all orders, which sets of trains are too long to be in the depot together.
//
// A schedule can keep all the trains there at once, whatever their order. If they don't fit, every
// order's search would otherwise have to find that out for itself.
part of planner

// For each set of trains, a track from which on they can't all fit at once. That depends on their
// lengths alone, so it's true in every order, unlike the Failures that one search remembers.
type Crowds { from_track: [TrackId; set_count] }

type CrowdsByClosure {
  all_open: Crowds,
  one_closed: List<Crowds>,  // By the closed track, for the first `tracks_in_use` of them.
}

// A plan never needs a later track, as these are the longest and have one for each train even when
// one of them is closed.
const tracks_in_use = max_trains + 1

fn Planner.find_crowds(self) -> CrowdsByClosure {
  claim result.is_right(@depot)

  count = min(@depot.tracks.size, tracks_in_use)
  CrowdsByClosure {
    all_open: @crowds_without(none),
    one_closed: List.filled_by(count, track => @crowds_without(track)),
  }
}

// Searches as if every train had arrived and none were to leave, so that only lengths matter.
fn Planner.crowds_without(self, closed: TrackId?) -> Crowds {
  claim are_crowds(@depot, result, closed)

  // Stays lets a train go as soon as its turn has come. So we give the first turn to the last
  // arrival, which keeps all the others in the depot until it's in.
  count = @depot.trains.size
  last_first: Order = List.filled_by(count, turn => TrainId(count - 1 - turn))
  stays = Stays.new(last_first, none, Stage { arrived: count, departed: 0 })
  puzzle = Puzzle { planner: self, stays, closed, crowds: none }

  // The later tracks come first, so that each search can use what failed on the tracks after it.
  var failures = Failures { from_track: [@depot.tracks.size; set_count] }
  for track in reverse 0..min(@depot.tracks.size, tracks_in_use) {
    invariant puzzle.are_real(failures)

    for bits in 0..1 << count { _ = puzzle.park(TrainSet { bits }, track, edit failures) }
  }

  crowds = Crowds { from_track: failures.from_track }
  proof failures_are_crowds(puzzle, failures, crowds)
  crowds
}

fn Planner.crowds_for(self, closed: TrackId?) -> read Crowds? {
  claim if result is some(known) { are_crowds(@depot, known, closed) }

  crowds = try @crowds
  if closed is some(track) and track < crowds.one_closed.size { return crowds.one_closed[track] }

  // What doesn't fit with every track open doesn't fit with a later track closed either.
  proof closing_keeps_crowds(@depot, crowds.all_open, closed)
  crowds.all_open
}

// Tests whether the train and those that it meets can't all fit, from this track on.
inline fn Puzzle.is_crowded(self, trains: TrainSet, track: TrackId, train: TrainId) -> Bool {
  crowds = @crowds else return false
  track >= crowds.from_track[trains.intersection(@stays.present[train]).plus(train).bits]
}
