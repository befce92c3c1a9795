// Carries out moves one at a time, on tracks that really hold trains. It knows nothing of how the
// planner works, so it's a second check on each plan that's printed.
import ./clock { Time }
import ./depot { Depot, TrackId, TrainId }
import ./moves { Arrangement, Move, length_of }

pub type IllegalMove = not_next_to_arrive | no_such_track | no_room | cannot_get_out | not_on_time

pub type Yard {
  pub readonly depot: Depot,
  pub readonly arrived: Size,
  pub readonly on_track: List<List<TrainId>>,  // Each track's trains, in the order they came in.
  pub readonly departed: List<TrainId>,
}
  claim @on_track.size == @depot.tracks.size
  // No track ever holds more than its length.
  claim every track, trains in @on_track {
    length_of(@depot, trains) <= @depot.tracks[track].length
  }
  // No train is lost, and none is in two places.
  claim every train: TrainId {
    @departed.count_of(train) + @on_track.sum(trains => trains.count_of(train))
      == if train < @arrived { 1 } else { 0 }
  }

pub spec fn Yard.arrangement(self) -> Arrangement {
  Arrangement { arrived: @arrived, on_track: @on_track, departed: @departed }
}

pub fn Yard.new(take depot: Depot) -> Yard {
  claim result.depot == old depot and result.arrangement() == moves.start(result.depot)

  on_track = List.filled(depot.tracks.size, List<TrainId>())
  Yard { depot, arrived: 0, on_track, departed: [] }
}

pub fn Yard.used_length(self, track: TrackId) -> Int {
  claim result == length_of(@depot, @on_track[track])

  @on_track[track].sum(train => Int(@depot.trains[train].length))
}

// Returns the time that's given for the move if it's made next, or none if there are no times.
pub fn Yard.time_of(self, move: Move) -> Time? {
  claim result == @arrangement().time_of(@depot, move)

  schedule = try @depot.schedule
  match move {
    :enter(train, _) | :run_through(train) => schedule.arrivals[train]
    :leave(_, _) => schedule.departures[@departed.size]
  }
}

pub fn Yard.apply(edit self, move: Move) {
  claim succeeds == (old self).arrangement().allows(@depot, move)
  claim @arrangement() == (old self).arrangement().after(@depot, move) and @depot == old @depot
  claim if fails { identical(self, old self) }

  // The departures record each train that leaves a track or runs through, and nothing else.
  claim if succeeds {
    @departed == match move {
      :enter(_, _) => old @departed
      :leave(train, _) | :run_through(train) => old @departed + [train]
    }
  }

  // A move leaves every track alone but its own.
  claim every id in 0..@on_track.size { @on_track[id] == (old @on_track)[id] or move.track() == id }

  // No train passes through another: it joins the back of a track, and leaves by its open end.
  claim if succeeds and move is :enter(train, track) {
    train == old @arrived
      and @on_track == (old @on_track).with_item_at(track, (old @on_track)[track] + [train])
  }

  claim if succeeds and move is :leave(train, track) {
    (old @on_track)[track] == match @depot.tracks[track].kind {
      :dead_end => @on_track[track] + [train]
      :through => [train] + @on_track[track]
    }
  }

  if not @is_on_time(move) { fail IllegalMove.not_on_time }
  match move {
    :enter(train, track) => @enter(train, track)
    :leave(train, track) => @leave(train, track)
    :run_through(train) => @run_through(train)
  }
}

fn Yard.is_on_time(self, move: Move) -> Bool {
  claim result == @arrangement().is_on_time(@depot, move)

  schedule = @depot.schedule else return true
  train = match move {
    :enter(train, _) | :leave(train, _) | :run_through(train) => train
  }

  turn = @departed.size
  if max(train, turn) >= @depot.trains.size { return false }

  stay = schedule.stay(train, turn)
  match move {
    :enter(_, _) => stay >= 0
    :run_through(_) => stay == 0
    :leave(_, _) => (@arrived >= @depot.trains.size or schedule.stay(@arrived, turn) < 0)
      and stay >= schedule.min_stay
      and (stay > 0 or not @depot.has_main_line)
  }
}

fn Yard.enter(edit self, train: TrainId, track: TrackId) {
  if not @is_next_to_arrive(train) { fail IllegalMove.not_next_to_arrive }
  if track >= @depot.tracks.size { fail IllegalMove.no_such_track }
  if @used_length(track) + @depot.trains[train].length > @depot.tracks[track].length {
    fail IllegalMove.no_room
  }

  @on_track[track].push(train)
  @arrived += 1
}

fn Yard.leave(edit self, train: TrainId, track: TrackId) {
  if track >= @depot.tracks.size { fail IllegalMove.no_such_track }
  exit = match @depot.tracks[track].kind {
    :dead_end => @on_track[track].size - 1
    :through => 0
  }

  if @on_track[track].get(exit) != train { fail IllegalMove.cannot_get_out }
  @departed.push(@on_track[track].remove(exit))
}

fn Yard.run_through(edit self, train: TrainId) {
  if not @is_next_to_arrive(train) { fail IllegalMove.not_next_to_arrive }
  if not @depot.has_main_line { fail IllegalMove.no_such_track }
  @departed.push(train)
  @arrived += 1
}

fn Yard.is_next_to_arrive(self, train: TrainId) -> Bool {
  train == @arrived and train < @depot.trains.size
}
