// The depot's rules, one move at a time, in the spec's own terms.
import ./clock { Time }
import ./depot { Depot, Stage, TrackId, TrainId }
import ./orders { Order }
import ./schedule { Schedule }

pub type Move = enter(TrainId, TrackId) | leave(TrainId, TrackId) | run_through(TrainId)

pub spec fn Move.train(self) -> TrainId {
  match self {
    :enter(train, _) | :leave(train, _) | :run_through(train) => train
  }
}

pub spec fn Move.track(self) -> TrackId? {
  match self {
    :enter(_, track) | :leave(_, track) => track
    :run_through(_) => none
  }
}

// Where all the trains are between two moves.
pub spec data Arrangement {
  arrived: Int,
  on_track: List<List<TrainId>>,  // Each track's trains, in the order they came in.
  departed: List<TrainId>,
}

pub spec fn Arrangement.allows(self, depot: Depot, move: Move) -> Bool {
  @has_a_way(depot, move) and @is_on_time(depot, move)
}

pub spec fn Arrangement.has_a_way(self, depot: Depot, move: Move) -> Bool {
  @on_track.size == depot.tracks.size and match move {
    :enter(train, track) => train == @arrived
      and train < depot.trains.size
      and track < depot.tracks.size
      and length_of(depot, @on_track[track] + [train]) <= depot.tracks[track].length
    :leave(train, track) => track < depot.tracks.size and match depot.tracks[track].kind {
      :dead_end => @on_track[track].last() == train
      :through => @on_track[track].first() == train
    }
    :run_through(train) => train == @arrived and train < depot.trains.size and depot.has_main_line
  }
}

// Where there are times, the move is the one that's due, and an arrival comes before a departure in
// the same minute. A train may only leave a track after its minimum stay, and mustn't have used one
// if it could have run straight through.
pub spec fn Arrangement.is_on_time(self, depot: Depot, move: Move) -> Bool {
  schedule = depot.schedule else return true
  its_arrival = schedule.arrivals.get(move.train()) else return false
  next_departure = schedule.departures.get(@departed.size) else return false
  match move {
    :enter(_, _) => its_arrival <= next_departure
    :run_through(_) => its_arrival == next_departure
    :leave(_, _) => (if schedule.arrivals.get(@arrived) is some(next) { next_departure < next })
      and next_departure - its_arrival >= schedule.min_stay
      and not (depot.has_main_line and its_arrival == next_departure)
  }
}

// The time that's given for the move, if it's made next.
pub spec fn Arrangement.time_of(self, depot: Depot, move: Move) -> Time? {
  schedule = try depot.schedule
  if move is :leave(_, _) {
    schedule.departures.get(@departed.size)
  } else {
    schedule.arrivals.get(move.train())
  }
}

// A move that isn't allowed changes nothing.
pub spec fn Arrangement.after(self, depot: Depot, move: Move) -> Arrangement {
  if not @allows(depot, move) { return self }
  match move {
    :enter(train, track) => Arrangement {
      arrived: @arrived + 1,
      on_track: @on_track.with_item_at(track, @on_track[track] + [train]),
      departed: @departed,
    }
    :leave(train, track) => {
      trains = @on_track[track]
      rest = match depot.tracks[track].kind {
        :dead_end => trains[..trains.size - 1]
        :through => trains[1..]
      }

      Arrangement {
        arrived: @arrived,
        on_track: @on_track.with_item_at(track, rest),
        departed: @departed + [train],
      }
    }
    :run_through(train) => Arrangement {
      arrived: @arrived + 1,
      on_track: @on_track,
      departed: @departed + [train],
    }
  }
}

pub spec fn start(depot: Depot) -> Arrangement {
  Arrangement { arrived: 0, on_track: depot.tracks.map(_ => List<TrainId>()), departed: [] }
}

pub spec fn length_of(depot: Depot, trains: [TrainId]) -> Int {
  trains.sum(train => if train < depot.trains.size { depot.trains[train].length } else { 0 })
}

pub spec fn after_all(depot: Depot, list: [Move]) -> Arrangement {
  last = list.last() else return start(depot)
  after_all(depot, list[..list.size - 1]).after(depot, last)
}

pub spec fn are_allowed(depot: Depot, list: [Move]) -> Bool {
  every done in 0..list.size { after_all(depot, list[..done]).allows(depot, list[done]) }
}

// Each move is allowed in its turn, none uses the closed track, and all the trains leave in that
// order.
pub spec fn give(depot: Depot, list: [Move], order: Order, closed: TrackId?) -> Bool {
  are_allowed(depot, list)
    and (every move in list { move.track() is none or move.track() != closed })
    and order.size == depot.trains.size
    and after_all(depot, list).departed == order
}

// Each move is allowed in its turn, and the trains that have left so far have left in that order.
pub spec fn follow(depot: Depot, list: [Move], order: Order) -> Bool {
  departed = after_all(depot, list).departed
  are_allowed(depot, list)
    and departed.size <= order.size == depot.trains.size
    and departed == order[..departed.size]
}

pub spec fn give_until(
  depot: Depot,
  list: [Move],
  order: Order,
  closed: TrackId?,
  until: Stage,
) -> Bool {
  follow(depot, list, order)
    and (every move in list { move.track() is none or move.track() != closed })
    and after_all(depot, list).arrived == until.arrived
    and after_all(depot, list).departed.size == until.departed
}

// Where there are times, no arrival or departure has been made ahead of one that's due before it.
pub spec fn Arrangement.is_on_schedule(self, depot: Depot) -> Bool {
  if depot.schedule is some(schedule) { schedule.has_stage(@arrived, @departed.size) }
}

// This holds for any list, since a move that isn't allowed changes nothing.
pub proof fn stay_on_schedule(depot: Depot, list: [Move]) {
  claim after_all(depot, list).is_on_schedule(depot)

  if list.last() is some(last) { stay_on_schedule(depot, list[..list.size - 1]) }
}

// What an engineer reads in any list of legal moves: each has its given time, the times never run
// backward, and no train leaves a track before its minimum stay is over.
pub proof fn legal_moves_keep_time(
  depot: Depot,
  schedule: Schedule,
  list: [Move],
  earlier: Size,
  later: Size,
) {
  require depot.schedule == schedule, are_allowed(depot, list), earlier <= later < list.size

  spec then = after_all(depot, list[..earlier])
  spec now = after_all(depot, list[..later])
  claim if list[later] is not :leave(_, _) {
    now.time_of(depot, list[later]) == schedule.arrivals[now.arrived]
  }

  claim if list[later] is not :enter(_, _) {
    now.time_of(depot, list[later]) == schedule.departures[now.departed.size]
  }

  claim then.time_of(depot, list[earlier]) is some(first)
    and now.time_of(depot, list[later]) is some(second)
    and first <= second
    and if list[earlier] is :enter(train, _)
        and list[later] is :leave(leaver, _)
        and leaver == train {
          second - first >= schedule.min_stay
        }

  stay_on_schedule(depot, list[..earlier])
  never_go_back(depot, list, earlier, later)
}

proof fn never_go_back(depot: Depot, list: [Move], earlier: Int, later: Int) {
  require 0 <= earlier <= later <= list.size
  claim after_all(depot, list[..earlier]).arrived <= after_all(depot, list[..later]).arrived
  claim after_all(depot, list[..earlier]).departed.size
    <= after_all(depot, list[..later]).departed.size
  decreases later

  if earlier < later { never_go_back(depot, list, earlier, later - 1) }
}
