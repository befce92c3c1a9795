// Why the search misses nothing: each shortcut only skips parkings that can't work, and every legal
// plan for an order has a parking in it.
part of planner

spec fn Puzzle.cannot_park(self, trains: TrainSet, first: Int) -> Bool {
  every parking: Parking { not @parks(parking, trains, first) }
}

spec fn Puzzle.cannot_park_with(
  self,
  trains: TrainSet,
  track: Int,
  group: TrainSet,
  candidates: TrainSet,
) -> Bool {
  every parking: Parking {
    not (@parks(parking, trains, track) and selects(parking, trains, track, group, candidates))
  }
}

// The track gets all of the group, and otherwise only candidates.
spec fn selects(
  parking: Parking,
  trains: TrainSet,
  track: Int,
  group: TrainSet,
  candidates: TrainSet,
) -> Bool {
  every id in 0..max_trains {
    (if group.has(id) { trains.has(id) and parking[id] == track })
      and if trains.has(id) and parking[id] == track { group.has(id) or candidates.has(id) }
  }
}

spec fn Puzzle.are_real(self, failures: Failures) -> Bool {
  failures.from_track[0] == @tracks().size and every bits in 1..set_count {
    failures.from_track[bits] <= @tracks().size
      and @cannot_park(TrainSet { bits }, failures.from_track[bits])
  }
}

proof fn more_trains_cannot_park(puzzle: Puzzle, fewer: TrainSet, trains: TrainSet, first: Int) {
  require every id in 0..max_trains {
    if fewer.has(id) { trains.has(id) }
  }

  claim if puzzle.cannot_park(fewer, first) { puzzle.cannot_park(trains, first) }

  prove every parking: Parking {
    if puzzle.parks(parking, trains, first) { puzzle.parks(parking, fewer, first) }
  }
}

proof fn too_long_to_park(puzzle: Puzzle, trains: TrainSet, first: TrackId, train: TrainId) {
  require trains.has(train), train < puzzle.stays.train_count, first < puzzle.tracks().size
  claim if puzzle.planner.depot.trains[train].length > puzzle.tracks()[first].length {
    puzzle.cannot_park(trains, first)
  }

  prove every group: TrainSet {
    puzzle.load(group, train) >= puzzle.planner.depot.trains[train].length
  }
}

proof fn joins_or_does_not(
  puzzle: Puzzle,
  trains: TrainSet,
  track: TrackId,
  group: TrainSet,
  candidates: TrainSet,
  train: TrainId,
) {
  claim if puzzle.cannot_park_with(trains, track, group, candidates.minus(train))
      and (not puzzle.may_join(track, group, train)
        or puzzle.cannot_park_with(trains, track, group.plus(train), candidates.minus(train))) {
    puzzle.cannot_park_with(trains, track, group, candidates)
  }

  prove every parking: Parking {
    if puzzle.parks(parking, trains, track)
        and selects(parking, trains, track, group, candidates)
        and trains.has(train)
        and parking[train] == track {
      puzzle.may_join(track, group, train)
    }
  } by {
    fewer_neighbors(puzzle, track, group_on(parking, trains, track), group, train)
  }
}

proof fn group_is_final(
  puzzle: Puzzle,
  trains: TrainSet,
  track: TrackId,
  group: TrainSet,
  candidates: TrainSet,
) {
  require candidates.is_empty()
  claim if puzzle.cannot_park(trains.difference(group), track + 1) {
    puzzle.cannot_park_with(trains, track, group, candidates)
  }

  prove every parking: Parking {
    if puzzle.parks(parking, trains, track) and selects(parking, trains, track, group, candidates) {
      puzzle.parks(parking, trains.difference(group), track + 1)
    }
  }
}

proof fn no_parking_no_plan(puzzle: Puzzle, order: Order, waiting: TrainSet) {
  require puzzle.is_for(order), puzzle.is_waiting_set(waiting), puzzle.cannot_park(waiting, 0)
  claim not is_possible_until(puzzle.planner.depot, order, puzzle.closed, puzzle.stays.until)

  prove every visits: Plan {
    if gives_until(puzzle.planner.depot, visits, order, puzzle.closed, puzzle.stays.until) {
      puzzle.parks(tracks_used(visits), waiting, 0)
    }
  } by {
    plan_has_parking(puzzle, order, waiting, visits)
  }
}

spec fn tracks_used(visits: [Visit]) -> Parking {
  claim every id in 0..max_trains {
    if id < visits.size and visits[id].track is some(track) { result[id] == track }
  }

  var parking = [TrackId(0); max_trains]
  for id in 0..max_trains {
    if id < visits.size and visits[id].track is some(track) { parking[id] = track }
  }

  parking
}

// Whatever the plan, no train can leave before one that it awaits has arrived.
proof fn plan_has_parking(puzzle: Puzzle, order: Order, waiting: TrainSet, visits: [Visit]) {
  require puzzle.is_for(order), puzzle.is_waiting_set(waiting)
  require gives_until(puzzle.planner.depot, visits, order, puzzle.closed, puzzle.stays.until)
  claim puzzle.parks(tracks_used(visits), waiting, 0)

  stays = puzzle.stays
  parking = tracks_used(visits)
  prove every id in 0..visits.size { visits[id].arrival_rank <= visits[id].departure_rank }
  prove every a in 0..visits.size {
    every b in 0..visits.size {
      if stays.turn[a] < min(stays.turn[b], stays.until.departed) {
        visits[a].departure_rank < visits[b].departure_rank
      }
    }
  }

  prove every id in 0..visits.size {
    (visits[id].departure_rank < not_yet) == (stays.turn[id] < stays.until.departed)
  }

  prove every second in 0..stays.until.arrived {
    every first in 0..second {
      if second <= stays.awaited[first] {
        visits[second].arrival_rank < visits[first].departure_rank
      }
    }
  } by {
    if stays.turn[first] < stays.until.departed {
      prove order[..stays.until.departed][stays.turn[first]] == first
    }
  }

  prove every id in 0..visits.size {
    if waiting.has(id) { visits[id].track == parking[id] }
  } by {
    if stays.turn[id] < stays.until.departed {
      prove order[..stays.until.departed][stays.turn[id]] == id
    }
  }

  prove every train in 0..visits.size {
    if waiting.has(train) {
      puzzle.may_join(parking[train], group_on(parking, waiting, parking[train]), train)
    }
  } by {
    track = parking[train]
    group = group_on(parking, waiting, track)
    rank = visits[train].arrival_rank
    prove every id in 0..visits.size {
      if id == train or (group.has(id) and id < train <= stays.awaited[id]) {
        plans.is_on(visits[id], track, rank)
      }
    }

    prove puzzle.load(group, train) <= plans.length_on(puzzle.planner.depot, visits, track, rank)
  }
}
