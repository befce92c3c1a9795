// Why trains that don't fit together can't be parked in any order that has them there at once.
part of planner

spec fn load_at_once(depot: Depot, group: TrainSet, train: Int) -> Int {
  range_list(0, depot.trains.size).sum(id => {
    if id == train or (group.has(id) and id < train) { depot.trains[id].length } else { 0 }
  })
}

// The parking has room for all the trains at once, on open tracks from `first` on.
spec fn fits_at_once(
  depot: Depot,
  parking: Parking,
  trains: TrainSet,
  first: Int,
  closed: TrackId?,
) -> Bool {
  every train in 0..max_trains {
    if trains.has(train) {
      track = parking[train]
      train < depot.trains.size
        and first <= track < depot.tracks.size
        and closed != track
        and load_at_once(depot, group_on(parking, trains, track), train)
          <= depot.tracks[track].length
    }
  }
}

spec fn are_crowds(depot: Depot, known: Crowds, closed: TrackId?) -> Bool {
  opaque
  every bits in 1..set_count {
    every parking: Parking {
      not fits_at_once(depot, parking, TrainSet { bits }, known.from_track[bits], closed)
    }
  }
}

spec fn CrowdsByClosure.is_right(self, depot: Depot) -> Bool {
  are_crowds(depot, @all_open, none)
    and every closed, known in @one_closed { are_crowds(depot, known, closed) }
}

proof fn closing_keeps_crowds(depot: Depot, known: Crowds, closed: TrackId?) {
  require are_crowds(depot, known, none)
  claim are_crowds(depot, known, closed)
}

// While no train is to leave, none is in another's way.
proof fn fitting_parks(puzzle: Puzzle, parking: Parking, trains: TrainSet, first: Int) {
  require puzzle.stays.until.departed == 0
  claim if fits_at_once(puzzle.planner.depot, parking, trains, first, puzzle.closed) {
    puzzle.parks(parking, trains, first)
  }
}

proof fn failures_are_crowds(puzzle: Puzzle, failures: Failures, crowds: Crowds) {
  require puzzle.stays.until.departed == 0, puzzle.are_real(failures)
  require crowds.from_track == failures.from_track
  claim are_crowds(puzzle.planner.depot, crowds, puzzle.closed)

  prove every bits in 1..set_count {
    every parking: Parking {
      not fits_at_once(
        puzzle.planner.depot,
        parking,
        TrainSet { bits },
        failures.from_track[bits],
        puzzle.closed,
      )
    }
  } by {
    fitting_parks(puzzle, parking, TrainSet { bits }, failures.from_track[bits])
  }
}

// Those that are all there when the last comes in were also there when each of the others did.
proof fn parked_crowd_fits(
  puzzle: Puzzle,
  parking: Parking,
  trains: TrainSet,
  first: Int,
  crowd: TrainSet,
  last: TrainId,
) {
  require puzzle.parks(parking, trains, first)
  require every id in 0..max_trains {
    if crowd.has(id) {
      trains.has(id) and (id == last or id < last <= puzzle.stays.awaited[id])
    }
  }

  claim fits_at_once(puzzle.planner.depot, parking, crowd, first, puzzle.closed)

  prove every train in 0..max_trains {
    if crowd.has(train) {
      load_at_once(puzzle.planner.depot, group_on(parking, crowd, parking[train]), train)
        <= puzzle.load(group_on(parking, trains, parking[train]), train)
    }
  }
}

proof fn crowd_cannot_park(puzzle: Puzzle, trains: TrainSet, first: TrackId, train: TrainId) {
  require trains.has(train), train < puzzle.stays.train_count
  claim if puzzle.is_crowded(trains, first, train) { puzzle.cannot_park(trains, first) }

  if puzzle.crowds is some(known) and puzzle.is_crowded(trains, first, train) {
    crowd = trains.intersection(puzzle.stays.present[train]).plus(train)
    prove every parking: Parking { not puzzle.parks(parking, trains, first) } by {
      if puzzle.parks(parking, trains, first) {
        parked_crowd_fits(puzzle, parking, trains, known.from_track[crowd.bits], crowd, train)
      }
    }
  }
}
