// What the search means by parking some trains, and why a parking gives a legal plan.
part of planner

spec fn length_of(depot: Depot, set: TrainSet) -> Int {
  range_list(0, depot.trains.size).sum(id => if set.has(id) { depot.trains[id].length } else { 0 })
}

spec fn Puzzle.tracks(self) -> [Track] { @planner.depot.tracks }

spec fn Puzzle.are_trains(self, set: TrainSet) -> Bool {
  every id in 0..max_trains {
    if set.has(id) { id < @stays.train_count }
  }
}

spec fn Puzzle.is_waiting_set(self, set: TrainSet) -> Bool {
  every id in 0..max_trains {
    set.has(id) == (id < @stays.until.arrived and not @runs_through(id))
  }
}

spec fn Puzzle.runs_through(self, train: TrainId) -> Bool {
  depot = @planner.depot
  depot.has_main_line
    and @stays.turn[train] < @stays.until.departed
    and if depot.schedule is some(times) {
      times.arrivals.get(train) == times.departures.get(@stays.turn[train])
    } else {
      @stays.awaited[train] <= train
    }
}

spec fn stay_long_enough(depot: Depot, leaving: [TrainId]) -> Bool {
  times = depot.schedule else return true
  leaving.size <= depot.trains.size and every turn, train in leaving {
    train < depot.trains.size and {
      stay = times.departures[turn] - times.arrivals[train]
      stay >= times.min_stay or (stay == 0 and depot.has_main_line)
    }
  }
}

spec fn Puzzle.is_for(self, order: Order) -> Bool {
  @stays.is_for(order)
    and @stays.awaits_by(@planner.depot.schedule)
    and @planner.depot.has_stage(@stays.until)
}

// The length on a track just after the train has come in, if the track is given to the group.
spec fn Puzzle.load(self, group: TrainSet, train: Int) -> Int {
  range_list(0, @planner.depot.trains.size).sum(id => {
    if id == train or (group.has(id) and id < train <= @stays.awaited[id]) {
      @planner.depot.trains[id].length
    } else {
      0
    }
  })
}

spec fn Puzzle.may_join(self, track: Int, group: TrainSet, train: Int) -> Bool {
  0 <= track < @tracks().size
    and 0 <= train < @stays.train_count
    and @load(group, train) <= @tracks()[track].length
    and every other in 0..train {
      if group.has(other)
          and train <= @stays.awaited[other]
          and min(@stays.turn[train], @stays.turn[other]) < @stays.until.departed {
        (@tracks()[track].kind == :dead_end) == (@stays.turn[train] < @stays.turn[other])
      }
    }
}

spec fn Puzzle.can_share(self, track: Int, group: TrainSet) -> Bool {
  every train in 0..max_trains {
    if group.has(train) { @may_join(track, group, train) }
  }
}

spec fn Puzzle.can_extend(
  self,
  trains: TrainSet,
  track: TrackId,
  group: TrainSet,
  candidates: TrainSet,
) -> Bool {
  every id in 0..max_trains {
    (if group.has(id) or candidates.has(id) { trains.has(id) and @closed != track })
      and if candidates.has(id) {
        every later in id..max_trains { not group.has(later) }
      }
  }
}

spec fn group_on(parking: Parking, trains: TrainSet, track: Int) -> TrainSet {
  claim every id in 0..max_trains { result.has(id) == (trains.has(id) and parking[id] == track) }

  TrainSet.matching(max_trains, id => trains.has(id) and parking[id] == track)
}

// The parking puts each of the trains on an open track, from `first` on, that it may join.
spec fn Puzzle.parks(self, parking: Parking, trains: TrainSet, first: Int) -> Bool {
  every train in 0..max_trains {
    if trains.has(train) {
      first <= parking[train]
        and @closed != parking[train]
        and @may_join(parking[train], group_on(parking, trains, parking[train]), train)
    }
  }
}

proof fn load_is_set_length(puzzle: Puzzle, group: TrainSet, train: TrainId, set: TrainSet) {
  require every id in 0..max_trains {
    set.has(id) == (id == train or (group.has(id) and id < train <= puzzle.stays.awaited[id]))
  }

  claim puzzle.load(group, train) == length_of(puzzle.planner.depot, set)
}

// Only the earlier arrivals in a group matter to a train, and fewer of them never hurts.
proof fn fewer_neighbors(
  puzzle: Puzzle,
  track: Int,
  group: TrainSet,
  fewer: TrainSet,
  train: TrainId,
) {
  require puzzle.may_join(track, group, train)
  require every other in 0..train {
    if fewer.has(other) { group.has(other) }
  }

  claim puzzle.may_join(track, fewer, train)
}

proof fn larger_group_can_share(puzzle: Puzzle, track: TrackId, group: TrainSet, train: TrainId) {
  require puzzle.can_share(track, group), puzzle.may_join(track, group, train)
  require every later in train..max_trains { not group.has(later) }
  claim puzzle.can_share(track, group.plus(train))
}

proof fn group_completes_parking(
  puzzle: Puzzle,
  trains: TrainSet,
  track: TrackId,
  group: TrainSet,
  others: Parking,
  parking: Parking,
) {
  require puzzle.can_share(track, group), puzzle.parks(others, trains.difference(group), track + 1)
  require every id in 0..max_trains {
    if group.has(id) { puzzle.closed != track }
  }

  require every id in 0..max_trains {
    parking[id] == if group.has(id) { track } else { others[id] }
  }

  claim puzzle.parks(parking, trains, track)

  prove every id in 0..max_trains {
    if trains.has(id) {
      puzzle.may_join(parking[id], group_on(parking, trains, parking[id]), id)
    }
  } by {
    before = if group.has(id) {
      group
    } else {
      group_on(others, trains.difference(group), others[id])
    }

    fewer_neighbors(puzzle, parking[id], before, group_on(parking, trains, parking[id]), id)
  }
}

spec fn Puzzle.is_plan_of(self, waiting: TrainSet, parking: Parking, visits: [Visit]) -> Bool {
  visits.size == @stays.train_count
    and every train in 0..visits.size { visits[train] == @visit(train, waiting, parking) }
}

// These hold both with a schedule and without, and are all that a legal plan needs.
spec fn Puzzle.is_in_step(self) -> Bool {
  until = @stays.until
  until.arrived <= @stays.train_count and every train in 0..@stays.train_count {
    (if @stays.turn[train] < until.departed {
      train <= @stays.awaited[train] < until.arrived
    } else {
      until.arrived - 1 <= @stays.awaited[train]
    })
      and (if @runs_through(train) { @stays.awaited[train] == train })
      and every other in 0..@stays.train_count {
        if @stays.turn[other] < @stays.turn[train] {
          @stays.awaited[other] <= @stays.awaited[train]
            and if @runs_through(train) { @stays.awaited[other] < train }
        }
      }
  }
}

proof fn stays_are_in_step(puzzle: Puzzle, order: Order) {
  require puzzle.is_for(order)
  require stay_long_enough(puzzle.planner.depot, order[..puzzle.stays.until.departed])
  claim puzzle.is_in_step()

  cases puzzle.planner.depot.schedule is none
}

proof fn parking_gives_order(
  puzzle: Puzzle,
  order: Order,
  waiting: TrainSet,
  parking: Parking,
  visits: [Visit],
) {
  require puzzle.is_for(order), puzzle.is_waiting_set(waiting)
  require stay_long_enough(puzzle.planner.depot, order[..puzzle.stays.until.departed])
  require puzzle.parks(parking, waiting, 0), puzzle.is_plan_of(waiting, parking, visits)
  claim gives_until(puzzle.planner.depot, visits, order, puzzle.closed, puzzle.stays.until)

  depot = puzzle.planner.depot
  stays = puzzle.stays
  stays_are_in_step(puzzle, order)

  // A later turn awaits at least the same arrivals, so it gets a higher rank.
  prove every a in 0..visits.size {
    every b in 0..visits.size {
      if stays.turn[a] < min(stays.turn[b], stays.until.departed) {
        visits[a].departure_rank < visits[b].departure_rank
      }
    }
  }

  prove every train in 0..visits.size {
    every other in 0..stays.until.arrived {
      (visits[other].arrival_rank <= visits[train].departure_rank)
        == (other <= stays.awaited[train])
    }
  }

  prove plans.keeps_to_clock(depot, visits, order[..stays.until.departed])
  prove plans.nobody_passes_through(depot, visits)
  prove every track in 0..depot.tracks.size {
    every rank: Rank {
      plans.length_on(depot, visits, track, rank) <= depot.tracks[track].length
    }
  } by {
    parking_never_overfills(puzzle, waiting, parking, visits, track, rank)
  }
}

// A track holds no more than it did when the latest of its trains came in.
proof fn parking_never_overfills(
  puzzle: Puzzle,
  waiting: TrainSet,
  parking: Parking,
  visits: [Visit],
  track: Int,
  rank: Rank,
) {
  require puzzle.parks(parking, waiting, 0), puzzle.is_plan_of(waiting, parking, visits)
  require 0 <= track < puzzle.tracks().size, puzzle.is_in_step(), puzzle.is_waiting_set(waiting)
  claim plans.length_on(puzzle.planner.depot, visits, track, rank) <= puzzle.tracks()[track].length

  if visits.find_last_where(visit => plans.is_on(visit, track, rank)) is some(latest) {
    group = group_on(parking, waiting, track)
    prove every id in 0..visits.size {
      if plans.is_on(visits[id], track, rank) {
        id == latest or (group.has(id) and id < latest <= puzzle.stays.awaited[id])
      }
    }

    prove plans.length_on(puzzle.planner.depot, visits, track, rank) <= puzzle.load(group, latest)
  }
}
