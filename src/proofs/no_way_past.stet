// Why no moves get past a stage if none reach the next: the schedule leaves no way around it.
part of breakdown

// The stage isn't halfway through a train's run along the main line.
spec fn is_between_moves(depot: Depot, order: Order, stage: Stage) -> Bool {
  times = depot.schedule else return false
  order.size == depot.trains.size
    and depot.has_stage(stage)
    and not (depot.has_main_line
      and stage.departed < stage.arrived
      and order[stage.departed] == stage.arrived - 1
      and times.arrivals[stage.arrived - 1] == times.departures[stage.departed])
}

proof fn reaches_the_start(depot: Depot, order: Order) {
  require order.size == depot.trains.size
  claim reaches(depot, order, Stage { arrived: 0, departed: 0 })

  prove moves.give_until(depot, List<Move>(), order, none, Stage { arrived: 0, departed: 0 })
}

proof fn shorter_list_follows(depot: Depot, list: [Move], order: Order) {
  require follow(depot, list, order), list.size > 0
  claim follow(depot, list[..list.size - 1], order)
}

// Only a train that could have run through may enter a track instead, and that gets no further.
proof fn running_through_follows(depot: Depot, list: [Move], order: Order, train: TrainId) {
  require follow(depot, list, order), after_all(depot, list).allows(depot, :run_through(train))
  require order.get(after_all(depot, list).departed.size) == train
  claim follow(depot, list + [Move.run_through(train)], order)
}

proof fn stays_behind(depot: Depot, schedule: Schedule, order: Order, stage: Stage, list: [Move]) {
  require depot.schedule == schedule,
    is_between_moves(depot, order, stage),
    stage != depot.last_stage()
  require not reaches(depot, order, next_stage(depot, schedule, order, stage))
  require follow(depot, list, order), list.size <= 1 << 48
  claim after_all(depot, list).arrived <= stage.arrived
    and after_all(depot, list).departed.size <= stage.departed

  if list.last() is some(move) {
    rest = list[..list.size - 1]
    now = after_all(depot, rest)
    next = next_stage(depot, schedule, order, stage)
    shorter_list_follows(depot, list, order)
    stays_behind(depot, schedule, order, stage, rest)
    moves.stay_on_schedule(depot, rest)
    prove now.allows(depot, move)
    prove not moves.give_until(depot, list, order, none, next)
    if now.arrived == stage.arrived and now.departed.size == stage.departed {
      if next.arrived > stage.arrived and next.departed > stage.departed {
        running_through_follows(depot, rest, order, stage.arrived)
        prove moves.give_until(depot, rest + [Move.run_through(stage.arrived)], order, none, next)
      }
    }
  }
}

proof fn no_way_past(depot: Depot, schedule: Schedule, order: Order, stage: Stage) {
  require depot.schedule == schedule,
    is_between_moves(depot, order, stage),
    stage != depot.last_stage()
  require not reaches(depot, order, next_stage(depot, schedule, order, stage))
  claim never_passes(depot, order, stage)

  prove every list: List<Move> {
    if follow(depot, list, order) {
      now = after_all(depot, list)
      now.arrived <= stage.arrived and now.departed.size <= stage.departed
    }
  } by {
    stays_behind(depot, schedule, order, stage, list)
  }
}

proof fn stuck_is_impossible(depot: Depot, order: Order, stage: Stage) {
  require never_passes(depot, order, stage), stage.departed < order.size
  claim not is_possible(depot, order, none)

  sequence.possible_means_reachable(depot, order, none)
}
