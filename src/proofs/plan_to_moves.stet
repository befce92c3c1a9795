// Why a legal plan's moves are legal: after each one, the trains are where the plan says.
part of sequence

// The arrangement is the one that the plan has just before this rank.
spec fn shows(depot: Depot, visits: [Visit], rank: Rank, now: Arrangement) -> Bool {
  visits.size == depot.trains.size
    and now.on_track.size == depot.tracks.size
    and 0 <= now.arrived <= visits.size
    and (every train in 0..visits.size {
      (train < now.arrived) == (visits[train].arrival_rank < rank)
    })
    and (every track in 0..now.on_track.size {
      shows_track(visits, rank, track, now.on_track[track])
    })
    and shows_departed(visits, rank, now.departed)
}

spec fn shows_track(visits: [Visit], rank: Rank, track: Int, trains: [TrainId]) -> Bool {
  visits.size <= max_trains
    and (every train in trains { train < visits.size })
    and (every train in 0..visits.size {
      trains.has(train) == plans.is_on(visits[train], track, rank - 1)
    })
    and every later in 0..trains.size {
      every earlier in 0..later { trains[earlier] < trains[later] }
    }
}

spec fn shows_departed(visits: [Visit], rank: Rank, departed: [TrainId]) -> Bool {
  visits.size <= max_trains
    and (every train in departed { train < visits.size })
    and (every train in 0..visits.size {
      departed.has(train) == (visits[train].departure_rank < rank)
    })
    and every later in 0..departed.size {
      every earlier in 0..later {
        visits[departed[earlier]].departure_rank < visits[departed[later]].departure_rank
      }
    }
}

// No train arrives or departs from the first rank until just before the second.
spec fn is_quiet(visits: [Visit], from: Rank, until: Rank) -> Bool {
  from <= until and every visit in visits {
    not (from <= visit.arrival_rank < until) and not (from <= visit.departure_rank < until)
  }
}

// The rank of the next move, if there is one.
spec fn next_rank(visits: [Visit], list: [Move], done: Int) -> Rank {
  if 0 <= done < list.size { rank_of(visits, list[done]) } else { not_yet }
}

proof fn length_by_train(depot: Depot, trains: [TrainId]) {
  require every later in 0..trains.size {
    every earlier in 0..later { trains[earlier] != trains[later] }
  }

  claim length_of(depot, trains) == range_list(0, depot.trains.size).sum(train => {
    if trains.has(train) { depot.trains[train].length } else { 0 }
  })

  if trains.last() is some(last) {
    rest = trains[..trains.size - 1]
    length_by_train(depot, rest)

    if last < depot.trains.size {
      sum_differs_at(
        range_list(0, depot.trains.size),
        last,
        train => if trains.has(train) { depot.trains[train].length } else { 0 },
        train => if rest.has(train) { depot.trains[train].length } else { 0 },
      )
    }
  }
}

proof fn track_has_its_length(
  depot: Depot,
  visits: [Visit],
  rank: Rank,
  track: Int,
  trains: [TrainId],
) {
  require visits.size == depot.trains.size, shows_track(visits, rank + 1, track, trains)
  claim length_of(depot, trains) == plans.length_on(depot, visits, track, rank)

  length_by_train(depot, trains)
}

// A train that was in the way would have to leave later, and so would be passed through.
proof fn next_move_has_a_way(depot: Depot, visits: [Visit], now: Arrangement, move: Move) {
  require is_legal(depot, visits), is_move_of(visits, move), rank_of(visits, move) < not_yet
  require shows(depot, visits, rank_of(visits, move), now)
  claim now.has_a_way(depot, move)

  rank = rank_of(visits, move)
  match move {
    :enter(train, track) => {
      prove every other in now.on_track[track] {
        visits[other].arrival_rank < rank and other < now.arrived
      }

      track_has_its_length(depot, visits, rank, track, now.on_track[track] + [train])
    }
    :leave(train, track) => {
      trains = now.on_track[track]
      first = trains[0]
      last = trains[trains.size - 1]
      prove trains.has(first) and trains.has(last) and first <= train <= last
    }
    :run_through(_) => {}
  }
}

proof fn next_move_is_on_time(
  depot: Depot,
  visits: [Visit],
  order: Order,
  closed: TrackId?,
  until: Stage,
  now: Arrangement,
  move: Move,
) {
  require gives_until(depot, visits, order, closed, until), is_move_of(visits, move)
  require rank_of(visits, move) < not_yet, shows(depot, visits, rank_of(visits, move), now)
  claim now.is_on_time(depot, move)

  if depot.schedule is some(schedule) {
    rank = rank_of(visits, move)
    train = move.train()
    orders.has_every_train(order)
    departed_start_the_order(visits, order, until.departed, rank, now.departed)
    prove order.has(train) and visits[train].departure_rank >= rank
  }
}

// No other train's move has this move's rank.
spec fn moves_alone(visits: [Visit], move: Move) -> Bool {
  every train in 0..visits.size {
    if train != move.train() {
      visits[train].arrival_rank != rank_of(visits, move)
        and visits[train].departure_rank != rank_of(visits, move)
    }
  }
}

proof fn move_keeps_in_step(depot: Depot, visits: [Visit], now: Arrangement, move: Move) {
  require is_move_of(visits, move), moves_alone(visits, move), now.allows(depot, move)
  require plans.has_a_route(depot, visits[move.train()])
  require shows(depot, visits, rank_of(visits, move), now)
  claim shows(depot, visits, rank_of(visits, move) + 1, now.after(depot, move))

  rank = rank_of(visits, move)
  next = now.after(depot, move)

  prove every track in 0..next.on_track.size {
    shows_track(visits, rank + 1, track, next.on_track[track])
  } by {
    trains = now.on_track[track]
    if move is :enter(_, entered) and entered == track {
      prove every other in trains { visits[other].arrival_rank < rank and other < now.arrived }
    }
  }
}

proof fn nothing_is_skipped(depot: Depot, visits: [Visit], list: [Move], done: Int) {
  require is_legal(depot, visits), are_moves_of(visits, list), 0 <= done <= made_count(visits, list)
  claim is_quiet(
    visits,
    if done == 0 { -(1 << 63) } else { rank_of(visits, list[done - 1]) + 1 },
    next_rank(visits, list, done),
  )

  prove every train in 0..visits.size {
    (any move in list { rank_of(visits, move) == visits[train].arrival_rank })
      and any move in list { rank_of(visits, move) == visits[train].departure_rank }
  } by {
    if visits[train].track is some(track) {
      prove list.has(:enter(train, track)) and list.has(:leave(train, track))
    } else {
      prove list.has(:run_through(train))
    }
  }
}

// Up to each move, the moves before it have put the trains where the plan says.
proof fn follows_plan(
  depot: Depot,
  visits: [Visit],
  list: [Move],
  order: Order,
  closed: TrackId?,
  until: Stage,
  done: Int,
) {
  require gives_until(depot, visits, order, closed, until), are_moves_of(visits, list)
  require 0 <= done <= made_count(visits, list)
  claim shows(depot, visits, next_rank(visits, list, done), after_all(depot, list[..done]))
  decreases done

  nothing_is_skipped(depot, visits, list, done)
  if done > 0 {
    previous = after_all(depot, list[..done - 1])
    move = list[done - 1]
    follows_plan(depot, visits, list, order, closed, until, done - 1)
    next_move_has_a_way(depot, visits, previous, move)
    next_move_is_on_time(depot, visits, order, closed, until, previous, move)
    move_keeps_in_step(depot, visits, previous, move)
  }
}

proof fn departed_start_the_order(
  visits: [Visit],
  order: Order,
  count: Int,
  rank: Rank,
  departed: [TrainId],
) {
  require plans.leaves_in_order(visits, order, count), rank <= not_yet
  require shows_departed(visits, rank, departed)
  claim departed.size <= order.size and departed == order[..departed.size]
  claim every turn, train in order {
    (visits[train].departure_rank < rank) == (turn < departed.size)
  }

  orders.has_every_train(order)
  cut = order.find_where(train => visits[train].departure_rank >= rank) else order.size
  gone = order[..cut]
  prove every train in departed { gone.has(train) } by { prove order.has(train) }
  same_members_sorted(departed, gone, (a, b) => {
    a < visits.size and b < visits.size and visits[a].departure_rank < visits[b].departure_rank
  })
}
