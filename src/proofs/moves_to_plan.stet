// Why legal moves make a legal plan: it's filled in as they're made, and each move's rank is its
// position in the list.
part of sequence

spec fn with_move(visits: [Visit], move: Move, rank: Rank) -> [Visit] {
  if move.train() >= visits.size or not (0 <= rank < not_yet) { return visits }
  visits.with_item_at(move.train(), match move {
    :enter(_, track) => Visit { track, arrival_rank: rank, departure_rank: not_yet }
    :leave(train, _) => Visit { ..visits[train], departure_rank: rank }
    :run_through(_) => Visit { track: none, arrival_rank: rank, departure_rank: rank }
  })
}

spec fn plan_of(depot: Depot, list: [Move]) -> [Visit] {
  not_arrived = Visit { track: none, arrival_rank: not_yet, departure_rank: not_yet }
  last = list.last() else return depot.trains.map(_ => not_arrived)
  with_move(plan_of(depot, list[..list.size - 1]), last, list.size - 1)
}

// The plan has just the moves before this rank, and they break none of its rules.
spec fn is_legal_so_far(depot: Depot, visits: [Visit], rank: Rank) -> Bool {
  visits.size == depot.trains.size
    and are_routed_so_far(depot, visits, rank)
    and take_turns_so_far(visits, rank)
    and plans.nobody_passes_through(depot, visits)
    and plans.never_overfills(depot, visits)
}

spec fn are_routed_so_far(depot: Depot, visits: [Visit], rank: Rank) -> Bool {
  every visit in visits {
    if visit.arrival_rank < rank {
      plans.has_a_route(depot, visit)
        and (visit.departure_rank < rank or visit.departure_rank == not_yet)
    } else {
      visit.track is none and visit.arrival_rank == not_yet and visit.departure_rank == not_yet
    }
  }
}

spec fn take_turns_so_far(visits: [Visit], rank: Rank) -> Bool {
  every a in 0..visits.size {
    every b in 0..visits.size {
      (if a < b and visits[b].arrival_rank < rank {
        visits[a].arrival_rank < visits[b].arrival_rank
      })
        and if a != b and visits[a].departure_rank < rank {
          visits[a].departure_rank != visits[b].arrival_rank
            and visits[a].departure_rank != visits[b].departure_rank
        }
    }
  }
}

spec fn can_record(
  depot: Depot,
  visits: [Visit],
  rank: Rank,
  now: Arrangement,
  move: Move,
) -> Bool {
  0 <= rank < not_yet
    and shows(depot, visits, rank, now)
    and are_routed_so_far(depot, visits, rank)
    and now.allows(depot, move)
}

// The train that moves is where the move needs it to be.
proof fn mover_is_ready(depot: Depot, visits: [Visit], rank: Rank, now: Arrangement, move: Move) {
  require can_record(depot, visits, rank, now, move)
  claim move.train() < visits.size and visits[move.train()].departure_rank == not_yet
  claim if move is :leave(train, track) {
    visits[train].track == track and visits[train].arrival_rank < rank
  } else {
    visits[move.train()].track is none and visits[move.train()].arrival_rank == not_yet
  }
}

proof fn recording_keeps_in_step(
  depot: Depot,
  visits: [Visit],
  rank: Rank,
  now: Arrangement,
  move: Move,
) {
  require can_record(depot, visits, rank, now, move)
  claim shows(depot, with_move(visits, move, rank), rank + 1, now.after(depot, move))
  claim are_routed_so_far(depot, with_move(visits, move, rank), rank + 1)

  move_keeps_in_step(depot, with_move(visits, move, rank), now, move)
}

proof fn recording_takes_turns(
  depot: Depot,
  visits: [Visit],
  rank: Rank,
  now: Arrangement,
  move: Move,
) {
  require can_record(depot, visits, rank, now, move), take_turns_so_far(visits, rank)
  claim take_turns_so_far(with_move(visits, move, rank), rank + 1)
}

// A track's trains are in the order of their arrival, so those that stay behind a leaver came in
// before it on a siding, and after it on a loop.
proof fn recording_passes_nobody(
  depot: Depot,
  visits: [Visit],
  rank: Rank,
  now: Arrangement,
  move: Move,
) {
  require can_record(depot, visits, rank, now, move), plans.nobody_passes_through(depot, visits)
  claim plans.nobody_passes_through(depot, with_move(visits, move, rank))
}

// Only a train that enters adds to a track, and it was allowed because it fits.
proof fn recording_never_overfills(
  depot: Depot,
  visits: [Visit],
  rank: Rank,
  now: Arrangement,
  move: Move,
) {
  require can_record(depot, visits, rank, now, move), plans.never_overfills(depot, visits)
  claim plans.never_overfills(depot, with_move(visits, move, rank))

  mover_is_ready(depot, visits, rank, now, move)
  recording_keeps_in_step(depot, visits, rank, now, move)
  next = with_move(visits, move, rank)
  prove every track in 0..depot.tracks.size {
    every other_rank: Rank {
      plans.length_on(depot, next, track, other_rank) <= depot.tracks[track].length
    }
  } by {
    if move is :enter(train, entered) and entered == track and other_rank >= rank {
      track_has_its_length(depot, next, rank, track, now.on_track[track] + [train])
      fewer_trains_are_shorter(depot, next, other_rank, next, rank, track)
    }
  }
}

proof fn fewer_trains_are_shorter(
  depot: Depot,
  fewer: [Visit],
  fewer_rank: Rank,
  visits: [Visit],
  rank: Rank,
  track: Int,
) {
  require fewer.size == depot.trains.size, visits.size == depot.trains.size
  require every train in 0..visits.size {
    if plans.is_on(fewer[train], track, fewer_rank) { plans.is_on(visits[train], track, rank) }
  }

  claim plans.length_on(depot, fewer, track, fewer_rank)
    <= plans.length_on(depot, visits, track, rank)
}

proof fn recording_keeps_to_clock(
  depot: Depot,
  visits: [Visit],
  rank: Rank,
  now: Arrangement,
  move: Move,
) {
  require can_record(depot, visits, rank, now, move), now.is_on_schedule(depot)
  require plans.keeps_to_clock(depot, visits, now.departed)
  claim plans.keeps_to_clock(depot, with_move(visits, move, rank), now.after(depot, move).departed)

  mover_is_ready(depot, visits, rank, now, move)
}

proof fn follows_moves(depot: Depot, list: [Move], closed: TrackId?, done: Int) {
  require moves.are_allowed(depot, list), 0 <= done <= list.size, list.size < not_yet
  require every move in list { move.track() is none or move.track() != closed }
  claim plans.keeps_to_clock(
    depot,
    plan_of(depot, list[..done]),
    after_all(depot, list[..done]).departed,
  )
  claim shows(depot, plan_of(depot, list[..done]), done, after_all(depot, list[..done]))
  claim is_legal_so_far(depot, plan_of(depot, list[..done]), done)
  claim every visit in plan_of(depot, list[..done]) { visit.track is none or visit.track != closed }

  decreases done

  if done > 0 {
    rank = done - 1
    visits = plan_of(depot, list[..rank])
    now = after_all(depot, list[..rank])
    follows_moves(depot, list, closed, rank)
    moves.stay_on_schedule(depot, list[..rank])
    prove plan_of(depot, list[..done]) == with_move(visits, list[rank], rank)
    prove after_all(depot, list[..done]) == now.after(depot, list[rank])
    recording_keeps_in_step(depot, visits, rank, now, list[rank])
    recording_takes_turns(depot, visits, rank, now, list[rank])
    recording_passes_nobody(depot, visits, rank, now, list[rank])
    recording_never_overfills(depot, visits, rank, now, list[rank])
    recording_keeps_to_clock(depot, visits, rank, now, list[rank])
  }
}

proof fn moves_make_a_plan(
  depot: Depot,
  list: [Move],
  order: Order,
  closed: TrackId?,
  until: Stage,
) {
  require moves.give_until(depot, list, order, closed, until),
    depot.has_stage(until),
    list.size < not_yet
  claim is_possible_until(depot, order, closed, until)

  follows_moves(depot, list, closed, list.size)
}
