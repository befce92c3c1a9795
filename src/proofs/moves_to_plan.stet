// Why legal moves make a legal plan: it's filled in as they're made, and each move's time is
// its position in the list.
part of sequence

spec fn with_move(visits: [Visit], move: Move, time: Int) -> [Visit] {
  if move.train() >= visits.size or not (0 <= time < not_yet) { return visits }
  visits.with_item_at(move.train(), match move {
    :enter(_, track) => Visit { track, arrives: time, departs: not_yet }
    :leave(train, _) => Visit { ..visits[train], departs: time }
    :run_through(_) => Visit { track: none, arrives: time, departs: time }
  })
}

spec fn plan_of(depot: Depot, list: [Move]) -> [Visit] {
  last = list.last()
    else return depot.trains.map(_ => Visit { track: none, arrives: not_yet, departs: not_yet })
  with_move(plan_of(depot, list[..list.size - 1]), last, list.size - 1)
}

// The plan has just the moves before this time, and they break none of its rules.
spec fn is_legal_so_far(depot: Depot, visits: [Visit], time: Int) -> Bool {
  visits.size == depot.trains.size
    and are_routed_so_far(depot, visits, time)
    and take_turns_so_far(visits, time)
    and plans.nobody_passes_through(depot, visits)
    and plans.never_overfills(depot, visits)
}

spec fn are_routed_so_far(depot: Depot, visits: [Visit], time: Int) -> Bool {
  every visit in visits {
    if visit.arrives < time {
      plans.has_a_route(depot, visit) and (visit.departs < time or visit.departs == not_yet)
    } else {
      visit.track is none and visit.arrives == not_yet and visit.departs == not_yet
    }
  }
}

spec fn take_turns_so_far(visits: [Visit], time: Int) -> Bool {
  every a in 0..visits.size {
    every b in 0..visits.size {
      (if a < b and visits[b].arrives < time { visits[a].arrives < visits[b].arrives })
        and if a != b and visits[a].departs < time {
          visits[a].departs != visits[b].arrives and visits[a].departs != visits[b].departs
        }
    }
  }
}

spec fn can_record(depot: Depot, visits: [Visit], time: Int, now: Arrangement, move: Move) -> Bool {
  0 <= time < not_yet
    and shows(depot, visits, time, now)
    and are_routed_so_far(depot, visits, time)
    and now.allows(depot, move)
}

// The train that moves is where the move needs it to be.
proof fn mover_is_ready(depot: Depot, visits: [Visit], time: Int, now: Arrangement, move: Move) {
  require can_record(depot, visits, time, now, move)
  claim move.train() < visits.size and visits[move.train()].departs == not_yet
  claim if move is :leave(train, track) {
    visits[train].track == track and visits[train].arrives < time
  } else {
    visits[move.train()].track is none and visits[move.train()].arrives == not_yet
  }
}

proof fn recording_keeps_in_step(
  depot: Depot,
  visits: [Visit],
  time: Int,
  now: Arrangement,
  move: Move,
) {
  require can_record(depot, visits, time, now, move)
  claim shows(depot, with_move(visits, move, time), time + 1, now.after(depot, move))
  claim are_routed_so_far(depot, with_move(visits, move, time), time + 1)

  move_keeps_in_step(depot, with_move(visits, move, time), now, move)
}

proof fn recording_takes_turns(
  depot: Depot,
  visits: [Visit],
  time: Int,
  now: Arrangement,
  move: Move,
) {
  require can_record(depot, visits, time, now, move), take_turns_so_far(visits, time)
  claim take_turns_so_far(with_move(visits, move, time), time + 1)
}

// A track's trains are in the order of their arrival, so those that stay behind a leaver came in
// before it on a siding, and after it on a loop.
proof fn recording_passes_nobody(
  depot: Depot,
  visits: [Visit],
  time: Int,
  now: Arrangement,
  move: Move,
) {
  require can_record(depot, visits, time, now, move), plans.nobody_passes_through(depot, visits)
  claim plans.nobody_passes_through(depot, with_move(visits, move, time))
}

// Only a train that enters adds to a track, and it was allowed because it fits.
proof fn recording_never_overfills(
  depot: Depot,
  visits: [Visit],
  time: Int,
  now: Arrangement,
  move: Move,
) {
  require can_record(depot, visits, time, now, move), plans.never_overfills(depot, visits)
  claim plans.never_overfills(depot, with_move(visits, move, time))

  mover_is_ready(depot, visits, time, now, move)
  recording_keeps_in_step(depot, visits, time, now, move)
  next = with_move(visits, move, time)
  prove every track in 0..depot.tracks.size {
    every moment: Int {
      plans.length_on(depot, next, track, moment) <= depot.tracks[track].length
    }
  } by {
    if move is :enter(train, entered) and entered == track and moment >= time {
      track_has_its_length(depot, next, time, track, now.on_track[track] + [train])
      fewer_trains_are_shorter(depot, next, moment, next, time, track)
    }
  }
}

proof fn fewer_trains_are_shorter(
  depot: Depot,
  fewer: [Visit],
  fewer_time: Int,
  visits: [Visit],
  time: Int,
  track: Int,
) {
  require fewer.size == depot.trains.size, visits.size == depot.trains.size
  require every train in 0..visits.size {
    if plans.is_on(fewer[train], track, fewer_time) { plans.is_on(visits[train], track, time) }
  }

  claim plans.length_on(depot, fewer, track, fewer_time)
    <= plans.length_on(depot, visits, track, time)
}

proof fn recording_keeps_to_clock(
  depot: Depot,
  visits: [Visit],
  time: Int,
  now: Arrangement,
  move: Move,
) {
  require can_record(depot, visits, time, now, move), now.is_on_schedule(depot)
  require plans.keeps_to_clock(depot, visits, now.departed)
  claim plans.keeps_to_clock(depot, with_move(visits, move, time), now.after(depot, move).departed)

  mover_is_ready(depot, visits, time, now, move)
  prove every train in now.departed { visits[train].departs < time and train != move.train() }
}

proof fn follows_moves(depot: Depot, list: [Move], closed: TrackId?, done: Int) {
  require moves.are_allowed(depot, list), 0 <= done <= list.size, list.size < not_yet
  require every move in list { move.track() is none or move.track() != closed }
  claim plans.keeps_to_clock(
    depot,
    plan_of(depot, list[..done]),
    after_all(depot, list[..done]).departed,
  )
  claim shows(depot, plan_of(depot, list[..done]), done, after_all(depot, list[..done]))
  claim is_legal_so_far(depot, plan_of(depot, list[..done]), done)
  claim every visit in plan_of(depot, list[..done]) { visit.track is none or visit.track != closed }

  decreases done

  if done > 0 {
    time = done - 1
    visits = plan_of(depot, list[..time])
    now = after_all(depot, list[..time])
    follows_moves(depot, list, closed, time)
    moves.stay_on_schedule(depot, list[..time])
    prove plan_of(depot, list[..done]) == with_move(visits, list[time], time)
    prove after_all(depot, list[..done]) == now.after(depot, list[time])
    recording_keeps_in_step(depot, visits, time, now, list[time])
    recording_takes_turns(depot, visits, time, now, list[time])
    recording_passes_nobody(depot, visits, time, now, list[time])
    recording_never_overfills(depot, visits, time, now, list[time])
    recording_keeps_to_clock(depot, visits, time, now, list[time])
  }
}

proof fn moves_make_a_plan(
  depot: Depot,
  list: [Move],
  order: Order,
  closed: TrackId?,
  until: Stage,
) {
  require moves.give_until(depot, list, order, closed, until),
    depot.has_stage(until),
    list.size < not_yet
  claim is_possible_until(depot, order, closed, until)

  follows_moves(depot, list, closed, list.size)
}
