// Turns a plan into the sequence of its moves, and shows that the rules for plans and the rules for
// moves allow the same orders.
part proofs/plan_to_moves, proofs/moves_to_plan

import ./depot { Depot, Stage, TrackId, TrainId, max_trains }
import ./moves { Arrangement, Move, after_all, length_of }
import ./orders { Order }
import ./plans {
  Plan, Rank, Visit, gives, gives_until, is_legal, is_possible, is_possible_until, not_yet,
}

pub fn moves_of(plan: Plan) -> List<Move> {
  require plan.size <= max_trains
  claim are_moves_of(plan, result)
  claim never panics
  claim terminates

  var ranked = List<(Rank, Move)>()
  for train, visit in plan {
    invariant every entry in ranked {
      is_move_of(plan, entry.1) and entry.1.train() < train and entry.0 == rank_of(plan, entry.1)
    }

    invariant every move: Move {
      if is_move_of(plan, move) and move.train() < train { ranked.has((rank_of(plan, move), move)) }
    }

    invariant every later in 0..ranked.size {
      every earlier in 0..later { ranked[earlier].1 != ranked[later].1 }
    }

    if visit.track is some(track) {
      ranked.push((visit.arrival_rank, :enter(train, track)))
      ranked.push((visit.departure_rank, :leave(train, track)))
    } else {
      ranked.push((visit.arrival_rank, :run_through(train)))
    }
  }

  ranked.sort_by(((rank, _)) => rank)
  ranked.map(((_, move)) => move)
}

// The list has each of the plan's moves once, in the order of their ranks, and nothing else.
pub spec fn are_moves_of(plan: [Visit], list: [Move]) -> Bool {
  (every move in list { is_move_of(plan, move) })
    and (every move: Move {
      if is_move_of(plan, move) { list.has(move) }
    })
    and every later in 0..list.size {
      every earlier in 0..later {
        list[earlier] != list[later] and rank_of(plan, list[earlier]) <= rank_of(plan, list[later])
      }
    }
}

pub spec fn is_move_of(plan: [Visit], move: Move) -> Bool {
  move.train() < plan.size and plan[move.train()].track == move.track()
}

pub spec fn rank_of(plan: [Visit], move: Move) -> Rank {
  visit = plan.get(move.train()) else return 0
  if move is :leave(_, _) { visit.departure_rank } else { visit.arrival_rank }
}

// The number of the list's moves that have been made.
spec fn made_count(plan: [Visit], list: [Move]) -> Int {
  list.find_where(move => rank_of(plan, move) == not_yet) else list.size
}

proof fn moves_follow_the_order(
  depot: Depot,
  plan: [Visit],
  list: [Move],
  order: Order,
  closed: TrackId?,
  until: Stage,
) {
  require gives_until(depot, plan, order, closed, until), are_moves_of(plan, list)
  claim moves.give_until(depot, list[..made_count(plan, list)], order, closed, until)

  count = made_count(plan, list)
  made = list[..count]
  prove every done in 0..made.size { after_all(depot, made[..done]).allows(depot, made[done]) } by {
    // The earlier moves have left the trains where the plan says, so this one is possible.
    follows_plan(depot, plan, list, order, closed, until, done)
    now = after_all(depot, list[..done])
    next_move_has_a_way(depot, plan, now, list[done])
    next_move_is_on_time(depot, plan, order, closed, until, now, list[done])
  }

  follows_plan(depot, plan, list, order, closed, until, count)
  departed_start_the_order(plan, order, until.departed, not_yet, after_all(depot, made).departed)
}

pub proof fn moves_give_the_order(
  depot: Depot,
  plan: [Visit],
  list: [Move],
  order: Order,
  closed: TrackId?,
) {
  require gives(depot, plan, order, closed), are_moves_of(plan, list)
  claim moves.give(depot, list, order, closed)

  orders.has_every_train(order)
  prove every visit in plan {
    visit.arrival_rank < not_yet and visit.departure_rank < not_yet
  }

  moves_follow_the_order(depot, plan, list, order, closed, depot.last_stage())
}

// So all that's proved about plans also holds for trains that are moved one by one.
pub proof fn possible_means_reachable(depot: Depot, order: Order, closed: TrackId?) {
  claim is_possible(depot, order, closed)
    == any list: List<Move> { moves.give(depot, list, order, closed) }

  prove every list: List<Move> {
    if moves.give(depot, list, order, closed) { is_possible(depot, order, closed) }
  } by {
    // Every train has left, so every train has arrived, and the moves reach the last stage.
    follows_moves(depot, list, closed, list.size)
    orders.has_every_train(order)
  }

  prove every visits: Plan {
    if gives(depot, visits, order, closed) {
      any list: List<Move> { moves.give(depot, list, order, closed) }
    }
  } by {
    moves_give_the_order(depot, visits, moves_of(visits), order, closed)
  }
}

// The same goes for getting as far as a stage.
pub proof fn possible_until_means_reachable(depot: Depot, order: Order, until: Stage) {
  require depot.has_stage(until)
  claim is_possible_until(depot, order, none, until)
    == any list: List<Move> { moves.give_until(depot, list, order, none, until) }

  prove every list: List<Move> {
    if moves.give_until(depot, list, order, none, until) {
      is_possible_until(depot, order, none, until)
    }
  } by {
    moves_make_a_plan(depot, list, order, none, until)
  }

  prove every visits: Plan {
    if gives_until(depot, visits, order, none, until) {
      any list: List<Move> { moves.give_until(depot, list, order, none, until) }
    }
  } by {
    moves_follow_the_order(depot, visits, moves_of(visits), order, none, until)
  }
}
