// Turns a timetable into the sequence of its moves, and shows that the rules for timetables and the
// rules for moves allow the same orders.
part proofs/timetable_to_moves, proofs/moves_to_timetable

import ./depot { Depot, TrackId, TrainId, max_trains }
import ./moves { Arrangement, Move, after_all, length_of }
import ./orders { Order }
import ./timetable { Timetable, Visit, gives, is_legal, is_possible, not_yet }

pub fn moves_of(timetable: Timetable) -> List<Move> {
  require timetable.size <= max_trains
  claim are_moves_of(timetable, result)
  claim never panics
  claim terminates

  var timed = List<(Int, Move)>()
  for train, visit in timetable {
    invariant every entry in timed {
      is_move_of(timetable, entry.1)
        and entry.1.train() < train
        and entry.0 == time_of(timetable, entry.1)
    }

    invariant every move: Move {
      if is_move_of(timetable, move) and move.train() < train {
        timed.has((time_of(timetable, move), move))
      }
    }

    invariant every later in 0..timed.size {
      every earlier in 0..later { timed[earlier].1 != timed[later].1 }
    }

    if visit.track is some(track) {
      timed.push((visit.arrives, :enter(train, track)))
      timed.push((visit.departs, :leave(train, track)))
    } else {
      timed.push((visit.arrives, :run_through(train)))
    }
  }

  timed.sort_by(((time, _)) => time)
  timed.map(((_, move)) => move)
}

// The list has each of the timetable's moves once, in the order of their times, and nothing else.
pub spec fn are_moves_of(timetable: [Visit], list: [Move]) -> Bool {
  (every move in list { is_move_of(timetable, move) })
    and (every move: Move {
      if is_move_of(timetable, move) { list.has(move) }
    })
    and every later in 0..list.size {
      every earlier in 0..later {
        list[earlier] != list[later]
          and time_of(timetable, list[earlier]) <= time_of(timetable, list[later])
      }
    }
}

pub spec fn is_move_of(timetable: [Visit], move: Move) -> Bool {
  move.train() < timetable.size and timetable[move.train()].track == move.track()
}

pub spec fn time_of(timetable: [Visit], move: Move) -> Int {
  visit = timetable.get(move.train()) else return 0
  if move is :leave(_, _) { visit.departs } else { visit.arrives }
}

pub proof fn moves_give_the_order(
  depot: Depot,
  timetable: [Visit],
  list: [Move],
  order: Order,
  closed: TrackId?,
) {
  require gives(depot, timetable, order, closed), are_moves_of(timetable, list)
  claim moves.give(depot, list, order, closed)

  prove every done in 0..list.size { after_all(depot, list[..done]).allows(depot, list[done]) } by {
    // The earlier moves have left the trains where the timetable says, so this one is possible.
    follows_timetable(depot, timetable, list, done)
    next_move_is_allowed(depot, timetable, after_all(depot, list[..done]), list[done])
  }

  follows_timetable(depot, timetable, list, list.size)
  all_have_left(depot, timetable, list, order)
}

// So all that's proved about timetables also holds for trains that are moved one by one.
pub proof fn possible_means_reachable(depot: Depot, order: Order, closed: TrackId?) {
  claim is_possible(depot, order, closed)
    == any list: List<Move> { moves.give(depot, list, order, closed) }

  prove every list: List<Move> {
    if moves.give(depot, list, order, closed) { is_possible(depot, order, closed) }
  } by {
    moves_make_a_timetable(depot, list, order, closed)
  }

  prove every visits: Timetable {
    if gives(depot, visits, order, closed) {
      any list: List<Move> { moves.give(depot, list, order, closed) }
    }
  } by {
    moves_give_the_order(depot, visits, moves_of(visits), order, closed)
  }
}
