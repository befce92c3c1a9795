// One way to run the trains through a depot, and the rules that it has to obey. The rules say
// nothing about how a plan is found, and all that's proved of the planner is in their terms.
import ./depot { Depot, Stage, TrackId, TrainId }
import ./orders { Order }

// A move's place in a plan. A lower rank comes first, and ranks may have gaps between them. They
// say nothing about the time on the clock, which only a depot's Schedule gives.
pub type Rank = Int

// A train is on its track from its arrival until its departure. With no track, it runs straight
// through on the main line.
pub data Visit { track: TrackId?, arrival_rank: Rank, departure_rank: Rank }

// The rank of a move that hasn't been made, in a plan that stops at some stage.
pub const not_yet = Int.max_value()

// A visit for each train, in the order of their arrival.
pub type Plan = List<Visit>

pub spec fn is_possible(depot: Depot, order: Order, closed: TrackId?) -> Bool {
  any plan: Plan { gives(depot, plan, order, closed) }
}

pub spec fn is_possible_until(depot: Depot, order: Order, closed: TrackId?, until: Stage) -> Bool {
  any plan: Plan { gives_until(depot, plan, order, closed, until) }
}

pub spec fn gives(depot: Depot, plan: [Visit], order: Order, closed: TrackId?) -> Bool {
  gives_until(depot, plan, order, closed, depot.last_stage())
}

// The plan has just the moves up to that stage. It's legal, keeps off the closed track, and
// has the trains leave in that order and on time.
pub spec fn gives_until(
  depot: Depot,
  plan: [Visit],
  order: Order,
  closed: TrackId?,
  until: Stage,
) -> Bool {
  depot.has_stage(until)
    and is_legal(depot, plan)
    and (every visit in plan { visit.track is none or visit.track != closed })
    and (every train, visit in plan { (visit.arrival_rank < not_yet) == (train < until.arrived) })
    and leaves_in_order(plan, order, until.departed)
    and keeps_to_clock(depot, plan, order[..until.departed])
}

pub spec fn is_legal(depot: Depot, plan: [Visit]) -> Bool {
  plan.size == depot.trains.size
    and (every visit in plan { has_a_route(depot, visit) })
    and arrives_in_order(plan)
    and moves_one_at_a_time(plan)
    and nobody_passes_through(depot, plan)
    and never_overfills(depot, plan)
}

// A train either stays for a while on one of the tracks, or uses the main line without stopping.
pub spec fn has_a_route(depot: Depot, visit: Visit) -> Bool {
  if visit.track is some(track) {
    track < depot.tracks.size and visit.arrival_rank < visit.departure_rank
  } else {
    visit.arrival_rank == visit.departure_rank
      and (depot.has_main_line or visit.arrival_rank == not_yet)
  }
}

pub spec fn arrives_in_order(plan: [Visit]) -> Bool {
  every second in 0..plan.size {
    every first in 0..second {
      plan[first].arrival_rank < plan[second].arrival_rank or plan[second].arrival_rank == not_yet
    }
  }
}

pub spec fn leaves_in_order(plan: [Visit], order: Order, departed: Int) -> Bool {
  order.size == plan.size and every later in 0..order.size {
    (plan[order[later]].departure_rank < not_yet) == (later < departed)
      and every earlier in 0..min(later, departed) {
        plan[order[earlier]].departure_rank < plan[order[later]].departure_rank
      }
  }
}

// Where there's a schedule, each of these departures is ranked among the arrivals just where its
// time falls among theirs. The train runs straight through if it can, and otherwise stays the
// minimum.
pub spec fn keeps_to_clock(depot: Depot, plan: [Visit], leaving: [TrainId]) -> Bool {
  schedule = depot.schedule else return true
  leaving.size <= plan.size == depot.trains.size and every turn, train in leaving {
    train < plan.size and {
      visit = plan[train]
      stay = schedule.departures[turn] - schedule.arrivals[train]
      (visit.track is none) == (depot.has_main_line and stay == 0)
        and (visit.track is none or stay >= schedule.min_stay)
        and every other in 0..plan.size {
          (plan[other].arrival_rank <= visit.departure_rank)
            == (schedule.arrivals[other] <= schedule.departures[turn])
        }
    }
  }
}

pub spec fn moves_one_at_a_time(plan: [Visit]) -> Bool {
  every a in 0..plan.size {
    every b in 0..plan.size {
      if a != b and plan[a].departure_rank < not_yet {
        plan[a].departure_rank != plan[b].arrival_rank
          and plan[a].departure_rank != plan[b].departure_rank
      }
    }
  }
}

// When a train comes in behind another, it has to leave a siding first, and a loop second. Two
// departures only tie while neither has been made.
pub spec fn nobody_passes_through(depot: Depot, plan: [Visit]) -> Bool {
  every second in 0..plan.size {
    every first in 0..second {
      if plan[second].track is some(track)
          and track < depot.tracks.size
          and is_on(plan[first], track, plan[second].arrival_rank) {
        match depot.tracks[track].kind {
          :dead_end => plan[second].departure_rank <= plan[first].departure_rank
          :through => plan[first].departure_rank <= plan[second].departure_rank
        }
      }
    }
  }
}

pub spec fn never_overfills(depot: Depot, plan: [Visit]) -> Bool {
  plan.size == depot.trains.size and every track in 0..depot.tracks.size {
    every rank: Rank {
      length_on(depot, plan, track, rank) <= depot.tracks[track].length
    }
  }
}

pub spec fn length_on(depot: Depot, plan: [Visit], track: Int, rank: Rank) -> Int {
  require plan.size == depot.trains.size

  range_list(0, depot.trains.size).sum(train => {
    if is_on(plan[train], track, rank) { depot.trains[train].length } else { 0 }
  })
}

pub spec fn is_on(visit: Visit, track: Int, rank: Rank) -> Bool {
  visit.track is some(used) and used == track and visit.arrival_rank <= rank < visit.departure_rank
}
