// One way to run the trains through a depot, and the rules that it has to obey. The rules say
// nothing about how a plan is found, and all that's proved of the planner is in their terms.
import ./depot { Depot, Stage, TrackId, TrainId }
import ./orders { Order }

// A train is on its track from the time that it arrives until the time that it departs. Times only
// say which move comes first. With no track, the train runs straight through on the main line.
pub data Visit { track: TrackId?, arrives: Int, departs: Int }

// The time of a move that hasn't been made, in a plan that stops at some stage.
pub const not_yet = Int.max_value()

// A visit for each train, in the order of their arrival.
pub type Plan = List<Visit>

pub spec fn is_possible(depot: Depot, order: Order, closed: TrackId?) -> Bool {
  any plan: Plan { gives(depot, plan, order, closed) }
}

pub spec fn is_possible_until(depot: Depot, order: Order, closed: TrackId?, until: Stage) -> Bool {
  any plan: Plan { gives_until(depot, plan, order, closed, until) }
}

pub spec fn gives(depot: Depot, plan: [Visit], order: Order, closed: TrackId?) -> Bool {
  gives_until(depot, plan, order, closed, depot.last_stage())
}

// The plan has just the moves up to that stage. It's legal, keeps off the closed track, and
// has the trains leave in that order and on time.
pub spec fn gives_until(
  depot: Depot,
  plan: [Visit],
  order: Order,
  closed: TrackId?,
  until: Stage,
) -> Bool {
  depot.has_stage(until)
    and is_legal(depot, plan)
    and (every visit in plan { visit.track is none or visit.track != closed })
    and (every train, visit in plan { (visit.arrives < not_yet) == (train < until.arrived) })
    and leaves_in_order(plan, order, until.departed)
    and keeps_to_clock(depot, plan, order[..until.departed])
}

pub spec fn is_legal(depot: Depot, plan: [Visit]) -> Bool {
  plan.size == depot.trains.size
    and (every visit in plan { has_a_route(depot, visit) })
    and arrives_in_order(plan)
    and moves_one_at_a_time(plan)
    and nobody_passes_through(depot, plan)
    and never_overfills(depot, plan)
}

// A train either spends some time on one of the tracks, or uses the main line without stopping.
pub spec fn has_a_route(depot: Depot, visit: Visit) -> Bool {
  if visit.track is some(track) {
    track < depot.tracks.size and visit.arrives < visit.departs
  } else {
    visit.arrives == visit.departs and (depot.has_main_line or visit.arrives == not_yet)
  }
}

pub spec fn arrives_in_order(plan: [Visit]) -> Bool {
  every second in 0..plan.size {
    every first in 0..second {
      plan[first].arrives < plan[second].arrives or plan[second].arrives == not_yet
    }
  }
}

pub spec fn leaves_in_order(plan: [Visit], order: Order, departed: Int) -> Bool {
  order.size == plan.size and every later in 0..order.size {
    (plan[order[later]].departs < not_yet) == (later < departed)
      and every earlier in 0..min(later, departed) {
        plan[order[earlier]].departs < plan[order[later]].departs
      }
  }
}

// Where there's a schedule, each of these departures falls among the arrivals just where its time
// does. The train runs straight through if it can, and otherwise stays the minimum.
pub spec fn keeps_to_clock(depot: Depot, plan: [Visit], leaving: [TrainId]) -> Bool {
  schedule = depot.schedule else return true
  leaving.size <= plan.size == depot.trains.size and every turn, train in leaving {
    train < plan.size and {
      visit = plan[train]
      stay = schedule.departures[turn] - schedule.arrivals[train]
      (visit.track is none) == (depot.has_main_line and stay == 0)
        and (visit.track is none or stay >= schedule.min_stay)
        and every other in 0..plan.size {
          (plan[other].arrives <= visit.departs)
            == (schedule.arrivals[other] <= schedule.departures[turn])
        }
    }
  }
}

pub spec fn moves_one_at_a_time(plan: [Visit]) -> Bool {
  every a in 0..plan.size {
    every b in 0..plan.size {
      if a != b and plan[a].departs < not_yet {
        plan[a].departs != plan[b].arrives and plan[a].departs != plan[b].departs
      }
    }
  }
}

// When a train comes in behind another, it has to leave a siding first, and a loop second. Two
// departures only tie while neither has been made.
pub spec fn nobody_passes_through(depot: Depot, plan: [Visit]) -> Bool {
  every second in 0..plan.size {
    every first in 0..second {
      if plan[second].track is some(track)
          and track < depot.tracks.size
          and is_on(plan[first], track, plan[second].arrives) {
        match depot.tracks[track].kind {
          :dead_end => plan[second].departs <= plan[first].departs
          :through => plan[first].departs <= plan[second].departs
        }
      }
    }
  }
}

pub spec fn never_overfills(depot: Depot, plan: [Visit]) -> Bool {
  plan.size == depot.trains.size and every track in 0..depot.tracks.size {
    every time: Int {
      length_on(depot, plan, track, time) <= depot.tracks[track].length
    }
  }
}

pub spec fn length_on(depot: Depot, plan: [Visit], track: Int, time: Int) -> Int {
  require plan.size == depot.trains.size

  range_list(0, depot.trains.size).sum(train => {
    if is_on(plan[train], track, time) { depot.trains[train].length } else { 0 }
  })
}

pub spec fn is_on(visit: Visit, track: Int, time: Int) -> Bool {
  visit.track is some(used) and used == track and visit.arrives <= time < visit.departs
}
