// One way to run the trains through a depot, and the rules that it has to obey. The rules say
// nothing about how a timetable is found, and all that's proved of the planner is in their terms.
import ./depot { Depot, Stage, TrackId, TrainId }
import ./orders { Order }

// A train is on its track from the time that it arrives until the time that it departs. Times only
// say which move comes first. With no track, the train runs straight through on the main line.
pub data Visit { track: TrackId?, arrives: Int, departs: Int }

// The time of a move that hasn't been made, in a timetable that stops at some stage.
pub const not_yet = Int.max_value()

// A visit for each train, in the order of their arrival.
pub type Timetable = List<Visit>

pub spec fn is_possible(depot: Depot, order: Order, closed: TrackId?) -> Bool {
  any timetable: Timetable { gives(depot, timetable, order, closed) }
}

pub spec fn is_possible_until(depot: Depot, order: Order, closed: TrackId?, until: Stage) -> Bool {
  any timetable: Timetable { gives_until(depot, timetable, order, closed, until) }
}

pub spec fn gives(depot: Depot, timetable: [Visit], order: Order, closed: TrackId?) -> Bool {
  gives_until(depot, timetable, order, closed, depot.last_stage())
}

// The timetable has just the moves up to that stage. It's legal, keeps off the closed track, and
// has the trains leave in that order and on time.
pub spec fn gives_until(
  depot: Depot,
  timetable: [Visit],
  order: Order,
  closed: TrackId?,
  until: Stage,
) -> Bool {
  depot.has_stage(until)
    and is_legal(depot, timetable)
    and (every visit in timetable { visit.track is none or visit.track != closed })
    and (every train, visit in timetable { (visit.arrives < not_yet) == (train < until.arrived) })
    and leaves_in_order(timetable, order, until.departed)
    and keeps_to_clock(depot, timetable, order[..until.departed])
}

pub spec fn is_legal(depot: Depot, timetable: [Visit]) -> Bool {
  timetable.size == depot.trains.size
    and (every visit in timetable { has_a_route(depot, visit) })
    and arrives_in_order(timetable)
    and moves_one_at_a_time(timetable)
    and nobody_passes_through(depot, timetable)
    and never_overfills(depot, timetable)
}

// A train either spends some time on one of the tracks, or uses the main line without stopping.
pub spec fn has_a_route(depot: Depot, visit: Visit) -> Bool {
  if visit.track is some(track) {
    track < depot.tracks.size and visit.arrives < visit.departs
  } else {
    visit.arrives == visit.departs and (depot.has_main_line or visit.arrives == not_yet)
  }
}

pub spec fn arrives_in_order(timetable: [Visit]) -> Bool {
  every second in 0..timetable.size {
    every first in 0..second {
      timetable[first].arrives < timetable[second].arrives or timetable[second].arrives == not_yet
    }
  }
}

pub spec fn leaves_in_order(timetable: [Visit], order: Order, departed: Int) -> Bool {
  order.size == timetable.size and every later in 0..order.size {
    (timetable[order[later]].departs < not_yet) == (later < departed)
      and every earlier in 0..min(later, departed) {
        timetable[order[earlier]].departs < timetable[order[later]].departs
      }
  }
}

// Where there's a schedule, each of these departures falls among the arrivals just where its time
// does. The train runs straight through if it can, and otherwise stays the minimum.
pub spec fn keeps_to_clock(depot: Depot, timetable: [Visit], leaving: [TrainId]) -> Bool {
  schedule = depot.schedule else return true
  leaving.size <= timetable.size == depot.trains.size and every turn, train in leaving {
    train < timetable.size and {
      visit = timetable[train]
      stay = schedule.departures[turn] - schedule.arrivals[train]
      (visit.track is none) == (depot.has_main_line and stay == 0)
        and (visit.track is none or stay >= schedule.min_stay)
        and every other in 0..timetable.size {
          (timetable[other].arrives <= visit.departs)
            == (schedule.arrivals[other] <= schedule.departures[turn])
        }
    }
  }
}

pub spec fn moves_one_at_a_time(timetable: [Visit]) -> Bool {
  every a in 0..timetable.size {
    every b in 0..timetable.size {
      if a != b and timetable[a].departs < not_yet {
        timetable[a].departs != timetable[b].arrives
          and timetable[a].departs != timetable[b].departs
      }
    }
  }
}

// When a train comes in behind another, it has to leave a siding first, and a loop second. Two
// departures only tie while neither has been made.
pub spec fn nobody_passes_through(depot: Depot, timetable: [Visit]) -> Bool {
  every second in 0..timetable.size {
    every first in 0..second {
      if timetable[second].track is some(track)
          and track < depot.tracks.size
          and is_on(timetable[first], track, timetable[second].arrives) {
        match depot.tracks[track].kind {
          :dead_end => timetable[second].departs <= timetable[first].departs
          :through => timetable[first].departs <= timetable[second].departs
        }
      }
    }
  }
}

pub spec fn never_overfills(depot: Depot, timetable: [Visit]) -> Bool {
  timetable.size == depot.trains.size and every track in 0..depot.tracks.size {
    every time: Int {
      length_on(depot, timetable, track, time) <= depot.tracks[track].length
    }
  }
}

pub spec fn length_on(depot: Depot, timetable: [Visit], track: Int, time: Int) -> Int {
  require timetable.size == depot.trains.size

  range_list(0, depot.trains.size).sum(train => {
    if is_on(timetable[train], track, time) { depot.trains[train].length } else { 0 }
  })
}

pub spec fn is_on(visit: Visit, track: Int, time: Int) -> Bool {
  visit.track is some(used) and used == track and visit.arrives <= time < visit.departs
}
