// One way to run the trains through a depot, and the rules that it has to obey. The rules say
// nothing about how a timetable is found, and all that's proved of the planner is in their terms.
import ./depot { Depot, TrackId }
import ./orders { Order }

// A train is on its track from the time that it arrives until the time that it departs. Times only
// say which move comes first. With no track, the train runs straight through on the main line.
pub data Visit { track: TrackId?, arrives: Int, departs: Int }

// The time of a move that hasn't been made, in a timetable that stops at some stage.
pub const not_yet = Int.max_value()

// A visit for each train, in the order of their arrival.
pub type Timetable = List<Visit>

pub spec fn is_possible(depot: Depot, order: Order, closed: TrackId?) -> Bool {
  any timetable: Timetable { gives(depot, timetable, order, closed) }
}

// The timetable is legal, keeps off the closed track, and has the trains leave in that order.
pub spec fn gives(depot: Depot, timetable: [Visit], order: Order, closed: TrackId?) -> Bool {
  is_legal(depot, timetable)
    and (every visit in timetable { visit.track is none or visit.track != closed })
    and leaves_in_order(timetable, order)
}

pub spec fn is_legal(depot: Depot, timetable: [Visit]) -> Bool {
  timetable.size == depot.trains.size
    and (every visit in timetable { has_a_route(depot, visit) })
    and arrives_in_order(timetable)
    and moves_one_at_a_time(timetable)
    and nobody_passes_through(depot, timetable)
    and never_overfills(depot, timetable)
}

// A train either spends some time on one of the tracks, or uses the main line without stopping.
pub spec fn has_a_route(depot: Depot, visit: Visit) -> Bool {
  if visit.track is some(track) {
    track < depot.tracks.size and visit.arrives < visit.departs
  } else {
    depot.has_main_line and visit.arrives == visit.departs
  }
}

pub spec fn arrives_in_order(timetable: [Visit]) -> Bool {
  every second in 0..timetable.size {
    every first in 0..second { timetable[first].arrives < timetable[second].arrives }
  }
}

pub spec fn leaves_in_order(timetable: [Visit], order: Order) -> Bool {
  order.size == timetable.size and every later in 0..order.size {
    every earlier in 0..later {
      timetable[order[earlier]].departs < timetable[order[later]].departs
    }
  }
}

pub spec fn moves_one_at_a_time(timetable: [Visit]) -> Bool {
  every a in 0..timetable.size {
    every b in 0..timetable.size {
      if a != b {
        timetable[a].departs != timetable[b].arrives
          and timetable[a].departs != timetable[b].departs
      }
    }
  }
}

// When a train comes in behind another, it has to leave a siding first, and a loop second.
pub spec fn nobody_passes_through(depot: Depot, timetable: [Visit]) -> Bool {
  every second in 0..timetable.size {
    every first in 0..second {
      if timetable[second].track is some(track)
          and track < depot.tracks.size
          and is_on(timetable[first], track, timetable[second].arrives) {
        match depot.tracks[track].kind {
          :dead_end => timetable[second].departs < timetable[first].departs
          :through => timetable[first].departs < timetable[second].departs
        }
      }
    }
  }
}

pub spec fn never_overfills(depot: Depot, timetable: [Visit]) -> Bool {
  timetable.size == depot.trains.size and every track in 0..depot.tracks.size {
    every time: Int {
      length_on(depot, timetable, track, time) <= depot.tracks[track].length
    }
  }
}

pub spec fn length_on(depot: Depot, timetable: [Visit], track: Int, time: Int) -> Int {
  require timetable.size == depot.trains.size

  range_list(0, depot.trains.size).sum(train => {
    if is_on(timetable[train], track, time) { depot.trains[train].length } else { 0 }
  })
}

pub spec fn is_on(visit: Visit, track: Int, time: Int) -> Bool {
  visit.track is some(used) and used == track and visit.arrives <= time < visit.departs
}
