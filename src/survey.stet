// Counts how many of some orders a depot allows, and how many depend on each track.
import parallel
import ./depot { TrackId }
import ./orders { Order }
import ./planner { Planner }

pub data Survey {
  tried: Size,
  possible: Size,
  lost: List<Size>,  // For each track, the possible orders that closing it alone would rule out.
}

pub fn of_all_orders(planner: Planner) -> Survey {
  of(planner, orders.all(planner.depot.trains.size))
}

pub fn of(planner: Planner, wanted: [Order]) -> Survey {
  var possible: Size = 0, lost = List.filled(planner.depot.tracks.size, Size(0))
  for outcome in parallel.map(wanted, order => essential_tracks(planner, order)) {
    essential = outcome else continue
    possible += 1
    for track in essential { lost[track] += 1 }
  }

  Survey { tried: wanted.size, possible, lost }
}

// Returns the tracks that the order can't do without, or none if it's impossible even with them
// all.
pub fn essential_tracks(planner: Planner, order: Order) -> List<TrackId>? {
  timetable = try planner.plan(order)

  // This timetable still works when any other track is closed, so only its own need another search.
  var used = List<TrackId>()
  for visit in timetable {
    if visit.track is some(track) { used.push_unique(track) }
  }

  used.filter(track => planner.plan(order, closed: track) is none)
}
