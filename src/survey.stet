// Counts how many of some orders a depot allows, and how many depend on each track.
import parallel
import ./depot { Depot, TrackId }
import ./orders { Order }
import ./planner { Planner }
import ./plans { gives, is_possible }

pub data Survey {
  tried: Size,
  possible: Size,
  lost: List<Size>,  // For each track, the possible orders that closing it alone would rule out.
}

pub spec fn Survey.is_right(self, depot: Depot, wanted: [Order]) -> Bool {
  @tried == wanted.size
    and @possible == wanted.count(order => is_possible(depot, order, none))
    and @lost.size == depot.tracks.size
    and every track in 0..@lost.size {
      @lost[track] == wanted.count(order => is_lost(depot, order, track))
        // Closing a track never makes an order possible, so the difference is what's left.
        and @possible - @lost[track] == wanted.count(order => is_possible(depot, order, track))
    }
}

pub spec fn is_lost(depot: Depot, order: Order, closed: TrackId) -> Bool {
  is_possible(depot, order, none) and not is_possible(depot, order, closed)
}

pub fn of_all_orders(planner: Planner) -> Survey {
  claim result.is_right(planner.depot, orders.all(planner.depot.trains.size))

  of(planner, orders.all(planner.depot.trains.size))
}

pub fn of(planner: Planner, wanted: [Order]) -> Survey {
  claim result.is_right(planner.depot, wanted)

  var possible: Size = 0, lost = List.filled(planner.depot.tracks.size, Size(0))
  for done, outcome in essential_tracks_of_each(planner, wanted) {
    invariant possible == wanted[..done].count(order => is_possible(planner.depot, order, none))

    essential = outcome else continue
    possible += 1
    spec before = lost
    for at, track in essential {
      invariant every id in 0..lost.size {
        lost[id] == before[id] + if essential[..at].has(id) { 1 } else { 0 }
      }

      lost[track] += 1
    }
  }

  Survey { tried: wanted.size, possible, lost }
}

fn essential_tracks_of_each(planner: Planner, wanted: [Order]) -> List<List<TrackId>?> {
  require wanted.all(order => order.size == planner.depot.trains.size)

  parallel.map(wanted, order => essential_tracks(planner, order))
}

// Returns the tracks that the order can't do without, or none if it's impossible even with them
// all.
pub fn essential_tracks(planner: Planner, order: Order) -> List<TrackId>? {
  claim (result is not none) == is_possible(planner.depot, order, none)
  claim if result is some(essential) {
    essential.all_distinct(track => track)
      and essential.all(track => track < planner.depot.tracks.size)
      and every track: TrackId { essential.has(track) == is_lost(planner.depot, order, track) }
  }

  plan = try planner.plan(order)

  // This plan still works when any other track is closed, so only its own need another search.
  var used = List<TrackId>()
  for visit in plan {
    if visit.track is some(track) { used.push_unique(track) }
  }

  prove every track: TrackId {
    if not used.has(track) { gives(planner.depot, plan, order, track) }
  }

  used.filter(track => planner.plan(order, closed: track) is none)
}
