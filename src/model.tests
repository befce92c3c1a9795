// A slow, plain model of a depot, written from the spec's words. It tries every move in every
// arrangement, and shares no code with the planner.
import ./depot { Depot, Track, TrackKind, Train }
import ./schedule { Schedule }

// Every track's trains are listed in the order that they came in.
pub data Arrangement { arrived: Int, on_track: List<List<Int>>, departed: List<Int> }

pub fn start(depot: Depot) -> Arrangement {
  Arrangement { arrived: 0, on_track: depot.tracks.map(_ => List<Int>()), departed: [] }
}

// Returns every arrangement that one move leads to.
pub fn after_a_move(depot: Depot, now: Arrangement, closed: Int? = none) -> List<Arrangement> {
  after_an_arrival(depot, closed, now) + after_a_departure(depot, now)
}

// Returns every departure order that some sequence of moves gives.
pub fn reachable_orders(depot: Depot, closed: Int? = none) -> Set<List<Int>> {
  var pending: List<Arrangement> = [start(depot)]
  var seen = Set<Arrangement>(), found = Set<List<Int>>()
  while pending.pop() is some(now) {
    if seen.has(now) { continue }
    seen.add(now)
    if now.departed.size == depot.trains.size { found.add(now.departed) }
    pending.append(after_a_move(depot, now, closed))
  }

  found
}

fn after_an_arrival(depot: Depot, closed: Int?, now: Arrangement) -> List<Arrangement> {
  train = now.arrived
  if train == depot.trains.size { return [] }

  var results = List<Arrangement>()
  if depot.has_main_line {
    results.push(Arrangement { ..now, arrived: train + 1, departed: now.departed + [train] })
  }

  for id, track in depot.tracks {
    var next = Arrangement { ..now, arrived: train + 1 }
    next.on_track[id].push(train)
    used = next.on_track[id].sum(parked => Int(depot.trains[parked].length))
    if closed != id and used <= track.length { results.push(next) }
  }

  results
}

fn after_a_departure(depot: Depot, now: Arrangement) -> List<Arrangement> {
  var results = List<Arrangement>()
  for id, track in depot.tracks {
    if now.on_track[id].is_empty() { continue }
    var next = copy now
    place = if track.kind == :dead_end { now.on_track[id].size - 1 } else { 0 }
    next.departed.push(next.on_track[id].remove(place))
    results.push(next)
  }

  results
}

// Builds a depot whose trains are A, B, C and so on, and whose tracks are T1, T2 and so on.
pub fn depot_of(
  trains: [Int],
  tracks: [(TrackKind, Int)],
  has_main_line: Bool = true,
  schedule: Schedule? = none,
) -> Depot {
  Depot.new(
    List.filled_by(trains.size, id => Train { name: "{Char(u8(65 + id))}", length: trains[id] }),
    List.filled_by(tracks.size, id => {
      Track { name: "T{id + 1}", kind: tracks[id].0, length: tracks[id].1 }
    }),
    has_main_line,
    schedule,
  )
}

// A depot to generate. Its lengths are close together, so that trains often only just fit.
pub data SmallDepot {
  first_trains: [SmallTrain; 3],
  more_trains: List<SmallTrain> where it.size <= 2,
  tracks: List<(TrackKind, SmallTrack)> where it.size <= 4,
  has_main_line: Bool,
}

pub type SmallTrain = Int where 1 <= it <= 3
pub type SmallTrack = Int where 1 <= it <= 7

pub fn SmallDepot.build(self) -> Depot {
  trains = @first_trains.map(length => Int(length)) + @more_trains.map(length => Int(length))
  depot_of(trains, @tracks.map(((kind, length)) => (kind, Int(length))), @has_main_line)
}
