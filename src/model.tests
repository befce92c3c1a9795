// A slow, plain model of a depot, written from the spec's words. It tries every move in every
// arrangement, and shares no code with the planner.
import ./depot { Depot }

// Every track's trains are listed in the order that they came in.
pub data Arrangement { arrived: Int, on_track: List<List<Int>>, departed: List<Int> }

pub fn start(depot: Depot) -> Arrangement {
  Arrangement { arrived: 0, on_track: depot.tracks.map(_ => List<Int>()), departed: [] }
}

// Returns every arrangement that one move leads to.
pub fn after_a_move(depot: Depot, now: Arrangement, closed: Int? = none) -> List<Arrangement> {
  after_an_arrival(depot, closed, now) + after_a_departure(depot, now)
}

// Returns every departure order that some sequence of moves gives.
pub fn reachable_orders(depot: Depot, closed: Int? = none) -> Set<List<Int>> {
  if depot.schedule is not none {
    return Set.of(
      permutations(depot.trains.size).filter(order => first_failure(depot, order, closed) is none)
    )
  }

  var pending: List<Arrangement> = [start(depot)]
  var seen = Set<Arrangement>(), found = Set<List<Int>>()
  while pending.pop() is some(now) {
    if seen.has(now) { continue }
    seen.add(now)
    if now.departed.size == depot.trains.size { found.add(now.departed) }
    pending.append(after_a_move(depot, now, closed))
  }

  found
}

fn permutations(count: Int) -> List<List<Int>> {
  if count == 0 { return [[]] }
  permutations(count - 1).flat_map(rest => {
    List.filled_by(count, at => rest[..at] + [count - 1] + rest[at..])
  })
}

// An arrival or a departure in a depot with times. The stay is that train's, in minutes.
pub data Event { time: Int, is_departure: Bool, train: Int, stay: Int }

// Returns the arrivals and departures that an order fixes, in sequence.
pub fn events(depot: Depot, order: [Int]) -> List<Event> {
  schedule = depot.schedule else panic("the depot has times")
  var all = List<Event>()
  for turn, train in order {
    (arrives, departs) = (schedule.arrivals[train], schedule.departures[turn])
    all.push(Event { time: arrives, is_departure: false, train, stay: departs - arrives })
    all.push(Event { time: departs, is_departure: true, train, stay: departs - arrives })
  }

  all.sorted_by(event => (event.time, event.is_departure))
}

// Returns every arrangement that making the event leads to. A train that runs straight through
// makes its departure along with its arrival.
pub fn after_event(
  depot: Depot,
  now: Arrangement,
  event: Event,
  closed: Int? = none,
) -> List<Arrangement> {
  if not event.is_departure {
    runs_through = event.stay == 0 and depot.has_main_line
    return after_an_arrival(depot, closed, now)
      .filter(next => next.departed.has(event.train) == runs_through)
  }

  if now.departed.has(event.train) { return [now] }
  if event.stay < (depot.schedule?.min_stay else 0) { return [] }
  after_a_departure(depot, now).filter(next => next.departed.has(event.train))
}

// Returns the first event that can't be made, however the trains before it were placed.
pub fn first_failure(depot: Depot, order: [Int], closed: Int? = none) -> Event? {
  var ways: List<Arrangement> = [start(depot)]
  for event in events(depot, order) {
    ways = Set.of(ways.flat_map(now => after_event(depot, now, event, closed))).keys()
    if ways.is_empty() { return event }
  }

  none
}

fn after_an_arrival(depot: Depot, closed: Int?, now: Arrangement) -> List<Arrangement> {
  train = now.arrived
  if train == depot.trains.size { return [] }

  var results = List<Arrangement>()
  if depot.has_main_line {
    results.push(Arrangement { ..now, arrived: train + 1, departed: now.departed + [train] })
  }

  for id, track in depot.tracks {
    var next = Arrangement { ..now, arrived: train + 1 }
    next.on_track[id].push(train)
    used = next.on_track[id].sum(parked => Int(depot.trains[parked].length))
    if closed != id and used <= track.length { results.push(next) }
  }

  results
}

fn after_a_departure(depot: Depot, now: Arrangement) -> List<Arrangement> {
  var results = List<Arrangement>()
  for id, track in depot.tracks {
    if now.on_track[id].is_empty() { continue }
    var next = copy now
    place = if track.kind == :dead_end { now.on_track[id].size - 1 } else { 0 }
    next.departed.push(next.on_track[id].remove(place))
    results.push(next)
  }

  results
}
