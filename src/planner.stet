// Finds a way to give a departure order, or rules out every way.
//
// The order decides when each train is in the depot (see stays.stet), so all that's left to choose
// is each waiting train's track. The search takes the tracks one at a time, longest first, and
// tries every group of the trains that are left which could share that track. It remembers the sets
// of trains that couldn't be parked, so its work doesn't multiply with each track.
part crowds, proofs/crowding, proofs/parking, proofs/ruling_out

import ./depot { Depot, Stage, Track, TrackId, TrainId, max_trains }
import ./orders { Order }
import ./stays { Stays }
import ./plans { Plan, Rank, Visit, gives, gives_until, is_possible, is_possible_until, not_yet }
import ./train_set { TrainSet, no_trains, set_count }

// Leaves a rank for every train to depart between one arrival and the next.
const ranks_per_arrival = max_trains + 1

pub type Planner {
  pub readonly depot: Depot,
  total_lengths: List<Int>,  // The total length of each set of trains.
  crowds: CrowdsByClosure?,  // Only a depot with times has these. See crowds.stet.
}
  claim @total_lengths.size == set_count
  claim every bits in 0..set_count { @total_lengths[bits] == length_of(@depot, TrainSet { bits }) }
  claim if @crowds is some(known) { known.is_right(@depot) }

pub fn Planner.new(take depot: Depot) -> Planner {
  claim result.depot == old depot
  claim terminates
  claim never panics except ["deep recursion"]

  total_lengths = List.filled_by(set_count, bits => total_length(depot, TrainSet { bits }))
  plain = Planner { depot, total_lengths, crowds: none }
  if plain.depot.schedule is none { return plain }
  crowds = plain.find_crowds()
  Planner { ..plain, crowds }
}

fn total_length(depot: Depot, set: TrainSet) -> Int {
  claim result == length_of(depot, set)

  var total = 0
  for id, train in depot.trains {
    if set.has(id) { total += train.length }
  }

  total
}

// Returns a plan that gives the order without using the closed track, if there is one.
pub fn Planner.plan(self, order: Order, closed: TrackId? = none) -> Plan? {
  require order.size == @depot.trains.size
  claim if result is some(found) { gives(@depot, found, order, closed) }
  claim (result is not none) == is_possible(@depot, order, closed)
  claim terminates
  claim never panics except ["deep recursion"]

  @plan_until(order, @depot.last_stage(), closed)
}

// Returns a plan that follows the order as far as that stage, if there is one.
pub fn Planner.plan_until(self, order: Order, until: Stage, closed: TrackId? = none) -> Plan? {
  require order.size == @depot.trains.size
  proved require @depot.has_stage(until)
  claim if result is some(found) { gives_until(@depot, found, order, closed, until) }
  claim (result is not none) == is_possible_until(@depot, order, closed, until)

  if not has_time_for(@depot, order[..until.departed]) { return none }

  stays = Stays.new(order, @depot.schedule, until)
  puzzle = Puzzle { planner: self, stays, closed, crowds: @crowds_for(closed) }
  waiting = puzzle.trains_needing_a_track()
  var failures = Failures { from_track: [@depot.tracks.size; set_count] }
  parking = puzzle.park(waiting, 0, edit failures) else {
    proof no_parking_no_plan(puzzle, order, waiting)
    return none
  }

  found = List.filled_by(order.size, train => puzzle.visit(train, waiting, parking))
  proof parking_gives_order(puzzle, order, waiting, parking, found)
  found
}

// Tests whether each train runs straight through, or is there for the minimum stay before its turn.
fn has_time_for(depot: Depot, leaving: [TrainId]) -> Bool {
  proved require leaving.size <= depot.trains.size
    and leaving.all(train => train < depot.trains.size)
  claim result == stay_long_enough(depot, leaving)

  schedule = depot.schedule else return true
  for turn, train in leaving {
    if schedule.stay(train, turn) < schedule.min_stay and not depot.runs_through(train, turn) {
      return false
    }
  }

  true
}

// What stays the same during one search.
type Puzzle { planner: read Planner, stays: Stays, closed: TrackId?, crowds: read Crowds? }
  claim @stays.train_count == @planner.depot.trains.size
  claim if @crowds is some(known) { are_crowds(@planner.depot, known, @closed) }

// A track for each train. It only has a meaning for the trains that were to be parked.
type Parking = [TrackId; max_trains]

// What one search remembers: for each set of trains, a track from which on it couldn't be parked.
type Failures { from_track: [TrackId; set_count] }

fn Puzzle.trains_needing_a_track(self) -> TrainSet {
  proved require @stays.until.arrived <= @stays.train_count
    and @stays.awaits_by(@planner.depot.schedule)
  claim @is_waiting_set(result)

  TrainSet.matching(@stays.until.arrived, train => @needs_a_track(train))
}

inline fn Puzzle.needs_a_track(self, train: TrainId) -> Bool {
  depot = @planner.depot
  if @stays.turn[train] >= @stays.until.departed { return true }
  if depot.schedule is not none { return not depot.runs_through(train, @stays.turn[train]) }
  @stays.awaited[train] > train or not depot.has_main_line
}

fn Puzzle.visit(self, train: TrainId, waiting: TrainSet, parking: Parking) -> Visit {
  arrival_rank = if train < @stays.until.arrived { train * ranks_per_arrival } else { not_yet }
  if not waiting.has(train) {
    return Visit { track: none, arrival_rank, departure_rank: arrival_rank }
  }

  turn = @stays.turn[train]
  departure_rank = if turn < @stays.until.departed {
    @stays.awaited[train] * ranks_per_arrival + 1 + turn
  } else {
    not_yet
  }

  Visit { track: parking[train], arrival_rank, departure_rank }
}

// Parks the trains on this track and the ones after it.
fn Puzzle.park(self, trains: TrainSet, track: TrackId, edit failures: Failures) -> Parking? {
  proved require track <= @tracks().size and @are_trains(trains) and @are_real(failures)
  claim @are_real(failures)
  claim if result is some(parking) { @parks(parking, trains, track) }
  claim if result is none { @cannot_park(trains, track) }
  decreases (@tracks().size - track, set_count)

  if trains.is_empty() { return [TrackId(0); max_trains] }
  if track >= failures.from_track[trains.bits] { return none }

  if not @is_hopeless(trains, track, failures) {
    candidates = if @closed == track { no_trains } else { trains }
    if @extend_group(trains, track, no_trains, candidates, edit failures) is some(parking) {
      return parking
    }
  }

  failures.from_track[trains.bits] = track
  none
}

// Tests whether one of the trains is too long for all the tracks from this one on, or the others
// couldn't be parked there even without it.
fn Puzzle.is_hopeless(self, trains: TrainSet, track: TrackId, failures: Failures) -> Bool {
  proved require track < @tracks().size and @are_trains(trains) and @are_real(failures)
  claim if result { @cannot_park(trains, track) }

  depot = @planner.depot
  var rest = trains
  while rest.first() is some(train) {
    decreases rest.bits
    invariant every id in 0..max_trains {
      if rest.has(id) { trains.has(id) }
    }

    proof too_long_to_park(self, trains, track, train)
    proof more_trains_cannot_park(self, trains.minus(train), trains, track)
    proof crowd_cannot_park(self, trains, track, train)
    if depot.trains[train].length > depot.tracks[track].length { return true }
    if track >= failures.from_track[trains.minus(train).bits] { return true }
    if @is_crowded(trains, track, train) { return true }
    rest = rest.minus(train)
  }

  false
}

// Parks the trains so that this track gets the group and any of the candidates, which all arrive
// after the group. Larger groups come first, so that their failures rule out the smaller ones.
fn Puzzle.extend_group(
  self,
  trains: TrainSet,
  track: TrackId,
  group: TrainSet,
  candidates: TrainSet,
  edit failures: Failures,
) -> Parking? {
  proved require track < @tracks().size and @are_trains(trains) and @are_real(failures)
  proved require @can_share(track, group) and @can_extend(trains, track, group, candidates)
  claim @are_real(failures)
  claim if result is some(parking) { @parks(parking, trains, track) }
  claim if result is none { @cannot_park_with(trains, track, group, candidates) }
  decreases (@tracks().size - track, candidates.bits)

  var rest = candidates
  while rest.first() is some(train) {
    decreases rest.bits
    invariant @are_real(failures) and @can_extend(trains, track, group, rest)
    invariant if @cannot_park_with(trains, track, group, rest) {
      @cannot_park_with(trains, track, group, candidates)
    }

    proof joins_or_does_not(self, trains, track, group, rest, train)
    rest = rest.minus(train)
    if not @can_join(track, group, train) { continue }
    proof larger_group_can_share(self, track, group, train)
    if @extend_group(trains, track, group.plus(train), rest, edit failures) is some(parking) {
      return parking
    }
  }

  proof group_is_final(self, trains, track, group, rest)
  others = try @park(trains.difference(group), track + 1, edit failures)
  parking = with_group_on(others, group, track)
  proof group_completes_parking(self, trains, track, group, others, parking)
  parking
}

// Tests whether the train can enter the track behind those of the group that are still on it.
inline fn Puzzle.can_join(self, track: TrackId, group: TrainSet, train: TrainId) -> Bool {
  proved require track < @tracks().size and train < @stays.train_count
  claim result == @may_join(track, group, train)

  depot = @planner.depot
  neighbors = group.intersection(@stays.present[train])
  out_of_turn = match depot.tracks[track].kind {
    :dead_end => group.intersection(@stays.leaving_before[train])
    :through => group.intersection(@stays.leaving_after[train])
  }

  proof load_is_set_length(self, group, train, neighbors.plus(train))
  out_of_turn.is_empty()
    and @planner.total_lengths[neighbors.plus(train).bits] <= depot.tracks[track].length
}

fn with_group_on(take parking: Parking, group: TrainSet, track: TrackId) -> Parking {
  claim every train in 0..max_trains {
    result[train] == if group.has(train) { track } else { (old parking)[train] }
  }

  for train in 0..max_trains {
    if group.has(train) { parking[train] = track }
  }

  parking
}
