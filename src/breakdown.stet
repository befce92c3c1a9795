// Finds where an order breaks down, in a depot with times.
//
// The order fixes a sequence of moves. The trains are placed afresh for each longer start of it,
// since the way that got through one move may not be the one that gets through the next.
part proofs/no_way_past

import ./clock { Time }
import ./depot { Depot, Stage, TrainId }
import ./moves { Arrangement, Move, after_all, follow }
import ./orders { Order }
import ./planner { Planner }
import ./schedule { Schedule }
import ./sequence
import ./plans { is_possible }

pub type Cause = no_room | not_arrived | stay_too_short | blocked

// The move that can't be made is the one that's due at this stage.
pub data Breakdown { stage: Stage, time: Time, train: TrainId, cause: Cause }

// The breakdown names the next arrival or departure, its time and the first cause that's true.
pub spec fn Breakdown.names_due_move(self, depot: Depot, order: Order) -> Bool {
  times = depot.schedule else return false
  arrival = times.arrivals.get(@train) else return false
  departure = times.departures.get(@stage.departed) else return false
  if @cause == :no_room {
    return @train == @stage.arrived and @time == arrival and arrival <= departure
  }

  order.get(@stage.departed) == @train
    and @time == departure
    and (if times.arrivals.get(@stage.arrived) is some(next) { departure < next })
    and (@cause == :not_arrived) == (departure < arrival)
    and (@cause == :stay_too_short) == (0 <= departure - arrival < times.min_stay)
}

// Some legal moves follow the order as far as that stage.
pub spec fn reaches(depot: Depot, order: Order, stage: Stage) -> Bool {
  any list: List<Move> { moves.give_until(depot, list, order, none, stage) }
}

// No legal moves that follow the order make another arrival or departure after that stage.
pub spec fn never_passes(depot: Depot, order: Order, stage: Stage) -> Bool {
  every list: List<Move> {
    if follow(depot, list, order) {
      now = after_all(depot, list)
      now.arrived <= stage.arrived and now.departed.size <= stage.departed
    }
  }
}

// Returns none if the order is possible, or the depot has no times.
pub fn find(planner: Planner, order: Order) -> Breakdown? {
  require order.size == planner.depot.trains.size
  claim (result is none)
    == (planner.depot.schedule is none or is_possible(planner.depot, order, none))
  claim if result is some(found) {
    reaches(planner.depot, order, found.stage)
      and never_passes(planner.depot, order, found.stage)
      and found.names_due_move(planner.depot, order)
  }

  claim never panics except ["deep recursion"]

  depot = planner.depot
  schedule = try depot.schedule
  var stage = Stage { arrived: 0, departed: 0 }
  proof reaches_the_start(depot, order)
  while stage != depot.last_stage() {
    decreases 2 * order.size - stage.arrived - stage.departed
    invariant is_between_moves(depot, order, stage) and reaches(depot, order, stage)

    next = next_stage(depot, schedule, order, stage)
    proof sequence.possible_until_means_reachable(depot, order, next)
    if planner.plan_until(order, next) is none {
      proof no_way_past(depot, schedule, order, stage)
      proof stuck_is_impossible(depot, order, stage)
      return explain(schedule, order, stage)
    }

    stage = next
  }

  none
}

fn is_arrival_due(schedule: Schedule, stage: Stage) -> Bool {
  stage.arrived < schedule.arrivals.size and schedule.stay(stage.arrived, stage.departed) >= 0
}

// Running straight through is one move, which is both an arrival and a departure.
fn next_stage(depot: Depot, schedule: Schedule, order: Order, stage: Stage) -> Stage {
  proved require depot.schedule == schedule
    and is_between_moves(depot, order, stage)
    and stage != depot.last_stage()
  claim is_between_moves(depot, order, result)

  Stage { arrived, departed } = stage
  if not is_arrival_due(schedule, stage) { return Stage { arrived, departed: departed + 1 } }
  runs_through = order[departed] == arrived and depot.runs_through(arrived, departed)
  Stage { arrived: arrived + 1, departed: if runs_through { departed + 1 } else { departed } }
}

fn explain(schedule: Schedule, order: Order, stage: Stage) -> Breakdown {
  if is_arrival_due(schedule, stage) {
    train = stage.arrived
    return Breakdown { stage, time: schedule.arrivals[train], train, cause: :no_room }
  }

  train = order[stage.departed]
  cause: Cause = if train >= stage.arrived {
    :not_arrived
  } else if schedule.stay(train, stage.departed) < schedule.min_stay {
    :stay_too_short
  } else {
    :blocked
  }

  Breakdown { stage, time: schedule.departures[stage.departed], train, cause }
}
