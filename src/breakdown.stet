// Finds where an order breaks down, in a depot with times.
//
// The order fixes a sequence of moves. The trains are placed afresh for each longer start of it,
// since the way that got through one move may not be the one that gets through the next.
import ./clock { Time }
import ./depot { Depot, Stage, TrainId }
import ./orders { Order }
import ./planner { Planner }
import ./schedule { Schedule }

pub type Cause = no_room | not_arrived | stay_too_short | blocked

// The move that can't be made is the one that's due at this stage.
pub data Breakdown { stage: Stage, time: Time, train: TrainId, cause: Cause }

// Returns none if the order is possible, or the depot has no times.
pub fn find(planner: Planner, order: Order) -> Breakdown? {
  require order.size == planner.depot.trains.size

  depot = planner.depot
  schedule = try depot.schedule
  var stage = Stage { arrived: 0, departed: 0 }
  while stage != depot.last_stage() {
    decreases 2 * order.size - stage.arrived - stage.departed
    invariant depot.has_stage(stage)

    next = next_stage(depot, schedule, order, stage)
    if planner.plan_until(order, next) is none { return explain(schedule, order, stage) }
    stage = next
  }

  none
}

fn is_arrival_due(schedule: Schedule, stage: Stage) -> Bool {
  stage.arrived < schedule.arrivals.size and schedule.stay(stage.arrived, stage.departed) >= 0
}

// Running straight through is one move, which is both an arrival and a departure.
fn next_stage(depot: Depot, schedule: Schedule, order: Order, stage: Stage) -> Stage {
  Stage { arrived, departed } = stage
  if not is_arrival_due(schedule, stage) { return Stage { arrived, departed: departed + 1 } }
  runs_through = order[departed] == arrived and depot.runs_through(arrived, departed)
  Stage { arrived: arrived + 1, departed: if runs_through { departed + 1 } else { departed } }
}

fn explain(schedule: Schedule, order: Order, stage: Stage) -> Breakdown {
  if is_arrival_due(schedule, stage) {
    train = stage.arrived
    return Breakdown { stage, time: schedule.arrivals[train], train, cause: :no_room }
  }

  train = order[stage.departed]
  cause: Cause = if train >= stage.arrived {
    :not_arrived
  } else if schedule.stay(train, stage.departed) < schedule.min_stay {
    :stay_too_short
  } else {
    :blocked
  }

  Breakdown { stage, time: schedule.departures[stage.departed], train, cause }
}
