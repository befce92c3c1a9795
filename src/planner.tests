import ./depot { Length, TrackKind }
import ./model
import ./sample_depots { SmallDepot, TimedDepot, depot_of }
import ./schedule { Schedule }

fn has_plan(depot: Depot, order: Order) -> Bool { Planner.new(depot).plan(order) is not none }

fn expect_agrees_with_model(depot: Depot, closed: TrackId?) {
  planner = Planner.new(depot)
  planned = orders.all(depot.trains.size).filter(order => planner.plan(order, closed) is not none)
  expect Set.of(planned.map(order => order.map(train => Int(train))))
    == model.reachable_orders(depot, closed)
}

test "a siding reverses its trains, and a loop doesn't" {
  siding = depot_of([10, 10, 10], [(:dead_end, 90)])
  expect has_plan(siding, [2, 1, 0]) and not has_plan(siding, [2, 0, 1])

  through = depot_of([10, 10, 10], [(:through, 90)])
  expect has_plan(through, [2, 0, 1]) and not has_plan(through, [2, 1, 0])
}

test "trains may fill a track exactly, and no more" {
  expect has_plan(depot_of([20, 30, 90], [(:dead_end, 50)]), [2, 1, 0])
  expect not has_plan(depot_of([20, 30, 90], [(:dead_end, 40)]), [2, 1, 0])
}

test "without a main line, a train that fits no track stops every order" {
  expect has_plan(depot_of([10, 50], [(:through, 40)]), [0, 1])
  expect not has_plan(depot_of([10, 50], [(:through, 40)], has_main_line: false), [0, 1])
}

test "a short train leaves the long track free for a later one" {
  plan = Planner.new(depot_of([10, 50, 10], [(:dead_end, 50), (:dead_end, 10)])).plan([2, 1, 0])
  expect plan == [
    Visit { track: 1, arrival_rank: 0, departure_rank: 23 },
    Visit { track: 0, arrival_rank: 10, departure_rank: 22 },
    Visit { track: none, arrival_rank: 20, departure_rank: 20 },
  ]
}

test "finds just the orders that some moves give" (small: SmallDepot, closed: u8?) {
  set_time_limit(120s)
  expect_agrees_with_model(small.build(), closed.map(track => TrackId(track % 4)))
}

test "agrees with the model on seven trains" {
  depot = depot_of(
    [30, 10, 20, 40, 10, 20, 30],
    [(:dead_end, 50), (:through, 60), (:through, 20)],
    each(true, false),
  )
  expect_agrees_with_model(depot, none)
}

test "the longest lengths allowed add up without overflow" {
  longest: Length = 10_000_000
  depot = depot_of(List.filled(9, longest), [(:dead_end, longest)])
  expect has_plan(depot, [1, 0, 2, 3, 4, 5, 6, 7, 8])
  expect not has_plan(depot, [2, 1, 0, 3, 4, 5, 6, 7, 8])
}

test "with times, a train needs a track even if nothing overtakes it" {
  waits = Schedule { arrivals: [0], departures: [1] }
  expect has_plan(depot_of([50], [(:through, 50)], schedule: waits), [0])
  expect not has_plan(depot_of([50], [(:through, 40)], schedule: waits), [0])
}

test "a train that arrives as another leaves can't have its place" {
  (second_arrival, is_free) = each((10, false), (11, true))
  schedule = Schedule { arrivals: [0, second_arrival], departures: [10, 20] }
  expect has_plan(depot_of([10, 10], [(:through, 10)], schedule: schedule), [0, 1]) == is_free
}

test "only a train that runs straight through is let off the minimum stay" {
  (departure, has_main_line, is_allowed) =
    each((0, true, true), (0, false, false), (19, true, false), (20, true, true), (20, false, true))
  schedule = Schedule { arrivals: [0], departures: [departure], min_stay: 20 }
  expect has_plan(depot_of([10], [(:dead_end, 10)], has_main_line, schedule), [0]) == is_allowed
}

test "with times, finds just the orders that some moves give" (timed: TimedDepot, closed: u8?) {
  set_time_limit(120s)
  expect_agrees_with_model(timed.build(), closed.map(track => TrackId(track % 4)))
}

test "trains that block each other can share a track until one of them is to leave" {
  (kind, order) = each((TrackKind.dead_end, [TrainId(0), 1]), (TrackKind.through, [TrainId(1), 0]))
  schedule = Schedule { arrivals: [0, 1], departures: [2, 3] }
  planner = Planner.new(depot_of([10, 10], [(kind, 20)], schedule: schedule))
  expect planner.plan_until(order, Stage { arrived: 1, departed: 0 }) == [
    Visit { track: 0, arrival_rank: 0, departure_rank: not_yet },
    Visit { track: none, arrival_rank: not_yet, departure_rank: not_yet },
  ]
  expect planner.plan_until(order, Stage { arrived: 2, departed: 0 }) is not none
  expect planner.plan_until(order, Stage { arrived: 2, departed: 1 }) is none
}

test "with times, any of a dozen tracks can be closed" {
  tracks = List.filled_by(12, id => (TrackKind.through, Length(if id < 2 { 20 } else { 10 })))
  schedule = Schedule { arrivals: [0, 1, 2], departures: [3, 4, 5] }
  expect_agrees_with_model(depot_of([10, 20, 20], tracks, schedule: schedule), each(0..12))
}
