import ./model
import ./sample_depots { TimedDepot, depot_of }
import ./orders

fn expect_agrees_with_model(depot: Depot) {
  planner = Planner.new(depot)
  for order in orders.all(depot.trains.size) {
    found = find(planner, order)
    failure = model.first_failure(depot, order.map(train => Int(train)))
    expect found.map(it => (Int(it.time), Int(it.train), it.cause != :no_room))
      == failure.map(event => (event.time, event.train, event.is_departure))
  }
}

test "names the move that the model fails at, in every order" (timed: TimedDepot) {
  set_time_limit(120s)
  expect_agrees_with_model(timed.build())
}

test "agrees with the model on six trains that come and go" {
  schedule = Schedule {
    arrivals: [0, 1, 2, 5, 6, 9],
    departures: [5, 7, 9, 10, 11, 12],
    min_stay: each(0, 3),
  }

  expect_agrees_with_model(
    depot_of(
      [30, 10, 20, 40, 10, 20],
      [(:dead_end, 50), (:through, 60), (:through, 20)],
      each(true, false),
      schedule,
    )
  )
}

// A and B can be kept apart, but then C has no room. If they share a siding, B blocks A.
test "a later move may be the one that fails, though the way to it dooms the order" {
  schedule = Schedule { arrivals: [0, 1, 2], departures: [3, 4, 5] }
  planner =
    Planner.new(depot_of([10, 10, 20], [(:dead_end, 20), (:dead_end, 20)], schedule: schedule))
  expect find(planner, [0, 1, 2])
    == Breakdown { stage: Stage { arrived: 3, departed: 0 }, time: 3, train: 0, cause: :blocked }
}

test "without a main line, a train that leaves as it arrives needs room, and then time" {
  (length, cause) = each((10, Cause.stay_too_short), (20, Cause.no_room))
  schedule = Schedule { arrivals: [7], departures: [7], min_stay: 1 }
  expect find(Planner.new(depot_of([length], [(:through, 10)], false, schedule)), [0])?.cause
    == cause
}

test "without times, no move is named" {
  expect find(Planner.new(depot_of([10, 10], [])), [1, 0]) is none
}
