import ./sample_depots { SmallDepot, TimedDepot, depot_of }
import ./orders
import ./planner { Planner }
import ./schedule { Schedule }
import ./sequence { moves_of }

fn departures(depot: Depot, list: [Move]) -> List<TrainId> {
  var yard = Yard.new(depot)
  for move in list { yard.apply(move) }
  yard.departed
}

test "a siding releases only its last train, and a loop only its first" {
  siding = depot_of([10, 10], [(:dead_end, 20)])
  expect departures(siding, [:enter(0, 0), :enter(1, 0), :leave(1, 0), :leave(0, 0)]) == [1, 0]
  expect departures(siding, [:enter(0, 0), :enter(1, 0), :leave(0, 0)]) fails :cannot_get_out

  through = depot_of([10, 10], [(:through, 20)])
  expect departures(through, [:enter(0, 0), :enter(1, 0), :leave(0, 0), :leave(1, 0)]) == [0, 1]
  expect departures(through, [:enter(0, 0), :enter(1, 0), :leave(1, 0)]) fails :cannot_get_out
}

test "refuses each other kind of illegal move" {
  depot = depot_of([20, 20], [(:dead_end, 30)], has_main_line: false)
  expect departures(depot, [:enter(0, 0), :enter(1, 0)]) fails :no_room
  expect departures(depot, [:enter(1, 0)]) fails :not_next_to_arrive
  expect departures(depot, [:enter(0, 1)]) fails :no_such_track
  expect departures(depot, [:run_through(0)]) fails :no_such_track
  expect departures(depot, [:leave(0, 0)]) fails :cannot_get_out
  expect departures(depot, [:enter(0, 0), :leave(0, 1)]) fails :no_such_track
}

test "a train runs straight through once, and only in its turn" {
  depot = depot_of([10, 10], [(:dead_end, 10)])
  expect departures(depot, [:enter(0, 0), :run_through(1), :leave(0, 0)]) == [1, 0]
  expect departures(depot, [:run_through(1)]) fails :not_next_to_arrive
  expect departures(depot, [:run_through(0), :run_through(0)]) fails :not_next_to_arrive
  expect departures(depot, [
    :run_through(0),
    :run_through(1),
    :run_through(2),
  ]) fails :not_next_to_arrive
}

fn timed_depot(schedule: Schedule, has_main_line: Bool = true) -> Depot {
  depot_of([10, 10], [(:dead_end, 20)], has_main_line, schedule)
}

test "with times, a move can't be made ahead of one that's due" {
  apart = timed_depot(Schedule { arrivals: [0, 11], departures: [10, 20] })
  expect departures(apart, [:enter(0, 0), :leave(0, 0), :enter(1, 0), :leave(1, 0)]) == [0, 1]
  expect departures(apart, [:enter(0, 0), :enter(1, 0)]) fails :not_on_time
  expect departures(apart, [:run_through(0)]) fails :not_on_time

  tied = timed_depot(Schedule { arrivals: [0, 10], departures: [10, 20] })
  expect departures(tied, [:enter(0, 0), :enter(1, 0), :leave(1, 0)]) fails :not_on_time
  expect departures(tied, [:enter(0, 0), :run_through(1), :leave(0, 0)]) == [1, 0]
  expect departures(tied, [:enter(0, 0), :leave(0, 0)]) fails :not_on_time
}

test "a train stays on its track for the minimum, and needn't stay longer" {
  min_stay = each(0, 9, 10, 11)
  depot = timed_depot(Schedule { arrivals: [0, 30], departures: [10, 30], min_stay })
  list: List<Move> = [:enter(0, 0), :leave(0, 0), :run_through(1)]
  if min_stay <= 10 {
    expect departures(depot, list) == [0, 1]
  } else {
    expect departures(depot, list) fails :not_on_time
  }
}

test "without a main line, a train may enter and leave in one minute if there's no minimum" {
  schedule = Schedule { arrivals: [0, 1], departures: [0, 1] }
  list: List<Move> = [:enter(0, 0), :leave(0, 0)]
  expect departures(timed_depot(schedule, false), list) == [0]
  expect departures(
    timed_depot(Schedule { ..schedule, min_stay: 1 }, false),
    list,
  ) fails :not_on_time
}

fn expect_plans_work(depot: Depot) {
  planner = Planner.new(depot)
  for order in orders.all(planner.depot.trains.size) {
    plan = planner.plan(order) else continue
    expect departures(planner.depot, moves_of(plan)) == order
  }
}

test "every plan's moves are legal, and give its order" (small: SmallDepot) {
  expect_plans_work(small.build())
}

test "every plan's moves keep to the clock" (timed: TimedDepot) { expect_plans_work(timed.build()) }
