import ./depot { Length, TrackKind }
import ./model
import ./sample_depots { SmallDepot, depot_of }

// Counts the orders for trains of one length, on tracks that could each hold all of them.
fn count_with_long_tracks(train_count: Size, kinds: [TrackKind], has_main_line: Bool) -> Int {
  depot = depot_of(
    List.filled(train_count, Length(10)),
    kinds.map(kind => (kind, Length(90))),
    has_main_line,
  )
  of_all_orders(Planner.new(depot)).possible
}

// These counts are known from the study of permutations, and owe nothing to this project's model.
test "one siding, or a loop beside a main line, gives the Catalan numbers" {
  (train_count, catalan) = each((1, 1), (2, 2), (3, 5), (4, 14), (5, 42), (6, 132), (7, 429))
  expect count_with_long_tracks(train_count, [:dead_end], each(true, false)) == catalan
  expect count_with_long_tracks(train_count, [:through], true) == catalan
}

test "two sidings give the orders of two parallel stacks" {
  (train_count, count) = each((4, 23), (5, 103), (6, 513), (7, 2760))
  expect count_with_long_tracks(train_count, [:dead_end, :dead_end], false) == count
}

test "three loops give the orders that have no four trains reversed" {
  expect count_with_long_tracks(7, [:through, :through, :through], false) == 2761
}

test "with no tracks, only a main line gives an order" {
  expect count_with_long_tracks(4, [], true) == 1
  expect count_with_long_tracks(4, [], false) == 0
}

test "an order is counted once, however many tracks could give it" {
  expect count_with_long_tracks(3, List.filled(50, TrackKind.dead_end), true) == 6
}

test "counts as the model does" (small: SmallDepot) {
  depot = small.build()
  survey = of_all_orders(Planner.new(depot))
  expect survey.possible == model.reachable_orders(depot).size
  for track in 0..depot.tracks.size {
    expect survey.possible - survey.lost[track] == model.reachable_orders(depot, track).size
  }
}

test "closing a track loses nothing if another can stand in for it" {
  twins = depot_of([10, 10], [(:dead_end, 10), (:through, 10)])
  expect of_all_orders(Planner.new(twins)) == Survey { tried: 2, possible: 2, lost: [0, 0] }

  unequal = depot_of([20, 10], [(:dead_end, 20), (:dead_end, 10)])
  expect of_all_orders(Planner.new(unequal)) == Survey { tried: 2, possible: 2, lost: [1, 0] }
}
