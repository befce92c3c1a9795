// Departure orders, whether or not a depot allows them.
part proofs/insertions

import ./depot { TrainId, max_trains }

// The trains in the order that they leave.
pub type Order = List<TrainId> where names_each_train_once(it)

pub fn names_each_train_once(trains: [TrainId]) -> Bool {
  trains.size <= max_trains
    and (trains.all(train => train < trains.size))
    and every turn in 0..trains.size {
      every earlier in 0..turn { trains[earlier] != trains[turn] }
    }
}

pub proof fn has_every_train(order: Order) {
  claim every train in 0..order.size { order.has(train) }

  pigeonhole_in_range(order, train => train, 0, order.size)
}

// The list has every order of that many trains, once each, and nothing else.
pub spec fn lists_each_once(list: [Order], train_count: Int) -> Bool {
  (every order in list { order.size == train_count })
    and (every order: Order {
      if order.size == train_count { list.has(order) }
    })
    and every later in 0..list.size {
      every earlier in 0..later { list[earlier] != list[later] }
    }
}

pub fn all(train_count: Size) -> List<Order> {
  require train_count <= max_trains
  claim lists_each_once(result, train_count)

  if train_count == 0 { return [[]] }

  // The last train to arrive can take any turn in any order of the others.
  shorter = all(train_count - 1)
  longer = List.filled_by(shorter.size * train_count, index => {
    with_new_train(shorter[index / train_count], index % train_count)
  })

  proof insertions_list_each_once(shorter, longer, train_count)
  longer
}

fn with_new_train(order: Order, turn: Size) -> Order {
  require order.size < max_trains, turn <= order.size
  claim is_insertion(order, turn, result)

  List.filled_by(order.size + 1, at => {
    if at == turn {
      TrainId(order.size)
    } else {
      order[if at < turn { at } else { at - 1 }]
    }
  })
}

expect all(3).sorted() == [[0, 1, 2], [0, 2, 1], [1, 0, 2], [1, 2, 0], [2, 0, 1], [2, 1, 0]]
expect not names_each_train_once([0, 0])
expect not names_each_train_once([0, 2])

test "n trains have n! different orders" {
  (train_count, factorial) = each((1, 1), (2, 2), (4, 24), (7, 5040))
  expect all(train_count).size == factorial
  expect Set.of(all(train_count)).size == factorial
}
