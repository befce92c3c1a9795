// Why inserting the last train at each turn makes each order exactly once.
part of orders

spec fn is_insertion(shorter: [TrainId], turn: Int, longer: [TrainId]) -> Bool {
  0 <= turn <= shorter.size
    and longer.size == shorter.size + 1
    and longer[turn] == shorter.size
    and longer.without(turn) == shorter
}

spec fn are_insertions(shorter: [Order], longer: [Order], train_count: Int) -> Bool {
  train_count > 0 and longer.size == shorter.size * train_count and every index in 0..longer.size {
    is_insertion(shorter[index / train_count], index % train_count, longer[index])
  }
}

proof fn insertions_list_each_once(shorter: [Order], longer: [Order], train_count: Size) {
  require lists_each_once(shorter, train_count - 1), are_insertions(shorter, longer, train_count)
  claim lists_each_once(longer, train_count)

  prove every order: Order {
    if order.size == train_count { longer.has(order) }
  } by {
    insertions_miss_none(shorter, longer, order)
  }

  // An order shows where its last train was inserted, and into what, so it's only made once.
  prove every later in 0..longer.size {
    every earlier in 0..later { longer[earlier] != longer[later] }
  }
}

proof fn insertions_miss_none(shorter: [Order], longer: [Order], order: Order) {
  require lists_each_once(shorter, order.size - 1), are_insertions(shorter, longer, order.size)
  claim longer.has(order)

  has_every_train(order)
  if order.find_where(train => train == order.size - 1) is some(turn) {
    rest = order.without(turn)
    others: Order = rest
    if shorter.find_where(each => each == others) is some(at) {
      index = at * order.size + turn
      prove index < longer.size and index / order.size == at and index % order.size == turn
    }
  }
}
