// Reads the file in which an engineer describes a depot. README.md has its format.
import unicode
import ./depot { Depot, TrainId }
import ./depot_file/draft { Draft, find_train }
import ./depot_file/grammar
import ./depot_file/lines { words_of }
import ./depot_file/mistake { Mistake }
import ./depot_file/words { parse_name }
import ./orders { Order }

// A depot, and the orders that it's required to give.
pub data Proposal { depot: Depot, required: List<Order> }

pub fn parse(text: Str) -> Proposal {
  // Each required order has all of the depot's trains, and none is listed twice.
  claim if succeeds {
    result.required.all(order => order.size == result.depot.trains.size)
      and result.required.all_distinct(order => order)
  }

  var draft = Draft.new()
  for index, line in text.lines() {
    number = index + 1
    draft.add(number, grammar.parse(words_of(line))) catch mistake { fail mistake.on_line(number) }
  }

  (depot, order_lines) = draft.finish()
  var required = Set<Order>()
  for line in order_lines {
    required.add(parse_order(depot, line.names) catch mistake { fail mistake.on_line(line.number) })
  }

  Proposal { depot, required: required.keys() }
}

// Reads the names of all the depot's trains, in the order that they're to leave.
pub fn parse_order(depot: Depot, names: Str) -> Order {
  claim if succeeds { result.size == depot.trains.size }

  var trains = List<TrainId>()
  for name in unicode.words(names) {
    invariant trains.all(train => train < depot.trains.size)

    train = find_train(depot.trains, parse_name(name))
      else fail Mistake { message: "there's no train called {name}" }
    if trains.has(TrainId(train)) { fail Mistake { message: "the order names {name} twice" } }
    trains.push(train)
  }

  for id, train in depot.trains {
    invariant every earlier in 0..id { trains.has(earlier) }

    if not trains.has(id) {
      fail Mistake { message: "the order leaves out {train.name}" }
    }
  }

  order: Order = trains
  proof orders.has_every_train(order)
  order
}
