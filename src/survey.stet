// Counts how many of some orders a depot allows.
import parallel
import ./orders { Order }
import ./planner { Planner }

pub data Survey { tried: Size, possible: Size }

pub fn of_all_orders(planner: Planner) -> Survey {
  of(planner, orders.all(planner.depot.trains.size))
}

pub fn of(planner: Planner, wanted: [Order]) -> Survey {
  verdicts = parallel.map(wanted, order => planner.plan(order) is not none)
  Survey { tried: wanted.size, possible: verdicts.count(is_possible => is_possible) }
}
