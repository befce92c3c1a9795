// The times that the engineer has given for the trains to keep to.
import ./clock { Time, minutes_in_two_days }

pub type MinStay = Int where 0 <= it <= minutes_in_two_days

// There's an arrival for each train, and a departure for each turn in an order.
pub data Schedule { arrivals: RisingTimes, departures: RisingTimes, min_stay: MinStay = 0 }
  where arrivals.size == departures.size
    and every nth in 0..arrivals.size { arrivals[nth] <= departures[nth] }

pub type RisingTimes = List<Time>
  where every later in 0..it.size {
    every earlier in 0..later { it[earlier] < it[later] }
  }

// The minutes that a train spends in the depot if it leaves at this turn, which are negative if it
// wouldn't have arrived by then.
pub fn Schedule.stay(self, train: Size, turn: Size) -> Int { @departures[turn] - @arrivals[train] }
