// The times that the engineer has given for the trains to keep to.
import ./clock { Time, minutes_in_two_days }

pub type MinStay = Int where 0 <= it <= minutes_in_two_days

// There's an arrival for each train, and a departure for each turn in an order.
pub data Schedule { arrivals: RisingTimes, departures: RisingTimes, min_stay: MinStay = 0 }
  where arrivals.size == departures.size
    and every nth in 0..arrivals.size { arrivals[nth] <= departures[nth] }

pub type RisingTimes = List<Time>
  where every later in 0..it.size {
    every earlier in 0..later { it[earlier] < it[later] }
  }

// The minutes that a train spends in the depot if it leaves at this turn, which are negative if it
// wouldn't have arrived by then.
pub fn Schedule.stay(self, train: Size, turn: Size) -> Int { @departures[turn] - @arrivals[train] }

// The schedule passes through this stage: each of the first `arrived` arrivals and `departed`
// departures is due before any of the rest.
pub spec fn Schedule.has_stage(self, arrived: Int, departed: Int) -> Bool {
  0 <= departed <= arrived <= @arrivals.size and every train, arrival in @arrivals {
    every turn, departure in @departures {
      (if train < arrived and turn >= departed { arrival <= departure })
        and if train >= arrived and turn < departed { departure < arrival }
    }
  }
}

// The last train to have arrived when this turn comes. It may arrive in that very minute.
pub fn Schedule.last_arrival_by(self, turn: Size) -> Size {
  require turn < @departures.size
  claim result < @arrivals.size
  claim every train, time in @arrivals { (train <= result) == (time <= @departures[turn]) }

  var last = turn
  while last + 1 < @arrivals.size and @arrivals[last + 1] <= @departures[turn] {
    decreases @arrivals.size - last

    last += 1
  }

  last
}

test "an arrival comes before a departure in the same minute" {
  schedule = Schedule { arrivals: [0, 10, 30, 40], departures: [10, 29, 50, 60] }
  expect List.filled_by(4, turn => schedule.last_arrival_by(turn)) == [1, 1, 3, 3]
}
