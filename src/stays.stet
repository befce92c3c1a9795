// Works out which trains are in the depot together, for one departure order.
//
// A train that stays longer than it has to can only be in the way. So we let each one leave as soon
// as its turn has come, and then the order alone decides who meets whom, whatever tracks they use.
import ./depot { TrainId, max_trains }
import ./orders { Order }
import ./train_set { TrainSet, no_trains }

// Each array has an item for each train.
pub type Stays {
  // Its position in the order.
  pub readonly turn: [TrainId; max_trains],
  // The last train that has to arrive before it can leave, which is itself if it needn't wait.
  pub readonly awaited: [TrainId; max_trains],
  // The earlier arrivals that are still in the depot when it comes in.
  pub readonly present: [TrainSet; max_trains],
  // The earlier arrivals that leave before it does.
  pub readonly leaving_before: [TrainSet; max_trains],
}

pub fn Stays.new(order: Order) -> Stays {
  var turn = [TrainId(0); max_trains], awaited = [TrainId(0); max_trains], latest: TrainId = 0
  for position, train in order {
    latest = max(latest, train)
    turn[train] = position
    awaited[train] = latest
  }

  var present = [no_trains; max_trains], leaving_before = [no_trains; max_trains]
  for train in 0..order.size {
    present[train] = TrainSet.matching(train, earlier => awaited[earlier] >= train)
    leaving_before[train] = TrainSet.matching(train, earlier => turn[earlier] < turn[train])
  }

  Stays { turn, awaited, present, leaving_before }
}

test "a train stays until all that leave before it have arrived" {
  stays = Stays.new([2, 0, 3, 1, 4])
  expect stays.turn[..5] == [1, 3, 0, 2, 4]
  expect stays.awaited[..5] == [2, 3, 2, 3, 4]
  expect stays.present[..5].map(set => set.bits) == [0, 0b1, 0b11, 0b10, 0]
  expect stays.leaving_before[..5].map(set => set.bits) == [0, 0b1, 0, 0b101, 0b1111]
}
