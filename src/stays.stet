// Works out which trains are in the depot together, for one departure order.
//
// A train that stays longer than it has to can only be in the way. So we let each one leave as soon
// as its turn has come, and then the order alone decides who meets whom, whatever tracks they use.
// With a schedule, each leaves at the time that's given for its turn, and the same is true.
import ./depot { TrainId, max_trains }
import ./orders { Order }
import ./schedule { Schedule }
import ./train_set { TrainSet, no_trains }

pub type Stays {
  // Each array has an item for each of this many trains.
  pub readonly train_count: Size where it <= max_trains,
  // Its position in the order.
  pub readonly turn: [TrainId; max_trains],
  // The last train that has to arrive before it can leave, which is itself if it needn't wait.
  pub readonly awaited: [TrainId; max_trains],
  // The earlier arrivals that are still in the depot when it comes in.
  pub readonly present: [TrainSet; max_trains],
  // The earlier arrivals that leave before it does.
  pub readonly leaving_before: [TrainSet; max_trains],
}
  claim every a in 0..@train_count {
    every b in 0..a { @turn[a] != @turn[b] }
  }
  claim every train in 0..@train_count {
    @awaited[train] < @train_count and @turn[@awaited[train]] <= @turn[train]
  }
  claim every train in 0..@train_count {
    every other in 0..@train_count {
      if @turn[other] <= @turn[train] { other <= @awaited[train] }
    }
  }
  claim every train in 0..@train_count {
    every other in 0..max_trains {
      @present[train].has(other) == (other < train <= @awaited[other])
        and @leaving_before[train].has(other) == (other < train and @turn[other] < @turn[train])
    }
  }

pub spec fn Stays.is_for(self, order: Order) -> Bool {
  @train_count == order.size
    and (every position in 0..order.size { @turn[order[position]] == position })
    and every train in 0..order.size { @turn[train] < order.size and order[@turn[train]] == train }
}

pub fn Stays.new(order: Order, schedule: Schedule?) -> Stays {
  proved require if schedule is some(times) { times.arrivals.size == order.size }
  claim result.is_for(order)

  var turn = [TrainId(0); max_trains], awaited = [TrainId(0); max_trains], latest: TrainId = 0
  for position, train in order {
    invariant every done in 0..position {
      turn[order[done]] == done
        and order[done] <= latest
        and (any before in 0..=done { order[before] == awaited[order[done]] })
        and every before in 0..=done { order[before] <= awaited[order[done]] }
    }

    invariant if position == 0 {
      latest == 0
    } else {
      any done in 0..position { order[done] == latest }
    }

    latest = if schedule is some(times) {
      times.last_arrival_by(position)
    } else {
      max(latest, train)
    }

    turn[train] = position
    awaited[train] = latest
  }

  proof orders.has_every_train(order)
  prove every train in 0..order.size { turn[train] < order.size and order[turn[train]] == train }

  var present = [no_trains; max_trains], leaving_before = [no_trains; max_trains]
  for train in 0..order.size {
    invariant every done in 0..train {
      every other in 0..max_trains {
        present[done].has(other) == (other < done <= awaited[other])
          and leaving_before[done].has(other) == (other < done and turn[other] < turn[done])
      }
    }

    present[train] = TrainSet.matching(train, earlier => awaited[earlier] >= train)
    leaving_before[train] = TrainSet.matching(train, earlier => turn[earlier] < turn[train])
  }

  Stays { train_count: order.size, turn, awaited, present, leaving_before }
}

test "a train stays until all that leave before it have arrived" {
  stays = Stays.new([2, 0, 3, 1, 4], none)
  expect stays.turn[..5] == [1, 3, 0, 2, 4]
  expect stays.awaited[..5] == [2, 3, 2, 3, 4]
  expect stays.present[..5].map(set => set.bits) == [0, 0b1, 0b11, 0b10, 0]
  expect stays.leaving_before[..5].map(set => set.bits) == [0, 0b1, 0, 0b101, 0b1111]
}

test "with a schedule, a train stays until its departure time" {
  stays = Stays.new([0, 1, 2], Schedule { arrivals: [0, 10, 30], departures: [10, 20, 40] })
  expect stays.awaited[..3] == [1, 1, 2]
  expect stays.present[..3].map(set => set.bits) == [0, 0b1, 0]
}
