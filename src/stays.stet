// Works out which trains are in the depot together, for one departure order.
//
// A train that stays longer than it has to can only be in the way. So we let each one leave as soon
// as its turn has come, and then the order alone decides who meets whom, whatever tracks they use.
// With a schedule, each leaves at the time that's given for its turn, and the same is true.
import ./depot { Stage, TrainId, max_trains }
import ./orders { Order }
import ./schedule { Schedule }
import ./train_set { TrainSet, no_trains }

pub type Stays {
  // Each array has an item for each of this many trains.
  pub readonly train_count: Size where it <= max_trains,
  // Moves after this stage aren't planned, so they ask nothing of the tracks.
  pub readonly until: Stage,
  // Its position in the order.
  pub readonly turn: [TrainId; max_trains],
  // The last train that has to arrive before it can leave, which is itself if it needn't wait.
  pub readonly awaited: [TrainId; max_trains],
  // The earlier arrivals that are still in the depot when it comes in.
  pub readonly present: [TrainSet; max_trains],
  // Those of them that leave while it's still there.
  pub readonly leaving_before: [TrainSet; max_trains],
  // Those of them that are still there when it leaves.
  pub readonly leaving_after: [TrainSet; max_trains],
}
  claim every a in 0..@train_count {
    every b in 0..a { @turn[a] != @turn[b] }
  }
  claim every train in 0..@train_count { @awaited[train] < @train_count }
  claim every train in 0..@train_count {
    every other in 0..max_trains {
      is_present = other < train <= @awaited[other]
      @present[train].has(other) == is_present
        and @leaving_before[train].has(other)
          == (is_present and @turn[other] < min(@turn[train], @until.departed))
        and @leaving_after[train].has(other)
          == (is_present and @turn[train] < min(@turn[other], @until.departed))
    }
  }

pub spec fn Stays.is_for(self, order: Order) -> Bool {
  @train_count == order.size
    and (every position in 0..order.size { @turn[order[position]] == position })
    and every train in 0..order.size { @turn[train] < order.size and order[@turn[train]] == train }
}

// A train awaits those that arrive by its departure time, or else those that leave before it.
pub spec fn Stays.awaits_by(self, schedule: Schedule?) -> Bool {
  if schedule is some(times) {
    times.arrivals.size == @train_count and every train in 0..@train_count {
      @turn[train] < @train_count and every other in 0..@train_count {
        (other <= @awaited[train]) == (times.arrivals[other] <= times.departures[@turn[train]])
      }
    }
  } else {
    every train in 0..@train_count {
      @turn[@awaited[train]] <= @turn[train] and every other in 0..@train_count {
        if @turn[other] <= @turn[train] { other <= @awaited[train] }
      }
    }
  }
}

pub inline fn Stays.new(order: Order, schedule: Schedule?, until: Stage) -> Stays {
  proved require if schedule is some(times) { times.arrivals.size == order.size }
  claim result.is_for(order) and result.awaits_by(schedule) and result.until == until

  var turn = [TrainId(0); max_trains], awaited = [TrainId(0); max_trains], latest: TrainId = 0
  var gone = no_trains, gone_before = [no_trains; max_trains]
  for position, train in order {
    invariant every done in 0..position {
      turn[order[done]] == done
        and if schedule is some(times) {
          awaited[order[done]] == times.last_arrival_by(done)
        } else {
          order[done] <= latest
            and (any before in 0..=done { order[before] == awaited[order[done]] })
            and every before in 0..=done { order[before] <= awaited[order[done]] }
        }
    }

    invariant if position == 0 {
      latest == 0
    } else if schedule is none {
      any done in 0..position { order[done] == latest }
    }

    invariant every nth in 0..order.size {
      gone.has(order[nth]) == (nth < min(position, until.departed)) and every done in 0..position {
        gone_before[order[done]].has(order[nth]) == (nth < min(done, until.departed))
      }
    }

    latest = if schedule is some(times) {
      times.last_arrival_by(position)
    } else {
      max(latest, train)
    }

    turn[train] = position
    awaited[train] = latest
    gone_before[train] = gone
    if position < until.departed { gone = gone.plus(train) }
  }

  proof orders.has_every_train(order)
  prove every train in 0..order.size { turn[train] < order.size and order[turn[train]] == train }

  var present = [no_trains; max_trains], leaving_before = [no_trains; max_trains]
  var leaving_after = [no_trains; max_trains]
  for train in 0..order.size {
    invariant every done in 0..train {
      every other in 0..max_trains {
        is_present = other < done <= awaited[other]
        present[done].has(other) == is_present
          and leaving_before[done].has(other)
            == (is_present and turn[other] < min(turn[done], until.departed))
          and leaving_after[done].has(other)
            == (is_present and turn[done] < min(turn[other], until.departed))
      }
    }

    present[train] = TrainSet.matching(train, earlier => awaited[earlier] >= train)
    leaving_before[train] = present[train].intersection(gone_before[train])
    leaving_after[train] = if turn[train] < until.departed {
      present[train].difference(gone_before[train])
    } else {
      no_trains
    }
  }

  Stays { train_count: order.size, until, turn, awaited, present, leaving_before, leaving_after }
}

test "a train stays until all that leave before it have arrived" {
  stays = Stays.new([2, 0, 3, 1, 4], none, Stage { arrived: 5, departed: 5 })
  expect stays.turn[..5] == [1, 3, 0, 2, 4]
  expect stays.awaited[..5] == [2, 3, 2, 3, 4]
  expect stays.present[..5].map(set => set.bits) == [0, 0b1, 0b11, 0b10, 0]
  expect stays.leaving_before[..5].map(set => set.bits) == [0, 0b1, 0, 0, 0]
  expect stays.leaving_after[..5].map(set => set.bits) == [0, 0, 0b11, 0b10, 0]
}

test "with a schedule, a train stays until its departure time" {
  schedule = Schedule { arrivals: [0, 10, 30], departures: [10, 20, 40] }
  stays = Stays.new([0, 1, 2], schedule, Stage { arrived: 3, departed: 3 })
  expect stays.awaited[..3] == [1, 1, 2]
  expect stays.present[..3].map(set => set.bits) == [0, 0b1, 0]
}
