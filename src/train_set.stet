// A set of trains, with a bit for each. There are few enough sets to index a table by one.
import ./depot { TrainId, max_trains }

pub const set_count = 1 << max_trains

pub type SetBits = Int where 0 <= it < set_count
pub data TrainSet { bits: SetBits }

pub const no_trains = TrainSet { bits: 0 }

pub inline fn TrainSet.has(self, train: TrainId) -> Bool { (@bits >> train) & 1 == 1 }

pub inline fn TrainSet.is_empty(self) -> Bool {
  claim result == every id in 0..max_trains { not @has(id) }

  @bits == 0
}

// Returns the train that arrives first.
pub inline fn TrainSet.first(self) -> TrainId? {
  claim (result is none) == @is_empty()
  claim if result is some(train) {
    @has(train) and every id in 0..max_trains {
      if id < train { not @has(id) }
    }
  }

  if @bits == 0 { none } else { u16(@bits).trailing_zeros() }
}

pub inline fn TrainSet.plus(self, train: TrainId) -> TrainSet {
  claim every id in 0..max_trains { result.has(id) == (@has(id) or id == train) }

  TrainSet { bits: @bits | (1 << train) }
}

pub inline fn TrainSet.minus(self, train: TrainId) -> TrainSet {
  claim every id in 0..max_trains { result.has(id) == (@has(id) and id != train) }
  claim if @has(train) { result.bits < @bits }

  TrainSet { bits: @bits & ~(1 << train) }
}

pub inline fn TrainSet.intersection(self, other: TrainSet) -> TrainSet {
  claim every id in 0..max_trains { result.has(id) == (@has(id) and other.has(id)) }

  TrainSet { bits: @bits & other.bits }
}

pub inline fn TrainSet.difference(self, other: TrainSet) -> TrainSet {
  claim every id in 0..max_trains { result.has(id) == (@has(id) and not other.has(id)) }

  TrainSet { bits: @bits & ~other.bits }
}

// Returns the trains that pass the test, of the first `count`.
pub inline fn TrainSet.matching(count: Size, test: fn(TrainId) -> Bool) -> TrainSet {
  require count <= max_trains
  claim every id in 0..max_trains { result.has(id) == (id < count and test(id)) }

  var set = no_trains
  for train in 0..count {
    if test(train) { set = set.plus(train) }
  }

  set
}

test "acts like a set" (a: TrainSet, b: TrainSet, one: TrainId, other: TrainId) {
  expect a.plus(one).has(other) == (a.has(other) or other == one)
  expect a.minus(one).has(other) == (a.has(other) and other != one)
  expect a.intersection(b).has(one) == (a.has(one) and b.has(one))
  expect a.difference(b).has(one) == (a.has(one) and not b.has(one))
  expect TrainSet.matching(max_trains, train => a.has(train)) == a
  expect a.first() == List.filled_by(max_trains, train => a.has(train)).find(true)
}
