// Depots for tests: a short way to write one by hand, and types to generate them from.
import ./clock { Time }
import ./depot { Depot, Track, TrackKind, Train }
import ./schedule { Schedule }

// Builds a depot whose trains are A, B, C and so on, and whose tracks are T1, T2 and so on. The
// lengths are given in centimeters.
pub fn depot_of(
  trains: [Int],
  tracks: [(TrackKind, Int)],
  has_main_line: Bool = true,
  schedule: Schedule? = none,
) -> Depot {
  Depot.new(
    List.filled_by(trains.size, id => Train {
      name: "{Char(u8(65 + id))}",
      length: trains[id] * 10,
    }),
    List.filled_by(tracks.size, id => {
      Track { name: "T{id + 1}", kind: tracks[id].0, length: tracks[id].1 * 10 }
    }),
    has_main_line,
    schedule,
  )
}

// A depot to generate. Its lengths are close together, so that trains often only just fit.
pub data SmallDepot {
  first_trains: [SmallTrain; 3],
  more_trains: List<SmallTrain> where it.size <= 2,
  tracks: List<(TrackKind, SmallTrack)> where it.size <= 4,
  has_main_line: Bool,
}

pub type SmallTrain = Int where 1 <= it <= 3
pub type SmallTrack = Int where 1 <= it <= 7

pub fn SmallDepot.build(self, schedule: Schedule? = none) -> Depot {
  trains = @first_trains.map(length => Int(length)) + @more_trains.map(length => Int(length))
  depot_of(trains, @tracks.map(((kind, length)) => (kind, Int(length))), @has_main_line, schedule)
}

// A depot with times to generate. They're close together, so that moves often share a minute and
// stays are often just long enough.
pub data TimedDepot {
  small: SmallDepot,
  intervals: [Interval; 5],  // From one arrival to the next.
  delays: [Delay; 5],        // From the nth arrival to the nth departure, at least.
  min_stay: Int where 0 <= it <= 3,
}

pub type Interval = Int where 1 <= it <= 3
pub type Delay = Int where 0 <= it <= 9

pub fn TimedDepot.build(self) -> Depot {
  var arrivals = List<Time>(), departures = List<Time>()
  for nth in 0..@small.first_trains.size + @small.more_trains.size {
    arrivals.push((arrivals.last() else 0) + @intervals[nth])
    departures.push(max((departures.last() else 0) + 1, arrivals[nth] + @delays[nth]))
  }

  @small.build(Schedule { arrivals, departures, min_stay: @min_stay })
}

// What to add to a generated depot's lengths, so that a few millimeters often decide what fits.
pub data ExtraMillimeters { trains: [Extra; 5], tracks: [Extra; 4] }
pub type Extra = Int where 0 <= it <= 9

pub fn ExtraMillimeters.added_to(self, depot: Depot) -> Depot {
  var trains = copy depot.trains, tracks = depot.tracks.sorted_by(track => track.name)
  for id, edit train in trains { train.length += @trains[id] }
  for id, edit track in tracks { track.length += @tracks[id] }
  Depot.new(trains, tracks, depot.has_main_line, depot.schedule)
}
