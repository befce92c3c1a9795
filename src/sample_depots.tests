// Depots for tests: a short way to write one by hand, and types to generate them from.
import ./clock { Time }
import ./depot { Depot, Length, Track, TrackKind, Train }
import ./schedule { Schedule }

// Builds a depot whose trains are A, B, C and so on, and whose tracks are T1, T2 and so on. The
// lengths are in millimeters, as they are in the program.
pub fn depot_of(
  trains: [Length],
  tracks: [(TrackKind, Length)],
  has_main_line: Bool = true,
  schedule: Schedule? = none,
) -> Depot {
  Depot.new(
    List.filled_by(trains.size, id => Train { name: "{Char(u8(65 + id))}", length: trains[id] }),
    List.filled_by(tracks.size, id => {
      Track { name: "T{id + 1}", kind: tracks[id].0, length: tracks[id].1 }
    }),
    has_main_line,
    schedule,
  )
}

// A depot to generate. Its lengths are close together, so that trains often only just fit.
pub data SmallDepot {
  first_trains: [SmallTrain; 3],
  more_trains: List<SmallTrain> where it.size <= 2,
  tracks: List<(TrackKind, SmallTrack)> where it.size <= 4,
  has_main_line: Bool,
}

pub type SmallTrain = Length where it < 40
pub type SmallTrack = Length where it < 80

// A coarse depot has so few different lengths that trains often fill a track exactly. In a fine
// one, a few millimeters that the report rounds away often decide what fits.
pub table Grain | millimeters: Int {
  coarse        | 10
  fine          | 1
}

fn Grain.round_down(self, length: Length) -> Length { length - length % @millimeters }

pub fn SmallDepot.build(self, grain: Grain = :coarse, schedule: Schedule? = none) -> Depot {
  trains = (@first_trains[..] + @more_trains).map(length => grain.round_down(length))
  tracks = @tracks.map(((kind, length)) => (kind, grain.round_down(length)))
  depot_of(trains, tracks, @has_main_line, schedule)
}

// A depot with times to generate. They're close together, so that moves often share a minute and
// stays are often just long enough.
pub data TimedDepot {
  small: SmallDepot,
  intervals: [Interval; 5],  // From one arrival to the next.
  delays: [Delay; 5],        // From the nth arrival to the nth departure, at least.
  min_stay: Int where 0 <= it <= 3,
}

pub type Interval = Int where 1 <= it <= 3
pub type Delay = Int where 0 <= it <= 9

pub fn TimedDepot.build(self, grain: Grain = :coarse) -> Depot {
  var arrivals = List<Time>(), departures = List<Time>()
  for nth in 0..@small.first_trains.size + @small.more_trains.size {
    arrivals.push((arrivals.last() else 0) + @intervals[nth])
    departures.push(max((departures.last() else 0) + 1, arrivals[nth] + @delays[nth]))
  }

  @small.build(grain, Schedule { arrivals, departures, min_stay: @min_stay })
}

// A depot to generate, with times or without, whose lengths keep their last millimeters.
pub data FineDepot { timed: TimedDepot, has_times: Bool }

pub fn FineDepot.build(self) -> Depot {
  if @has_times { @timed.build(:fine) } else { @timed.small.build(:fine) }
}
