// A depot, and the trains that arrive at it.
import unicode
import ./schedule { Schedule }

pub const max_trains = 9

// A length in millimeters. The upper limit catches a figure in millimeters that's given as meters.
pub type Length = Int where 10 <= it <= 10_000_000

// What a train or a track is called. All of it shows when it's printed, so two names can't differ
// by something that their reader doesn't see.
pub type Name = Text where it.char_list().all(char => is_visible(char))

pub fn is_visible(char: Char) -> Bool {
  not char.is_unsafe_to_print() and not unicode.is_default_ignorable(char)
}

// A train's position in `Depot.trains`.
pub type TrainId = Int where 0 <= it < max_trains

// A track's position in `Depot.tracks`.
pub type TrackId = Size

// A dead-end siding releases the last train in, and a through loop releases the first.
pub table TrackKind | noun: Str {
  dead_end          | "siding"
  through           | "loop"
}

pub data Train { name: Name, length: Length }
pub data Track { name: Name, kind: TrackKind, length: Length }

// The trains are in the order of their arrival, and the tracks are longest first.
pub type Depot {
  pub readonly trains: List<Train>,
  pub readonly tracks: List<Track>,
  pub readonly has_main_line: Bool,  // Whether a train can run through without using a track.
  pub readonly schedule: Schedule?,  // Without one, trains arrive when they're called for.
} where trains.size <= max_trains
  claim if @schedule is some(times) { times.arrivals.size == @trains.size }
  claim every later in 0..@tracks.size {
    every earlier in 0..later { @tracks[earlier].length >= @tracks[later].length }
  }

pub fn Depot.new(
  take trains: List<Train>,
  take tracks: List<Track>,
  has_main_line: Bool,
  take schedule: Schedule? = none,
) -> Depot {
  require trains.size <= max_trains
  require if schedule is some(times) { times.arrivals.size == trains.size }
  claim result.trains == old trains and is_permutation(result.tracks, old tracks)
  claim result.has_main_line == has_main_line and result.schedule == old schedule

  tracks.sort_by(track => -track.length)
  Depot { trains, tracks, has_main_line, schedule }
}

// How far an order has got between two moves, by how many trains have arrived and departed.
pub data Stage { arrived: TrainCount, departed: TrainCount }
pub type TrainCount = Int where 0 <= it <= max_trains

pub fn Depot.last_stage(self) -> Stage { Stage { arrived: @trains.size, departed: @trains.size } }

// Every order comes to this stage, unless it breaks down first. Without times, that's only known of
// the last one.
pub spec fn Depot.has_stage(self, stage: Stage) -> Bool {
  times = @schedule else return stage == @last_stage()
  times.has_stage(stage.arrived, stage.departed)
}

// Tests whether the schedule sends the train along the main line, if it leaves at this turn.
pub fn Depot.runs_through(self, train: TrainId, turn: Size) -> Bool {
  @has_main_line and @schedule is some(times) and times.stay(train, turn) == 0
}

test "tracks are kept longest first, and ties stay as they were listed" {
  tracks = [("a", 11), ("b", 13), ("c", 11), ("d", 12)].map(((name, length)) => {
    Track { name, kind: :through, length }
  })

  expect Depot.new([], tracks, true).tracks.map(track => track.name) == ["b", "d", "a", "c"]
}
