// Assembles a depot from its file's statements, and refuses those that don't go together.
import unicode
import ../clock { Time }
import ../depot { Depot, Track, TrackKind, Train, max_trains }
import ../schedule { MinStay, Schedule }
import ./grammar { Statement }
import ./mistake { Mistake }
import ./words { parse_length, parse_min_stay, parse_name, parse_time }

// What the lines so far have said.
pub type Draft {
  trains: List<Train> = [],
  tracks: List<Track> = [],
  track_keys: Set<Text> = Set(),
  has_main_line: Bool? = none,
  arrivals: List<Time> = [],
  departures: List<Time>? = none,
  min_stay: MinStay? = none,
  order_lines: List<OrderLine> = [],
} where trains.size <= max_trains

// An order is read last, since it may name trains that are listed below it.
pub data OrderLine { number: Int, names: Text }

pub fn Draft.new() -> Draft { Draft {} }

pub fn Draft.add(edit self, line_number: Int, statement: Statement) {
  match statement {
    :blank => {}
    :train(name, length, arrival) => @add_train(name, length, arrival.map(time => parse_time(time)))
    :track(kind, name, length) => @add_track(kind, name, length)
    :order(names) => @order_lines.push(OrderLine { number: line_number, names: names.join(" ") })
    :main_line(exists) => @set_main_line(exists)
    :departures(times) => @set_departures(times)
    :min_stay(minutes) => @set_min_stay(minutes)
  }
}

// Checks what can only be known once all the lines are in. The orders are still to be read.
pub fn Draft.finish(take self) -> (Depot, List<OrderLine>) {
  if @trains.is_empty() { fail Mistake { message: "no trains are listed" } }
  schedule = @schedule()
  (Depot.new(@trains, @tracks, @has_main_line else true, schedule), @order_lines)
}

fn Draft.add_train(edit self, name: Str, length: Str, arrival: Time?) {
  if find_train(@trains, name) is not none {
    fail Mistake { message: "there's already a train called {name}" }
  }

  if @trains.size == max_trains {
    fail Mistake { message: "at most {max_trains} trains can be listed" }
  }

  if not @trains.is_empty() and (arrival is none) != @arrivals.is_empty() {
    fail Mistake { message: "either every train has a time, or none does" }
  }

  @trains.push(Train { name: parse_name(name), length: parse_length(length) })
  if arrival is some(time) { push_later(edit @arrivals, time, "arrival") }
}

fn Draft.add_track(edit self, kind: TrackKind, name: Str, length: Str) {
  key = unicode.name_key(name)
  if @track_keys.has(key) {
    fail Mistake { message: "there's already a track called {name}" }
  }

  @tracks.push(Track { name: parse_name(name), kind, length: parse_length(length) })
  @track_keys.add(key)
}

fn Draft.set_main_line(edit self, has_main_line: Bool) {
  if @has_main_line is not none { fail Mistake { message: "main-line is given twice" } }
  @has_main_line = has_main_line
}

fn Draft.set_departures(edit self, words: [Str]) {
  if @departures is not none { fail Mistake { message: "departures is given twice" } }

  var times = List<Time>()
  for word in words { push_later(edit times, parse_time(word), "departure") }
  @departures = times
}

fn Draft.set_min_stay(edit self, word: Str) {
  if @min_stay is not none { fail Mistake { message: "min-stay is given twice" } }
  @min_stay = parse_min_stay(word)
}

// Puts the times together. Returns none if the file has no times.
fn Draft.schedule(self) -> Schedule? {
  if @arrivals.is_empty() {
    if @departures is none and @min_stay is none { return none }
    keyword = if @departures is none { "min-stay" } else { "departures" }
    fail Mistake { message: "{keyword} is given, but the trains have no times" }
  }

  departures = @departures
    else fail Mistake { message: "the trains have times, but there's no departures line" }
  if departures.size != @trains.size {
    times = departures.size.with_noun("time", "times")
    fail Mistake {
      message: "departures gives {times} for {@trains.size.with_noun("train", "trains")}",
    }
  }

  for nth, arrival in @arrivals {
    if departures[nth] < arrival {
      departure = "departure {nth + 1} at {clock.text(departures[nth])}"
      fail out_of_sequence("{departure} is before arrival {nth + 1} at {clock.text(arrival)}")
    }
  }

  Schedule { arrivals: @arrivals, departures, min_stay: @min_stay else 0 }
}

fn push_later(edit times: List<Time>, time: Time, noun: Str) {
  if times.last() is some(last) and time <= last {
    fail out_of_sequence(
      "the {noun} at {clock.text(time)} isn't after the one at {clock.text(last)}"
    )
  }

  times.push(time)
}

// The likeliest cause is a time on the next day that was written as a clock shows it.
fn out_of_sequence(problem: Str) -> Mistake {
  Mistake { message: "{problem}: hours run on past midnight, so write 05:40 next morning as 29:40" }
}

pub fn find_train(trains: [Train], name: Str) -> Size? {
  key = unicode.name_key(name)
  trains.find_where(train => unicode.name_key(train.name) == key)
}
