// Reads the file in which an engineer describes a depot. README.md has its format.
import unicode
import ./clock { Time, minutes_in_two_days }
import ./depot { Depot, Length, Name, Track, TrackKind, Train, TrainId, is_visible, max_trains }
import ./meters
import ./orders { Order }
import ./schedule { MinStay, Schedule }

// A depot, and the orders that it's required to give.
pub data Proposal { depot: Depot, required: List<Order> }

// What's wrong with the input, in words for its author.
pub data Mistake { message: Text }

// What the lines so far have said.
type Draft {
  trains: List<Train> = [],
  tracks: List<Track> = [],
  track_keys: Set<Text> = Set(),
  has_main_line: Bool? = none,
  arrivals: List<Time> = [],
  departures: List<Time>? = none,
  min_stay: MinStay? = none,
  order_lines: List<OrderLine> = [],
} where trains.size <= max_trains

// An order is read last, since it may name trains that are listed below it.
type OrderLine { number: Int, names: Text }

pub fn parse(text: Str) -> Proposal {
  // Each required order has all of the depot's trains, and none is listed twice.
  claim if succeeds {
    result.required.all(order => order.size == result.depot.trains.size)
      and result.required.all_distinct(order => order)
  }

  var draft = Draft {}
  for index, line in text.lines() {
    draft.add_line(index + 1, words_of(line)) catch mistake { fail on_line(index + 1, mistake) }
  }

  if draft.trains.is_empty() { fail Mistake { message: "no trains are listed" } }
  schedule = draft.schedule()
  depot = Depot.new(draft.trains, draft.tracks, draft.has_main_line else true, schedule)

  var required = Set<Order>()
  for line in draft.order_lines {
    required.add(parse_order(depot, line.names) catch mistake {
      fail on_line(line.number, mistake)
    })
  }

  Proposal { depot, required: required.keys() }
}

// Reads the names of all the depot's trains, in the order that they're to leave.
pub fn parse_order(depot: Depot, names: Str) -> Order {
  claim if succeeds { result.size == depot.trains.size }

  var trains = List<TrainId>()
  for name in unicode.words(names) {
    invariant trains.all(train => train < depot.trains.size)

    train = find_train(depot.trains, parse_name(name))
      else fail Mistake { message: "there's no train called {name}" }
    if trains.has(TrainId(train)) { fail Mistake { message: "the order names {name} twice" } }
    trains.push(train)
  }

  for id, train in depot.trains {
    invariant every earlier in 0..id { trains.has(earlier) }

    if not trains.has(id) {
      fail Mistake { message: "the order leaves out {train.name}" }
    }
  }

  order: Order = trains
  proof orders.has_every_train(order)
  order
}

fn on_line(number: Int, mistake: Mistake) -> Mistake {
  Mistake { message: "line {number}: {mistake.message}" }
}

// An editor may show a lone CR, a vertical tab, a form feed or a line separator as the end of a
// line. In a comment, one of those would hide a train, a track or an order that its author can see.
fn words_of(line: Str) -> List<Str> {
  (statement, comment) = without_byte_order_marks(line).cut('#')
  if (comment else "").trim_end().char_list().any(char => is_line_break(char)) {
    fail Mistake { message: "a comment has a line break in it: end lines with LF or CR LF" }
  }

  unicode.words(statement)
}

// Files that are joined each bring their own mark, and an empty one brings nothing else.
fn without_byte_order_marks(line: Str) -> Str {
  (_, rest) = unicode.split_prefix_where(line, char => char == '\u{feff}')
  rest
}

fn is_line_break(char: Char) -> Bool {
  char is '\u{b}' | '\u{c}' | '\r' | '\u{85}' | '\u{2028}' | '\u{2029}'
}

fn Draft.add_line(edit self, number: Int, words: [Str]) {
  // This comes first, so that no message below can blame a word that looks right.
  refuse_invisible(words)

  match words {
    [] => {}
    ["train" | "siding" | "loop", _, figure, next, ..] if continues_length(next) => {
      fail spaced_length(figure, words[3..])
    }
    ["train", name, length] => @add_train(name, length, none)
    ["train", name, length, time] => @add_train(name, length, parse_time(time))
    ["siding", name, length] => @add_track(:dead_end, name, length)
    ["loop", name, length] => @add_track(:through, name, length)
    ["order", ..] => @order_lines.push(OrderLine { number, names: words[1..].join(" ") })
    ["main-line", "yes"] => @set_main_line(true)
    ["main-line", "no"] => @set_main_line(false)
    ["departures", ..] => @set_departures(words[1..])
    ["min-stay", minutes] => @set_min_stay(minutes)
    ["train", _, _, _, ..] => fail Mistake { message: `expected "train NAME LENGTH TIME"` }
    ["train" | "siding" | "loop", ..] => fail Mistake {
      message: "expected \"{words[0]} NAME LENGTH\"",
    }
    ["main-line", ..] => fail Mistake { message: `expected "main-line yes" or "main-line no"` }
    ["min-stay", ..] => fail Mistake { message: `expected "min-stay MINUTES"` }
    [word, ..] => fail Mistake {
      message: "\"{word}\" isn't train, siding, loop, order, main-line, departures or min-stay",
    }
  }
}

fn Draft.add_train(edit self, name: Str, length: Str, arrival: Time?) {
  if find_train(@trains, name) is not none {
    fail Mistake { message: "there's already a train called {name}" }
  }

  if @trains.size == max_trains {
    fail Mistake { message: "at most {max_trains} trains can be listed" }
  }

  if not @trains.is_empty() and (arrival is none) != @arrivals.is_empty() {
    fail Mistake { message: "either every train has a time, or none does" }
  }

  @trains.push(Train { name: parse_name(name), length: parse_length(length) })
  if arrival is some(time) { push_later(edit @arrivals, time, "arrival") }
}

fn Draft.add_track(edit self, kind: TrackKind, name: Str, length: Str) {
  key = unicode.name_key(name)
  if @track_keys.has(key) {
    fail Mistake { message: "there's already a track called {name}" }
  }

  @tracks.push(Track { name: parse_name(name), kind, length: parse_length(length) })
  @track_keys.add(key)
}

fn Draft.set_main_line(edit self, has_main_line: Bool) {
  if @has_main_line is not none { fail Mistake { message: "main-line is given twice" } }
  @has_main_line = has_main_line
}

fn Draft.set_departures(edit self, words: [Str]) {
  if @departures is not none { fail Mistake { message: "departures is given twice" } }

  var times = List<Time>()
  for word in words { push_later(edit times, parse_time(word), "departure") }
  @departures = times
}

fn Draft.set_min_stay(edit self, word: Str) {
  if @min_stay is not none { fail Mistake { message: "min-stay is given twice" } }
  @min_stay = parse_min_stay(word) else fail Mistake {
    message: "\"{word}\" isn't a usable minimum stay: give whole minutes from 0 to {minutes_in_two_days}",
  }
}

// Puts the times together, once all the lines are read. Returns none if the file has no times.
fn Draft.schedule(self) -> Schedule? {
  if @arrivals.is_empty() {
    if @departures is none and @min_stay is none { return none }
    keyword = if @departures is none { "min-stay" } else { "departures" }
    fail Mistake { message: "{keyword} is given, but the trains have no times" }
  }

  departures = @departures
    else fail Mistake { message: "the trains have times, but there's no departures line" }
  if departures.size != @trains.size {
    times = departures.size.with_noun("time", "times")
    fail Mistake {
      message: "departures gives {times} for {@trains.size.with_noun("train", "trains")}",
    }
  }

  for nth, arrival in @arrivals {
    if departures[nth] < arrival {
      departure = "departure {nth + 1} at {clock.text(departures[nth])}"
      fail out_of_sequence("{departure} is before arrival {nth + 1} at {clock.text(arrival)}")
    }
  }

  Schedule { arrivals: @arrivals, departures, min_stay: @min_stay else 0 }
}

fn push_later(edit times: List<Time>, time: Time, noun: Str) {
  if times.last() is some(last) and time <= last {
    fail out_of_sequence(
      "the {noun} at {clock.text(time)} isn't after the one at {clock.text(last)}"
    )
  }

  times.push(time)
}

// The likeliest cause is a time on the next day that was written as a clock shows it.
fn out_of_sequence(problem: Str) -> Mistake {
  Mistake { message: "{problem}: hours run on past midnight, so write 05:40 next morning as 29:40" }
}

fn find_train(trains: [Train], name: Str) -> Size? {
  key = unicode.name_key(name)
  trains.find_where(train => unicode.name_key(train.name) == key)
}

fn parse_name(word: Str) -> Name {
  hidden = word.char_list().first_where(char => not is_visible(char)) else return word
  if hidden.is_unsafe_to_print() {
    fail Mistake { message: "a name can't have a control character in it" }
  }

  fail invisible_in("name", hidden)
}

// Control characters, which include direction marks, are left to the other messages. Those are
// printed with escapes, so nothing is hidden there.
fn refuse_invisible(words: [Str]) {
  for at, word in words {
    if word.bytes.is_ascii() { continue }  // Most words are, and this is quicker to test.
    for char in word.chars {
      if is_visible(char) or char.is_unsafe_to_print() { continue }
      is_name = words[..at] is ["train" | "siding" | "loop"] | ["order", ..]
      fail invisible_in(if is_name { "name" } else { "word" }, char)
    }
  }
}

fn invisible_in(noun: Str, char: Char) -> Mistake {
  code = Int(char).hex(4).upper_ascii()
  Mistake { message: "a {noun} can't have an invisible character in it: U+{code}" }
}

fn parse_length(word: Str) -> Length { meters.parse(word) else fail unusable_length(word) }

fn unusable_length(written: Str) -> Mistake {
  in_meters = "meters from 0.01 to 10000, with at most two decimals"
  in_millimeters = "whole millimeters from 10mm to 10000000mm"
  Mistake { message: "\"{written}\" isn't a usable length: give {in_meters}, or {in_millimeters}" }
}

// French puts a space before a unit, and between thousands. A word with a colon is meant as a time.
fn continues_length(word: Str) -> Bool {
  (digits, _) = unicode.split_prefix_where(word, char => char.is_digit())
  word.lower_ascii() is "m" | "mm" or (digits.size == 3 and not word.has(':'))
}

// The space may be in the name instead, as in "siding Voie 12 320".
fn spaced_length(figure: Str, later: [Str]) -> Mistake {
  before_time = later[..later.find_where(word => word.has(':')) else later.size]
  problem = unusable_length("{figure} {before_time.join(" ")}").message
  Mistake { message: "{problem}. Neither a name nor a length may have a space" }
}

fn parse_time(word: Str) -> Time {
  clock.parse(word) else fail Mistake {
    message: "\"{word}\" isn't a usable time: give H:MM or HH:MM, from 0:00 to 47:59",
  }
}

fn parse_min_stay(word: Str) -> MinStay? { MinStay.of(try word.parse_digits(10)) }
