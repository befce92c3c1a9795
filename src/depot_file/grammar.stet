// Works out what kind of line some words make, and which word is which.
import unicode
import ../depot { TrackKind }
import ./mistake { Mistake }
import ./words { refuse_invisible, unusable_length_message }

// The words are left as they were written, since a line that clashes with an earlier one is refused
// for that before most of them are read.
pub type Statement =
  | blank
  | train(name: Str, length: Str, arrival: Str?)
  | track(kind: TrackKind, name: Str, length: Str)
  | order(names: [Str])
  | main_line(exists: Bool)
  | departures(times: [Str])
  | min_stay(minutes: Str)

// A line is a keyword, then any names, and then any other values.
pub fn parse(line: [Str]) -> Statement {
  keyword = line.first() else return :blank
  names = line[1..].first_items(max_names(keyword))
  values = line[1 + names.size..]

  // This comes first, so that no later message can blame a word that looks right.
  refuse_invisible(keyword, "word")
  for name in names { refuse_invisible(name, "name") }
  for value in values { refuse_invisible(value, "word") }

  match (keyword, names, values) {
    ("train" | "siding" | "loop", _, [figure, next, ..]) if continues_length(next) => {
      fail spaced_length(figure, values[1..])
    }
    ("train", [name], [length]) => :train(name, length, none)
    ("train", [name], [length, time]) => :train(name, length, time)
    ("siding", [name], [length]) => :track(:dead_end, name, length)
    ("loop", [name], [length]) => :track(:through, name, length)
    ("order", _, _) => :order(names)
    ("main-line", _, ["yes"]) => :main_line(true)
    ("main-line", _, ["no"]) => :main_line(false)
    ("departures", _, _) => :departures(values)
    ("min-stay", _, [minutes]) => :min_stay(minutes)
    else => fail Mistake { message: malformed_message(keyword, values.size) }
  }
}

table max_names(keyword: Str) -> Int {
  "train" or "siding" or "loop" => 1
  "order"                       => Int.max_value()
  else                          => 0
}

fn malformed_message(keyword: Str, value_count: Size) -> Text {
  match keyword {
    "train" if value_count > 1 => `expected "train NAME LENGTH TIME"`
    "train" | "siding" | "loop" => "expected \"{keyword} NAME LENGTH\""
    "main-line" => `expected "main-line yes" or "main-line no"`
    "min-stay" => `expected "min-stay MINUTES"`
    else => "\"{keyword}\" isn't train, siding, loop, order, main-line, departures or min-stay"
  }
}

// French puts a space before a unit, and between thousands. A word with a colon is meant as a time.
fn continues_length(word: Str) -> Bool {
  (digits, _) = unicode.split_prefix_where(word, char => char.is_digit())
  word.lower_ascii() is "m" | "mm" or (digits.size == 3 and not word.has(':'))
}

// The space may be in the name instead, as in "siding Voie 12 320".
fn spaced_length(figure: Str, later: [Str]) -> Mistake {
  before_time = later[..later.find_where(word => word.has(':')) else later.size]
  problem = unusable_length_message("{figure} {before_time.join(" ")}")
  Mistake { message: "{problem}. Neither a name nor a length may have a space" }
}
