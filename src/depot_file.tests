// The kinds of line, names and orders. The tests in depot_file/ have the file's other rules, and
// share these helpers.
import ./depot { Track, Train }

pub fn mistake_in(text: Str) -> Text {
  _ = parse(text) catch mistake { return mistake.message }
  "no mistake"
}

// A depot with every kind of line.
pub const sample_lines: [Str; 10] = [
  "train A 200 9:00",
  "  train B 72364mm 9:30",
  "",
  "# The tracks",
  "siding S 320",
  "loop L 100,5",
  "main-line no",
  "departures 10:00 10:30",
  "min-stay 20",
  "order B A",
]

// Returns the characters that have a Unicode property.
pub fn chars_with(property: Str) -> List<Char> {
  ranges = unicode.property_ranges(property) else panic("Unicode has no property {property}")
  var chars = List<Char>()
  for range in ranges.chunks(2) {
    for code in range[0]..=range[1] { chars.push(Char(u32(code))) }
  }

  chars
}

test "reads trains and tracks" {
  depot = parse("train A 200\nloop L 300\ntrain B 80.5\nsiding S 450\n").depot
  expect depot.trains == [Train { name: "A", length: 200_000 }, Train { name: "B", length: 80_500 }]
  expect depot.tracks == [
    Track { name: "S", kind: :dead_end, length: 450_000 },
    Track { name: "L", kind: :through, length: 300_000 },
  ]
}

test "there's a main line unless the file says otherwise" {
  expect parse("train A 1").depot.has_main_line
  expect parse("train A 1\nmain-line yes").depot.has_main_line
  expect not parse("train A 1\nmain-line no").depot.has_main_line
}

test "takes nine trains, and refuses a tenth" {
  lines = List.filled_by(10, index => "train T{index} 1")
  expect parse(lines[..9].join("\n")).depot.trains.size == 9
  expect mistake_in(lines.join("\n")) == "line 10: at most 9 trains can be listed"
}

test "says what's wrong, and on which line" {
  expect mistake_in("") == "no trains are listed"
  expect mistake_in("\ntrain A") == `line 2: expected "train NAME LENGTH"`
  expect mistake_in("loop L 1 20") == `line 1: expected "loop NAME LENGTH"`
  expect mistake_in("main-line") == `line 1: expected "main-line yes" or "main-line no"`
  expect mistake_in("main-line no\nmain-line yes") == "line 2: main-line is given twice"
  expect mistake_in("tram A 1")
    == `line 1: "tram" isn't train, siding, loop, order, main-line, departures or min-stay`
}

test "two trains can't share a name, and nor can two tracks, however it's typed" {
  expect mistake_in("train É 1\ntrain e\u{301} 2")
    == "line 2: there's already a train called e\u{301}"
  expect mistake_in("siding S 1\nloop S 2") == "line 2: there's already a track called S"
  expect mistake_in("siding Quai 1\nloop QUAI 2") == "line 2: there's already a track called QUAI"
  expect mistake_in("loop É 1\nloop e\u{301} 2")
    == "line 2: there's already a track called e\u{301}"
}

test "a name may have accents, punctuation and letters of any script" {
  name = each("De\u{301}po\u{302}t", "Côte-d’Or", "n°1/bis", "V²", "東京")
  proposal = parse("train {name} 1\nloop {name} 1\norder {name}")
  expect proposal.depot.trains[0].name == name and proposal.depot.tracks[0].name == name
  expect proposal.required == [[0]]
}

test "reads orders wherever they are, and keeps one of each" {
  proposal = parse("order B A\ntrain A 1\ntrain B 1\norder A B\norder b  a")
  expect proposal.required == [[1, 0], [0, 1]]
}

test "an order has to name each train once" {
  trains = "train A 1\ntrain B 1\n"
  expect mistake_in("{trains}order A C") == "line 3: there's no train called C"
  expect mistake_in("{trains}order A B A") == "line 3: the order names A twice"
  expect mistake_in("{trains}order A") == "line 3: the order leaves out B"
  expect mistake_in("order\n{trains}") == "line 1: the order leaves out A"
}
