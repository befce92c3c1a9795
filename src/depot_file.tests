import ./depot { Length, Track, Train }
import ./schedule { Schedule }

fn mistake_in(text: Str) -> Text {
  _ = parse(text) catch mistake { return mistake.message }
  "no mistake"
}

test "reads trains and tracks" {
  depot = parse("train A 200\nloop L 300\ntrain B 80.5\nsiding S 450\n").depot
  expect depot.trains == [Train { name: "A", length: 200_000 }, Train { name: "B", length: 80_500 }]
  expect depot.tracks == [
    Track { name: "S", kind: :dead_end, length: 450_000 },
    Track { name: "L", kind: :through, length: 300_000 },
  ]
}

test "there's a main line unless the file says otherwise" {
  expect parse("train A 1").depot.has_main_line
  expect parse("train A 1\nmain-line yes").depot.has_main_line
  expect not parse("train A 1\nmain-line no").depot.has_main_line
}

test "skips comments, blank lines, a byte-order mark and any kind of space" {
  depot = parse("\u{feff}# Dépôt\r\n\r\n  train\tÉtoile\u{a0}200,19 # TGV\r\n").depot
  expect depot.trains == [Train { name: "Étoile", length: 200_190 }]
}

// A depot with every kind of line.
const sample_lines: [Str; 10] = [
  "train A 200 9:00",
  "  train B 72364mm 9:30",
  "",
  "# The tracks",
  "siding S 320",
  "loop L 100,5",
  "main-line no",
  "departures 10:00 10:30",
  "min-stay 20",
  "order B A",
]

// How many files start at a line. All but the last of those are empty, apart from their marks.
type FileStarts = Int where 0 <= it <= 3

test "a depot reads the same however it's split into files with byte order marks" (
  starts: [FileStarts; 11],
  has_cr: Bool,
) {
  marks = starts.map(count => "\u{feff}".repeat(count))
  var joined = copy marks[0]
  for index, line in sample_lines {
    joined.add("{line}{if has_cr { "\r\n" } else { "\n" }}{marks[index + 1]}")
  }

  expect parse(joined) == parse(sample_lines.join("\n"))
  expect mistake_in("{joined}train C") == `line 11: expected "train NAME LENGTH"`
}

test "a comment can't hide the lines after an unusual line break" {
  line_break = each("\r", "\u{85}", "\u{2028}", "\u{2029}")
  expect mistake_in("train A 1 # first{line_break}siding S 1{line_break}")
    == "line 1: a comment has a line break in it: end lines with LF or CR LF"
  expect parse("train A 1 # first\r\r\nsiding S 1").depot.tracks.size == 1
}

test "a comment can't hide an order after a vertical tab or a form feed" {
  line_break = each("\u{b}", "\u{c}")
  expect mistake_in("train A 1\ntrain B 1\n# required{line_break}order B A\n")
    == "line 3: a comment has a line break in it: end lines with LF or CR LF"
}

// Returns the characters that have a Unicode property.
fn chars_with(property: Str) -> List<Char> {
  ranges = unicode.property_ranges(property) else panic("Unicode has no property {property}")
  var chars = List<Char>()
  for range in ranges.chunks(2) {
    for code in range[0]..=range[1] { chars.push(Char(u32(code))) }
  }

  chars
}

// Whitespace either leaves a gap in a line or starts a new one, and Unicode's tables say which.
test "what follows whitespace in a comment is only skipped if it's on the same line" {
  space = each(chars_with("White_Space"))
  comment = each("#", "# a note")
  statement = each("train B 1", "siding S 1", "loop L 1", "main-line no", "order A")
  text = "train A 1 {comment}{space}{statement}"

  if space == '\t' or unicode.category(space) == :space_separator {
    expect parse(text) == parse("train A 1")
  } else if space == '\n' {
    expect parse(text) != parse("train A 1")
  } else {
    expect mistake_in(text)
      == "line 1: a comment has a line break in it: end lines with LF or CR LF"
  }
}

test "takes nine trains, and refuses a tenth" {
  lines = List.filled_by(10, index => "train T{index} 1")
  expect parse(lines[..9].join("\n")).depot.trains.size == 9
  expect mistake_in(lines.join("\n")) == "line 10: at most 9 trains can be listed"
}

test "says what's wrong, and on which line" {
  expect mistake_in("") == "no trains are listed"
  expect mistake_in("\ntrain A") == `line 2: expected "train NAME LENGTH"`
  expect mistake_in("loop L 1 20") == `line 1: expected "loop NAME LENGTH"`
  expect mistake_in("main-line") == `line 1: expected "main-line yes" or "main-line no"`
  expect mistake_in("main-line no\nmain-line yes") == "line 2: main-line is given twice"
  expect mistake_in("tram A 1")
    == `line 1: "tram" isn't train, siding, loop, order, main-line, departures or min-stay`
  expect mistake_in("train É 1\ntrain e\u{301} 2")
    == "line 2: there's already a train called e\u{301}"
  expect mistake_in("siding S 1\nloop S 2") == "line 2: there's already a track called S"
  expect mistake_in("train A\u{1b} 1") == "line 1: a name can't have a control character in it"
  expect mistake_in("siding S 0") == "line 1: \"0\" isn't a usable length: {length_advice}"
}

const length_advice = "give meters from 0.01 to 10000, with at most two decimals, "
  + "or whole millimeters from 10mm to 10000000mm"

const space_advice = "{length_advice}. Neither a name nor a length may have a space"

test "an unusable length gets the limits and both forms, on any kind of line" {
  length = each("200190", "9mm", "200.5mm", "200190MM", "200m", "200190 mm", "200190 MM")
  advice = if length.has(' ') { space_advice } else { length_advice }
  line = each("train B {length}", "train B {length} 9:00", "siding S {length}", "loop L {length}")
  first = if line.ends_with("9:00") { "train A 1 8:00" } else { "train A 1" }
  expect mistake_in("{first}\n{line}") == "line 2: \"{length}\" isn't a usable length: {advice}"
}

test "a length with a space in it is quoted whole, and gets the message for a length" {
  (text, line, quoted) = each(
    ("train TGV 200 190mm\nsiding S1 320\n", 1, "200 190mm"),
    ("train TGV 200\nsiding S1 320\u{202f}000\u{a0}mm\n", 2, "320 000 mm"),
    ("train TGV 200 m 21:40\ndepartures 29:40\nsiding S1 320\n", 1, "200 m"),
    ("siding Voie 12 320", 1, "12 320"),
    ("loop L 1 200", 1, "1 200"),
    ("train TGV 21:40 200", 1, "21:40 200"),
  )
  expect mistake_in(text) == "line {line}: \"{quoted}\" isn't a usable length: {space_advice}"
}

// Returns a length as French writes it, with a space between its thousands.
fn spaced_figure(length: Length, in_meters: Bool) -> Text {
  if not in_meters { return length.with_commas().replace(",", " ") }
  whole = (length / 1000).with_commas().replace(",", " ")
  if length % 1000 == 0 { whole } else { "{whole},{(length % 1000).zero_pad(3)}" }
}

test "however a length is spaced, the message is about all of that length" (length: Length) {
  for unit in ["", "m", " m", " M", "mm", " mm", " MM", " Mm"] {
    written = spaced_figure(length, not unit.lower_ascii().ends_with("mm")) + unit
    if not written.has(' ') { continue }

    for space in [" ", "\t", "\u{a0}", "\u{2009}", "\u{202f}"] {
      typed = written.replace(" ", space)
      lines = ["train A {typed}", "train A {typed} 9:00 x", "siding S {typed}", "loop L {typed}"]
      for line in lines {
        expect mistake_in(line) == "line 1: \"{written}\" isn't a usable length: {space_advice}"
      }
    }
  }
}

test "a fourth word that can't be the rest of a length isn't taken for it" {
  word = each("2140", "21h40", "20", "190:00", "m:", "mmm", "km", "x190", "٢٠٠")
  expect mistake_in("train TGV 200 {word}")
    == "line 1: \"{word}\" isn't a usable time: give H:MM or HH:MM, from 0:00 to 47:59"
  expect mistake_in("siding S 200 {word}") == `line 1: expected "siding NAME LENGTH"`
}

test "mm can still be a name" {
  expect parse("train A 1\ntrain B 1\ntrain mm 10mm\nloop mm 1\norder A B mm").required
    == [[0, 1, 2]]
}

test "a comment starts at the first #" {
  expect parse("train A 1 # was #2\n# siding S 1 # closed").depot.tracks.is_empty()
}

test "tracks' names follow the same rules as trains'" {
  expect mistake_in("siding Quai 1\nloop QUAI 2") == "line 2: there's already a track called QUAI"
  expect mistake_in("loop É 1\nloop e\u{301} 2")
    == "line 2: there's already a track called e\u{301}"
  expect mistake_in("loop L\u{1b} 1") == "line 1: a name can't have a control character in it"
}

test "an invisible character is pointed out wherever a name is given" {
  (char, code) = each(("\u{ad}", "00AD"), ("\u{200b}", "200B"), ("\u{e0020}", "E0020"))
  line = each("train A{char} 1", "siding {char}S 1", "loop {char} 1", "order A{char}")
  expect mistake_in("train A 1\n{line}")
    == "line 2: a name can't have an invisible character in it: U+{code}"
}

test "an invisible character after a word that looks right is pointed out" {
  (text, line, code) = each(
    ("train A 200\u{200b}\nsiding S1 320\n", 1, "200B"),
    ("train A 200\nsiding S1 320\nmain-line no\u{2060}\n", 3, "2060"),
    ("train A 200 9:00\u{200b}", 1, "200B"),
    ("min-stay 20\u{200b}", 1, "200B"),
  )
  expect mistake_in(text) == "line {line}: a word can't have an invisible character in it: U+{code}"
}

// Returns the characters that don't show, apart from direction marks, which count as controls.
fn invisible_chars() -> List<Char> {
  direction_marks = chars_with("Bidi_Control")
  chars_with("Default_Ignorable_Code_Point").filter(char => not direction_marks.has(char))
}

fn points_out(message: Str, line: Int, char: Char) -> Bool {
  code = Int(char).hex(4).upper_ascii()
  ["name", "word"].any(noun => {
    message == "line {line}: a {noun} can't have an invisible character in it: U+{code}"
  })
}

test "an invisible character is pointed out anywhere but in a comment" (choice: u16) {
  chars = invisible_chars()
  char = chars[choice % chars.size]
  for index, line in sample_lines {
    for at in 0..=line.size {
      var lines = sample_lines.map(text => copy text)
      lines[index].insert(at, "{char}")
      text = lines.join("\n")
      if line[..at].has('#') or (at == 0 and char == '\u{feff}') {
        expect parse(text) == parse(sample_lines.join("\n"))
      } else {
        expect points_out(mistake_in(text), index + 1, char)
      }
    }
  }
}

test "every invisible character is pointed out" {
  for char in invisible_chars() { expect points_out(mistake_in("train A 1{char}"), 1, char) }
}

test "the first invisible character takes the place of any other complaint about the words" {
  line = each(
    "tram B 1",
    "train A 1",
    "train B 0",
    "train B 200 190mm",
    "train B 1 48:00",
    "train B\u{1b} 1",
    "siding S",
    "main-line yes",
    "departures 9:00 8:00",
    "order C",
  )
  char = each('\u{200b}', '\u{feff}')
  text = "train A 1\nmain-line no\n{line}{each("", " ")}{char}\u{ad} \u{2060}"
  expect points_out(mistake_in(text), 3, char)
}

test "a name may have accents, punctuation and letters of any script" {
  name = each("De\u{301}po\u{302}t", "Côte-d’Or", "n°1/bis", "V²", "東京")
  proposal = parse("train {name} 1\nloop {name} 1\norder {name}")
  expect proposal.depot.trains[0].name == name and proposal.depot.tracks[0].name == name
  expect proposal.required == [[0]]
}

test "reads orders wherever they are, and keeps one of each" {
  proposal = parse("order B A\ntrain A 1\ntrain B 1\norder A B\norder b  a")
  expect proposal.required == [[1, 0], [0, 1]]
}

test "an order has to name each train once" {
  trains = "train A 1\ntrain B 1\n"
  expect mistake_in("{trains}order A C") == "line 3: there's no train called C"
  expect mistake_in("{trains}order A B A") == "line 3: the order names A twice"
  expect mistake_in("{trains}order A") == "line 3: the order leaves out B"
  expect mistake_in("order\n{trains}") == "line 1: the order leaves out A"
}

const timed_trains = "train A 1 9:05\ntrain B 1 24:00\n"

test "reads times, with departures and min-stay wherever they are" {
  expected = Schedule { arrivals: [545, 1440], departures: [545, 2879] }
  expect parse("{timed_trains}departures 09:05 47:59").depot.schedule == expected
  expect parse("min-stay 0\n{timed_trains}departures 9:05 47:59").depot.schedule == expected
  expect parse("departures 9:05 47:59\n{timed_trains}min-stay 2880").depot.schedule
    == Schedule { ..expected, min_stay: 2880 }
  expect parse("train A 1").depot.schedule is none
}

test "times are given in full, or not at all" {
  expect mistake_in(each("train A 1 9:00\ntrain B 1", "train A 1\ntrain B 1 9:00"))
    == "line 2: either every train has a time, or none does"
  expect mistake_in(timed_trains) == "the trains have times, but there's no departures line"
  expect mistake_in("train A 1\n{each("departures 9:00", "departures")}")
    == "departures is given, but the trains have no times"
  expect mistake_in("train A 1\nmin-stay 0") == "min-stay is given, but the trains have no times"
  expect mistake_in("{timed_trains}departures") == "departures gives 0 times for 2 trains"
  expect mistake_in("{timed_trains}departures 30:00") == "departures gives 1 time for 2 trains"
  expect mistake_in("train A 1 9:00\ndepartures 9:00 9:01")
    == "departures gives 2 times for 1 train"
}

test "times that are out of sequence get advice on midnight" {
  advice = "hours run on past midnight, so write 05:40 next morning as 29:40"
  time = each("23:40", "00:10")
  expect mistake_in("train A 1 23:40\ntrain B 1 {time}")
    == "line 2: the arrival at {time} isn't after the one at 23:40: {advice}"
  expect mistake_in("departures 23:40 {time}")
    == "line 1: the departure at {time} isn't after the one at 23:40: {advice}"
  expect mistake_in("{timed_trains}departures 9:04 30:00")
    == "departure 1 at 09:04 is before arrival 1 at 09:05: {advice}"
  expect mistake_in("{timed_trains}departures 9:05 23:59")
    == "departure 2 at 23:59 is before arrival 2 at 24:00: {advice}"
}

test "says what's wrong with a line about times" {
  expect mistake_in(each("train A 1 48:00", "departures 9:00 48:00"))
    == `line 1: "48:00" isn't a usable time: give H:MM or HH:MM, from 0:00 to 47:59`
  expect mistake_in("train A 1 9:00 9:30") == `line 1: expected "train NAME LENGTH TIME"`
  expect mistake_in("departures 9:00\ndepartures 9:30") == "line 2: departures is given twice"
  expect mistake_in("min-stay 0\nmin-stay 0") == "line 2: min-stay is given twice"
  expect mistake_in(each("min-stay", "min-stay 20 min")) == `line 1: expected "min-stay MINUTES"`
}

test "a minimum stay is whole minutes, up to two days" {
  word = each("2881", "-1", "+5", "1.5", "0:20", "99999999999999999999")
  expect mistake_in("min-stay {word}")
    == "line 1: \"{word}\" isn't a usable minimum stay: give whole minutes from 0 to 2880"
}
