// What's said of a length that can't be read. lengths.stet has the tests of which ones can.
import server/scenarios { CommandResult }
import ../depot { Length }
import ../depot_file { mistake_in, parse }
import ../main { report_on }

const length_advice = "give meters from 0.01 to 10000, with at most two decimals, "
  + "or whole millimeters from 10mm to 10000000mm"

const space_advice = "{length_advice}. Neither a name nor a length may have a space"

// Returns a length as French writes it, with a space between its thousands.
fn spaced_figure(length: Length, in_meters: Bool) -> Text {
  if not in_meters { return length.with_commas().replace(",", " ") }
  whole = (length / 1000).with_commas().replace(",", " ")
  if length % 1000 == 0 { whole } else { "{whole},{(length % 1000).zero_pad(3)}" }
}

test "an unusable length is bad input" with scenarios {
  (depot, line, length) = each(
    ("train TGV 200190\nsiding S1 320\n", 1, "200190"),
    ("train A 100\nloop L1 9mm\n", 2, "9mm"),
    ("siding S 0", 1, "0"),
    ("train A 200,190mm\nsiding S1 320\n", 1, "200,190mm"),
  )
  stderr = "sidings: line {line}: \"{length}\" isn't a usable length: {length_advice}\n"
  expect report_on(depot) == CommandResult { exit_code: 2, stderr }
}

test "an unusable length gets the limits and both forms, on any kind of line" {
  length = each("200190", "9mm", "200.5mm", "200190MM", "200m", "200190 mm", "200190 MM")
  advice = if length.has(' ') { space_advice } else { length_advice }
  line = each("train B {length}", "train B {length} 9:00", "siding S {length}", "loop L {length}")
  first = if line.ends_with("9:00") { "train A 1 8:00" } else { "train A 1" }
  expect mistake_in("{first}\n{line}") == "line 2: \"{length}\" isn't a usable length: {advice}"
}

test "a length with a space in it is quoted whole, and gets the message for a length" {
  (text, line, quoted) = each(
    ("train TGV 200 190mm\nsiding S1 320\n", 1, "200 190mm"),
    ("train TGV 200\nsiding S1 320\u{202f}000\u{a0}mm\n", 2, "320 000 mm"),
    ("train TGV 200 m 21:40\ndepartures 29:40\nsiding S1 320\n", 1, "200 m"),
    ("siding Voie 12 320", 1, "12 320"),
    ("loop L 1 200", 1, "1 200"),
    ("train TGV 21:40 200", 1, "21:40 200"),
  )
  expect mistake_in(text) == "line {line}: \"{quoted}\" isn't a usable length: {space_advice}"
}

test "however a length is spaced, the message is about all of that length" (length: Length) {
  for unit in ["", "m", " m", " M", "mm", " mm", " MM", " Mm"] {
    written = spaced_figure(length, not unit.lower_ascii().ends_with("mm")) + unit
    if not written.has(' ') { continue }

    for space in [" ", "\t", "\u{a0}", "\u{2009}", "\u{202f}"] {
      typed = written.replace(" ", space)
      lines = ["train A {typed}", "train A {typed} 9:00 x", "siding S {typed}", "loop L {typed}"]
      for line in lines {
        expect mistake_in(line) == "line 1: \"{written}\" isn't a usable length: {space_advice}"
      }
    }
  }
}

test "a fourth word that can't be the rest of a length isn't taken for it" {
  word = each("2140", "21h40", "20", "190:00", "m:", "mmm", "km", "x190", "٢٠٠")
  expect mistake_in("train TGV 200 {word}")
    == "line 1: \"{word}\" isn't a usable time: give H:MM or HH:MM, from 0:00 to 47:59"
  expect mistake_in("siding S 200 {word}") == `line 1: expected "siding NAME LENGTH"`
}

test "mm can still be a name" {
  expect parse("train A 1\ntrain B 1\ntrain mm 10mm\nloop mm 1\norder A B mm").required
    == [[0, 1, 2]]
}
