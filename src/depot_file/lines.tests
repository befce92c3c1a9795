// Spaces, comments, line breaks and byte order marks.
import server/scenarios { CommandResult }
import ../depot { Train }
import ../depot_file { chars_with, mistake_in, parse, sample_lines }
import ../main { report_on }

// How many files start at a line. All but the last of those are empty, apart from their marks.
type FileStarts = Int where 0 <= it <= 3

test "skips comments, blank lines, a byte-order mark and any kind of space" {
  depot = parse("\u{feff}# Dépôt\r\n\r\n  train\tÉtoile\u{a0}200,19 # TGV\r\n").depot
  expect depot.trains == [Train { name: "Étoile", length: 200_190 }]
}

test "a comment starts at the first #" {
  expect parse("train A 1 # was #2\n# siding S 1 # closed").depot.tracks.is_empty()
}

// Whitespace either leaves a gap in a line or starts a new one, and Unicode's tables say which.
test "what follows whitespace in a comment is only skipped if it's on the same line" {
  space = each(chars_with("White_Space"))
  (before, line) = each(("train A 1 ", 1), ("train A 1\n\n", 3))
  comment = each("#", "# a note")
  statement = each("train B 1", "siding S 1", "loop L 1", "main-line no", "order A")

  for ending in ["", "\n", "{space}"] {
    text = "{before}{comment}{space}{statement}{ending}"
    if space == '\t' or unicode.category(space) == :space_separator {
      expect parse(text) == parse("train A 1")
    } else if space == '\n' {
      expect parse(text) != parse("train A 1")
    } else {
      expect mistake_in(text)
        == "line {line}: a comment has a line break in it: end lines with LF or CR LF"
    }
  }
}

test "a spare CR at the end of a comment hides nothing, and is accepted" {
  expect parse("train A 1 # first\r\r\nsiding S 1").depot.tracks.size == 1
}

test "a depot reads the same however it's split into files with byte order marks" (
  starts: [FileStarts; 11],
  has_cr: Bool,
) {
  marks = starts.map(count => "\u{feff}".repeat(count))
  var joined = copy marks[0]
  for index, line in sample_lines {
    joined.add("{line}{if has_cr { "\r\n" } else { "\n" }}{marks[index + 1]}")
  }

  expect parse(joined) == parse(sample_lines.join("\n"))
  expect mistake_in("{joined}train C") == `line 11: expected "train NAME LENGTH"`
}

test "files that each start with a byte order mark can be joined" with scenarios {
  input = "\u{feff}train A 100\ntrain B 100\n\u{feff}# A late train\ntrain C 100\n"
    + "\u{feff}siding S1 200\n"
  stdout = """
    Arrivals: A (100 m), B (100 m), C (100 m)
    A train may run straight through on the main line.

    Possible departure orders: 5 of 6

    Track closed  Kind    Length  Orders lost  Orders left
    S1            siding   200 m            4            1

    """
  expect report_on(input) == CommandResult { stdout }
}

test "a byte order mark in a comment is part of the comment" with scenarios {
  depot = "# Dépôt\u{feff}siding S1 400\r\n\r\ntrain Étoile 200,19 # TGV\r\ntrain TER\t72,5\r\n"
  stdout = """
    Arrivals: Étoile (200.19 m), TER (72.5 m)
    A train may run straight through on the main line.

    Possible departure orders: 1 of 2

    """
  expect report_on(depot) == CommandResult { stdout }
}
