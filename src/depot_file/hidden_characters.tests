// Invisible characters and control characters, in a file and in --order.
import server/scenarios { CommandResult }
import ../depot_file { chars_with, mistake_in, parse, sample_lines }
import ../main { report_on }

// Returns the characters that don't show, apart from direction marks, which count as controls.
fn invisible_chars() -> List<Char> {
  direction_marks = chars_with("Bidi_Control")
  chars_with("Default_Ignorable_Code_Point").filter(char => not direction_marks.has(char))
}

fn points_out(message: Str, line: Int, char: Char) -> Bool {
  code = Int(char).hex(4).upper_ascii()
  ["name", "word"].any(noun => {
    message == "line {line}: a {noun} can't have an invisible character in it: U+{code}"
  })
}

test "the message gives an invisible character's code, and says whether it's in a name" {
  (char, code) =
    each(("\u{ad}", "00AD"), ("\u{200b}", "200B"), ("\u{2060}", "2060"), ("\u{e0020}", "E0020"))
  (text, line, noun) = each(
    ("train A 1\ntrain A{char} 1", 2, "name"),
    ("train A 1\nsiding {char}S 1", 2, "name"),
    ("train A 1\nloop {char} 1", 2, "name"),
    ("train A 1\norder A{char}", 2, "name"),
    ("train A 200{char}\nsiding S1 320\n", 1, "word"),
    ("train A 200\nsiding S1 320\nmain-line no{char}\n", 3, "word"),
    ("train A 200 9:00{char}", 1, "word"),
    ("min-stay 20{char}", 1, "word"),
  )
  expect mistake_in(text)
    == "line {line}: a {noun} can't have an invisible character in it: U+{code}"
}

test "every invisible character is pointed out" {
  for char in invisible_chars() { expect points_out(mistake_in("train A 1{char}"), 1, char) }
}

test "an invisible character is pointed out anywhere but in a comment" (choice: u16) {
  chars = invisible_chars()
  char = chars[choice % chars.size]
  for index, line in sample_lines {
    for at in 0..=line.size {
      var lines = sample_lines.map(text => copy text)
      lines[index].insert(at, "{char}")
      text = lines.join("\n")
      if line[..at].has('#') or (at == 0 and char == '\u{feff}') {
        expect parse(text) == parse(sample_lines.join("\n"))
      } else {
        expect points_out(mistake_in(text), index + 1, char)
      }
    }
  }
}

test "the first invisible character takes the place of any other complaint about the words" {
  line = each(
    "tram B 1",
    "train A 1",
    "train B 0",
    "train B 200 190mm",
    "train B 1 48:00",
    "train B\u{1b} 1",
    "siding S",
    "main-line yes",
    "departures 9:00 8:00",
    "order C",
  )
  char = each('\u{200b}', '\u{feff}')
  text = "train A 1\nmain-line no\n{line}{each("", " ")}{char}\u{ad} \u{2060}"
  expect points_out(mistake_in(text), 3, char)
}

test "a zero-width space can't make one track count as two" with scenarios {
  pasted_twice = "train A 1\ntrain B 1\ntrain C 1\nsiding S1 1\nsiding S1\u{200b} 1\n"
  expect report_on(pasted_twice, "--order 'C B A'") == CommandResult {
    exit_code: 2,
    stderr: "sidings: line 5: a name can't have an invisible character in it: U+200B\n",
  }
}

test "--order points out an invisible character too" with scenarios {
  expect report_on("train A 1\ntrain B 1\ntrain C 1", "--order 'A B\u{200b} C'") == CommandResult {
    exit_code: 2,
    stderr: "sidings: a name can't have an invisible character in it: U+200B\n",
  }
}

test "a control character is refused in a name, and is escaped where it's quoted" with scenarios {
  (char, escape) = each(("\u{1b}", `\x1b`), ("\u{200e}", `\xe2\x80\x8e`))
  expect report_on(each("train A{char} 1", "loop L{char} 1")).stderr
    == "sidings: line 1: a name can't have a control character in it\n"
  expect report_on("min-stay 20{char}").stderr
    .starts_with("sidings: line 1: \"20{escape}\" isn't a usable minimum stay")
}

test "--order names whichever kind of hidden character comes first" with scenarios {
  depot = "train A 1"
  expect report_on(depot, "--order 'A\u{200b}\u{1b}'").stderr
    == "sidings: a name can't have an invisible character in it: U+200B\n"
  expect report_on(depot, "--order 'A\u{1b}\u{200b}'").stderr
    == "sidings: a name can't have a control character in it\n"
}
