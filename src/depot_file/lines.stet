// Cleans up a line of the depot file, so that only its words are left.
import unicode
import ./mistake { Mistake }

pub fn words_of(line: Str) -> List<Str> {
  (statement, comment) = without_byte_order_marks(line).cut('#')
  if comment is some(text) { refuse_line_breaks(text) }
  unicode.words(statement)
}

// Files that are joined each bring their own mark, and an empty one brings nothing else.
fn without_byte_order_marks(line: Str) -> Str {
  (_, rest) = unicode.split_prefix_where(line, char => char == '\u{feff}')
  rest
}

// An editor may show a lone CR, a vertical tab, a form feed or a line separator as the end of a
// line. In a comment, one of those would hide a train, a track or an order that its author can see.
fn refuse_line_breaks(comment: Str) {
  if comment.trim_end().char_list().any(char => is_line_break(char)) {
    fail Mistake { message: "a comment has a line break in it: end lines with LF or CR LF" }
  }
}

fn is_line_break(char: Char) -> Bool {
  char is '\u{b}' | '\u{c}' | '\r' | '\u{85}' | '\u{2028}' | '\u{2029}'
}
