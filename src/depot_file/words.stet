// Reads a single word as a name, a length, a time or a minimum stay, or says what's wrong with it.
import unicode
import ../clock { Time, minutes_in_two_days }
import ../depot { Length, Name, is_visible }
import ../lengths
import ../schedule { MinStay }
import ./mistake { Mistake }

// Control characters, which include direction marks, are left to the other messages. Those are
// printed with escapes, so nothing is hidden there.
pub inline fn refuse_invisible(word: Str, noun: Str) {
  if word.bytes.is_ascii() { return }  // Most words are, and this is quicker to test.
  for char in word.chars {
    if is_visible(char) or char.is_unsafe_to_print() { continue }
    code = Int(char).hex(4).upper_ascii()
    fail Mistake { message: "a {noun} can't have an invisible character in it: U+{code}" }
  }
}

pub fn parse_name(word: Str) -> Name {
  if Name.of(word) is some(name) { return name }

  // Only a name from --order can still have an invisible character, since a file's lines are
  // checked before their words are read. It's reported unless a control character comes first.
  (before_control, _) = unicode.split_prefix_where(word, char => not char.is_unsafe_to_print())
  refuse_invisible(before_control, "name")
  fail Mistake { message: "a name can't have a control character in it" }
}

pub fn parse_length(word: Str) -> Length {
  lengths.parse(word) else fail Mistake { message: unusable_length_message(word) }
}

pub fn unusable_length_message(written: Str) -> Text {
  in_meters = "meters from 0.01 to 10000, with at most two decimals"
  in_millimeters = "whole millimeters from 10mm to 10000000mm"
  "\"{written}\" isn't a usable length: give {in_meters}, or {in_millimeters}"
}

pub fn parse_time(word: Str) -> Time {
  clock.parse(word) else fail Mistake {
    message: "\"{word}\" isn't a usable time: give H:MM or HH:MM, from 0:00 to 47:59",
  }
}

pub fn parse_min_stay(word: Str) -> MinStay {
  if word.parse_digits(10) is some(minutes) and MinStay.of(minutes) is some(stay) { return stay }
  advice = "give whole minutes from 0 to {minutes_in_two_days}"
  fail Mistake { message: "\"{word}\" isn't a usable minimum stay: {advice}" }
}
