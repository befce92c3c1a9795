// Times on the clock: to the minute, with hours that run on past midnight.

pub const minutes_in_two_days = 48 * 60

// Minutes since the first day began.
pub type Time = Int where 0 <= it < minutes_in_two_days

// Accepts H:MM or HH:MM.
pub fn parse(word: Str) -> Time? {
  (hour_digits, some(minute_digits)) = word.cut(':') else return none
  if hour_digits.size > 2 or minute_digits.size != 2 { return none }
  hours = try hour_digits.parse_digits(10)
  minutes = try minute_digits.parse_digits(10)
  if minutes >= 60 { return none }
  Time.of(hours * 60 + minutes)
}

pub fn text(time: Time) -> Text { "{(time / 60).zero_pad(2)}:{(time % 60).zero_pad(2)}" }

expect parse("0:00") == 0
expect parse("9:05") == 545
expect parse("09:05") == 545
expect parse("47:59") == 2879
expect text(545) == "09:05"
expect text(1780) == "29:40"

test "anything but H:MM or HH:MM up to 47:59 is refused" {
  expect parse(each("48:00", "9:60", "9:5", "9:005", "009:05", ":05", "9:", "905", "")) is none
  expect parse(each("+9:05", "-0:05", "9:+5", "9h05", "9.05", "9:05:00", "٩:05")) is none
}

test "every time reads back as it was written" {
  for time in 0..minutes_in_two_days { expect parse(text(time)) == time }
}
