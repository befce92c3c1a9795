// Lengths as people write them: in meters, to the centimeter.
import ./depot { Length }

type Meters = Decimal(2)

// Accepts a decimal point or a decimal comma. A third digit after it is refused even if it's 0,
// since "1,200" means 1.2 m to some readers and 1200 m to others.
pub fn parse(word: Str) -> Length? {
  number = word.replace(",", ".")
  if not number.bytes.all(byte => byte.is_digit() or byte == '.') { return none }
  if number.cut('.') is (_, some(fraction)) and fraction.size > 2 { return none }
  Length.of((try Meters.read(number)).units)
}

pub fn text(centimeters: Int) -> Text { Meters.units(centimeters).text().without_trailing_zeros() }

expect parse("200") == 20_000
expect parse("200.19") == 20_019
expect parse("200,5") == 20_050
expect parse("0.01") == 1
expect parse("10000") == 1_000_000
expect text(20_000) == "200"
expect text(20_050) == "200.5"

test "anything but a positive length is refused" {
  word = each("", "0", "-5", "1,200", "1.200", "1,2,3", "1e3", "200m", "10000000000000000.01")
  expect parse(word) is none
}

test "a length above 10000 m is refused" {
  expect parse(each("10000.01", "10001", "200190", "92233720368547758.07")) is none
}

test "a length reads back as it was written" (length: Length) {
  expect parse(text(length)) == length
}
