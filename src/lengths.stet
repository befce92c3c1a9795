// Lengths as people write them: in meters to the centimeter, or in whole millimeters.
import ./depot { Length }

type Meters = Decimal(2)

pub fn parse(word: Str) -> Length? {
  // Millimeters are taken exactly, and just when they're a whole number within the limits.
  claim if word.strip_suffix("mm") is some(figure) {
    if figure.parse_digits(10) is some(millimeters) and 10 <= millimeters <= 10_000_000 {
      result == millimeters
    } else {
      result is none
    }
  }

  digits = word.strip_suffix("mm") else return parse_meters(word)
  Length.of(try digits.parse_digits(10))
}

// Accepts a decimal point or a decimal comma. A third digit after it is refused even if it's 0,
// since "1,200" means 1.2 m to some readers and 1200 m to others.
fn parse_meters(word: Str) -> Length? {
  number = word.replace(",", ".")
  if not number.bytes.all(byte => byte.is_digit() or byte == '.') { return none }
  if number.cut('.') is (_, some(fraction)) and fraction.size > 2 { return none }
  centimeters = (try Meters.read(number)).units
  Length.of(try centimeters.checked_mul(10))
}

// This is the only place where a length is rounded. Trains are fitted by their exact lengths, or
// the millimeters that were rounded away could overfill a track.
pub fn in_meters(millimeters: Size) -> Text {
  Meters.units(nearest_centimeter(millimeters)).text().without_trailing_zeros()
}

// Tests whether `in_meters` shows anything but the exact length.
pub fn is_rounded(length: Length) -> Bool { nearest_centimeter(length) * 10 != length }

fn nearest_centimeter(millimeters: Size) -> Int {
  claim result * 10 - 5 <= millimeters < result * 10 + 5

  (millimeters + 5) / 10
}

// Rounding can't make a track look as if it held more than its length.
pub proof fn what_fits_is_shown_to_fit(used: Size, length: Length) {
  require used <= length

  claim nearest_centimeter(used) <= nearest_centimeter(length)
}

expect parse("200") == 200_000
expect parse("200.19") == 200_190
expect parse("200,5") == 200_500
expect parse("0.01") == 10
expect parse("10000") == 10_000_000
expect parse("72364mm") == 72_364
expect parse("10mm") == 10
expect parse("10000000mm") == 10_000_000
expect in_meters(200_000) == "200"
expect in_meters(200_500) == "200.5"
expect in_meters(72_364) == "72.36"
expect in_meters(72_365) == "72.37"
expect in_meters(99_995) == "100"

test "anything but a positive length is refused" {
  word = each("", "0", "-5", "1,200", "1.200", "1,2,3", "1e3", "200m", "10000000000000000.01")
  expect parse(word) is none
}

test "a length above 10000 m is refused" {
  expect parse(each("10000.01", "10001", "200190", "92233720368547758.07")) is none
}

test "millimeters are digits alone, and then mm in lower case" {
  expect parse(each("200.5mm", "200,190mm", "200_190mm", "+200mm", "-200mm", "٢٠٠mm")) is none
  expect parse(each("200190MM", "200Mm", "200 mm", "200mmm", "200mmmm", "mm200", "mm")) is none
}

test "the limits apply to millimeters before any rounding" {
  expect parse(each("0mm", "5mm", "9mm", "10000001mm", "99999999999999999999mm")) is none
}

test "a length reads back as it was written, in either form" (length: Length) {
  expect parse("{length}mm") == length
  whole_centimeters = length - length % 10
  expect parse(in_meters(whole_centimeters)) == whole_centimeters
}
