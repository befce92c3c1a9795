// A file's arrivals, departures and minimum stay. clock.stet has the tests of a single time.
import server/scenarios
import ../depot_file { mistake_in, parse }
import ../main { report_on }
import ../schedule { Schedule }

const timed_trains = "train A 1 9:05\ntrain B 1 24:00\n"

test "reads times, with departures and min-stay wherever they are" {
  expected = Schedule { arrivals: [545, 1440], departures: [545, 2879] }
  expect parse("{timed_trains}departures 09:05 47:59").depot.schedule == expected
  expect parse("min-stay 0\n{timed_trains}departures 9:05 47:59").depot.schedule == expected
  expect parse("departures 9:05 47:59\n{timed_trains}min-stay 2880").depot.schedule
    == Schedule { ..expected, min_stay: 2880 }
  expect parse("train A 1").depot.schedule is none
}

test "times are given in full, or not at all" {
  expect mistake_in(each("train A 1 9:00\ntrain B 1", "train A 1\ntrain B 1 9:00"))
    == "line 2: either every train has a time, or none does"
  expect mistake_in(timed_trains) == "the trains have times, but there's no departures line"
  expect mistake_in("train A 1\n{each("departures 9:00", "departures")}")
    == "departures is given, but the trains have no times"
  expect mistake_in("train A 1\nmin-stay 0") == "min-stay is given, but the trains have no times"
  expect mistake_in("{timed_trains}departures") == "departures gives 0 times for 2 trains"
  expect mistake_in("{timed_trains}departures 30:00") == "departures gives 1 time for 2 trains"
  expect mistake_in("train A 1 9:00\ndepartures 9:00 9:01")
    == "departures gives 2 times for 1 train"
}

test "times that are out of sequence get advice on midnight" {
  advice = "hours run on past midnight, so write 05:40 next morning as 29:40"
  time = each("23:40", "00:10")
  expect mistake_in("train A 1 23:40\ntrain B 1 {time}")
    == "line 2: the arrival at {time} isn't after the one at 23:40: {advice}"
  expect mistake_in("departures 23:40 {time}")
    == "line 1: the departure at {time} isn't after the one at 23:40: {advice}"
  expect mistake_in("{timed_trains}departures 9:04 30:00")
    == "departure 1 at 09:04 is before arrival 1 at 09:05: {advice}"
  expect mistake_in("{timed_trains}departures 9:05 23:59")
    == "departure 2 at 23:59 is before arrival 2 at 24:00: {advice}"
}

test "the next morning's times are refused unless their hours run on" with scenarios {
  outcome =
    report_on("train A 100 22:15\ntrain B 100 23:40\ndepartures 05:40 06:05\nsiding S1 200\n")
  expect outcome.exit_code == 2 and outcome.stdout == "" and outcome.stderr.contains("midnight")
}

test "says what's wrong with a line about times" {
  expect mistake_in(each("train A 1 48:00", "departures 9:00 48:00"))
    == `line 1: "48:00" isn't a usable time: give H:MM or HH:MM, from 0:00 to 47:59`
  expect mistake_in("train A 1 9:00 9:30") == `line 1: expected "train NAME LENGTH TIME"`
  expect mistake_in("departures 9:00\ndepartures 9:30") == "line 2: departures is given twice"
  expect mistake_in("min-stay 0\nmin-stay 0") == "line 2: min-stay is given twice"
  expect mistake_in(each("min-stay", "min-stay 20 min")) == `line 1: expected "min-stay MINUTES"`
}

test "a minimum stay is whole minutes, up to two days" {
  word = each("2881", "-1", "+5", "1.5", "0:20", "99999999999999999999")
  expect mistake_in("min-stay {word}")
    == "line 1: \"{word}\" isn't a usable minimum stay: give whole minutes from 0 to 2880"
}
