// Runs the real main on generated depot files, and checks every line that it prints, and its exit
// code, against the model. An order may have many lists of moves, so the printed ones are replayed.
import server/scenarios { run_command }
import ./depot { Depot, Length, Track, TrackKind }
import ./main
import ./model { Arrangement }
import ./sample_depots { FineDepot, SmallDepot, TimedDepot, depot_of }
import ./orders

// An order to require. In a tight depot few are possible, so some are chosen from those alone.
type Wish = any_order(u8) | possible_order(u8)
type Wishes = List<Wish> where it.size <= 4

// What the model says of a depot.
type Truth {
  depot: Depot,
  all_orders: List<List<Int>>,
  possible: Set<List<Int>>,
  possible_without: List<Set<List<Int>>>,  // For each track, the orders left when it's closed.
}

fn Truth.new(take depot: Depot) -> Truth {
  all_orders = orders.all(depot.trains.size).map(order => order.map(train => Int(train)))
  possible = model.reachable_orders(depot)
  possible_without = List.filled_by(depot.tracks.size, id => model.reachable_orders(depot, id))
  Truth { depot, all_orders, possible, possible_without }
}

fn Truth.order_for(self, wish: Wish) -> List<Int> {
  match wish {
    :possible_order(n) if not @possible.is_empty() => @possible.keys()[n % @possible.size]
    :possible_order(n) | :any_order(n) => @all_orders[n % @all_orders.size]
  }
}

fn Truth.orders_for(self, wishes: Wishes) -> List<List<Int>> {
  wishes.map(wish => @order_for(wish))
}

fn Truth.is_lost(self, order: List<Int>, track: Int) -> Bool {
  @possible.has(order) and not @possible_without[track].has(order)
}

// A small depot's lengths are all under 9 cm. They're shown to the nearest one, with 5 mm going up.
fn meters(millimeters: Int) -> Text {
  "0.0{millimeters / 10 + if millimeters % 10 >= 5 { 1 } else { 0 }}"
}

// A file gives a length in meters where it can, unless it's to be all in millimeters.
fn written(length: Int, in_millimeters: Bool) -> Text {
  if in_millimeters or length % 10 != 0 { "{length}mm" } else { meters(length) }
}

// A generated depot's times are all in the first hour.
fn time_text(minutes: Int) -> Text { "00:{minutes.zero_pad(2)}" }

// This doesn't use TrackKind's own noun, so that a slip there can't pass.
fn kind_word(track: Track) -> Str {
  if track.kind == :dead_end { "siding" } else { "loop" }
}

fn names(depot: Depot, trains: [Int]) -> Text {
  trains.map(train => depot.trains[train].name).join(" ")
}

// The tracks are listed by name, which has nothing to do with their lengths.
fn depot_file(depot: Depot, required: [List<Int>], in_millimeters: Bool = false) -> Text {
  var text = "main-line {if depot.has_main_line { "yes" } else { "no" }}\n"
  for id, train in depot.trains {
    time = if depot.schedule is some(schedule) { time_text(schedule.arrivals[id]) } else { "" }
    text.add("train {train.name} {written(train.length, in_millimeters)} {time}\n")
  }

  if depot.schedule is some(schedule) {
    text.add("departures {schedule.departures.map(time => time_text(time)).join(" ")}\n")
    text.add("min-stay {schedule.min_stay}\n")
  }

  for track in depot.tracks.sorted_by(track => track.name) {
    text.add("{kind_word(track)} {track.name} {written(track.length, in_millimeters)}\n")
  }

  for order in required { text.add("order {names(depot, order)}\n") }
  text
}

// Splits the output at its blank lines, and leaves one space between columns.
fn sections(output: Str) -> List<List<Text>> {
  lines = output.lines().map(line => line.words().list().join(" "))
  lines.split_where(line => line.is_empty()).map(section => copy section)
}

fn Truth.heading(self) -> List<Text> {
  trains = @depot.trains.map(train => "{train.name} ({meters(train.length)} m)")
  main_line = if @depot.has_main_line {
    "A train may run straight through on the main line."
  } else {
    "There's no main line, so every train has to use a track."
  }

  schedule = @depot.schedule else return ["Arrivals: {trains.join(", ")}", main_line]
  timed = List.filled_by(trains.size, id => "{trains[id]} at {time_text(schedule.arrivals[id])}")
  departures = schedule.departures.map(time => time_text(time))
  var lines: List<Text> = ["Arrivals: {timed.join(", ")}", "Departures: {departures.join(", ")}"]
  if schedule.min_stay > 0 { lines.push("Minimum stay: {schedule.min_stay} min") }
  lines + [main_line]
}

fn Truth.exact_lengths(self) -> List<Text> {
  var entries = List<Text>()
  for train in @depot.trains {
    if train.length % 10 != 0 { entries.push("train {train.name} {train.length}mm") }
  }

  for track in @depot.tracks {
    if track.length % 10 != 0 {
      entries.push("{kind_word(track)} {track.name} {track.length}mm")
    }
  }

  if entries.is_empty() { [] } else { ["Exact lengths: {entries.join(", ")}"] }
}

fn Truth.counts(self, required: [List<Int>]) -> List<Text> {
  var lines: List<Text> = ["Possible departure orders: {@possible.size} of {@all_orders.size}"]
  met = required.count(order => @possible.has(order))
  if not required.is_empty() {
    lines.push("Possible required orders: {met} of {required.size}")
  }

  lines
}

fn Truth.closures(self, required: [List<Int>]) -> List<Text> {
  var lines: List<Text> = ["Track closed Kind Length Orders lost Orders left"]
  if not required.is_empty() { lines[0].add(" Required orders lost") }
  for id, track in @depot.tracks {
    kind = kind_word(track)
    lost = @all_orders.count(order => @is_lost(order, id))
    var line = "{track.name} {kind} {meters(track.length)} m {lost} {@possible_without[id].size}"
    if not required.is_empty() { line.add(" {required.count(order => @is_lost(order, id))}") }
    lines.push(line)
  }

  lines
}

fn Truth.dependence(self, order: List<Int>) -> Text {
  var essential = List<Text>()
  for id, track in @depot.tracks {
    if @is_lost(order, id) { essential.push(track.name) }
  }

  if essential.is_empty() { return "It survives the closure of any one track." }
  "It's lost if {essential.join(" or ")} is closed."
}

fn Truth.breakdown(self, order: List<Int>) -> List<Text> {
  schedule = @depot.schedule else return []
  event = model.first_failure(@depot, order) else panic("the order is impossible")
  (at, name) = ("At {time_text(event.time)}", @depot.trains[event.train].name)
  if not event.is_departure { return ["{at} there's no room for {name}."] }
  if event.stay < 0 { return ["{at} {name} hasn't arrived."] }
  if event.stay < schedule.min_stay { return ["{at} {name} hasn't stayed long enough."] }
  ["{at} {name} is blocked by another train."]
}

// Words the move that leads from one arrangement to the other.
fn move_between(depot: Depot, before: Arrangement, after: Arrangement) -> Text {
  for id, track in depot.tracks {
    trains = after.on_track[id]
    if trains == before.on_track[id] { continue }
    action = if after.arrived > before.arrived {
      "{depot.trains[before.arrived].name} enters"
    } else {
      "{names(depot, after.departed.last_items(1))} departs from"
    }

    if trains.is_empty() { return "{action} {track.name} {track.name} is empty" }
    used = trains.sum(train => Int(depot.trains[train].length))
    load = "{meters(used)} of {meters(track.length)} m"
    return "{action} {track.name} {track.name} holds {names(depot, trains)} ({load})"
  }

  "{depot.trains[before.arrived].name} runs straight through"
}

// Returns the arrangements that the next move may lead to, and what's printed for its time.
fn next_choices(depot: Depot, order: [Int], now: Arrangement) -> (List<Arrangement>, Text) {
  if depot.schedule is none { return (model.after_a_move(depot, now), "") }
  due = model.events(depot, order)[now.arrived + now.departed.size]
  (model.after_event(depot, now, due), "{time_text(due.time)} ")
}

fn Truth.expect_verdict(self, order: List<Int>, lines: [Text]) {
  if not @possible.has(order) {
    expect lines == ["Order {names(@depot, order)} is impossible."] + @breakdown(order)
    return
  }

  expect lines[0] == "Order {names(@depot, order)} is possible:"
  var now = model.start(@depot)
  for index, line in lines[1..lines.size - 1] {
    (choices, time) = next_choices(@depot, order, now)
    legal_lines = choices.map(next => "{index + 1}. {time}{move_between(@depot, now, next)}")
    chosen = legal_lines.find(line) else panic("\"{line}\" isn't one of {legal_lines}")
    now = choices[chosen]
  }

  expect now.departed == order
  expect lines[lines.size - 1] == @dependence(order)
}

fn Truth.expect_report(self, listed: [List<Int>]) {
  run = run_command("-", input: depot_file(@depot, listed))
  required = Set.of(listed).keys()
  expect run.exit_code == if required.all(order => @possible.has(order)) { 0 } else { 1 }
  expect run.stderr == ""

  printed = sections(run.stdout)
  expect printed[..2] == [@heading() + @exact_lengths(), @counts(required)]
  for index, order in required { @expect_verdict(order, printed[2 + index]) }
  rest = printed[2 + required.size..]
  if @depot.tracks.is_empty() {
    expect rest.is_empty()
  } else {
    expect rest == [@closures(required)]
  }
}

fn expect_agrees_with_model(depot: Depot, wishes: Wishes) {
  truth = Truth.new(depot)
  scenarios.run(main.main, autostart: false, () => truth.expect_report(truth.orders_for(wishes)))
}

// Each kind of depot has a test of its own, since one test for them all would get fewer runs.
test "agrees with the model without times" (small: SmallDepot, wishes: Wishes) with scenarios {
  expect_agrees_with_model(small.build(), wishes)
}

test "agrees with the model with times" (timed: TimedDepot, wishes: Wishes) with scenarios {
  expect_agrees_with_model(timed.build(), wishes)
}

test "agrees with the model to the millimeter" (fine: FineDepot, wishes: Wishes) with scenarios {
  expect_agrees_with_model(fine.build(), wishes)
}

test "a length gives the same report in either form" (fine: FineDepot, wishes: Wishes)
    with scenarios {
  truth = Truth.new(fine.build())
  listed = truth.orders_for(wishes)
  scenarios.run(main.main, autostart: false, () => {
    expect run_command("-", input: depot_file(truth.depot, listed, in_millimeters: true))
      == run_command("-", input: depot_file(truth.depot, listed))
  })
}

test "--order says what the model does, whatever the file requires" (
  small: SmallDepot,
  asked: Wish,
  listed: Wish,
) with scenarios {
  truth = Truth.new(small.build())
  order = truth.order_for(asked)
  input = depot_file(truth.depot, [truth.order_for(listed)])
  scenarios.run(main.main, autostart: false, () => {
    run = run_command("- --order '{names(truth.depot, order)}'", input)
    expect run.exit_code == if truth.possible.has(order) { 0 } else { 1 }
    expect sections(run.stdout).size == 1
    truth.expect_verdict(order, sections(run.stdout)[0])
  })
}

// The tracks lose different numbers of these orders, so no column can stand in for another.
test "the report is right with every order required, or every possible one" with scenarios {
  tracks: List<(TrackKind, Length)> = [(:through, 20), (:dead_end, 40), (:dead_end, 10)]
  truth = Truth.new(depot_of([20, 10, 20, 30], tracks, each(true, false)))
  scenarios.run(main.main, autostart: false, () => {
    truth.expect_report(truth.all_orders)
    truth.expect_report(truth.possible.keys())
    truth.expect_report(truth.possible.keys()[..3])
  })
}
