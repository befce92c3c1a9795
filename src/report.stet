// Puts the results into words.
import unicode
import ./breakdown { Breakdown }
import ./clock
import ./depot { Depot, TrackId, TrainId }
import ./lengths
import ./moves { Move }
import ./orders { Order }
import ./planner { Planner }
import ./sequence { moves_of }
import ./survey { Survey, is_lost }
import ./plans { is_possible }
import ./yard { Yard }

pub data Report { text: Text, meets_requirements: Bool }

pub fn full(planner: Planner, required: [Order]) -> Report {
  claim result.meets_requirements == required.all(order => is_possible(planner.depot, order, none))
  claim terminates

  counts = Counts.new(planner, required)
  var sections: List<Text> = [heading(planner.depot), counts.totals()]
  for order in required { sections.push(verdict(planner, order)) }
  if not planner.depot.tracks.is_empty() { sections.push(counts.closure_table()) }

  meets_requirements = counts.of_required.possible == required.size
  Report { text: sections.join("\n"), meets_requirements }
}

// Answers for one order, without the wait for the counts.
pub fn of_order(planner: Planner, order: Order) -> Report {
  claim result.meets_requirements == is_possible(planner.depot, order, none)
  claim terminates

  Report { text: verdict(planner, order), meets_requirements: planner.plan(order) is not none }
}

// Restates what the depot file says of the trains, their times and the main line.
fn heading(depot: Depot) -> Text {
  var trains = depot.trains.map(train => "{train.name} ({lengths.in_meters(train.length)} m)")
  var times = ""
  if depot.schedule is some(schedule) {
    for train, time in schedule.arrivals { trains[train].add(" at {clock.text(time)}") }
    times.add("Departures: {schedule.departures.map(time => clock.text(time)).join(", ")}\n")
    if schedule.min_stay > 0 { times.add("Minimum stay: {schedule.min_stay} min\n") }
  }

  main_line = if depot.has_main_line {
    "A train may run straight through on the main line."
  } else {
    "There's no main line, so every train has to use a track."
  }

  "Arrivals: {trains.join(", ")}\n{times}{main_line}\n{exact_lengths(depot)}"
}

// The millimeters that are rounded away elsewhere can decide whether a train fits.
fn exact_lengths(depot: Depot) -> Text {
  trains = depot.trains.filter(train => lengths.is_rounded(train.length))
  tracks = depot.tracks.filter(track => lengths.is_rounded(track.length))
  entries = trains.map(train => "train {train.name} {train.length}mm")
    + tracks.map(track => "{track.kind.noun} {track.name} {track.length}mm")

  if entries.is_empty() { "" } else { "Exact lengths: {entries.join(", ")}\n" }
}

// How a depot does on all orders, and on the required ones.
type Counts { depot: read Depot, required: [Order], overall: Survey, of_required: Survey }
  claim @overall.is_right(@depot, every_order(@depot)) and @of_required.is_right(@depot, @required)

fn Counts.new(planner: Planner, required: [Order]) -> Counts {
  claim result.depot == planner.depot and result.required == required

  Counts {
    depot: planner.depot,
    required,
    overall: survey.of_all_orders(planner),
    of_required: survey.of(planner, required),
  }
}

spec fn every_order(depot: Depot) -> [Order] { orders.all(depot.trains.size) }

spec fn count_possible(depot: Depot, wanted: [Order], closed: TrackId?) -> Int {
  wanted.count(order => is_possible(depot, order, closed))
}

spec fn count_lost(depot: Depot, wanted: [Order], closed: TrackId) -> Int {
  wanted.count(order => is_lost(depot, order, closed))
}

fn Counts.totals(self) -> Text {
  spec all = every_order(@depot)
  spec first = "Possible departure orders: {count_possible(@depot, all, none)} of {all.size}\n"
  spec second =
    "Possible required orders: {count_possible(@depot, @required, none)} of {@required.size}\n"
  claim result == if @required.is_empty() { first } else { first + second }

  var text = "Possible departure orders: {@overall.possible} of {@overall.tried}\n"
  if not @required.is_empty() {
    text.add("Possible required orders: {@of_required.possible} of {@of_required.tried}\n")
  }

  text
}

fn Counts.closure_table(self) -> Text {
  var rows: List<List<Text>> = [["Track closed", "Kind", "Length", "Orders lost", "Orders left"]]
  if not @required.is_empty() { rows[0].push("Required orders lost") }
  for id in 0..@depot.tracks.size { rows.push(@closure_row(id)) }
  unicode.format_table(rows, [:left, :left, :right, :right, :right, :right])
}

fn Counts.closure_row(self, id: TrackId) -> List<Text> {
  require id < @depot.tracks.size
  claim result.size == if @required.is_empty() { 5 } else { 6 }
  claim result[0] == @depot.tracks[id].name
  claim result[3] == "{count_lost(@depot, every_order(@depot), id)}"
  claim result[4] == "{count_possible(@depot, every_order(@depot), id)}"
  claim if not @required.is_empty() { result[5] == "{count_lost(@depot, @required, id)}" }

  track = @depot.tracks[id]
  lost = @overall.lost[id]
  left = @overall.possible - lost
  length = "{lengths.in_meters(track.length)} m"
  var row: List<Text> = [track.name, track.kind.noun, length, "{lost}", "{left}"]
  if not @required.is_empty() { row.push("{@of_required.lost[id]}") }
  row
}

fn verdict(planner: Planner, order: Order) -> Text {
  spec subject = "Order {train_names(planner.depot, order)}"
  claim if is_possible(planner.depot, order, none) {
    result.starts_with("{subject} is possible:\n")
  } else if breakdown.find(planner, order) is some(found) {
    result == "{subject} is impossible.\n{breakdown_line(planner.depot, found)}"
  } else {
    result == "{subject} is impossible.\n"
  }

  title = "Order {train_names(planner.depot, order)}"
  plan = planner.plan(order) else {
    why = breakdown.find(planner, order).map(found => breakdown_line(planner.depot, found))
    return "{title} is impossible.\n{why else ""}"
  }

  list = moves_of(plan)
  proof sequence.moves_give_the_order(planner.depot, plan, list, order, none)
  steps = move_table(planner.depot, order, list)
  "{title} is possible:\n{steps}{dependence(planner, order)}"
}

fn breakdown_line(depot: Depot, found: Breakdown) -> Text {
  name = depot.trains[found.train].name
  problem = match found.cause {
    :no_room => "there's no room for {name}"
    :not_arrived => "{name} hasn't arrived"
    :stay_too_short => "{name} hasn't stayed long enough"
    :blocked => "{name} is blocked by another train"
  }

  "At {clock.text(found.time)} {problem}.\n"
}

fn dependence(planner: Planner, order: Order) -> Text {
  proved require is_possible(planner.depot, order, none)
  claim (result == "It survives the closure of any one track.\n")
    == every track in 0..planner.depot.tracks.size { is_possible(planner.depot, order, track) }

  names = essential_names(planner, order)
  if names.is_empty() { return "It survives the closure of any one track.\n" }
  "It's lost if {names.join(" or ")} is closed.\n"
}

fn essential_names(planner: Planner, order: Order) -> List<Text> {
  spec depot = planner.depot
  spec needed = range_list(0, depot.tracks.size).filter(track => is_lost(depot, order, track))
  claim result == needed.map(track => depot.tracks[track].name)

  essential = survey.essential_tracks(planner, order) else panic("the order is possible")
  in_order = essential.sorted()
  prove every track in in_order { needed.has(track) } by {
    prove range_list(0, depot.tracks.size)[track] == track
  }

  prove every track in needed { in_order.has(track) }
  proof same_members_sorted(in_order, needed, (a, b) => a < b)
  in_order.map(track => planner.depot.tracks[track].name)
}

// Each move is carried out before it's listed, which shows what it leaves on its track.
fn move_table(depot: Depot, order: Order, list: [Move]) -> Text {
  proved require moves.give(depot, list, order, none)

  var yard = Yard.new(depot), rows = List<List<Text>>()
  for index, move in list {
    var cells: List<Text> = ["{index + 1}.".pad_start(5)]
    if yard.time_of(move) is some(time) { cells.push(clock.text(time)) }
    yard.apply(move) catch _ { panic("the planner made an illegal move") }
    rows.push(cells + move_cells(yard, move))
  }

  if yard.departed != order { panic("the planner's moves give another order") }
  unicode.format_table(rows, [])
}

// Describes a move that has just been made, and what it left on its track.
fn move_cells(yard: Yard, move: Move) -> List<Text> {
  depot = yard.depot
  match move {
    :enter(train, track) => [
      "{depot.trains[train].name} enters {depot.tracks[track].name}",
      contents(yard, track),
    ]
    :leave(train, track) => [
      "{depot.trains[train].name} departs from {depot.tracks[track].name}",
      contents(yard, track),
    ]
    :run_through(train) => ["{depot.trains[train].name} runs straight through"]
  }
}

fn contents(yard: Yard, id: TrackId) -> Text {
  track = yard.depot.tracks[id]
  if yard.on_track[id].is_empty() { return "{track.name} is empty" }
  used = "{lengths.in_meters(yard.used_length(id))} of {lengths.in_meters(track.length)} m"
  "{track.name} holds {train_names(yard.depot, yard.on_track[id])} ({used})"
}

fn train_names(depot: Depot, trains: [TrainId]) -> Text {
  trains.map(train => depot.trains[train].name).join(" ")
}
