// Puts the results into words.
import ./depot { Depot }
import ./meters
import ./planner { Planner }
import ./survey { Survey }

pub fn full(planner: Planner) -> Text {
  overall = survey.of_all_orders(planner)
  [arrivals(planner.depot), order_count(overall)].join("\n")
}

fn arrivals(depot: Depot) -> Text {
  trains = depot.trains.map(train => "{train.name} ({meters.text(train.length)} m)")
  main_line = if depot.has_main_line {
    "A train may run straight through on the main line."
  } else {
    "There's no main line, so every train has to use a track."
  }

  "Arrivals: {trains.join(", ")}\n{main_line}\n"
}

fn order_count(overall: Survey) -> Text {
  "Possible departure orders: {overall.possible} of {overall.tried}\n"
}
