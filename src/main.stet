// The command: reads a depot file, and prints what the depot allows.
import cli
import io
import system
import ./depot_file
import ./depot_file/mistake { Mistake }
import ./planner { Planner }
import ./report { Report }
import ./plans { is_possible }

const exit_order_impossible: u8 = 1
const exit_bad_input: u8 = 2
const exit_output_lost: u8 = 3

// Counts the departure orders that a depot's sidings and loops allow.
data Options {
  file: cli.FileOrDash,  // the depot file, or - for standard input
  order: Text?,          // only test this departure order, such as "C A B", and print its moves
}

Options is cli.Cli { file as "FILE", order as "--order TRAINS" }

fn read_text(file: cli.FileOrDash) -> Text {
  reader = io.reader_or_stdin(file.path())
  reader.read_all().into_text() else fail Mistake { message: "the depot file isn't UTF-8 text" }
}

fn answer(options: Options) -> Report {
  // The depot is the one in the named file.
  claim before depot_file.parse(text) {
    any read_text(file) returned contents { file == options.file and contents == text }
  }

  // The result is the report on that depot and the orders that were asked for, unchanged.
  claim if succeeds {
    any depot_file.parse(_) returned proposal {
      if options.order is some(names) {
        any depot_file.parse_order(depot, asked) returned order {
          depot == proposal.depot
            and asked == names
            and result.meets_requirements == is_possible(proposal.depot, order, none)
            and any report.of_order(planner, tested) returned made {
              planner.depot == proposal.depot and tested == order and made == result
            }
        }
      } else {
        result.meets_requirements
            == proposal.required.all(order => is_possible(proposal.depot, order, none))
          and any report.full(planner, required) returned made {
            planner.depot == proposal.depot and required == proposal.required and made == result
          }
      }
    }
  }

  // Input that could be read always gets an answer.
  claim if fails {
    read_text failed _ or depot_file.parse failed _ or depot_file.parse_order failed _
  }

  proposal = depot_file.parse(read_text(options.file))
  planner = Planner.new(proposal.depot)
  names = options.order else return report.full(planner, proposal.required)
  report.of_order(planner, depot_file.parse_order(planner.depot, names))
}

// Prints the message on standard error, with any control characters escaped, and returns the code.
fn report_error(exit_code: u8, message: Str) -> u8 {
  io.report(exit_code, "sidings: {system.unquoted_line(message)}")
}

fn main() -> u8 {
  // A valid command line is answered once, just as it was given.
  claim cli.read<Options> called
  claim after cli.read<Options> returned options { answer(options) called }
  claim answer.calls.size <= 1

  // Once there's an answer, it's printed whole and decides the exit code, unless the output is
  // lost.
  claim every answer(_) returned output {
    if io.with_stdout failed _ {
      result == 3
    } else {
      io.printed() == output.text and result == if output.meets_requirements { 0 } else { 1 }
    }
  }

  claim if answer failed _ { result == 2 and io.with_stdout never called }

  options = cli.read<Options>("sidings", reject_repeats: true) catch e { return cli.report(e) }
  output = answer(options) catch e {
    return match e {
      Mistake(mistake) => report_error(exit_bad_input, mistake.message)
      io.Error(reason) => report_error(exit_bad_input, "{reason}")
    }
  }

  io.with_stdout(print => print(output.text)) catch e {
    return report_error(exit_output_lost, "the output is incomplete: {e}")
  }

  if output.meets_requirements { 0 } else { exit_order_impossible }
}
