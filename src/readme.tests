// Runs README.md's examples, so that the page can't drift from what the command does.
import server/scenarios { CommandResult }
import ./main { report_on }

const readme: Str = embed "../README.md"
const example: Str = embed "../examples/depot.txt"
const night: Str = embed "../examples/night.txt"

// Returns the indented block after the paragraph that has these words, without its indent.
fn block_after(words: Str) -> Text {
  (_, some(rest)) = readme.cut_text(words) else panic("README.md doesn't say \"{words}\"")
  var block = ""
  for line in rest.lines() {
    if line.strip_prefix("    ") is some(text) {
      block.add("{text}\n")
    } else if not block.is_empty() {
      if not line.is_empty() { break }
      block.add("\n")
    }
  }

  "{block.trim_end()}\n"
}

test "README.md shows the example depot as it is" {
  expect block_after("This is examples/depot.txt:") == example
}

test "README.md shows the example's report as it's printed" with scenarios {
  expect report_on(example)
    == CommandResult { exit_code: 1, stdout: block_after("It prints this report:") }
}

test "README.md shows what its --order prints" with scenarios {
  (_, some(options)) = block_after("name its trains:").cut_text("examples/depot.txt ")
    else panic("the command names the example")
  expect report_on(example, options.trim())
    == CommandResult { stdout: block_after("That prints only its verdict and its moves:") }
}

test "README.md shows the example with times, and its report" with scenarios {
  expect block_after("This is examples/night.txt:") == night
  expect report_on(night)
    == CommandResult { exit_code: 1, stdout: block_after("And this is the night's report:") }
}
