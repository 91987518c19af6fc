// The jobs in examples/ give the answers that are shown for them.
import server/scenarios { CommandResult }
import ../main { Job }

const files = embed "../../examples/"

fn example(name: Str) -> Text {
  (_, contents) = files.first_where(((other, _)) => other == name) else panic("there's no {name}")
  contents.utf8_lossy()
}

fn quarter() -> Job {
  Job { rules: example("tile.drain"), plan: example("quarter.csv"), prices: example("prices.csv") }
}

test "the example gives the report that's kept beside it" with scenarios {
  expect quarter().report() == CommandResult { exit_code: 1, stdout: example("quarter.txt") }
  expect quarter().explain("L6 depth_high --all").exit_code == 0
}

test "the example gives the quote that's kept beside it" with scenarios {
  expect quarter().quote() == CommandResult { exit_code: 1, stdout: example("quote.txt") }
}
