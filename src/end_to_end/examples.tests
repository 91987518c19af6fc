// The jobs in examples/ give the answers that are shown for them.
import server/scenarios { CommandResult }
import ../main { Job }

const files = embed "../../examples/"
const readme: [u8] = embed "../../README.md"

fn example(name: Str) -> Text {
  (_, contents) = files.first_where(((other, _)) => other == name) else panic("there's no {name}")
  contents.utf8_lossy()
}

fn quarter() -> Job {
  Job { rules: example("tile.drain"), plan: example("quarter.csv"), prices: example("prices.csv") }
}

test "the example gives the report that's kept beside it" with scenarios {
  expect quarter().report() == CommandResult { exit_code: 1, stdout: example("quarter.txt") }
  expect quarter().explain("L6 depth_high --all").exit_code == 0
}

test "the example gives the quote that's kept beside it" with scenarios {
  expect quarter().quote() == CommandResult { exit_code: 1, stdout: example("quote.txt") }
}

test "README.md's first job runs as it's shown" with scenarios {
  job = Job {
    rules: example("small.drain"),
    plan: example("small.csv"),
    prices: example("small-prices.csv"),
  }

  for text in [job.rules, job.plan, job.prices] { expect readme.contains("\n{text}```") }

  field = "examples/small.drain examples/small.csv"
  expect_shown("report {field}", job.report())
  expect_shown("explain {field} M1 size", job.explain("M1 size"))
  expect_shown("quote {field} examples/small-prices.csv", job.quote())
  expect_shown("quote {field} examples/small-prices.csv --csv", job.quote_csv(), "csv")
}

fn expect_shown(command: Str, ended: CommandResult, language: Str = "text") {
  expect ended.exit_code == 0
  expect readme.contains("tmp/drains {command}\n\n```{language}\n{ended.stdout}```")
}
