// The field plan: a CSV file with a row for each pipe.
import ./mistake { Mistake }
import ./number
import ./rows { Row }
import ./rules { Attribute, Rules }
import ./tree { Tree }
import ./value { Value }

pub data Plan { pipes: List<Pipe>, tree: Tree }

pub data Pipe {
  name: Text,
  kind: Size,           // its position among the rules' kinds
  given: List<Value?>,  // what the plan says for each of the kind's attributes
  line: Int,
}

const layout_columns: List<Text> = ["pipe", "kind", "into"]

pub fn read(text: Str, rules: Rules) -> Plan {
  // Each row is exactly one pipe, which is read from that row alone.
  claim if succeeds {
    rows.open(text) returns some(file)
      and result.pipes.map(pipe => pipe.line) == file.body().filter(line => file.has_row(line))
      and every pipe in result.pipes { is_read_from(file, rules, pipe) }
  }

  reader = rows.open(text) else fail describe(:no_pipes, [])
  reader.check_heading(layout_columns, column => objection(column, rules))

  var pipes = List<Pipe>(), targets = List<Text?>(), numbers = Map<Text, Size>()
  gaps = rules.kinds.map(kind => kind.gap())
  body = reader.body()
  for done, line in body {
    invariant pipes.map(pipe => pipe.line) == body[..done].filter(it => reader.has_row(it))

    row = reader.row(line) else continue
    pipe = read_pipe(row, rules)
    if gaps[pipe.kind] is some(gap) {
      fail row.mistake("{pipe.name} can't be of this kind, as {gap.message}")
    }

    if numbers.get(pipe.name) is some(first) {
      fail row.mistake("{pipe.name} is already on line {pipes[first].line}")
    }

    numbers[pipe.name] = pipes.size
    targets.push(row.cells.get("into"))
    pipes.push(pipe)
  }

  var below = List<Size?>()
  for at, pipe in pipes {
    name = targets[at] else {
      below.push(none)
      continue
    }

    below.push(numbers.get(name) else fail Mistake {
      line: pipe.line,
      message: "{pipe.name} drains into {name}, which isn't in the plan",
    })
  }

  tree = Tree.new(below) catch problem { fail describe(problem, pipes) }
  Plan { pipes, tree }
}

spec fn is_read_from(reader: rows.Reader, rules: Rules, pipe: Pipe) -> Bool {
  reader.row(pipe.line) returns some(row) and read_pipe(row, rules) returns own and pipe == own
}

pub fn Plan.find_pipe(self, name: Str) -> Size? { @pipes.find_where(pipe => pipe.name == name) }

// An unknown column is refused, since a misspelled one would silently leave a default in force.
fn objection(column: Str, rules: Rules) -> Text? {
  if rules.kinds.any(kind => kind.attribute(column)?.input is not none) { return none }
  "no kind of pipe has an input called {column}"
}

fn read_pipe(row: Row, rules: Rules) -> Pipe {
  name = row.cells.get("pipe") else fail row.mistake("this pipe has no name")
  kind_name = row.cells.get("kind") else fail row.mistake("{name} has no kind")
  at = rules.find_kind(kind_name) else fail row.mistake("the rules have no kind called {kind_name}")
  kind = rules.kinds[at]
  for column, _ in row.cells {
    if not layout_columns.has(column) and kind.attribute(column)?.input is none {
      fail row.mistake("{name} gives {column}, which isn't an input of the kind {kind.name}")
    }
  }

  given = kind.attributes.map(attribute => read_input(row, name, attribute))
  Pipe { name, kind: at, given, line: row.line }
}

fn read_input(row: Row, pipe: Str, attribute: Attribute) -> Value? {
  input = try attribute.input
  cell = row.cells.get(attribute.name) else {
    if attribute.formula is none {
      fail row.mistake("{pipe} needs a value for {attribute.name}")
    }

    return none
  }

  match input {
    :text => :text(cell)
    :number => :number(
      number.read(cell) else fail row.mistake(
        "the {attribute.name} of {pipe} is \"{cell}\", which isn't a number within ±10^15"
      )
    )
  }
}

fn describe(problem: tree.NotATree, pipes: [Pipe]) -> Mistake {
  match problem {
    :no_pipes => Mistake { line: 1, message: "the plan has no pipes" }
    :two_outlets(first, second) => Mistake {
      line: pipes[second].line,
      message: "{pipes[first].name} and {pipes[second].name} both have a blank `into`, but a field has one outlet",
    }
    :ring(ring) => {
      start = pipes[ring[0]]
      path = ring.map(pipe => pipes[pipe].name).join(" -> ")
      Mistake {
        line: start.line,
        message: "the water never reaches the outlet: {path} -> {start.name}",
      }
    }
  }
}
