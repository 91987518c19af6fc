// The field plan: a CSV file with a row for each pipe.
import ./mistake { Mistake }
import ./number
import ./rows { Row }
import ./rules { Attribute, Rules }
import ./tree { Tree }
import ./value { Value }

pub data Plan { pipes: List<Pipe>, tree: Tree }

pub data Pipe {
  name: Text,
  kind: Size,           // its position among the rules' kinds
  given: List<Value?>,  // what the plan says for each of the kind's attributes
  line: Int,
}

pub const layout_columns: List<Text> = ["pipe", "kind", "into"]

const no_pipes = Mistake { line: 1, message: "the plan has no pipes" }

pub fn read(text: Str, rules: Rules) -> Plan {
  claim if succeeds {
    rows.open(text) returns some(file) and are_rows_of(file, rules, result.pipes)
  }

  reader = rows.open(text) else fail no_pipes
  reader.check_heading(layout_columns, column => objection(column, rules))
  roster = read_pipes(reader, rules)
  tree = roster.join()
  Plan { pipes: roster.pipes, tree }
}

// Each row is exactly one pipe, which is read from that row alone.
spec fn are_rows_of(reader: rows.Reader, rules: Rules, pipes: [Pipe]) -> Bool {
  reader.body() returns _
    and pipes.map(pipe => pipe.line) == reader.body().filter(line => reader.has_row(line))
    and every pipe in pipes { is_read_from(reader, rules, pipe) }
}

spec fn is_read_from(reader: rows.Reader, rules: Rules, pipe: Pipe) -> Bool {
  reader.row(pipe.line) returns some(row) and read_pipe(row, rules) returns own and pipe == own
}

pub fn Plan.find_pipe(self, name: Str) -> Size? { @pipes.find_where(pipe => pipe.name == name) }

// An unknown column is refused, since a misspelled one would silently leave a default in force.
fn objection(column: Str, rules: Rules) -> Text? {
  if rules.kinds.any(kind => kind.attribute(column)?.input is not none) { return none }
  "no kind of pipe has an input called {column}"
}

// The pipes before they're joined. `targets` has each one's name and its `into`, in the same order.
type Roster { pipes: List<Pipe> = [], targets: Map<Text, Text?> = Map() }

fn Roster.add(edit self, take pipe: Pipe, take into: Text?) {
  if @targets.position(pipe.name) is some(first) {
    fail pipe.mistake("{pipe.name} is already on line {@pipes[first].line}")
  }

  @targets[pipe.name] = into
  @pipes.push(pipe)
}

fn Roster.join(self) -> Tree {
  below = List.filled_by(@pipes.size, at => @below(at))
  Tree.new(below) catch problem { fail describe(problem, @pipes) }
}

// Returns none for a pipe at the outlet.
fn Roster.below(self, at: Size) -> Size? {
  into = try @targets.value_at(at)
  pipe = @pipes[at]
  @targets.position(into)
    else fail pipe.mistake("{pipe.name} drains into {into}, which isn't in the plan")
}

fn Pipe.mistake(self, take message: Text) -> Mistake { Mistake { line: @line, message } }

// Each row is checked in full before the next is read, so that the first bad one is reported.
fn read_pipes(reader: rows.Reader, rules: Rules) -> Roster {
  claim if succeeds { are_rows_of(reader, rules, result.pipes) }

  gaps = rules.kinds.map(kind => kind.gap())
  body = reader.body()
  var roster = Roster {}
  for done, line in body {
    invariant roster.pipes.map(pipe => pipe.line) == body[..done].filter(it => reader.has_row(it))

    row = reader.row(line) else continue
    pipe = read_pipe(row, rules)
    if gaps[pipe.kind] is some(gap) {
      fail pipe.mistake("{pipe.name} can't be of this kind, as {gap.message}")
    }

    roster.add(pipe, row.cells.get("into"))
  }

  roster
}

fn read_pipe(row: Row, rules: Rules) -> Pipe {
  name = row.cells.get("pipe") else fail row.mistake("this pipe has no name")
  kind_name = row.cells.get("kind") else fail row.mistake("{name} has no kind")
  at = rules.find_kind(kind_name) else fail row.mistake("the rules have no kind called {kind_name}")
  kind = rules.kinds[at]
  for column, _ in row.cells {
    if not layout_columns.has(column) and kind.attribute(column)?.input is none {
      fail row.mistake("{name} gives {column}, which isn't an input of the kind {kind.name}")
    }
  }

  given = kind.attributes.map(attribute => read_input(row, name, attribute))
  Pipe { name, kind: at, given, line: row.line }
}

fn read_input(row: Row, pipe: Str, attribute: Attribute) -> Value? {
  input = try attribute.input
  cell = row.cells.get(attribute.name) else {
    if attribute.formula is none {
      fail row.mistake("{pipe} needs a value for {attribute.name}")
    }

    return none
  }

  match input {
    :text => :text(cell)
    :number => :number(
      number.read(cell) else fail row.mistake(
        "the {attribute.name} of {pipe} is \"{cell}\", which isn't a number within ±10^15"
      )
    )
  }
}

fn describe(problem: tree.NotATree, pipes: [Pipe]) -> Mistake {
  match problem {
    :no_pipes => no_pipes
    :two_outlets(first, second) => pipes[second].mistake(
      "{pipes[first].name} and {pipes[second].name} both have a blank `into`, but a field has one outlet"
    )
    :ring(ring) => {
      start = pipes[ring[0]]
      path = ring.map(pipe => pipes[pipe].name).join(" -> ")
      start.mistake("the water never reaches the outlet: {path} -> {start.name}")
    }
  }
}
