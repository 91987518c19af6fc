// The field plan: a CSV file with a row for each pipe.
import csv
import unicode
import ./mistake { Mistake }
import ./number
import ./rules { Attribute, Rules }
import ./source
import ./tree { Tree }
import ./value { Value }

pub data Plan { pipes: List<Pipe>, tree: Tree }

pub data Pipe {
  name: Text,
  kind: Size,           // its position among the rules' kinds
  given: List<Value?>,  // what the plan says for each of the kind's attributes
  line: Int,
}

const layout_columns: List<Text> = ["pipe", "kind", "into"]

data Row { cells: Map<Text, Text>, line: Int }  // Blank cells are left out.

pub fn read(text: Str, rules: Rules) -> Plan {
  var pipes = List<Pipe>(), targets = List<Text?>(), numbers = Map<Text, Size>()
  gaps = rules.kinds.map(kind => kind.gap())
  for_each_row(text, rules, row => {
    pipe = read_pipe(row, rules)
    if gaps[pipe.kind] is some(gap) {
      fail row.mistake("{pipe.name} can't be of this kind, as {gap.message}")
    }

    if numbers.get(pipe.name) is some(first) {
      fail row.mistake("{pipe.name} is already on line {pipes[first].line}")
    }

    numbers[pipe.name] = pipes.size
    targets.push(row.cells.get("into"))
    pipes.push(pipe)
  }) catch csv.ParseError(error) {
    fail Mistake { line: error.line, message: "{error.kind.message()}" }
  }

  var below = List<Size?>()
  for at, pipe in pipes {
    name = targets[at] else {
      below.push(none)
      continue
    }

    below.push(numbers.get(name) else fail Mistake {
      line: pipe.line,
      message: "{pipe.name} drains into {name}, which isn't in the plan",
    })
  }

  tree = Tree.new(below) catch problem { fail describe(problem, pipes) }
  Plan { pipes, tree }
}

pub fn Plan.find_pipe(self, name: Str) -> Size? { @pipes.find_where(pipe => pipe.name == name) }

fn Row.mistake(self, take message: Text) -> Mistake { Mistake { line: @line, message } }

fn for_each_row(text: Str, rules: Rules, handle: fn(Row) fails Mistake) {
  var reader = csv.reader(text, ',')
  if not reader.next() { return }
  columns: List<Text> = reader.row.map(name => Text(unicode.trim(name)))
  check_columns(columns, rules, reader.line)
  kind_column = columns.find("kind") else panic("the heading was checked")

  while reader.next() {
    var row = Row { cells: Map(), line: reader.line }
    if reader.row.all(cell => unicode.trim(cell).is_empty()) { continue }
    if reader.row.size != columns.size {
      fail row.mistake(
        "this row has {reader.row.size.with_noun("cell", "cells")}, but the heading has {columns.size}"
      )
    }

    if hides_a_pipe(reader.row, kind_column, rules) {
      fail row.mistake("a quote that opens here takes in another pipe's row")
    }

    for at, column in columns {
      cell = unicode.trim(reader.row[at])
      if cell.is_empty() or is_remark(column) { continue }
      if column.is_empty() { fail row.mistake("column {at + 1} has no heading") }
      if source.has_control_character(cell) {
        fail row.mistake("there's a control character under {column}")
      }

      row.cells[column] = cell
    }

    if not row.cells.is_empty() { handle(row) }
  }
}

fn is_remark(column: Str) -> Bool { column.starts_with("#") }

// Two stray quote marks, such as ditto marks, make one remark of all the lines between them. A
// pipe's line gives itself away by having a kind in the right column.
fn hides_a_pipe(cells: [Text], kind_column: Size, rules: Rules) -> Bool {
  if not cells.any(cell => cell.has('\n')) { return false }

  var without_own_kind = copy cells
  without_own_kind[kind_column] = ""
  without_own_kind.join(",")
    .lines()
    .any(
      line => line.split(',').get(kind_column) is some(name)
        and rules.find_kind(unicode.trim(name)) is not none
    )
}

// An unknown column is refused, since a misspelled one would silently leave a default in force.
fn check_columns(columns: [Text], rules: Rules, line: Int) {
  for column in layout_columns {
    if not columns.has(column) {
      fail Mistake { line, message: "the heading has no column called {column}" }
    }
  }

  for at, column in columns {
    if column.is_empty() or is_remark(column) { continue }
    if columns[..at].has(column) {
      fail Mistake { line, message: "there are two columns called {column}" }
    }

    is_input = rules.kinds.any(kind => kind.attribute(column)?.input is not none)
    if not is_input and not layout_columns.has(column) {
      message = "no kind of pipe has an input called {column} (a column of remarks begins with #)"
      fail Mistake { line, message }
    }
  }
}

fn read_pipe(row: Row, rules: Rules) -> Pipe {
  name = row.cells.get("pipe") else fail row.mistake("this pipe has no name")
  kind_name = row.cells.get("kind") else fail row.mistake("{name} has no kind")
  at = rules.find_kind(kind_name) else fail row.mistake("the rules have no kind called {kind_name}")
  kind = rules.kinds[at]
  for column, _ in row.cells {
    if not layout_columns.has(column) and kind.attribute(column)?.input is none {
      fail row.mistake("{name} gives {column}, which isn't an input of the kind {kind.name}")
    }
  }

  given = kind.attributes.map(attribute => read_input(row, name, attribute))
  Pipe { name, kind: at, given, line: row.line }
}

fn read_input(row: Row, pipe: Str, attribute: Attribute) -> Value? {
  input = try attribute.input
  cell = row.cells.get(attribute.name) else {
    if attribute.formula is none {
      fail row.mistake("{pipe} needs a value for {attribute.name}")
    }

    return none
  }

  match input {
    :text => :text(cell)
    :number => :number(
      number.read(cell) else fail row.mistake(
        "the {attribute.name} of {pipe} is \"{cell}\", which isn't a number within ±10^15"
      )
    )
  }
}

fn describe(problem: tree.NotATree, pipes: [Pipe]) -> Mistake {
  match problem {
    :no_pipes => Mistake { line: 1, message: "the plan has no pipes" }
    :two_outlets(first, second) => Mistake {
      line: pipes[second].line,
      message: "{pipes[first].name} and {pipes[second].name} both have a blank `into`, but a field has one outlet",
    }
    :ring(ring) => {
      start = pipes[ring[0]]
      path = ring.map(pipe => pipes[pipe].name).join(" -> ")
      Mistake {
        line: start.line,
        message: "the water never reaches the outlet: {path} -> {start.name}",
      }
    }
  }
}
