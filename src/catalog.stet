// A list of the pipe sizes that can be bought, with whatever else is known about each.
import ./number { Number }
import ./source { Block, Statement }
import ./value { Value }

pub data Catalog { name: Text, columns: List<Text>, rows: List<Row> }

// The first of the cells is the size.
pub data Row { size: Number, cells: List<Value> }

// catalog NAME, and under it a line of column names and a line for each size
pub fn read(block: Block) -> Catalog {
  var heading = block.heading()
  heading.need("catalog")
  name = heading.need_word("a name for the catalog")
  heading.need_end()

  lines = block.rows()
  if lines.size < 2 {
    fail heading.mistake("{name} needs a line of column names, and then its sizes")
  }

  var catalog = Catalog { name, columns: read_columns(lines[0]), rows: [] }
  for line in lines[1..] { catalog.add_row(line) }
  catalog
}

fn read_columns(take line: Statement) -> List<Text> {
  var columns = List<Text>()
  while not line.is_at_end() {
    column = line.need_word("a column's name")
    if columns.has(column) { fail line.mistake("there are two columns called {column}") }
    columns.push(column)
  }

  columns
}

fn Catalog.add_row(edit self, take line: Statement) {
  cells = @columns.map(column => read_cell(edit line, column))
  line.need_end()
  :number(size) = cells[0] else fail line.mistake("the first column is the size, so it's a number")
  if @row_of_size(size) is not none {
    fail line.mistake("the size {size.trimmed()} is listed twice")
  }

  @rows.push(Row { size, cells })
}

// Only spaces set cells apart, so they matter here as they don't in a formula.
fn read_cell(edit line: Statement, column: Str) -> Value {
  if line.runs_on() { fail line.expected("a space") }
  if line.eat_kind(:quoted) is some(text) { return :text(text) }
  if line.eat("yes") { return :truth(true) }
  if line.eat("no") { return :truth(false) }
  sign = if line.eat("-") { "-" } else { "" }
  if sign == "-" and not line.runs_on() {
    fail line.mistake("a `-` by itself isn't a value for {column}")
  }

  digits = line.eat_kind(:number) else fail line.expected("a value for {column}")
  :number(number.read("{sign}{digits}") else fail line.mistake("{digits} is too large"))
}

pub fn Catalog.row_of_size(self, size: Number) -> read Row? {
  @rows.first_where(row => row.size.is_same(size))
}

// Finds the smallest of the rows that are eligible. The rows may be listed in any order.
pub fn Catalog.smallest(self, is_eligible: [Bool]) -> Size? {
  require is_eligible.size == @rows.size
  claim (result is none) == every eligible in is_eligible { not eligible }
  claim if result is some(best) {
    best < @rows.size and is_eligible[best] and every at, row in @rows {
      if is_eligible[at] { @rows[best].size.units <= row.size.units }
    }
  }

  var best: Size? = none
  for at, row in @rows {
    is_beaten = best is some(other) and @rows[other].size.units <= row.size.units
    if is_eligible[at] and not is_beaten { best = at }
  }

  best
}
