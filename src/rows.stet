// Reads a CSV file that a person keeps: a heading, and then rows that may have remarks.
import csv
import unicode
import ./mistake { Mistake }
import ./source

pub data Row { cells: Map<Text, Text>, line: Int }  // Blank cells and remarks are left out.

pub fn Row.mistake(self, take message: Text) -> Mistake { Mistake { line: @line, message } }

pub type Reader { input: csv.Reader, pub readonly columns: List<Text> }

// Reads the heading. Returns none if the file is empty.
pub fn open(text: Str) -> Reader? {
  var input = csv.reader(text, ',')
  if not advance(edit input) { return none }
  columns: List<Text> = input.row.map(name => Text(unicode.trim(name)))
  Reader { input, columns }
}

fn advance(edit input: csv.Reader) -> Bool {
  input.next() catch error {
    fail Mistake { line: error.line, message: "{error.kind.message()}" }
  }
}

// `objection` is asked about each column that isn't required, and says why if it's unknown.
pub fn Reader.check_heading(self, required: [Text], objection: fn(Str) -> Text?) {
  line = @input.line
  for column in required {
    if not @columns.has(column) {
      fail Mistake { line, message: "the heading has no column called {column}" }
    }
  }

  for at, column in @columns {
    if column.is_empty() or is_remark(column) { continue }
    if @columns[..at].has(column) {
      fail Mistake { line, message: "there are two columns called {column}" }
    }

    if not required.has(column) and objection(column) is some(reason) {
      fail Mistake { line, message: "{reason} (a column of remarks begins with #)" }
    }
  }
}

pub fn Reader.position(self, required: Str) -> Size {
  @columns.find(required) else panic("the heading was checked")
}

// Two stray quote marks, such as ditto marks, make one remark of all the lines between them. So
// `hides_a_row` is asked about each row that has several lines. `noun` is what a row describes.
pub fn Reader.for_each(
  edit self,
  noun: Str,
  hides_a_row: fn([Text]) -> Bool,
  handle: fn(Row) fails Mistake,
) {
  while advance(edit @input) {
    cells = @input.row
    var row = Row { cells: Map(), line: @input.line }
    if cells.all(cell => unicode.trim(cell).is_empty()) { continue }
    if cells.size != @columns.size {
      fail row.mistake(
        "this row has {cells.size.with_noun("cell", "cells")}, but the heading has {@columns.size}"
      )
    }

    if cells.any(cell => cell.has('\n')) and hides_a_row(cells) {
      fail row.mistake("a quote that opens here takes in another {noun}'s row")
    }

    for at, column in @columns {
      cell = unicode.trim(cells[at])
      if cell.is_empty() or is_remark(column) { continue }
      if column.is_empty() { fail row.mistake("column {at + 1} has no heading") }
      if source.has_control_character(cell) {
        fail row.mistake("there's a control character under {column}")
      }

      row.cells[column] = cell
    }

    if not row.cells.is_empty() { handle(row) }
  }
}

fn is_remark(column: Str) -> Bool { column.starts_with("#") }
