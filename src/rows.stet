// Reads a CSV file that a person keeps: a heading, and then rows that may have remarks.
//
// Each line is split into cells by itself. Ordinary CSV lets a quoted cell run over several lines,
// and then two stray quote marks make one remark of all the rows between them.
import scan
import ./characters { has_control_character, is_space, trim_spaces }
import ./mistake { Mistake }

pub data Row { cells: Map<Text, Text>, line: Int }  // Blank cells and remarks are left out.

pub fn Row.mistake(self, take message: Text) -> Mistake { Mistake { line: @line, message } }

pub type Reader { lines: List<Str>, heading_line: Size, columns: List<Text> }

// Reads the heading, which is the first row that isn't blank. Returns none if they all are.
pub fn open(text: Str) -> Reader? {
  claim if succeeds and result is some(reader) {
    reader.lines == text.lines()
      and reader.columns == split_cells(reader.lines[reader.heading_line - 1], reader.heading_line)
      and not is_blank_line(reader.lines, reader.heading_line)
      and every above in 1..reader.heading_line { is_blank_line(reader.lines, above) }
  }

  lines = text.lines()
  for line in 1..=lines.size {
    columns = split_cells(lines[line - 1], line)
    if not is_blank(columns) { return Reader { lines, heading_line: line, columns } }
  }

  none
}

spec fn is_blank_line(lines: [Str], line: Int) -> Bool {
  1 <= line <= lines.size
    and split_cells(lines[line - 1], line) returns cells
    and every cell in cells { cell.size == 0 }
}

// `objection` is asked about each column that isn't required, and says why if it's unknown.
pub fn Reader.check_heading(self, required: [Text], objection: fn(Str) -> Text?) {
  line = @heading_line
  for column in required {
    if not @columns.has(column) {
      fail Mistake { line, message: "the heading has no column called {column}" }
    }
  }

  for at, column in @columns {
    if column.is_empty() or is_remark(column) { continue }
    if @columns[..at].has(column) {
      fail Mistake { line, message: "there are two columns called {column}" }
    }

    if not required.has(column) and objection(column) is some(reason) {
      fail Mistake { line, message: "{reason} (a column of remarks begins with #)" }
    }
  }
}

// Returns the numbers of the lines under the heading.
pub fn Reader.body(self) -> List<Int> {
  claim result == range_list(@heading_line + 1, @lines.size + 1)

  List.filled_by(@lines.size - @heading_line, at => @heading_line + 1 + at)
}

pub spec fn Reader.has_row(self, line: Int) -> Bool {
  1 <= line <= @lines.size and @row(line) returns some(_)
}

// Returns none if the line is blank, or has only remarks.
pub fn Reader.row(self, line: Int) -> Row? {
  // The row has each of its own line's cells that isn't blank or a remark, and no others.
  spec own = split_cells(@lines[line - 1], line)
  claim if succeeds {
    every at, cell in own {
      cell.size == 0
        or (at < @columns.size
          and (@columns[at].starts_with("#")
            or (result is some(found) and found.cells.has(@columns[at]))))
    }
  }

  claim if succeeds and result is some(found) {
    found.line == line and found.cells.size > 0 and every column, cell in found.cells {
      cell.size > 0
        and not column.starts_with("#")
        and any at in 0..@columns.size { @columns[at] == column and own.get(at) == cell }
    }
  }

  cells = split_cells(@lines[line - 1], line)
  if is_blank(cells) { return none }

  var row = Row { cells: Map(), line }
  if cells.size != @columns.size {
    fail row.mistake(
      "this row has {cells.size.with_noun("cell", "cells")}, but the heading has {@columns.size}"
    )
  }

  for at, column in @columns {
    cell = cells[at]
    if cell.is_empty() or is_remark(column) { continue }
    if column.is_empty() { fail row.mistake("column {at + 1} has no heading") }
    if has_control_character(cell) {
      fail row.mistake("there's a control character under {column}")
    }

    row.cells[column] = cell
  }

  if row.cells.is_empty() { none } else { row }
}

fn is_blank(cells: [Text]) -> Bool { cells.all(cell => cell.is_empty()) }
fn is_remark(column: Str) -> Bool { column.starts_with("#") }

table BadCell      | message: Str {
  unclosed_quote   | "a quote isn't closed on this line, and a cell has to be on one line"
  text_after_quote | "there's text after a cell's closing quote"
  bare_quote       | "an unquoted cell contains a quote"
  bare_cr          | "a CR isn't followed by an LF"
}

// Returns a line's cells, without their quote marks or the spaces around them.
fn split_cells(written: Str, line: Int) -> List<Text> {
  var input = scan.new(written), cells = List<Text>()
  loop {
    cell = next_cell(edit input) catch bad { fail Mistake { line, message: bad.message } }
    cells.push(trim_spaces(cell))
    if not input.eat(",") { return cells }
  }
}

const ends_unquoted = ascii_set(",\"\r")

// Reads as far as the next cell's comma, or the end of the line.
fn next_cell(edit input: scan.Scanner) -> Text {
  skip_spaces(edit input)
  is_quoted = input.peek_byte() == '"'
  cell: Text = if is_quoted {
    quoted_cell(edit input)
  } else {
    input.eat_until_one_of(ends_unquoted)
  }

  skip_spaces(edit input)
  match input.peek_byte() {
    none | some(',') => cell
    some('\r') => fail BadCell.bare_cr
    else => fail if is_quoted { BadCell.text_after_quote } else { BadCell.bare_quote }
  }
}

// A CR is left for `next_cell` to refuse. Some spreadsheets end a row with just a CR, so skipping
// one as a space could run two rows together.
fn skip_spaces(edit input: scan.Scanner) {
  _ = input.eat_chars_while(c => is_space(c) and c != '\r')
}

// Some spreadsheets end a row with just a CR, so quotes can't reach past one of those either.
const ends_quoted = ascii_set("\"\r")

fn quoted_cell(edit input: scan.Scanner) -> Text {
  var pieces = List<Str>()
  while input.eat("\"") {
    pieces.push(input.eat_until_one_of(ends_quoted))
    if not input.eat("\"") { fail BadCell.unclosed_quote }
  }

  pieces.join("\"")
}
