// Types out made-up plans and price lists, and looks at the pipes and packs that are read back.
import csv
import random { Rng }
import ./plan
import ./prices
import ./product { Product }
import ./rules
import ./samples { draw_spaces, every_typing }

table File   | heading: Str {
  plan       | "pipe,kind,into,length,soil"
  price_list | "material,unit,pack,holds,price"
}

fn File.columns(self) -> List<Text> { @heading.split(',').map(column => Text(column)) }

// An awkward name may need quote marks. With plain ones, a remark's are the only ones in the file.
type Names = plain | awkward

fn Names.of_row(self, row: Int) -> Text {
  if self is :plain { "P{row}" } else { "{row}{["", ", north", "\" wide"][row % 3]}" }
}

fn File.cells(self, row: Int, names: Names = :awkward) -> List<Text> {
  (name, amount) = (names.of_row(row), "{row + 100}")
  match self {
    :plan if row == 0 => [name, "main", "", amount, "wet sand"]
    :plan => [name, "lateral", names.of_row(row - 1), amount, "wet sand"]
    :price_list => ["tile", "m", name, amount, "{row + 500}"]
  }
}

// Returns what's known of each pipe or pack, in the form that `cells` has.
fn File.read_back(self, text: Str) -> List<List<Text>> {
  if self is :price_list {
    return prices.read(text)
      .packs(Product { label: "tile", unit: "m" })
      .map(pack => ["tile", "m", pack.name, "{pack.holds / 10}", "{pack.price / 100}"])
  }

  known = rules.read("kind main\n  input length\n  input soil as text\nkind lateral like main")
  laid = plan.read(text, known)
  var found = List<List<Text>>()
  for at, pipe in laid.pipes {
    into: Text = laid.tree.below[at].map(below => laid.pipes[below].name) else ""
    start: List<Text> = [pipe.name, known.kinds[pipe.kind].name, into]
    found.push(start + pipe.given.filter_map(cell => cell?.plain()))
  }

  found
}

fn in_quotes(cell: Str) -> Text { "\"{cell.replace("\"", "\"\"")}\"" }

fn typed(cell: Str) -> Text {
  if cell.has(',') or cell.has('"') { in_quotes(cell) } else { cell }
}

table Remark     | in_row: Str            | in_heading: Str  | is_stray: Bool {
  blank          | ""                     | "#"              | false
  a_kind         | "main"                 | "# main"         | false
  a_number       | "12"                   | "# 12"           | false
  commas         | `"ask, 10, 20, 30"`    | `"# a, b"`       | false
  doubled        | `"was 4"", ""wet"""`   | `"# ""a"""`      | false
  ditto          | `"`                    | `"#`             | true
  unclosed       | `"wet`                 | `"# a`           | true
  unclosed_comma | `"wet, north end`      | `"# a, b`        | true
  inches         | `6"`                   | `#6"`            | true
  words_inches   | `was 4"`               | `# 4"`           | true
  two_lines      | "\"wet\nin spring\""   | "\"# a\nb\""     | true
  like_two_pipes | "\"wet,\nstony, low\"" | "\"# a,\nb, c\"" | true
  like_two_packs | "\"ask,\n10, 20, 30\"" | "\"# a,\n1, 2\"" | true
  lone_cr        | "\"wet\rin spring\""   | "\"# a\rb\""     | true
}

// Most remarks are good, so that a long file is often accepted.
fn draw_remark(edit rng: Rng) -> Remark {
  may_be_stray = rng.below(4) == 0
  choices = Remark.all.filter(remark => may_be_stray or not remark.is_stray)
  choices[rng.below(choices.size)]
}

// A file that's being typed, and what should be read from it.
type Draft { file: File, names: Names, lines: List<List<Text>>, expected: List<List<Text>> = [] }

fn Draft.new(file: File, names: Names) -> Draft { Draft { file, names, lines: [file.columns()] } }

fn Draft.add_row(edit self) {
  row = @file.cells(@expected.size, @names)
  @lines.push(row.map(cell => typed(cell)))
  @expected.push(row)
}

fn Draft.add_blank_row(edit self) { @lines.push(@file.columns().map(_ => Text(""))) }

// Puts the remark into the last line.
fn Draft.add_remark(edit self, column: Int, remark: Remark) {
  line = @lines.size
  @lines[line - 1].insert(column, if line == 1 { remark.in_heading } else { remark.in_row })
}

// Two stray quote marks on one line can make a good cell, so the csv library splits each line.
fn Draft.first_bad_line(self) -> Int? {
  heading = as_one_line(@lines[0]) else return 1
  missing = @file.columns().filter(column => not heading.has(column))
  if missing.any(column => column is not "length" | "soil") { return 1 }
  if not missing.is_empty() { return 2 }  // An input is only missed when a pipe needs it.
  for at, line in @lines {
    cells = as_one_line(line) else return at + 1
    if cells.size != heading.size and cells.any(cell => cell.size > 0) { return at + 1 }
  }

  none
}

fn as_one_line(typed_cells: [Text]) -> List<Text>? {
  written = typed_cells.join(",")
  if written.has('\n') or written.has('\r') { return none }
  found = csv.rows(written, ',') catch _ { return none }
  found[0]
}

fn Draft.expect_read_as_typed(self, ending: Str) {
  text = @lines.map(cells => "{cells.join(",")}{ending}").join("")
  found = @file.read_back(text) catch mistake {
    expect mistake.line == @first_bad_line()
    return
  }

  expect found == @expected
  expect @first_bad_line() is none
}

test "each line is its own pipe or pack, or the first with a stray quote is refused" (seed: u64) {
  var rng = random.new(seed), draft = Draft.new(each(File.all), :awkward)
  remark_columns = List.filled_by(1 + rng.below(2), _ => rng.below(6))
  for line in 1..=2 + rng.below(6) {
    if line > 1 {
      if line == 2 or rng.below(5) > 0 { draft.add_row() } else { draft.add_blank_row() }
    }

    for column in remark_columns { draft.add_remark(column, draw_remark(edit rng)) }
  }

  draft.expect_read_as_typed(each("\n", "\r\n"))
}

// These files may be long or have no packs, and most have stray quotes that could pair up.
test "so it is for any run of remarks, in each column" (remarks: List<Remark>) {
  column = each(0..=5)
  var draft = Draft.new(each(File.all), :plain)
  draft.add_remark(column, :blank)
  outlet: List<Remark> = if draft.file is :plan { [:blank] } else { [] }
  for remark in outlet + remarks {
    draft.add_row()
    draft.add_remark(column, remark)
  }

  draft.expect_read_as_typed("\n")
}

test "stray quotes that pair up within a line make one remark, and lose no row" {
  paired: List<Text> = [`material,unit,pack,"#,#6",holds,price`, `tile,m,roll,"wet,6",100,500`]
  expect File.price_list.answer(paired) == :accepted([["tile", "m", "roll", "100", "500"]])
  expect File.price_list.answer(paired + [Text("tile,m,coil,a,b,75,190")])
    == :refused(Mistake { line: 3, message: "this row has 7 cells, but the heading has 6" })
  expect File.plan.answer([`pipe,kind,into,"#,#6",length,soil`, `0,main,,,"ask,`])
    is :refused(Mistake { line: 2, .. })
  expect File.plan.answer([`pipe,kind,into,length,"# a,soil,#6"`, "0,main,,100,,wet sand,main"])
    == :refused(Mistake { line: 2, message: "this row has 7 cells, but the heading has 5" })
}

// Returns a heading and its rows, with remarks. About half of the files have a slip in one cell.
fn File.draw_rows(self, edit rng: Rng) -> List<List<Text>> {
  var drawn: List<List<Text>> = [@columns() + [Text("# note")]]
  for row in 0..=rng.below(5) { drawn.push(@cells(row) + [Text("wet, low")]) }
  if rng.below(2) == 0 {
    (row, column) = (rng.below(drawn.size), rng.below(6))
    drawn[row][column] = if rng.below(2) == 0 { "" } else { "1 0" }
  }

  drawn
}

type Answer = accepted(List<List<Text>>) | refused(Mistake)

fn File.answer(self, lines: [Text]) -> Answer {
  :accepted(@read_back(lines.join("\n")) catch mistake { return :refused(mistake) })
}

fn plain_line(cells: [Text]) -> Text { cells.map(cell => typed(cell)).join(",") }

fn padded(edit rng: Rng, text: Str) -> Text {
  tab = if rng.below(8) == 0 { "\t" } else { "" }
  "{draw_spaces(edit rng)}{tab}{text}{tab}{draw_spaces(edit rng)}"
}

fn spaced_line(edit rng: Rng, cells: [Text]) -> Text {
  var spaced = List<Text>()
  for cell in cells {
    written = if rng.below(2) == 0 { typed(cell) } else { in_quotes(padded(edit rng, cell)) }
    spaced.push(padded(edit rng, written))
  }

  spaced.join(",")
}

test "spaces around cells never change an answer" (seed: u64) {
  var rng = random.new(seed)
  file = each(File.all)
  drawn = file.draw_rows(edit rng)
  expect file.answer(drawn.map(cells => spaced_line(edit rng, cells)))
    == file.answer(drawn.map(cells => plain_line(cells)))
}

test "a line is split as the csv library splits it, or refused for the same reason" {
  for written in every_typing(["a", ",", "\"", " "], each(1..=7)) {
    strict = csv.repair(written, ',', csv.Leniency { trim_around_quotes: true })
    expected = csv.rows(strict, ',') catch error {
      bad = BadCell.from_name(error.kind.name) else panic("only a quote mark can be wrong here")
      expect split_cells(written, 1) fails mistake and mistake.message == bad.message
      continue
    }

    expect split_cells(written, 1) == expected[0].map(cell => Text(cell.trim()))
  }
}

test "only spaces may stand outside a quoted cell, and a CR isn't one" {
  expect split_cells("\u{200b} \"a\u{200b}b\"\t\u{feff},", 1) == ["a\u{200b}b", ""]
  expect split_cells(each(`"a" b`, `"a" "b"`, "\"a\"\u{200d}"), 7) fails Mistake {
    line: 7,
    message: "there's text after a cell's closing quote",
  }

  expect split_cells(each(`b "a"`, `4" `, "\u{200d}\"a\""), 7) fails Mistake {
    line: 7,
    message: "an unquoted cell contains a quote",
  }

  expect split_cells(each("\ra", "a\r,b", "\r\"a\"", "\"a\" \r"), 7) fails Mistake {
    line: 7,
    message: "a CR isn't followed by an LF",
  }
}

test "blank rows only change the line in a message" (seed: u64) {
  var rng = random.new(seed), lines = List<Text>(), new_lines = List<Int>()
  file = each(File.all)
  plain = file.draw_rows(edit rng).map(cells => plain_line(cells))
  for line in plain {
    lines.append(draw_blank_lines(edit rng))
    lines.push(line)
    new_lines.push(lines.size)
  }

  lines.append(draw_blank_lines(edit rng))
  expect file.answer(lines) == match file.answer(plain) {
    :refused(mistake) => Answer.refused(Mistake { ..mistake, line: new_lines[mistake.line - 1] })
    accepted => accepted
  }
}

test "a file of blank rows is an empty one" (seed: u64) {
  var rng = random.new(seed)
  file = each(File.all)
  expect file.answer(draw_blank_lines(edit rng)) == file.answer([])
}

fn draw_blank_lines(edit rng: Rng) -> List<Text> {
  widths = List.filled_by(rng.below(3), _ => rng.below(9))
  widths.map(width => spaced_line(edit rng, List.filled(width, Text(""))))
}
