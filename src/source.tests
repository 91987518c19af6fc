fn spelled(statement: Statement) -> Text { statement.tokens.map(token => token.text).join("|") }

test "a line is split into tokens, up to its comment" {
  [block] = blocks(`a_1>=.5*below.x "4"" # tile" "" # why`) else panic("that's one block")
  expect spelled(block.joined()) == `a_1|>=|.5|*|below|.|x|4" # tile|`
}

test "indenting groups lines, and further indenting continues one" {
  [first, second] = blocks("\u{feff}kind a\r\n  x = 1\r\n    + 2\n\n# note\n  y = 3\nshow x")
    else panic("those are two blocks")
  expect first.members().map(member => spelled(member)) == ["x|=|1|+|2", "y|=|3"]
  expect first.rows().map(row => row.first_line()) == [2, 3, 6]
  expect second.keyword() == "show" and second.members().is_empty()
}

test "what can't be split is refused, with its line" {
  expect blocks("a\nb \"c") fails Mistake { line: 2, message: "a quote isn't closed" }
  expect blocks("a × b") fails Mistake { line: 1, message: "the character '×' has no meaning here" }
  expect blocks("\n  a") fails Mistake { line: 2, .. }
  expect blocks("a \"\u{1b}[2J\"") fails Mistake { line: 1, .. }
}

test "a quoted word isn't taken for a keyword" {
  var statement = blocks("\"if\" x")[0].joined()
  expect statement.need("if") fails Mistake { message: "expected `if`, but found \"if\"", .. }
}

// All that Unicode says ends a line.
table Ending          | text: Str {
  lf                  | "\n"
  cr_lf               | "\r\n"
  cr                  | "\r"
  vertical_tab        | "\u{b}"
  form_feed           | "\u{c}"
  next_line           | "\u{85}"
  line_separator      | "\u{2028}"
  paragraph_separator | "\u{2029}"
}

test "every line is read, or else the file is refused" (lines: List<(Bool, Ending)>) {
  var text = ""
  for (has_comment, ending) in lines {
    text.add("word{if has_comment { " # why" } else { "" }}{ending.text}")
  }

  found = blocks(text) catch _ {
    expect lines.any(line => line.1 is not :lf | :cr_lf)
    return
  }

  expect found.size == lines.size and found.all(block => spelled(block.joined()) == "word")
}
