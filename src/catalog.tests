import ./samples { every_typing, refusal_of }

fn listed(lines: Str) -> Catalog { read(source.blocks("catalog tile\n{lines}")[0]) }

fn refusal(lines: Str) -> Text { refusal_of(() => listed(lines)) }

test "the smallest size is picked from rows in any order" {
  tile = listed("  size label  lap\n   200 \"8 in\" -1\n  1000 \"40 in\" yes\n   150 \"6 in\" .5")
  expect tile.smallest([true, true, true]) == 2
  expect tile.smallest([true, true, false]) == 0
  expect tile.smallest([false, false, false]) is none
  expect tile.row_of_size(number.whole(200)) is some(row) and row.cells[2].written() == "-1"
}

test "mistakes" {
  expect refusal("  size") == "1: tile needs a line of column names, and then its sizes"
  expect refusal("  size size\n  1 1") == "2: there are two columns called size"
  expect refusal("  size bore\n  1") == "3: expected a value for bore, but the line ends"
  expect refusal("  size\n  1 2") == "3: expected the end of the line, but found `2`"
  expect refusal("  size\n  \"big\"") == "3: the first column is the size, so it's a number"
  expect refusal("  size\n  100\n  100.0") == "4: the size 100 is listed twice"
  expect refusal("  size\n  100\n  100.0000000001") == "4: the size 100 is listed twice"
  expect refusal("  size\n  9999999999999999") == "3: 9999999999999999 is too large"
}

test "a slip of the finger isn't read as other figures" {
  expect refusal("  size flow bore\n  100 1.4.102") == "3: expected a space, but found `.102`"
  expect refusal("  size flow\n  100-150") == "3: expected a space, but found `-`"
  expect refusal("  size flow\n  100 - 1.4") == "3: a `-` by itself isn't a value for flow"
}

test "a row's cells are just the words that a reader sees" {
  for row in every_typing(["1", ".", "-", " "], 6) {
    words = row.words().list()
    figures = words.filter_map(word => number.read(word)).map(figure => Value.number(figure))
    is_readable = words.size == 2 and figures.size == 2
    tile = listed("  size flow\n  {row}") catch _ {
      expect not is_readable
      continue
    }

    expect is_readable and tile.rows[0].cells == figures
  }
}
