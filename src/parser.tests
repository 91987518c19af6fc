import ./rules
import ./samples { refusal_of }

fn parsed(text: Str) -> Formula {
  known = rules.read("kind a\ncatalog tile\n  size bore\n  100 98").library
  parse(source.blocks(text)[0].joined(), known)
}

fn refusal(text: Str) -> Text { refusal_of(() => parsed(text)).trim_prefix("1: ") }

// Shows the grouping, with brackets around each operation.
fn grouped(expr: Expr) -> Text {
  match expr {
    :chain(first, links) => {
      rest = links.map(link => " {link.operator.symbol} {grouped(link.operand)}")
      "[{grouped(first)}{rest.join("")}]"
    }
    :negative(inner) => "[-{grouped(inner)}]"
    :opposite(inner) => "[not {grouped(inner)}]"
    else => expr.written()
  }
}

test "a formula is written out as it was read" {
  text = each(
    `if at_outlet or below.kind == "6"" main" then -(1.50 + a) ^ 2 else min(a, b, 3)`,
    "not any(above.wet) and highest(above.size * 2, lowest(above.size)) != sqrt(.5)",
    "tile[smallest tile where tile.bore >= 2].size",
  )
  expect parsed(text).expr.written() == text
}

test "operators bind as they do on paper" {
  expect grouped(parsed("a - b + c * d / e").expr) == "[a - b + [c * d / e]]"
  expect grouped(parsed("-a ^ b ^ -c * d").expr) == "[[-[a ^ [b ^ [-c]]]] * d]"
  expect grouped(parsed("a or not b < c and d").expr) == "[a or [[not [b < c]] and d]]"
}

test "a formula lists what it reads, once each" {
  reads = parsed("if a then below.a + a else sum(above.b * c) + branches").reads
  expect reads.map(reference => reference.written()) == ["a", "below.a", "above.b", "c"]
}

test "a branch can only be read by a gathering" {
  expect refusal("above.a").ends_with("gather them, as in sum(above.a)")
  expect refusal("highest(above.a, above.b)").ends_with("as in sum(above.b)")
  expect refusal("sum(a)") == "sum(…) gathers from the branches, so it needs an above.NAME"
  expect refusal("sum(above.a / sum(above.a))").contains("inside another gathering")
}

test "a catalog is read by size, or by a lookup" {
  expect refusal("tile.bore") == "outside of `smallest tile`, say which size, as in tile[size]"
  expect refusal("(smallest tile where yes) + tile.bore") == refusal("tile.bore")
  expect refusal("tile[100].price") == "tile has no column called price"
  expect refusal("smallest clay where yes") == "there's no catalog called clay"
  expect refusal("smallest tile where 1 < smallest tile where yes").contains("inside another")
}

test "other mistakes" {
  expect refusal("1 +") == "expected a value, but the line ends"
  expect refusal("a b") == "expected the end of the line, but found `b`"
  expect refusal("if a then else b") == "expected a value, but found `else`"
  expect refusal("if a = 1 then 2 else 3") == "write `==` to compare two things"
  expect refusal("1 < a < 3") == "two comparisons have to be joined by `and`"
  expect refusal("cos(1)") == "there's no function called cos"
  expect refusal("sqrt(1, 2)") == "sqrt takes 1 value"
  expect refusal("max(1)") == "max takes two or more values"
  expect refusal("9999999999999999") == "9999999999999999 is too large"
  expect refusal(each("(", "-", "not ").repeat(5000)) == "this formula is nested too deeply"
}
