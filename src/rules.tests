import random { Rng }
import ./samples { draw_spaces, pick, refusal_of }

fn refusal(text: Str) -> Text { refusal_of(() => read(text)) }

fn formula_of(kind: Kind, name: Str) -> Text? { (try kind.attribute(name)?.formula).expr.written() }

const two_kinds = """
  kind tile
    input length
    input soil as text = "clay"
    fall = grade * length
    width = 1
  kind main like tile
    grade = 0.001
    width = 2
  """

test "a kind takes its parent's formulas, replaces some and fills its gaps" {
  [tile, main] = read(two_kinds).kinds else panic("those are two kinds")
  expect formula_of(main, "fall") == "grade * length" and formula_of(main, "length") is none
  expect formula_of(main, "width") == "2" and formula_of(tile, "width") == "1"
  expect main.attribute("soil")?.input == :text and main.attribute("fall")?.input is none
  expect main.gap() is none
  expect tile.gap() == Mistake { line: 4, message: "the kind tile has no grade" }
}

test "the table has the columns that are asked for, or else every attribute" {
  expect read("show fall to 2,\n  soil\n{two_kinds}").columns
    == [Column { name: "fall", places: 2 }, Column { name: "soil" }]
  expect read(two_kinds).columns.map(column => column.name)
    == ["length", "soil", "fall", "width", "grade"]
}

test "a misspelled name is refused" {
  expect refusal("kind a\n  x = 1\n  y = z") == "3: the kind a has no z"
  expect refusal("kind a\n  x = below.z") == "2: no kind of pipe has an attribute called z"
  expect refusal("kind a\nshow z") == "2: no kind of pipe has an attribute called z"
  expect refusal("kind a like b") == "1: no kind called b is defined above"
}

test "a `let` can't read a pipe, use itself or share a name" {
  expect refusal("let a = length")
    == "1: a `let` only knows its parameters and the `let`s above it, and not length"
  expect refusal("let a = b\nlet b = a").ends_with("and not b")
  expect refusal("let a = sum(above.pipe)").ends_with("and not above.pipe")
  expect refusal("let f(x) = f(x)") == "1: there's no function called f"
  expect refusal("let f(x, x) = 1") == "1: x is named twice"
  expect refusal("let f(x, y) = 1\nlet a = f(1)") == "2: f takes 2 values"
  expect refusal("let sum = 1") == "1: sum is a built-in function"
  expect refusal("kind a\n  x = 1\nlet x = 2").starts_with("2: `x` already has a meaning")
}

test "other mistakes" {
  expect refusal("") == "1: no kind of pipe is defined"
  expect refusal("x = 1").ends_with("but found `x`")
  expect refusal("kind a\nkind a") == "2: a is defined twice"
  expect refusal("kind a\n  x = 1\n  input x") == "3: x is defined twice in a"
  expect refusal("kind a\n  branches = 1").starts_with("2: `branches` already has a meaning")
  expect refusal("kind a\n  check \"c\": yes\n  check \"c\": no")
    == `3: the check "c" is defined twice in a`
  expect refusal("kind a\n  check \"c\": z > 1") == "2: the kind a has no z"
  expect refusal("kind a\n  material \"\{z} mm\" = 1") == "2: the kind a has no z"
  expect refusal("kind a\n  material \"\{z mm\" = 1") == "2: a brace isn't closed"
  expect refusal("kind a\n  material \"\{} mm\" = 1") == "2: these braces are empty"
  expect refusal("kind a\n  x") == "2: expected `=`, but the line ends"
  expect refusal("kind a\n  x = 1\nshow x to 10").ends_with("from 0 to 9")
}

// The functions f0 to f`last`, each of which has `body`, with @ for the one before it.
fn functions(last: Int, body: Str) -> Text {
  lets = List.filled_by(last, n => "let f{n + 1}(n) = {body.replace("@", "f{n}")}")
  "let f0(n) = n\n{lets.join("\n")}\nkind a\ncatalog pe\n  size\n  1\n  2\n  3\n  4"
}

test "a function that would take too long or go too deep is refused" {
  too_long = "takes more than 1,000,000 steps, with the functions that it calls"
  expect refusal(functions(17, "@(n) + @(n)")) == "accepted"
  expect refusal(functions(33, "@(n) + @(n)")) == "19: f18 {too_long}"
  expect refusal(functions(33, "@(@(n))")) == "19: f18 {too_long}"
  expect refusal(functions(33, "smallest pe where @(n) > 9")) == "10: f9 {too_long}"
  expect refusal(functions(100, "{"-".repeat(99)}@(n)"))
    == "101: f100 is nested more than 10,000 deep, with the functions that it calls"
}

test "a check after a comment isn't lost to a stray line break" {
  expect refusal("kind a\n  x = 1  # deep\r  check \"cover\": no\n")
    == "2: there's a line break here that isn't LF or CR LF"
}

// Each place where a formula may stand, marked by @.
const formula_places: List<Text> = [
  "  y = @",
  "  input y = @",
  "    + @",
  `  check "c": @ > 0`,
  `  material "m" = @`,
  `  material "{@} mm" = 1`,
  "let y = @",
  "let g(n) = @",
]

// Whether someone could have meant the comma in `pair` to set off the thousands.
fn looks_like_thousands(pair: Str) -> Bool {
  (left, some(right)) = pair.cut(',') else panic("a pair has a comma")
  number.read(left) is not none and right.bytes.skip(0, ascii_set("0123456789")) == 3
}

fn pairs_of_values() -> List<Text> {
  var pairs = List<Text>()
  for left in ["0", "12", "1234", "0.5", "2.", "x1", "(1)"] {
    for comma in [",", ", ", " ,"] {
      for right in ["2", "50", "000", "100", "250.5", "1000", "1.5", "10.", ".25", "x1"] {
        pairs.push("{left}{comma}{right}")
      }
    }
  }

  pairs
}

test "a comma only parts two values if it can't be taken for part of a number" {
  place = each(formula_places)
  call = each("max(@)", "min(1, -@ * 2)", "f(@)")
  for pair in pairs_of_values() {
    line = place.replace("@", call.replace("@", pair))
    text = "let x1 = 1\nlet f(p, q) = p\nkind a\n  z = 1\n{line}"
    if looks_like_thousands(pair) {
      expect refusal(text).starts_with("5: {pair} could be one number or two")
    } else {
      expect refusal(text) == "accepted"
    }
  }
}

test "text and comments may have any comma" {
  place = each(`y = "@"`, "y = 1 # @", `check "@": yes`, `material "@ {""@""}" = 1`)
  for pair in pairs_of_values() {
    expect refusal("kind a\n  {place.replace("@", pair)}") == "accepted"
  }
}

// No two of these name the same material. Each ~ is a place where spaces don't count.
const material_names: List<Text> = [
  `~tile~`,
  `~Tile~`,
  `~ti le~`,
  `~ti  le~`,
  `~tile}~`,
  `~tile }~`,
  `~{~x~}~`,
  `~{~x~}tile~`,
  `~{~x~} tile~`,
  `~{~x+1~}~`,
  `~{~x + 1~}~`,
  `~{~x~}{~x~}~`,
  `~{~x~} {~x~}~`,
  `~{~""a""~}~`,
  `~{~"" a""~}~`,
  `~{~""{a""~}~`,
  `~{~""{ a""~}~`,
  `~x~`,
]

fn spaced_out(edit rng: Rng, name: Str) -> Text {
  name.split_inclusive('~').map(piece => piece.replace("~", draw_spaces(edit rng))).join("")
}

test "two materials are one just if their names differ by spaces that don't count" (seed: u64) {
  var rng = random.new(seed)
  name = pick(edit rng, material_names)
  for other in material_names {
    (first, second) = (spaced_out(edit rng, name), spaced_out(edit rng, other))
    parent = "kind a\n  x = 1\n  material \"{first}\" in m = 100"
    again = "  material \"{second}\" in m = 110"
    child = read("{parent}\nkind b like a\n{again}").kinds[1]
    quantities = child.materials.map((_, material) => material.quantity.expr.written())
    if other == name {
      expect quantities == ["110"]
      expect refusal("{parent}\n{again}")
        == "4: the material \"{second.replace(`""`, `"`)}\" in m is defined twice in a"
    } else {
      expect quantities == ["100", "110"] and refusal("{parent}\n{again}") == "accepted"
    }
  }
}
