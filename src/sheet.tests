import ./samples { field_of, five_pipes }

fn described(sheet: Sheet, pipe: Size) -> Text {
  cell = sheet.field.find_cell(pipe, "x") else return "-"
  match sheet.outcome(cell) {
    :known(known) => known.written()
    :unknown(:problem(reason)) => "({reason})"
    :unknown(:blocked(cause)) => "({sheet.field.cell_name(cause)})"
  }
}

// Returns each pipe's x, in the order of the plan.
fn column(rules_text: Str, plan_text: Str = five_pipes) -> Text {
  laid = field_of(rules_text, plan_text)
  worked = Sheet.new(laid)
  List.filled_by(laid.pipe_count(), pipe => described(worked, pipe)).join(" ")
}

// The pipes are L1, A, L2, B and L3.
fn across(formula: Str) -> Text { column("kind tile\n  x = {formula}\n  input own") }

fn alone(formula: Str) -> Text {
  column("kind tile\n  x = {formula}", "pipe,kind,into\nA,tile,")
}

test "arithmetic and logic" {
  expect alone("10 - 2 - 3 * 4 / 8") == "6.5" and alone("-2 ^ 2 + 2 ^ 3 ^ 2") == "508"
  expect alone("min(3, 1, 2) + max(3, 5) * 10 + abs(-100) + sqrt(1000000)") == "1151"
  expect alone("round(2.5) * 100 + floor(1.9) * 10 + ceil(1.1)") == "312"
  expect alone("1 < 2 and 2 <= 2 and 3 > 2 and 2 >= 2 and 1 != 2 and 1 / 3 * 3 == 1") == "yes"
  expect alone("2 < 2 or 3 <= 2 or 2 > 2 or 1 >= 2 or not yes or kind != \"tile\"") == "no"
  expect alone("if no then 1 / 0 else pipe") == `"A"`
  expect alone("(no and 1 / 0 > 1) or yes or below.at_outlet") == "yes"
}

test "a formula may be 160 brackets deep" {
  expect alone("{"(1 + ".repeat(160)}1{")".repeat(160)}") == "161"
}

test "totals gather toward the outlet, and depths pass back up" {
  expect across("own + sum(above.x)") == "1 31 2 11 4"
  expect across("if at_outlet then 100 else below.x - own") == "91 100 90 92 96"
  expect across("highest(above.own, 3)") == "3 8 3 3 3"
  expect across("if branches > 0 then lowest(above.own) else 0") == "0 4 0 1 0"
  expect across("count(above.own * 4 >= own)") == "0 2 0 1 0"
  expect across("any(above.branches > 0)") == "no yes no no no"
  expect across("all(above.own > 1)") == "yes yes yes no yes"
}

test "the order follows from the formulas, however often it turns round" {
  expect column("""
    kind tile
      x = share + sum(above.x)
      share = own / whole * 31
      whole = if at_outlet then area else below.whole
      area = own + sum(above.area)
      input own
    """)
    == "1 31 2 11 4"
}

test "a formula with no answer says why" {
  expect alone("1 / 0") == "(it divides by zero)"
  expect alone("below.x") == "(there's no pipe below the outlet)"
  expect alone("highest(above.x)") == "(there's no branch above to be the highest)"
  expect alone("kind + 1") == `("tile" isn't a number)`
  expect alone("yes and 1") == "(1 isn't yes or no)"
  expect alone("kind == 1") == `("tile" can't be compared with 1)`
}

test "a total is unknown if a branch is, and other pipes carry on" {
  expect across("1 / (own - 2) + sum(above.x)") == "-1 (L2.x) (it divides by zero) (L2.x) 0.5"
  expect column("kind a\n  x = sum(above.x)\nkind b", "pipe,kind,into\nA,a,\nB,b,A")
    == "(B is of the kind b, which has no x) -"
}

test "a value in the plan stands in for a formula" {
  expect column("kind a\n  input x = 1 + sum(above.x)", "pipe,kind,into,x\nA,a,,\nB,a,A,7\nC,a,B,")
    == "8 7 1"
}

// Each pipe drains into an earlier one, and the plan lists them from either end.
test "a total has each pipe upstream once" (joins: List<(u8, i16)>, is_reversed: Bool) {
  var below: List<Int?> = [none], shares: List<Int> = [1]
  for (into, share) in joins {
    below.push(into % below.size)
    shares.push(share)
  }

  var totals = List.filled(below.size, 0), rows = List<Text>()
  for pipe, share in shares {
    var at: Int? = pipe
    while at is some(reached) {
      totals[reached] += share
      at = below[reached]
    }

    rows.push("P{pipe},tile,{below[pipe].map(into => "P{into}") else ""},{share}")
  }

  if is_reversed {
    rows.reverse()
    totals.reverse()
  }

  expect column(
    "kind tile\n  input own\n  x = own + sum(above.x)",
    "pipe,kind,into,own\n{rows.join("\n")}",
  ) == totals.map(total => "{total}").join(" ")
}

fn with_tile(formula: Str) -> Text {
  column(
    "kind tile\n  input own\n  x = {formula}\ncatalog pe\n  size flow\n  200 9\n  100 2\n  150 4"
  )
}

test "a lookup picks the smallest size that qualifies, or says that none does" {
  expect with_tile("smallest pe where pe.flow >= own")
    == "100 (no size of pe qualifies) 100 200 150"
  expect with_tile("smallest pe where pe.size > highest(above.x, 0)") == "100 200 100 150 100"
}

test "a row that can't be judged isn't passed over" {
  expect with_tile("smallest pe where 1 / (pe.flow - own) > 0")
    == "100 (no size of pe qualifies) (it divides by zero) 200 (it divides by zero)"
}

test "a larger size that can't be judged doesn't spoil a smaller one that qualifies" {
  expect with_tile("smallest pe where sqrt(5 - pe.flow) > 0 and pe.flow >= min(own, 4)")
    == "100 150 100 150 150"
}

test "a catalog's other columns are read by size" {
  expect with_tile("pe[if at_outlet then 125 else min(own, 2) * 100].flow")
    == "2 (pe doesn't list the size 125) 9 9 9"
}

test "a catalog can say that a size isn't stocked" {
  expect alone("smallest pe where pe.stocked\ncatalog pe\n  size stocked\n  1 no\n  2 yes") == "2"
}

test "a lookup agrees with trying the sizes in turn" (flows: Map<u8, u8>, needed: u8) {
  if flows.is_empty() { return }
  rows = flows.map((size, flow) => "  {size} {flow}").join("\n")
  var expected = "(no size of pe qualifies)"
  for size in reverse 0..256 {
    if flows.get(u8(size)) is some(flow) and flow >= needed { expected = "{size}" }
  }

  expect alone("smallest pe where pe.flow >= {needed}\ncatalog pe\n  size flow\n{rows}") == expected
}

test "formulas share settings and functions" {
  expect column("""
    kind tile
      input own
      x = mix(own, sum(above.own))
    let rate = 10
    let scaled(a) = a * rate
    let mix(a, b) = scaled(b)
      + a
    """)
    == "1 136 2 38 4"
}

test "a setting is worked out once, however often it's used" {
  doublings = List.filled_by(49, n => "let a{n + 1} = a{n} + a{n}").join("\n")
  expect alone("a49\nlet a0 = 1\n{doublings}") == "{2.pow(49)}"
}

test "a setting with no answer only spoils the figures that use it" {
  lets = "let broken = 1 / 0\nlet later = broken + 1"
  expect alone("later\n{lets}") == "(in the setting broken, it divides by zero)"
  expect alone("if no then later else 5\n{lets}") == "5"
}

test "a fault names the setting where it starts, however far it's passed on" (steps: u8) {
  broken = each("1 / 0", "sqrt(-1)", "10 ^ 16", "yes + 1", "pe[2].size", "smallest pe where no")
  listing = "catalog pe\n  size\n  1"
  passing_on = List.filled_by(steps, n => "let s{n + 1} = s{n} + 1").join("\n")
  lets = "let s0 = {broken}\n{passing_on}\nlet f(n) = n * s{steps}"
  reason = alone("{broken}\n{listing}").trim_prefix("(")
  expect alone("{each("s{steps}", "f(2)")}\n{lets}\n{listing}") == "(in the setting s0, {reason}"
}
