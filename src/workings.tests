import ./samples { field_of }

fn shown(formulas: Str, pipe: Str, reach: Reach = :this_pipe) -> Text {
  laid = field_of("kind tile\n  input own\n{formulas}")
  at = laid.plan.find_pipe(pipe) else panic("no such pipe")
  of_cell(Sheet.new(laid), laid.find_cell(at, "x") else panic("no x"), reach).trim_end()
}

test "workings follow a formula through its own pipe, and name each branch" {
  formulas = """
      x = area * rate + drop ^ 2 + area
      area = own + sum(above.area)
      drop = if at_outlet then 0 else own - below.own
    let rate = 0.5
    """
  expect shown(formulas, "B") == """
      x = area * rate + drop ^ 2 + area = 11 * 0.5 + (-8) ^ 2 + 11 = 80.5
      area = own + sum(above.area) = 8 + sum(L1: 1, L2: 2) = 11
      drop = if at_outlet then 0 else own - below.own = if no then ... else 8 - 16 = -8
      from the plan: own = 8
      from other pipes: L1.area = 1, L2.area = 2, A.own = 16
    """
}

test "workings can follow a formula over the whole field" {
  expect shown("  x = highest(above.x, own)", "B", :whole_field) == """
      x = highest(above.x, own) = highest(L1: 1, L2: 2, 8) = 8
      L1.x = highest(above.x, own) = highest(no branches, 1) = 1
      L2.x = highest(above.x, own) = highest(no branches, 2) = 2
      from the plan: own = 8, L1.own = 1, L2.own = 2
    """
}

test "a lookup shows why each smaller size was passed over" {
  formulas = """
      x = smallest pe where pe.flow * 2 >= own
    catalog pe
      size flow
      200 6
      100 1
      150 2
    """
  expect shown(formulas, "L3") == """
      x = smallest pe where pe.flow * 2 >= own = 150
        pe 100: 1 * 2 >= 4 -> 2 >= 4 -> no
        pe 150: 2 * 2 >= 4 -> 4 >= 4 -> yes
      from the plan: own = 4
    """
  expect shown(formulas, "A").contains("= ?\n") and shown(formulas, "A").contains("12 >= 16 -> no")
}

test "long workings take a line for each step" {
  expect shown("  x = own / 3 > 5.333333332 and not (own / 7 > 2.285714285 or own / 0 > 1)", "A")
    == """
        x = own / 3 > 5.333333332 and not (own / 7 > 2.285714285 or own / 0 > 1)
          -> 16 / 3 > 5.333333332 and not (16 / 7 > 2.285714285 or 16 / 0 > 1)
          -> 5.333333333 > 5.333333332 and not (2.285714286 > 2.285714285 or ? > 1)
          -> no
        from the plan: own = 16
      """
}

// Returns just the lines under x's own, at the outlet, where `own` is 16.
fn details_of(formula: Str, functions: Str = "") -> Text {
  text = shown(
    """
        x = {formula}
      catalog pe
        size flow
        100 10
        150 20
      let half(n) = n / 2
      let per(n) = 8 / n
      let is_big(n) = n > 12
      let pick(q) = smallest pe where pe.flow >= q
      {functions}
      """,
    "A",
  )
  text.lines()[1..].filter(line => not line.starts_with("  from ")).join("\n")
}

test "calls and sizes come from left to right, arguments first, as often as they're written" {
  expect details_of("half(4) + per(smallest pe where yes) + half(4)") == """
        half(4): n / 2 = 4 / 2 = 2
        pe 100: yes
        per(100): 8 / n = 8 / 100 = 0.08
        half(4): n / 2 = 4 / 2 = 2
    """
}

test "a call that gives a catalog's size is opened" {
  expect details_of(each("pe[pick(half(own))].flow", "pe[50 + pick(half(own))].flow")) == """
        half(16): n / 2 = 16 / 2 = 8
        pick(8): smallest pe where pe.flow >= q = 100
          pe 100: 10 >= 8 -> yes
    """
}

test "a call in the argument of a shut call is still opened" {
  expect details_of("half(per(0))") == "    per(0): 8 / n = 8 / 0 = ?"
  expect details_of("smallest pe where rank(is_big(pe.flow)) > 0", "let rank(big) = 1") == """
        pe 100: rank(is_big(10)) > 0 -> 1 > 0 -> yes
          is_big(10): n > 12 -> 10 > 12 -> no
    """
}

test "a size tried opens a call that comes to a text, or has no answer" {
  expect details_of(`smallest pe where same(kind) == "tile"`, "let same(it) = it") == """
        pe 100: same("tile") == "tile" -> "tile" == "tile" -> yes
          same("tile"): it = "tile"
    """
  expect details_of("smallest pe where pe[pick(1)].flow > per(pe.flow - 10)") == """
        pe 100: 10 > per(10 - 10) -> 10 > ? -> ?
          per(0): 8 / n = 8 / 0 = ?
    """
}

test "a call is opened wherever its figures are shown, even if its answer wasn't needed" {
  expect details_of("yes or is_big(own)") == "    is_big(16): n > 12 -> 16 > 12 -> yes"
  expect details_of("if 1 then half(2) else half(4)") == """
        half(2): n / 2 = 2 / 2 = 1
        half(4): n / 2 = 4 / 2 = 2
    """
}

test "a setting isn't opened, and one with no answer shuts the call that takes it" {
  expect details_of("usual + half(broken)", "let usual = pick(1)\nlet broken = per(0)") == ""
}

test "sizes tried don't count toward the three calls, and are listed inside the third" {
  functions = """
    let third(n) = smallest pe where is_big(pe.flow)
    let second(n) = third(n) > 0
    let first(n) = smallest pe where second(n)
    """
  expect details_of("first(1)", functions) == """
        first(1): smallest pe where second(n) = 100
          pe 100: second(1) -> yes
            second(1): third(n) > 0 -> third(1) > 0 -> 150 > 0 -> yes
              third(1): smallest pe where is_big(pe.flow) = 150
                pe 100: is_big(10) -> no
                pe 150: is_big(20) -> yes
    """
}

test "an argument that's shown rounded can't turn an opened call's answer round" {
  expect details_of("reaches(1 / 3)", "let reaches(n) = n * 3000 >= 1000") == """
        reaches(0.333333333): n * 3000 >= 1000 -> 0.333333333 * 3000 >= 1000 -> 1000 >= 1000 -> yes
    """
}
