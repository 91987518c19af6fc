import ./samples { field_of }

fn shown(formulas: Str, pipe: Str, reach: Reach = :this_pipe) -> Text {
  laid = field_of("kind tile\n  input own\n{formulas}")
  at = laid.plan.find_pipe(pipe) else panic("no such pipe")
  of_cell(Sheet.new(laid), laid.find_cell(at, "x") else panic("no x"), reach).trim_end()
}

test "workings follow a formula through its own pipe, and name each branch" {
  formulas = """
      x = area * rate + drop ^ 2 + area
      area = own + sum(above.area)
      drop = if at_outlet then 0 else own - below.own
    let rate = 0.5
    """
  expect shown(formulas, "B") == """
      x = area * rate + drop ^ 2 + area = 11 * 0.5 + (-8) ^ 2 + 11 = 80.5
      area = own + sum(above.area) = 8 + sum(L1: 1, L2: 2) = 11
      drop = if at_outlet then 0 else own - below.own = if no then ... else 8 - 16 = -8
      from the plan: own = 8
      from other pipes: L1.area = 1, L2.area = 2, A.own = 16
    """
}

test "workings can follow a formula over the whole field" {
  expect shown("  x = highest(above.x, own)", "B", :whole_field) == """
      x = highest(above.x, own) = highest(L1: 1, L2: 2, 8) = 8
      L1.x = highest(above.x, own) = highest(no branches, 1) = 1
      L2.x = highest(above.x, own) = highest(no branches, 2) = 2
      from the plan: own = 8, L1.own = 1, L2.own = 2
    """
}

test "a lookup shows why each smaller size was passed over" {
  formulas = """
      x = smallest pe where pe.flow * 2 >= own
    catalog pe
      size flow
      200 6
      100 1
      150 2
    """
  expect shown(formulas, "L3") == """
      x = smallest pe where pe.flow * 2 >= own = 150
        pe 100: 1 * 2 >= 4 -> 2 >= 4 -> no
        pe 150: 2 * 2 >= 4 -> 4 >= 4 -> yes
      from the plan: own = 4
    """
  expect shown(formulas, "A").contains("= ?\n") and shown(formulas, "A").contains("12 >= 16 -> no")
}

test "long workings take a line for each step" {
  expect shown("  x = own / 3 > 5.333333332 and not (own / 7 > 2.285714285 or own / 0 > 1)", "A")
    == """
        x = own / 3 > 5.333333332 and not (own / 7 > 2.285714285 or own / 0 > 1)
          -> 16 / 3 > 5.333333332 and not (16 / 7 > 2.285714285 or 16 / 0 > 1)
          -> 5.333333333 > 5.333333332 and not (2.285714286 > 2.285714285 or ? > 1)
          -> no
        from the plan: own = 16
      """
}
