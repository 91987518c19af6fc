const formulas = """
  kind main
    area = sum(above.area)
    input depth = if at_outlet then 2 else below.depth - area
  kind lateral
    input area
  """

test "a cell needs what its formula names, unless the plan gives its value" {
  known = rules.read(formulas)
  rows = "pipe,kind,into,area,depth\nA,main,,,\nB,main,A,,\nC,main,A,,1\nL,lateral,B,5,"
  field = Field.new(known, plan.read(rows, known))
  needs = field.needs().to_lists()
  expect List.filled_by(field.cell_count(), cell => {
    "{field.cell_name(cell)}: {needs[cell].map(needed => field.cell_name(needed)).join(" ")}"
  })
    == [
      "A.area: B.area C.area",
      "A.depth: A.area",
      "B.area: L.area",
      "B.depth: A.depth B.area",
      "C.area: ",
      "C.depth: ",
      "L.area: ",
    ]
}
