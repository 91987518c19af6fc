test "branches are listed under the pipe that they drain into" {
  tree = Tree.new([2, 2, none, 0])
  expect tree.outlet == 2 and tree.above == [[3], [], [0, 1], []]
}

test "pipes that don't form a tree are refused" {
  expect Tree.new([]) fails :no_pipes
  expect Tree.new([none, 0, none]) fails :two_outlets(0, 2)
  expect Tree.new([none, 1]) fails :ring([1])
  expect Tree.new([none, 2, 3, 2]) fails :ring([2, 3])
  expect Tree.new([1, 0]) fails :ring([0, 1])
}

// Follows the water from a pipe, and returns where it leaves the field, if it ever does.
fn discharge(below: [Size?], start: Size) -> Size? {
  var pipe = start
  for _ in 0..below.size { pipe = below[pipe] else return pipe }
  none
}

test "of all the ways to join five pipes, just those that drain to one outlet are accepted" {
  for code in 0..6.pow(5) {
    below: List<Size?> = List.filled_by(5, pipe => Size.of(code / 6.pow(pipe) % 6 - 1))
    outlet = discharge(below, 0)
    is_tree = outlet is not none and every pipe in 0..5 { discharge(below, pipe) == outlet }
    tree = Tree.new(below) catch _ {
      expect not is_tree
      continue
    }

    expect is_tree and tree.outlet == outlet
  }
}
