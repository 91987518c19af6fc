// Gives each cell the length of the longest chain of needs that starts from it.
fn heights(needs: Graph, edit calls: List<Int>) -> List<Int?> {
  work_out<Int>(needs, (cell, done) => {
    calls.push(cell)
    needs.successors(cell).map(needed => 1 + (done[needed] else panic("too early"))).max() else 0
  })
}

test "a cell that several others need is computed once, and before them" {
  var calls = List<Int>()
  expect heights(Graph.of_lists([[1, 2], [3], [3, 3], []]), edit calls) == [2, 1, 1, 0]
  expect calls == [3, 1, 2, 0]
}

test "a circle is cut short, and leaves out what only leads to it" {
  var calls = List<Int>()
  expect heights(Graph.of_lists([[1], [2], [3], [4], [1, 3]]), edit calls) fails Circle {
    cells: [4, 3],
  }

  expect heights(Graph.of_lists([[], [1]]), edit calls) fails Circle { cells: [1] }
  expect calls.is_empty()
}

type Node = Int where 0 <= it < 6

test "cells are refused just when one of them needs itself" (edges: List<(Node, Node)>) {
  var reaches = Set.of(edges)
  for middle in 0..6 {
    for start in 0..6 {
      for end in 0..6 {
        if reaches.has((start, middle)) and reaches.has((middle, end)) { reaches.add((start, end)) }
      }
    }
  }

  is_circular = any node in 0..6 { reaches.has((node, node)) }
  needs = Graph.filled_by(6, (edit graph, node) => {
    for (start, end) in edges {
      if start == node { graph.add(end) }
    }
  })

  var calls = List<Int>()
  _ = heights(needs, edit calls) catch circle {
    expect is_circular
    for at, cell in circle.cells {
      expect edges.has((cell, circle.cells[(at + 1) % circle.cells.size]))
    }

    return
  }

  expect not is_circular and calls.sorted() == [0, 1, 2, 3, 4, 5]
}
