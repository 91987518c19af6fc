// Works through cells that need one another, each after those that it needs.
//
// Cells are numbered from 0, and the graph has an edge from a cell to each one that it needs.
// Nothing here recurses, so a main may be any number of pipes long.
import graph { Graph }

// Each cell needs the next, and the last needs the first.
pub data Circle { cells: List<Int> }

// Calls `compute` once for each cell, with the results so far, and returns them all.
pub fn work_out<T: Owned>(needs: Graph, compute: fn(Size, [T?]) -> T) -> List<T?> {
  claim if succeeds {
    result.size == needs.node_count and every cell in result { cell is not none }
  }

  // Each result is what `compute` gave for that cell, from results that have been kept since.
  claim if succeeds {
    every cell in 0..result.size {
      any done: List<T?> {
        grows_into(done, result) and identical(result[cell], result_of(cell, done, compute))
      }
    }
  }

  claim if fails { fill never called }
  claim if fails circle { is_circle(circle.cells, needs) }

  order = find_order(needs)
  var results: List<T?> = List.filled_by(needs.node_count, _ => none)
  for at, cell in order {
    invariant every other in 0..results.size {
      (results[other] is not none) == order[..at].has(u32(other))
    }

    invariant every other in 0..results.size {
      results[other] is none or any done: List<T?> {
        grows_into(done, results) and identical(results[other], result_of(other, done, compute))
      }
    }

    fill(edit results, cell, needs, compute)
  }

  results
}

pub spec fn grows_into<T: Exact>(earlier: [T?], later: [T?]) -> Bool {
  earlier.size == later.size
    and every cell, result in earlier { result is none or identical(result, later[cell]) }
}

// This is the only call of `compute`, so these conditions hold for every cell that's computed.
fn fill<T: Owned>(edit results: List<T?>, cell: Size, needs: Graph, compute: fn(Size, [T?]) -> T) {
  proved require cell < results.size and results.size == needs.node_count

  // It hasn't been computed before, and all that it needs has.
  proved require results[cell] is none
  proved require every needed in needs.successors(cell) {
    needed < results.size and results[needed] is not none
  }

  claim results.size == old results.size
  claim every other in 0..results.size {
    (results[other] is not none) == (other == cell or (old results)[other] is not none)
  }

  claim grows_into(old results, results)
  claim identical(results[cell], result_of(cell, old results, compute))

  results[cell] = result_of(cell, results, compute)
}

// Its result is optional so that a claim can say that the call did return.
pub fn result_of<T: Owned>(cell: Size, done: [T?], compute: fn(Size, [T?]) -> T) -> T? {
  compute(cell, done)
}

fn find_order(needs: Graph) -> List<u32> {
  claim if succeeds {
    result.all_distinct(cell => cell)
      and (every cell in result { cell < needs.node_count })
      and every cell in 0..needs.node_count { result.has(u32(cell)) }
  }

  claim if succeeds {
    every at, cell in result {
      every needed in needs.successors(cell) { result[..at].has(needed) }
    }
  }

  claim if fails circle { is_circle(circle.cells, needs) }

  order = needs.reverse_toposort() catch cycle { fail shortest_circle(needs, cycle) }

  // It has every cell and is no longer than that, so it has none twice.
  proof pigeonhole(range_list(0, needs.node_count), cell => u32.wrap(cell), order)
  order
}

// The first circle that's found may wander over the whole field. Its last step is the one that
// closed it, so the shortest way round from there usually stays near the mistake.
fn shortest_circle(needs: Graph, found: graph.Cycle) -> Circle {
  claim is_circle(result.cells, needs)

  start = Int(found.nodes.last() else panic("a cycle has a node"))
  var cells = needs.shortest_path(start, cell => cell == start) else panic("it's on a cycle")
  _ = cells.pop()
  if not is_circle(cells, needs) { panic("a path back to its start is a circle") }
  Circle { cells }
}

fn is_circle(cells: [Int], needs: Graph) -> Bool {
  not cells.is_empty() and every at, cell in cells {
    0 <= cell < needs.node_count
      and needs.successors(cell).any(needed => needed == cells[(at + 1) % cells.size])
  }
}
