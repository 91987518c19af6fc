// How the pipes of a field join. Pipes are numbered from 0, in the order of the plan.
import graph

pub type Tree {
  pub readonly outlet: Size,
  pub readonly below: List<Size?>,       // the pipe that each one drains into
  pub readonly above: List<List<Size>>,  // the branches that drain straight into each one
}
  claim @above.size == @below.size and @outlet < @below.size
  claim every pipe, into in @below {
    if into is some(next) { next < @below.size and pipe != @outlet } else { pipe == @outlet }
  }
  // A pipe's branches are just those that drain into it, and each is listed once.
  claim every pipe, branches in @above { lists_branches(branches, @below, pipe) }

pub spec fn lists_branches(branches: [Size], below: [Size?], pipe: Int) -> Bool {
  branches
    == range_list(0, below.size).filter(branch => below[branch] is some(into) and into == pipe)
}

pub type NotATree =
  | no_pipes
  | two_outlets(Size, Size)
  | ring(List<Size>)  // Each of these drains into the next, and the last into the first.

pub fn Tree.new(below: [Size?]) -> Tree {
  require every into in below {
    if into is some(next) { next < below.size }
  }

  claim if succeeds { result.below == below }

  if below.is_empty() { fail NotATree.no_pipes }
  if find_ring(below) is some(ring) { fail NotATree.ring(ring) }
  outlet = below.find_where(into => into is none) else panic("with no ring, some pipe is the last")
  for pipe, into in below {
    if into is none and pipe != outlet { fail NotATree.two_outlets(outlet, pipe) }
  }

  Tree { outlet, below: copy below, above: list_branches(below) }
}

fn find_ring(below: [Size?]) -> List<Size>? {
  flow = graph.Graph.of(below, (edit edges, into) => if into is some(next) { edges.add(next) })
  _ = flow.reverse_toposort() catch cycle { return cycle.nodes.map(pipe => Size(pipe)) }
  none
}

fn list_branches(below: [Size?]) -> List<List<Size>> {
  require every into in below {
    if into is some(next) { next < below.size }
  }

  claim result.size == below.size
  claim every pipe, branches in result { lists_branches(branches, below, pipe) }

  var above = List.filled(below.size, List<Size>())
  for branch, into in below {
    invariant every pipe, branches in above {
      branches == range_list(0, branch).filter(done => below[done] is some(to) and to == pipe)
    }

    if into is some(next) { above[next].push(branch) }
  }

  above
}

// Nothing is lost or counted twice on the way down. If each pipe's total is its own share plus the
// totals of its branches, then the total at the outlet is the sum of all the shares.
pub proof fn outlet_gets_each_share_once(tree: Tree, share: [Int], total: [Int]) {
  require share.size == tree.below.size, total.size == tree.below.size
  require every pipe in 0..total.size {
    total[pipe] == share[pipe] + tree.above[pipe].sum(branch => total[branch])
  }

  claim total[tree.outlet] == share.sum()

  // What all the pipes receive is what they all pass on, and the outlet passes on nothing.
  pipes = range_list(0, total.size)
  prove every pipe in pipes {
    tree.above[pipe].sum(branch => total[branch])
      == pipes.sum(branch => carried(tree.below, total, branch, pipe))
  } by {
    receives(tree.below, total, pipe, total.size)
  }

  prove every branch in pipes {
    pipes.sum(pipe => carried(tree.below, total, branch, pipe))
      == if branch == tree.outlet { 0 } else { total[branch] }
  } by {
    passes_on(tree.below, total, branch, total.size)
  }

  sum_by_rows_or_columns(
    pipes,
    pipes,
    (pipe, branch) => carried(tree.below, total, branch, pipe),
    pipe => total[pipe] - share[pipe],
    branch => if branch == tree.outlet { 0 } else { total[branch] },
  )
  all_but_one(share, total, tree.outlet, total.size)
}

// How much goes straight from one pipe into another.
spec fn carried(below: [Size?], total: [Int], branch: Int, pipe: Int) -> Int {
  if below.get(branch) is some(some(into)) and into == pipe { total.get(branch) else 0 } else { 0 }
}

proof fn receives(below: [Size?], total: [Int], pipe: Int, count: Int) {
  require 0 <= count <= below.size, total.size == below.size
  claim range_list(0, count)
      .filter(branch => below[branch] is some(into) and into == pipe)
      .sum(branch => total[branch])
    == range_list(0, count).sum(branch => carried(below, total, branch, pipe))
}

proof fn passes_on(below: [Size?], total: [Int], branch: Int, count: Int) {
  require 0 <= branch < below.size, total.size == below.size, count >= 0
  claim range_list(0, count).sum(pipe => carried(below, total, branch, pipe))
    == if below[branch] is some(into) and into < count { total[branch] } else { 0 }
}

proof fn all_but_one(share: [Int], total: [Int], outlet: Size, count: Int) {
  require 0 <= count <= total.size, share.size == total.size, outlet < total.size
  claim range_list(0, count).sum(branch => if branch == outlet { 0 } else { total[branch] })
      - range_list(0, count).sum(pipe => total[pipe] - share[pipe])
    == share[..count].sum() - if outlet < count { total[outlet] } else { 0 }
}
