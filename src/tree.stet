// How the pipes of a field join. Pipes are numbered from 0, in the order of the plan.
import graph

pub type Tree {
  pub readonly outlet: Size,
  pub readonly below: List<Size?>,       // the pipe that each one drains into
  pub readonly above: List<List<Size>>,  // the branches that drain straight into each one
}
  claim @above.size == @below.size and @outlet < @below.size
  claim every pipe, into in @below {
    if into is some(next) { next < @below.size and pipe != @outlet } else { pipe == @outlet }
  }
  // A pipe's branches are just those that drain into it, and each is listed once.
  claim every pipe, branches in @above { lists_branches(branches, @below, pipe) }
  // The water of every pipe reaches the outlet.
  claim every pipe in 0..@below.size { flows_to(@below, pipe, @below.size) == @outlet }

// Where water has got to after this many steps down from a pipe. It stops at one with none below.
pub spec fn flows_to(below: [Size?], pipe: Int, steps: Int) -> Int {
  if steps > 0 and below.get(pipe) is some(some(next)) {
    flows_to(below, next, steps - 1)
  } else {
    pipe
  }
}

pub spec fn lists_branches(branches: [Size], below: [Size?], pipe: Int) -> Bool {
  branches
    == range_list(0, below.size).filter(branch => below[branch] is some(into) and into == pipe)
}

pub type NotATree =
  | no_pipes
  | two_outlets(Size, Size)
  | ring(List<Size>)  // Each of these drains into the next, and the last into the first.

pub fn Tree.new(below: [Size?]) -> Tree {
  require every into in below {
    if into is some(next) { next < below.size }
  }

  claim if succeeds { result.below == below }

  if below.is_empty() { fail NotATree.no_pipes }
  if find_ring(below) is some(ring) { fail NotATree.ring(ring) }
  outlet = below.find_where(into => into is none) else panic("with no ring, some pipe is the last")
  for pipe, into in below {
    if into is none and pipe != outlet { fail NotATree.two_outlets(outlet, pipe) }
  }

  Tree { outlet, below: copy below, above: list_branches(below) }
}

fn find_ring(below: [Size?]) -> List<Size>? {
  claim if result is none {
    every pipe in 0..below.size { below.get(flows_to(below, pipe, below.size)) is some(none) }
  }

  flow = graph.Graph.of(below, (edit edges, into) => if into is some(next) { edges.add(next) })
  _order = flow.reverse_toposort() catch cycle { return cycle.nodes.map(pipe => Size(pipe)) }
  prove every pipe, into in below {
    if into is some(next) { flow.successors(pipe).any(it => it == next) }
  }

  prove every at in 0.._order.size {
    below.get(flows_to(below, _order[at], below.size)) is some(none)
  } by {
    runs_out(below, _order, at, below.size)
  }

  none
}

// If each pipe is listed after the one below it, water can only move toward the start of the list.
proof fn runs_out(below: [Size?], order: [u32], at: Int, steps: Int) {
  require 0 <= at < order.size, at <= steps
  require every i, pipe in order {
    pipe < below.size
      and if below[pipe] is some(next) {
        any j in 0..i { order[j] == next }
      }
  }

  claim below.get(flows_to(below, order[at], steps)) is some(none)
  decreases at

  if below[order[at]] is some(next)
      and order[..at].find_where(pipe => pipe == next) is some(earlier) {
    runs_out(below, order, earlier, steps - 1)
  }
}

fn list_branches(below: [Size?]) -> List<List<Size>> {
  require every into in below {
    if into is some(next) { next < below.size }
  }

  claim result.size == below.size
  claim every pipe, branches in result { lists_branches(branches, below, pipe) }

  var above = List.filled(below.size, List<Size>())
  for branch, into in below {
    invariant every pipe, branches in above {
      branches == range_list(0, branch).filter(done => below[done] is some(to) and to == pipe)
    }

    if into is some(next) { above[next].push(branch) }
  }

  above
}

// Nothing is lost or counted twice on the way down. If each pipe's total is its own share plus the
// totals of its branches, then the total at the outlet is the sum of all the shares.
pub proof fn outlet_gets_each_share_once(tree: Tree, share: [Int], total: [Int]) {
  require share.size == tree.below.size, total.size == tree.below.size
  require every pipe in 0..total.size {
    total[pipe] == share[pipe] + tree.above[pipe].sum(branch => total[branch])
  }

  claim total[tree.outlet] == share.sum()

  // What all the pipes receive is what they all pass on, and the outlet passes on nothing.
  pipes = range_list(0, total.size)
  prove every pipe in pipes {
    tree.above[pipe].sum(branch => total[branch])
      == pipes.sum(branch => carried(tree.below, total, branch, pipe))
  } by {
    receives(tree.below, total, pipe, total.size)
  }

  prove every branch in pipes {
    pipes.sum(pipe => carried(tree.below, total, branch, pipe))
      == if branch == tree.outlet { 0 } else { total[branch] }
  } by {
    passes_on(tree.below, total, branch, total.size)
  }

  sum_by_rows_or_columns(
    pipes,
    pipes,
    (pipe, branch) => carried(tree.below, total, branch, pipe),
    pipe => total[pipe] - share[pipe],
    branch => if branch == tree.outlet { 0 } else { total[branch] },
  )
  all_but_one(share, total, tree.outlet, total.size)
}

// How much goes straight from one pipe into another.
spec fn carried(below: [Size?], total: [Int], branch: Int, pipe: Int) -> Int {
  if below.get(branch) is some(some(into)) and into == pipe { total.get(branch) else 0 } else { 0 }
}

proof fn receives(below: [Size?], total: [Int], pipe: Int, count: Int) {
  require 0 <= count <= below.size, total.size == below.size
  claim range_list(0, count)
      .filter(branch => below[branch] is some(into) and into == pipe)
      .sum(branch => total[branch])
    == range_list(0, count).sum(branch => carried(below, total, branch, pipe))
}

proof fn passes_on(below: [Size?], total: [Int], branch: Int, count: Int) {
  require 0 <= branch < below.size, total.size == below.size, count >= 0
  claim range_list(0, count).sum(pipe => carried(below, total, branch, pipe))
    == if below[branch] is some(into) and into < count { total[branch] } else { 0 }
}

proof fn all_but_one(share: [Int], total: [Int], outlet: Size, count: Int) {
  require 0 <= count <= total.size, share.size == total.size, outlet < total.size
  claim range_list(0, count).sum(branch => if branch == outlet { 0 } else { total[branch] })
      - range_list(0, count).sum(pipe => total[pipe] - share[pipe])
    == share[..count].sum() - if outlet < count { total[outlet] } else { 0 }
}
