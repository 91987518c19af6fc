// The rules laid over a plan. Each attribute of each pipe is a cell, and cells are numbered.
import graph { Graph }
import ./formula { Expr, Formula, Place, Reference }
import ./plan { Plan }
import ./rules { Attribute, Kind, Rules }
import ./value { Value }

pub type Cell = Size

pub type Field {
  pub readonly rules: Rules,
  pub readonly plan: Plan,
  first_cells: List<Cell>,  // for each pipe
  owners: List<Size>,       // for each cell
}
  claim fits(@plan, @rules) and @first_cells.size == @plan.pipes.size
  // Each pipe has a run of cells to itself, with one for each attribute, and there are no others.
  claim every at, pipe in @plan.pipes {
    @first_cells[at] + pipe.given.size <= @owners.size
      and every cell in @first_cells[at]..@first_cells[at] + pipe.given.size { @owners[cell] == at }
  }
  claim every cell, at in @owners {
    at < @plan.pipes.size and 0 <= cell - @first_cells[at] < @plan.pipes[at].given.size
  }

// Whether the plan was read for these rules.
fn fits(plan: Plan, rules: Rules) -> Bool {
  plan.pipes.size == plan.tree.below.size
    and plan.pipes.all(
      pipe => pipe.kind < rules.kinds.size
        and pipe.given.size == rules.kinds[pipe.kind].attributes.size
    )
    and rules.kinds.all(
      kind => kind.slots.all(
        (name, slot) => slot < kind.attributes.size and kind.attributes[slot].name == name
      )
    )
}

pub fn Field.new(take rules: Rules, take plan: Plan) -> Field {
  require fits(plan, rules)

  var first_cells = List<Cell>(), owners = List<Size>()
  for at, pipe in plan.pipes {
    invariant every cell, done in owners {
      done < at and 0 <= cell - first_cells[done] < plan.pipes[done].given.size
    }

    first_cells.push(owners.size)
    owners.grow_by(pipe.given.size, at)
  }

  Field { rules, plan, first_cells, owners }
}

pub fn Field.pipe_count(self) -> Size { @plan.pipes.size }
pub fn Field.cell_count(self) -> Size { @owners.size }
pub fn Field.pipe_name(self, pipe: Size) -> Str { @plan.pipes[pipe].name }
pub fn Field.kind(self, pipe: Size) -> read Kind { @rules.kinds[@plan.pipes[pipe].kind] }

pub spec fn Field.cell_of(self, pipe: Int, name: Str) -> Int? {
  kind = try @rules.kinds.get((try @plan.pipes.get(pipe)).kind)
  (try @first_cells.get(pipe)) + try kind.slots.get(name)
}

pub fn Field.find_cell(self, pipe: Size, name: Str) -> Cell? {
  claim result == @cell_of(pipe, name)

  // No two attributes or pipes share a cell.
  claim if result is some(cell) {
    cell < @cell_count() and @owner(cell) == pipe and @attribute(cell).name == name
  }

  @first_cells[pipe] + try @kind(pipe).slots.get(name)
}

pub fn Field.owner(self, cell: Cell) -> Size { @owners[cell] }
fn Field.slot(self, cell: Cell) -> Size { cell - @first_cells[@owner(cell)] }

pub fn Field.attribute(self, cell: Cell) -> read Attribute {
  @kind(@owner(cell)).attributes[@slot(cell)]
}

pub fn Field.cell_name(self, cell: Cell) -> Text {
  "{@pipe_name(@owner(cell))}.{@attribute(cell).name}"
}

pub fn Field.given(self, cell: Cell) -> read Value? { @plan.pipes[@owner(cell)].given[@slot(cell)] }

// Returns none if the plan gives the cell's value, since that stands in for any formula.
pub fn Field.formula(self, cell: Cell) -> read Formula? {
  if @given(cell) is none { @attribute(cell).formula } else { none }
}

// Whether `other` is at that place, as seen from `pipe`.
pub spec fn Field.is_at(self, pipe: Int, place: Place, other: Int) -> Bool {
  match place {
    :here => other == pipe
    :below => @plan.tree.below.get(pipe) is some(some(into)) and into == other
    :above => @plan.tree.below.get(other) is some(some(into)) and into == pipe
  }
}

// Whether a formula at this pipe names that cell.
pub spec fn Field.names(self, pipe: Int, expr: Expr, cell: Int) -> Bool {
  any reference: Reference { expr.names(reference) and @refers_to(pipe, reference, cell) }
}

pub spec fn Field.refers_to(self, pipe: Int, reference: Reference, cell: Int) -> Bool {
  any other: Size {
    @is_at(pipe, reference.place, other) and @cell_of(other, reference.name) == cell
  }
}

// Whether a cell is worked out by a formula that names the other.
pub spec fn Field.depends_on(self, cell: Int, other: Int) -> Bool {
  0 <= cell < @owners.size
    and @formula(Size(cell)) is some(formula)
    and @names(@owners[cell], formula.expr, other)
}

pub fn Field.pipes_at(self, pipe: Size, place: Place) -> List<Size> {
  claim every other: Size { result.has(other) == @is_at(pipe, place, other) }

  match place {
    :here => [pipe]
    :below => if @plan.tree.below[pipe] is some(next) { [next] } else { [] }
    :above => @plan.tree.above[pipe]
  }
}

// Lists the cells that a formula may read at this pipe. A neighbor may lack the attribute, which is
// only a fault if the formula does come to read it.
pub fn Field.cells_read(self, pipe: Size, formula: Formula) -> List<Cell> {
  claim every cell: Cell { result.has(cell) == @names(pipe, formula.expr, cell) }

  var cells = List<Cell>()
  for at, reference in formula.reads {
    invariant every cell: Cell {
      cells.has(cell) == any done in 0..at { @refers_to(pipe, formula.reads[done], cell) }
    }

    @add_cells(pipe, reference, edit cells)
  }

  cells
}

fn Field.add_cells(self, pipe: Size, reference: Reference, edit cells: List<Cell>) {
  claim every cell: Cell {
    cells.has(cell) == ((old cells).has(cell) or @refers_to(pipe, reference, cell))
  }

  others = @pipes_at(pipe, reference.place)
  for at, other in others {
    invariant every cell: Cell {
      cells.has(cell)
        == ((old cells).has(cell)
          or any done in 0..at { @cell_of(others[done], reference.name) == cell })
    }

    if @find_cell(other, reference.name) is some(cell) { cells.push(cell) }
  }
}

pub fn Field.needs(self) -> Graph {
  claim result.node_count == @cell_count()

  // No need is missing, and none is spare.
  claim every cell in 0..result.node_count {
    every other: u32 {
      result.successors(cell).has(other) == @depends_on(cell, other)
    }
  }

  var needs = Graph.new()
  for cell in 0..@cell_count() {
    invariant needs.node_count == cell and is_between_nodes(needs)

    add_node(edit needs, @cells_needed(cell))
  }

  needs
}

fn Field.cells_needed(self, cell: Cell) -> List<Cell> {
  claim every other: Cell { result.has(other) == @depends_on(cell, other) }

  @cells_read(@owner(cell), @formula(cell) else return [])
}

// No edge is waiting for its node to be ended.
spec fn is_between_nodes(needs: Graph) -> Bool {
  needs.first_edge(needs.node_count) == needs.targets.size
}

fn add_node(edit needs: Graph, cells: [Cell]) {
  proved require is_between_nodes(needs)
  claim is_between_nodes(needs) and needs.node_count == (old needs).node_count + 1
  claim every node in 0..(old needs).node_count {
    needs.successors(node) == (old needs).successors(node)
  }

  claim every other: u32 {
    needs.successors((old needs).node_count).has(other) == cells.has(Size(other))
  }

  for cell in cells { needs.add(cell) }
  needs.end_node()
}
