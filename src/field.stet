// The rules laid over a plan. Each attribute of each pipe is a cell, and cells are numbered.
import graph { Graph }
import ./formula { Formula, Place }
import ./plan { Plan }
import ./rules { Attribute, Kind, Rules }
import ./value { Value }

pub type Cell = Size

pub type Field {
  pub readonly rules: Rules,
  pub readonly plan: Plan,
  first_cells: List<Cell>,  // for each pipe
  owners: List<Size>,       // for each cell
}

pub fn Field.new(take rules: Rules, take plan: Plan) -> Field {
  var first_cells = List<Cell>(), owners = List<Size>()
  for at, pipe in plan.pipes {
    first_cells.push(owners.size)
    owners.grow_by(pipe.given.size, at)
  }

  Field { rules, plan, first_cells, owners }
}

pub fn Field.pipe_count(self) -> Size { @plan.pipes.size }
pub fn Field.cell_count(self) -> Size { @owners.size }
pub fn Field.pipe_name(self, pipe: Size) -> Str { @plan.pipes[pipe].name }
pub fn Field.kind(self, pipe: Size) -> read Kind { @rules.kinds[@plan.pipes[pipe].kind] }

pub fn Field.find_cell(self, pipe: Size, name: Str) -> Cell? {
  @first_cells[pipe] + try @kind(pipe).slots.get(name)
}

pub fn Field.owner(self, cell: Cell) -> Size { @owners[cell] }
fn Field.slot(self, cell: Cell) -> Size { cell - @first_cells[@owner(cell)] }

pub fn Field.attribute(self, cell: Cell) -> read Attribute {
  @kind(@owner(cell)).attributes[@slot(cell)]
}

pub fn Field.cell_name(self, cell: Cell) -> Text {
  "{@pipe_name(@owner(cell))}.{@attribute(cell).name}"
}

pub fn Field.given(self, cell: Cell) -> read Value? { @plan.pipes[@owner(cell)].given[@slot(cell)] }

// Returns none if the plan gives the cell's value, since that stands in for any formula.
pub fn Field.formula(self, cell: Cell) -> read Formula? {
  if @given(cell) is none { @attribute(cell).formula } else { none }
}

pub fn Field.pipes_at(self, pipe: Size, place: Place) -> List<Size> {
  match place {
    :here => [pipe]
    :below => if @plan.tree.below[pipe] is some(next) { [next] } else { [] }
    :above => @plan.tree.above[pipe]
  }
}

// Lists the cells that a formula may read at this pipe. A neighbor may lack the attribute, which is
// only a fault if the formula does come to read it.
pub fn Field.cells_read(self, pipe: Size, formula: Formula) -> List<Cell> {
  var cells = List<Cell>()
  for reference in formula.reads {
    for other in @pipes_at(pipe, reference.place) {
      if @find_cell(other, reference.name) is some(cell) { cells.push(cell) }
    }
  }

  cells
}

pub fn Field.needs(self) -> Graph {
  Graph.filled_by(@cell_count(), (edit graph, cell) => {
    if @formula(cell) is some(formula) {
      for needed in @cells_read(@owner(cell), formula) { graph.add(needed) }
    }
  })
}
