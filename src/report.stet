// The report on a whole field.
import unicode
import ./evaluate { Outcome }
import ./number { Places }
import ./rules { Column }
import ./sheet { Sheet }
import ./workings

pub data Report { text: Text, is_sound: Bool }

const usual_places: Places = 3

pub fn write(sheet: Sheet) -> Report {
  var sections: List<Text> = [pipe_table(sheet)]
  problems = list_problems(sheet)
  if not problems.is_empty() {
    sections.push("COULDN'T BE WORKED OUT\n{problems.join("\n")}")
  }

  Report { text: sections.join("\n"), is_sound: problems.is_empty() }
}

fn pipe_table(sheet: Sheet) -> Text {
  field = sheet.field
  columns = field.rules.columns
  layout: List<Text> = ["pipe", "kind", "into"]
  var rows: List<List<Text>> = [layout + columns.map(column => column.name)]
  for pipe, into in field.plan.tree.below {
    target = if into is some(next) { field.pipe_name(next) } else { "(outlet)" }
    start: List<Text> = [field.pipe_name(pipe), field.kind(pipe).name, target]
    rows.push(start + columns.map(column => table_entry(sheet, pipe, column)))
  }

  alignments = layout.map(_ => unicode.Align.left) + columns.map(_ => unicode.Align.right)
  "PIPES\n{unicode.format_table(rows, alignments)}"
}

fn table_entry(sheet: Sheet, pipe: Size, column: Column) -> Text {
  cell = sheet.field.find_cell(pipe, column.name) else return "-"
  :known(known) = sheet.outcome(cell) else return "?"
  match known {
    :number(figure) => if column.places is some(places) {
      figure.fixed(places)
    } else {
      figure.trimmed(usual_places)
    }
    :text(text) => text
    :truth(_) => known.written()
  }
}

// Lists only the cells where trouble starts, and not those that depend on them.
fn list_problems(sheet: Sheet) -> List<Text> {
  var problems = List<Text>()
  for cell in 0..sheet.field.cell_count() {
    if sheet.outcome(cell) is :unknown(:problem(reason)) {
      shown = workings.of_cell(sheet, cell, :this_pipe)
      problems.push("{sheet.field.cell_name(cell)}: {reason}\n{shown}")
    }
  }

  problems
}
