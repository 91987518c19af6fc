// One figure, with the workings that lead to it.
import ./field { Cell }
import ./output { Output }
import ./sheet { Sheet }
import ./workings { Reach }

pub fn write(sheet: Sheet, cell: Cell, reach: Reach) -> Output {
  claim result.is_sound == (sheet.outcome(cell) is :known(_))

  outcome = sheet.outcome(cell)
  answer = match outcome {
    :known(known) => " = {known.written()}"
    :unknown(:problem(reason)) => ": {reason}"
    :unknown(:blocked(cause)) =>
      ": depends on {sheet.field.cell_name(cause)}, which couldn't be worked out"
  }

  Output {
    text: "{sheet.field.cell_name(cell)}{answer}\n{workings.of_cell(sheet, cell, reach)}",
    is_sound: outcome is :known(_),
  }
}
