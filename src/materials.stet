// Measures the materials of the whole field.
import ./bill { Amount, Bill, Entry, Label, Omission, Tally }
import ./rules { Material }
import ./sheet { Sheet }

pub fn add_up(sheet: Sheet) -> Bill {
  titles = sheet.field.rules.kinds.flat_map(kind => kind.materials.map((_, it) => it.title))
  var tally = Tally.new()
  for pipe in 0..sheet.field.pipe_count() {
    for key, material in sheet.field.kind(pipe).materials {
      tally.add(Entry { pipe, material: key, amount: measure(sheet, pipe, material) }, titles)
    }
  }

  tally.bill()
}

// If the pipe needs none of the material, its label isn't worked out.
fn measure(sheet: Sheet, pipe: Size, material: Material) -> Amount {
  scope = sheet.scope(pipe)
  quantity = scope.number(material.quantity.expr) catch fault {
    return :omitted(Omission { pipe, title: material.title, formula: material.quantity, fault })
  }

  if quantity.is_zero() { return :nothing }

  var label = Label { text: "", unit: material.unit, figures: [] }
  for piece in material.label {
    match piece {
      :words(words) => label.text.add(words)
      :formula(formula) => {
        part = scope.value(formula.expr) catch fault {
          return :omitted(Omission { pipe, title: material.title, formula, fault })
        }

        label.text.add(part.plain())
        if part is :number(figure) { label.figures.push(figure.units) }
      }
    }
  }

  :counted(label, quantity)
}
