// Adds up the materials of the whole field.
import ./evaluate { Fault }
import ./formula { Formula }
import ./number { Number, Units }
import ./rules { Material }
import ./sheet { Sheet }

pub data Bill {
  lines: List<Line>,
  omissions: List<Omission>,  // If there are any, the lines may be short.
}

// The quantity is none if it's too large to add up.
pub data Line { label: Text, unit: Text, quantity: Number? }

// A material of one pipe that couldn't be counted, and the formula that stopped it.
pub data Omission { pipe: Size, title: Text, formula: Formula, fault: Fault }

// `figures` are the numbers in the label, so that 75 mm can be listed before 100 mm.
data Label { text: Text, figures: List<Units> }
data Pile { rank: Size, figures: List<Units>, quantities: List<Number> = [] }

pub fn add_up(sheet: Sheet) -> Bill {
  titles = sheet.field.rules.kinds.flat_map(kind => kind.materials.map((_, it) => it.title))
  var piles = Map<(Text, Text), Pile>(), omissions = List<Omission>()
  for pipe in 0..sheet.field.pipe_count() {
    for _, material in sheet.field.kind(pipe).materials {
      entry = measure(sheet, pipe, material) catch omission {
        omissions.push(omission)
        continue
      }

      (label, quantity) = entry else continue
      edit pile = piles.get_or_insert_by((label.text, material.unit), () => Pile {
        rank: titles.find(material.title) else panic("the rules have this material"),
        figures: label.figures,
      })

      pile.quantities.push(quantity)
    }
  }

  in_order = piles.entry_list().sorted_by(it => (it.value.rank, it.value.figures, it.key))
  lines = in_order.map(it => Line { label: it.key.0, unit: it.key.1, quantity: total(it.value) })
  Bill { lines, omissions }
}

fn total(pile: Pile) -> Number? {
  sum = number.total(pile.quantities) catch number.Undefined(_) { return none }
  sum
}

// Returns none if the pipe needs none of the material, in which case its label isn't worked out.
fn measure(sheet: Sheet, pipe: Size, material: Material) -> (Label, Number)? {
  scope = sheet.scope(pipe)
  quantity = scope.number(material.quantity.expr) catch fault {
    fail Omission { pipe, title: material.title, formula: material.quantity, fault }
  }

  if quantity.is_zero() { return none }

  var label = Label { text: "", figures: [] }
  for piece in material.label {
    match piece {
      :words(words) => label.text.add(words)
      :formula(formula) => {
        part = scope.value(formula.expr) catch fault {
          fail Omission { pipe, title: material.title, formula, fault }
        }

        label.text.add(part.plain())
        if part is :number(figure) { label.figures.push(figure.units) }
      }
    }
  }

  (label, quantity)
}
