// Measures the materials of the whole field.
import ./bill { Amount, Bill, Entry, Omission, Portion, Tally }
import ./characters { trim_spaces }
import ./number { Units }
import ./product { Product }
import ./rules { Material, MaterialKey }
import ./sheet { Sheet }

pub fn add_up(sheet: Sheet) -> Bill {
  // Each material of each pipe is in the bill once, with that pipe's own amount.
  claim covers_first(sheet, result.entries, sheet.field.pipe_count())
  claim are_measured(sheet, result.entries)

  var tally = Tally.new()
  for pipe in 0..sheet.field.pipe_count() { add_pipe(edit tally, sheet, pipe) }

  tally.bill()
}

fn add_pipe(edit tally: Tally, sheet: Sheet, pipe: Size) {
  proved require are_measured(sheet, tally.entries)
  claim are_measured(sheet, tally.entries)
  claim if covers_first(sheet, (old tally).entries, pipe) {
    covers_first(sheet, tally.entries, pipe + 1)
  }

  materials = sheet.field.kind(pipe).materials
  for key, material in materials {
    invariant are_measured(sheet, tally.entries)
    invariant every other: Size {
      every done: MaterialKey {
        count_of(tally.entries, other, done) - count_of((old tally).entries, other, done)
          == if other == pipe and has_material(sheet, pipe, done) and not _rest.has(done) {
            1
          } else {
            0
          }
      }
    }

    tally.add(Entry { pipe, material: key, amount: measure(sheet, pipe, material) }, material.rank)
  }
}

// There's one entry for each material of the first `pipe_count` pipes, and no others.
spec fn covers_first(sheet: Sheet, entries: [Entry], pipe_count: Int) -> Bool {
  every pipe: Size {
    every key: MaterialKey {
      count_of(entries, pipe, key)
        == if pipe < pipe_count and has_material(sheet, pipe, key) { 1 } else { 0 }
    }
  }
}

// Each entry has its own pipe's amount of its own material.
spec fn are_measured(sheet: Sheet, entries: [Entry]) -> Bool {
  every entry in entries {
    has_material(sheet, entry.pipe, entry.material)
      and sheet.field.kind(entry.pipe).materials.get(entry.material) is some(material)
      and measure(sheet, entry.pipe, material) returns _
      and identical(entry.amount, measure(sheet, entry.pipe, material))
  }
}

spec fn count_of(entries: [Entry], pipe: Int, key: MaterialKey) -> Int {
  entries.count(entry => entry.pipe == pipe and entry.material == key)
}

spec fn has_material(sheet: Sheet, pipe: Size, key: MaterialKey) -> Bool {
  pipe < sheet.field.pipe_count() and sheet.field.kind(pipe).materials.has(key)
}

// If the pipe needs none of the material, its label isn't worked out.
fn measure(sheet: Sheet, pipe: Size, material: Material) -> Amount {
  claim match result {
    :nothing => sheet.scope(pipe).number(material.quantity.expr).is_zero()
    :counted(portion) => portion.quantity == sheet.scope(pipe).number(material.quantity.expr)
      and portion.product.unit == material.unit
      and every piece in material.pieces {
        if piece is :formula(part) { sheet.scope(pipe).value(part.expr) succeeds }
      }
    :omitted(omission) => omission.pipe == pipe
      and omission.written_name == material.written_name
      and (sheet.scope(pipe).number(material.quantity.expr) fails _
        or any piece in material.pieces {
          piece is :formula(part) and sheet.scope(pipe).value(part.expr) fails _
        })
  }

  scope = sheet.scope(pipe)
  quantity = scope.number(material.quantity.expr) catch fault {
    return :omitted(Omission {
      pipe,
      written_name: material.written_name,
      formula: material.quantity,
      fault,
    })
  }

  if quantity.is_zero() { return :nothing }

  var label = "", figures = List<Units>()
  for piece in material.pieces {
    match piece {
      :words(words) => label.add(words)
      :formula(formula) => {
        part = scope.value(formula.expr) catch fault {
          return :omitted(Omission { pipe, written_name: material.written_name, formula, fault })
        }

        label.add(part.plain())
        if part is :number(figure) { figures.push(figure.units) }
      }
    }
  }

  product = Product { label: trim_spaces(label), unit: material.unit }
  :counted(Portion { product, figures, quantity })
}
