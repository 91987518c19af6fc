// Measures the materials of the whole field.
import ./bill { Amount, Bill, Entry, Omission, Portion, Tally }
import ./number { Units }
import ./product { Product }
import ./rules { Material, MaterialKey }
import ./sheet { Sheet }
import ./spaces

pub fn add_up(sheet: Sheet) -> Bill {
  // The bill is made from one entry for each material of each pipe, and no others.
  claim every pipe: Size {
    every key: MaterialKey {
      count_of(result.entries, pipe, key) == if has_material(sheet, pipe, key) { 1 } else { 0 }
    }
  }

  // Each entry has that pipe's own amount of that material.
  claim every entry in result.entries {
    sheet.field.kind(entry.pipe).materials.get(entry.material) is some(material)
      and identical(entry.amount, measure(sheet, entry.pipe, material))
  }

  var tally = Tally.new()
  for pipe in 0..sheet.field.pipe_count() {
    invariant every other: Size {
      every key: MaterialKey {
        count_of(tally.entries, other, key)
          == if other < pipe and has_material(sheet, other, key) { 1 } else { 0 }
      }
    }

    invariant every entry in tally.entries {
      has_material(sheet, entry.pipe, entry.material)
        and measure(
          sheet,
          entry.pipe,
          sheet.field.kind(entry.pipe).materials[entry.material],
        ) returns _
        and entry.amount
          == measure(sheet, entry.pipe, sheet.field.kind(entry.pipe).materials[entry.material])
    }

    materials = sheet.field.kind(pipe).materials
    for key, material in materials {
      invariant every other: Size {
        every done: MaterialKey {
          count_of(tally.entries, other, done)
            == if (other < pipe or (other == pipe and not _rest.has(done)))
                and has_material(sheet, other, done) {
                  1
                } else {
                  0
                }
        }
      }

      invariant every entry in tally.entries {
        has_material(sheet, entry.pipe, entry.material)
          and measure(
            sheet,
            entry.pipe,
            sheet.field.kind(entry.pipe).materials[entry.material],
          ) returns _
          and entry.amount
            == measure(sheet, entry.pipe, sheet.field.kind(entry.pipe).materials[entry.material])
      }

      entry = Entry { pipe, material: key, amount: measure(sheet, pipe, material) }
      tally.add(entry, sheet.field.rules.rank_of(material))
    }
  }

  tally.bill()
}

spec fn count_of(entries: [Entry], pipe: Int, key: MaterialKey) -> Int {
  entries.count(entry => entry.pipe == pipe and entry.material == key)
}

spec fn has_material(sheet: Sheet, pipe: Size, key: MaterialKey) -> Bool {
  pipe < sheet.field.pipe_count() and sheet.field.kind(pipe).materials.has(key)
}

// If the pipe needs none of the material, its label isn't worked out.
fn measure(sheet: Sheet, pipe: Size, material: Material) -> Amount {
  claim match result {
    :nothing => sheet.scope(pipe).number(material.quantity.expr).is_zero()
    :counted(portion) => portion.quantity == sheet.scope(pipe).number(material.quantity.expr)
      and portion.product.unit == material.unit
      and every piece in material.pieces {
        if piece is :formula(part) { sheet.scope(pipe).value(part.expr) succeeds }
      }
    :omitted(omission) => omission.pipe == pipe
      and omission.written_name == material.written_name
      and (sheet.scope(pipe).number(material.quantity.expr) fails _
        or any piece in material.pieces {
          piece is :formula(part) and sheet.scope(pipe).value(part.expr) fails _
        })
  }

  scope = sheet.scope(pipe)
  quantity = scope.number(material.quantity.expr) catch fault {
    return :omitted(Omission {
      pipe,
      written_name: material.written_name,
      formula: material.quantity,
      fault,
    })
  }

  if quantity.is_zero() { return :nothing }

  var label = "", figures = List<Units>()
  for piece in material.pieces {
    match piece {
      :words(words) => label.add(words)
      :formula(formula) => {
        part = scope.value(formula.expr) catch fault {
          return :omitted(Omission { pipe, written_name: material.written_name, formula, fault })
        }

        label.add(part.plain())
        if part is :number(figure) { figures.push(figure.units) }
      }
    }
  }

  product = Product { label: spaces.trim(label), unit: material.unit }
  :counted(Portion { product, figures, quantity })
}
