// The order for a whole field, with its total.
part proofs/quote

import csv
import decimal
import ./assessment { Assessment }
import ./materials
import ./mix { Lot }
import ./order { Item, Order }
import ./output { Output }
import ./prices { Prices }
import ./sheet { Sheet }

pub type Layout = plain | csv

pub fn write(sheet: Sheet, prices: Prices, layout: Layout) -> Output {
  claim result.is_sound
    == (Order.new(materials.add_up(sheet), prices).is_complete and Assessment.new(sheet).is_sound)

  // Rows that leave something out say so.
  claim if layout is :csv and not Order.new(materials.add_up(sheet), prices).is_complete {
    result.text.ends_with(incomplete_row)
  }

  assessed = Assessment.new(sheet)
  order = Order.new(assessed.bill, prices)
  Output {
    text: match layout {
      :plain => "{plain_text(order)}\n{assessed.summary()}"
      :csv => csv_text(order)
    },
    is_sound: order.is_complete and assessed.is_sound,
  }
}

fn plain_text(order: Order) -> Text {
  items = order.items.map(item => item_lines(item)).join("")
  "{heading(order)}\n{items}\n{total_line(order)}\n"
}

fn heading(order: Order) -> Text {
  if order.is_complete { "ORDER" } else { "ORDER (INCOMPLETE)" }
}

fn total_line(order: Order) -> Text {
  claim result.starts_with("TOTAL") == order.is_complete

  if order.is_complete {
    "TOTAL {money(order.cost)}"
  } else {
    "NO TOTAL ({money(order.cost)} so far)"
  }
}

fn item_lines(item: Item) -> Text {
  unit: Text = if item.product.unit.is_empty() { "" } else { " {item.product.unit}" }
  rest: Text = match item.supply {
    :nothing_needed => "nothing to order\n"
    :unorderable => "can't be ordered\n"
    :unpriced => "no price\n"
    :bought(lots, spare) =>
      "spare {quantity(spare)}{unit}\n{lots.map(lot => lot_line(lot)).join("")}"
  }

  "{item.product.label}: need {item.need.map(need => quantity(need)) else "?"}{unit}, {rest}"
}

fn lot_line(lot: Lot) -> Text {
  "  {lot.count} x {lot.pack.name} at {money(lot.pack.price)} = {money(lot.cost())}\n"
}

// A spreadsheet would count a blank or a word as 0, but it reads #N/A as a figure that's missing.
const incomplete_row = "INCOMPLETE (run without --csv to see why),,,,,#N/A\n"

fn csv_text(order: Order) -> Text {
  var text = "material,unit,pack,count,price,cost\n"
  for item in order.items {
    :bought(lots, _) = item.supply else continue
    for lot in lots { text.add(csv_row(lot_cells(item, lot))) }
  }

  if not order.is_complete { text.add(incomplete_row) }
  text
}

fn lot_cells(item: Item, lot: Lot) -> List<Text> {
  // They're the item's material and unit, and just what the plain quote says of the pack.
  claim result.size == 6 and result[0] == item.product.label and result[1] == item.product.unit
  claim lot_line(lot) == "  {result[3]} x {result[2]} at {result[4]} = {result[5]}\n"

  [
    item.product.label,
    item.product.unit,
    lot.pack.name,
    "{lot.count}",
    money(lot.pack.price),
    money(lot.cost()),
  ]
}

fn csv_row(cells: [Text]) -> Text {
  // The row reads back as these very cells.
  claim if cells.size > 1 and every cell in cells { is_ordinary(cell) } {
    csv.is_next_row(cells, result, ',', true)
  }

  row = "{cells.map(cell => csv_cell(cell)).join(",")}\n"
  prove if cells.size > 1 and every cell in cells { is_ordinary(cell) } {
    csv.is_next_row(cells, row, ',', true)
  } by {
    prove row == csv.format_row(cells, cells.size, ',') + "\n"
    csv.row_round_trip(cells, ',', "\n", "", true)
  }

  row
}

// No cell of a price list has a line break or begins with a byte-order mark, so nor does any here.
fn csv_cell(cell: Str) -> Text {
  claim if is_ordinary(cell) { result == csv.format_cell(cell, false, ',') }

  if not cell.has(',') and not cell.has('"') { return cell }
  proof replace_doubles(cell)
  proof format_doubles(cell)
  "\"{cell.replace("\"", "\"\"")}\""
}

fn quantity(tenths: Int) -> Text { decimal.text(tenths, 1).without_trailing_zeros() }
fn money(cents: i128) -> Text { decimal.text(cents, 2) }
