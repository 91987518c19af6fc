// The order for a whole field, with its total.
import decimal
import ./materials
import ./mix { Lot }
import ./order { Item, Order }
import ./prices { Prices }
import ./report { Report }
import ./sheet { Sheet }

pub fn write(sheet: Sheet, prices: Prices) -> Report {
  claim result.is_sound
    == (Order.new(materials.add_up(sheet), prices).is_complete and report.assess(sheet).is_sound)

  assessed = report.assess(sheet)
  order = Order.new(assessed.bill, prices)
  items = order.items.map(item => item_lines(item)).join("")
  Report {
    text: "{heading(order)}\n{items}\n{total_line(order)}\n\n{assessed.last_line}",
    is_sound: order.is_complete and assessed.is_sound,
  }
}

fn heading(order: Order) -> Text {
  if order.is_complete { "ORDER" } else { "ORDER (INCOMPLETE)" }
}

fn total_line(order: Order) -> Text {
  claim result.starts_with("TOTAL") == order.is_complete

  if order.is_complete {
    "TOTAL {money(order.cost)}"
  } else {
    "NO TOTAL ({money(order.cost)} so far)"
  }
}

fn item_lines(item: Item) -> Text {
  unit: Text = if item.unit.is_empty() { "" } else { " {item.unit}" }
  rest: Text = match item.supply {
    :nothing_needed => "nothing to order\n"
    :unorderable => "can't be ordered\n"
    :unpriced => "no price\n"
    :bought(lots, spare) =>
      "spare {quantity(spare)}{unit}\n{lots.map(lot => lot_line(lot)).join("")}"
  }

  "{item.label}: need {item.need.map(need => quantity(need)) else "?"}{unit}, {rest}"
}

fn lot_line(lot: Lot) -> Text {
  "  {lot.count} x {lot.pack.name} at {money(lot.pack.price)} = {money(lot.cost())}\n"
}

fn quantity(tenths: Int) -> Text { decimal.text(tenths, 1).without_trailing_zeros() }
fn money(cents: i128) -> Text { decimal.text(cents, 2) }
