// Decides what to buy for a list of materials, and what it comes to.
import ./bill { Bill, Line }
import ./mix { Lot, Need }
import ./prices { Pack, Prices }

pub type Order {
  pub readonly items: List<Item>,
  pub readonly cost: i128,         // of all that's bought, in cents
  pub readonly is_complete: Bool,  // If not, the cost isn't the whole job's.
}

// The need is in tenths, or is none if the material's total isn't known.
pub data Item { label: Text, unit: Text, need: Int?, supply: Supply }

pub type Supply = nothing_needed | unorderable | unpriced | bought(lots: List<Lot>, spare: Int)

pub fn Order.new(bill: Bill, prices: Prices) -> Order {
  items = bill.lines.map(line => order_line(line, prices))
  Order {
    cost: items.sum(item => item.supply.cost()),
    is_complete: bill.omissions.is_empty() and items.all(item => item.supply.is_enough()),
    items,
  }
}

fn order_line(line: Line, prices: Prices) -> Item {
  need = line.quantity.map(quantity => quantity.tenths_up())
  supply = supply_for(need, prices.packs(line.label, line.unit))
  Item { label: line.label, unit: line.unit, need, supply }
}

fn supply_for(need: Int?, packs: [Pack]) -> Supply {
  tenths = need else return :unorderable
  if tenths <= 0 { return :nothing_needed }
  wanted = Need.of(tenths) else return :unorderable
  if packs.is_empty() { return :unpriced }

  lots = mix.cheapest(packs, wanted)
  :bought(lots, lots.sum(lot => lot.holds()) - wanted)
}

fn Supply.cost(self) -> i128 {
  if self is :bought(lots, _) { lots.sum(lot => lot.cost()) } else { 0 }
}

fn Supply.is_enough(self) -> Bool {
  match self {
    :nothing_needed | :bought(_, _) => true
    :unorderable | :unpriced => false
  }
}
