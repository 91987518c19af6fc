// Decides what to buy for a list of materials, and what it comes to.
import ./bill { Bill, Line }
import ./mix { Lot, Need, cost_of, held_by, is_cheapest }
import ./prices { Pack, Prices }
import ./product { Product }

pub type Order {
  pub readonly items: List<Item>,
  pub readonly cost: i128,         // of all that's bought, in cents
  pub readonly is_complete: Bool,  // If not, the cost isn't the whole job's.
}
  claim @cost == @items.sum(item => cost_of(lots_of(item)))

// The need is in tenths, or is none if the material's total isn't known.
pub data Item { product: Product, need: Int?, supply: Supply }

pub type Supply = nothing_needed | unorderable | unpriced | bought(lots: List<Lot>, spare: Int)

pub spec fn lots_of(item: Item) -> [Lot] {
  if item.supply is :bought(lots, _) { lots } else { [] }
}

// The item is for this line of the bill, and its supply is the first of the cases that applies.
pub spec fn is_for(item: Item, line: Line, packs: [Pack]) -> Bool {
  if item.product != line.product { return false }
  quantity = line.quantity else return item.need is none and item.supply is :unorderable
  need = item.need else return false
  quantity.is_within(need) and not quantity.is_within(need - 1) and match item.supply {
    :nothing_needed => need <= 0
    :unorderable => need > 10_000_000
    :unpriced => 0 < need <= 10_000_000 and packs.size == 0
    :bought(lots, spare) =>
      0 < need <= 10_000_000 and is_cheapest(lots, packs, need) and spare == held_by(lots) - need
  }
}

pub fn Order.new(bill: Bill, prices: Prices) -> Order {
  claim result.items.size == bill.lines.size
  claim every at, line in bill.lines { is_for(result.items[at], line, prices.packs(line.product)) }

  // There's a total just when nothing was left out of the bill, and the crew won't run short of
  // anything that's on it.
  claim result.is_complete
    == (bill.omissions.size == 0 and every at, line in bill.lines {
      line.quantity is some(quantity) and quantity.is_within(held_by(lots_of(result.items[at])))
    })

  items = bill.lines.map(line => order_line(line, prices))
  Order {
    cost: items.sum(item => item.supply.cost()),
    is_complete: bill.omissions.is_empty() and items.all(item => item.supply.is_enough()),
    items,
  }
}

fn order_line(line: Line, prices: Prices) -> Item {
  claim is_for(result, line, prices.packs(line.product))
  claim result.supply.is_enough()
    == (line.quantity is some(quantity) and quantity.is_within(held_by(lots_of(result))))

  need = line.quantity.map(quantity => quantity.tenths_up())
  supply = supply_for(need, prices.packs(line.product))
  Item { product: line.product, need, supply }
}

fn supply_for(need: Int?, packs: [Pack]) -> Supply {
  tenths = need else return :unorderable
  if tenths <= 0 { return :nothing_needed }
  wanted = Need.of(tenths) else return :unorderable
  if packs.is_empty() { return :unpriced }

  lots = mix.cheapest(packs, wanted)
  :bought(lots, lots.sum(lot => lot.holds()) - wanted)
}

fn Supply.cost(self) -> i128 {
  if self is :bought(lots, _) { lots.sum(lot => lot.cost()) } else { 0 }
}

fn Supply.is_enough(self) -> Bool {
  match self {
    :nothing_needed | :bought(_, _) => true
    :unorderable | :unpriced => false
  }
}
