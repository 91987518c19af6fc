import ./materials
import ./samples { field_of }
import ./sheet { Sheet }

// Orders for a field of five pipes, whose `own` figures add up to 31.
fn ordered(material_lines: Str, price_rows: Str) -> Order {
  laid = field_of("kind tile\n  input own\n{material_lines}")
  listed = prices.read("material,unit,pack,holds,price\n{price_rows}")
  Order.new(materials.add_up(Sheet.new(laid)), listed)
}

fn tile_order(quantity: Str, price_rows: Str = "tile,m,metre,1,2") -> Order {
  ordered("  material \"tile\" in m = if at_outlet then {quantity} else 0", price_rows)
}

fn need_of(quantity: Str) -> Int? { tile_order(quantity).items[0].need }

test "a need is taken at nine places, and then rounded up to a tenth" {
  expect need_of("61") == 610 and need_of("61.01") == 611 and need_of("200 / 3 * 3") == 2000
  expect need_of("6.1000000004999") == 61 and need_of("6.1000000005") == 62
  expect need_of("0.000000001") == 1 and need_of("-4.55") == -45 and need_of("-0.05") == 0
  expect need_of("10 ^ 15") == 10_000_000_000_000_000
}

test "only the whole field's total is rounded" {
  order = ordered(`  material "tile" in m = own / 100`, "tile,m,piece,0.1,2")
  expect order.items[0].need == 4 and order.cost == 800 and order.is_complete
}

test "a need of zero or less wants no price, and earns no credit" {
  order = tile_order(each("-0.05", "-3", "-2000000"), each("", "tile,m,metre,1,2"))
  expect order.items[0].supply == :nothing_needed and order.cost == 0 and order.is_complete
}

test "a need that's too large or unknown can't be ordered, whether or not it has a price" {
  price_rows = each("", "tile,m,metre,1,2")
  large = tile_order("1000000.000000001", price_rows)
  expect large.items[0].supply == :unorderable and not large.is_complete
  unknown = ordered(`  material "tile" in m = -(10 ^ 15)`, price_rows)
  expect unknown.items[0].need is none and unknown.items[0].supply == :unorderable
  expect not unknown.is_complete and tile_order("1000000.0000000004").cost == 200_000_000
}

test "the rest is still ordered when a material has no price" {
  order = ordered("  material \"cap\" = 1\n  material \"tile\" in m = own", "tile,m,coil,20,7.5")
  expect order.items[0].supply == :unpriced and order.items[1].supply is :bought(_, 90)
  expect order.cost == 1500 and not order.is_complete
}

test "an order is incomplete if one pipe's material couldn't be counted" {
  order = ordered(`  material "tile" in m = 1 / 0`, "")
  expect order.items.is_empty() and not order.is_complete
  short = ordered(`  material "tile" in m = if own == 4 then 1 / 0 else own`, "tile,m,metre,1,2")
  expect short.cost == 5400 and not short.is_complete
}
