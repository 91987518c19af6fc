import ./prices { Holds, Price }

fn pack(holds: Holds, price: Price) -> Pack { Pack { name: "", holds, price } }

// Tries each pack at each amount.
fn slow_costs(packs: [Pack], limit: Size) -> List<Int?> {
  var costs: List<Int?> = [0]
  for amount in 1..limit {
    ways = packs.filter_map(it => (try try costs.get(amount - it.holds)) + it.price)
    costs.push(ways.min())
  }

  costs
}

test "an amount has a cost only if whole packs make it up" {
  costs = Costs.new([pack(3, 10), pack(5, 15)], 1000)
  expect [-1, 0, 1, 3, 7, 8, 15, 999].map(amount => costs.least(amount))
    == [none, 0, none, 10, none, 25, 45, 3000]
}

test "the table stops once bulk packs take over" {
  expect Costs.new([pack(1, 100)], 10_000_000).steps.size == 1
  expect Costs.new([pack(750, 19000), pack(9000, 180000)], 10_000_000).steps.size == 9001
  expect Costs.new([pack(750, 750), pack(10, 10), pack(9000, 9000)], 10_000_000).steps.size == 9001
}

type Few = Int where 1 <= it <= 30
type Markup = Int where 0 <= it <= 12

// A price that's nearly in proportion to the size makes for long tables, and for ties.
test "each cost is what trying every pack gives" (
  first: Few,
  others: List<(Few, Markup)>,
  last: u8,
) {
  rate = each(0, 1, 20)
  packs = others.map(((holds, markup)) => pack(holds, holds * rate + markup))
    + [pack(first, first * rate + 1)]
  limit = 1 + 4 * Int(last)
  costs = Costs.new(packs, limit)
  expect List.filled_by(limit, amount => costs.least(amount)) == slow_costs(packs, limit)
}
