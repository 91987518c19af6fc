// Chooses the packs to buy for one material.
import ./costs { Costs }
import ./prices { Pack }

pub const max_need = 10_000_000

pub type Need = Int where 1 <= it <= max_need  // in tenths

// So many of one pack.
pub data Lot { pack: Pack, count: Size }

pub fn Lot.holds(self) -> Int { @count * @pack.holds }
pub fn Lot.cost(self) -> Int { @count * @pack.price }

// An amount that whole packs make up, and the least that it costs.
data Target { holds: Size, cost: Int }

// Returns the cheapest mix that holds enough, in the order of `packs`. A tie goes to the least
// spare, and then to the most of the first pack, of the second, and so on.
pub fn cheapest(packs: [Pack], need: Need) -> List<Lot> {
  require packs.size > 0

  // A mix that holds this much could do without any one of its packs.
  too_much = need + (packs.map(pack => pack.holds).max() else never)
  costs = Costs.new(packs, too_much)
  make_up(costs, packs, best_target(costs, need))
}

fn best_target(costs: Costs, need: Need) -> Target {
  var best: Target? = none
  for holds in need..costs.limit {
    cost = costs.least(holds) else continue
    if best is some(found) and found.cost <= cost { continue }
    best = Target { holds, cost }
  }

  best else panic("enough of any one pack would do")
}

fn make_up(costs: Costs, packs: [Pack], target: Target) -> List<Lot> {
  var lots = List<Lot>(), left = target
  for pack in packs {
    count = (left.holds / pack.holds).partition_point(n => can_include(costs, left, pack, n + 1))
    if count == 0 { continue }
    lot = Lot { pack, count }
    left = Target { holds: left.holds - lot.holds(), cost: left.cost - lot.cost() }
    lots.push(lot)
  }

  lots
}

// Whether some mix that meets the target has this many of the pack.
fn can_include(costs: Costs, target: Target, pack: Pack, count: Int) -> Bool {
  costs.least(target.holds - count * pack.holds) == target.cost - count * pack.price
}
