// Chooses the packs to buy for one material.
part proofs/mix

import ./costs { Costs, is_made_up, is_unbeaten }
import ./prices { Pack }

pub const max_need = 10_000_000

pub type Need = Int where 1 <= it <= max_need  // in tenths

// So many of one pack.
pub data Lot { pack: Pack, count: Size }

pub fn Lot.holds(self) -> Int { @count * @pack.holds }
pub fn Lot.cost(self) -> Int { @count * @pack.price }

pub spec fn held_by(lots: [Lot]) -> Int { lots.sum(lot => lot.count * lot.pack.holds) }
pub spec fn cost_of(lots: [Lot]) -> Int { lots.sum(lot => lot.count * lot.pack.price) }

// The lots are of these packs and hold enough. Any other pile of them that holds enough costs more,
// or costs the same and has no less spare.
pub spec fn is_cheapest(lots: [Lot], packs: [Pack], need: Int) -> Bool {
  (every lot in lots { lot.count > 0 and packs.has(lot.pack) })
    and held_by(lots) >= need
    and every pile: List<Pack> {
      if (every pack in pile { packs.has(pack) }) and pile.sum(pack => pack.holds) >= need {
        is_no_better(pile, cost_of(lots), held_by(lots))
      }
    }
}

pub spec fn is_no_better(pile: [Pack], cost: Int, holds: Int) -> Bool {
  pile.sum(pack => pack.price) > cost
    or (pile.sum(pack => pack.price) == cost and pile.sum(pack => pack.holds) >= holds)
}

// An amount that whole packs make up, and the least that it costs.
data Target { holds: Size, cost: Int }

// Returns the cheapest mix that holds enough, in the order of `packs`. A tie goes to the least
// spare, and then to the most of the first pack, of the second, and so on.
pub fn cheapest(packs: [Pack], need: Need) -> List<Lot> {
  require packs.size > 0
  claim is_cheapest(result, packs, need)

  // A mix that holds this much could do without any one of its packs.
  too_much = need + (packs.map(pack => pack.holds).max() else never)
  costs = Costs.new(packs, too_much)
  target = best_target(costs, need)
  prove every pile: List<Pack> {
    if (every pack in pile { packs.has(pack) }) and pile.sum(pack => pack.holds) >= need {
      is_no_better(pile, target.cost, target.holds)
    }
  } by {
    beats_every_pile(costs, need, target, pile)
  }

  make_up(costs, packs, target)
}

fn best_target(costs: Costs, need: Need) -> Target {
  claim is_best(costs, need, costs.limit, result)

  var best: Target? = none
  for holds in need..costs.limit {
    invariant if best is some(found) {
      is_best(costs, need, holds, found)
    } else {
      every tried in need..holds { costs.at(tried) is none }
    }

    cost = costs.least(holds) else continue
    if best is some(found) and found.cost <= cost { continue }
    best = Target { holds, cost }
  }

  best else panic("enough of any one pack would do")
}

fn make_up(costs: Costs, packs: [Pack], target: Target) -> List<Lot> {
  proved require target.holds < costs.limit and costs.at(target.holds) == target.cost
  proved require every pack in packs { costs.ranked.has(pack) }
  proved require every pack in costs.ranked { packs.has(pack) }
  claim held_by(result) == target.holds and cost_of(result) == target.cost
  claim every lot in result { lot.count > 0 and packs.has(lot.pack) }

  var lots = List<Lot>(), left = target
  for at, pack in packs {
    invariant held_by(lots) + left.holds == target.holds
      and cost_of(lots) + left.cost == target.cost

    // What's left can still be made up, and only from the packs to come. So it ends as nothing.
    invariant left.holds < costs.limit
      and costs.at(left.holds) == left.cost
      and every done in 0..at { not fits(costs, left.holds, left.cost, packs[done]) }

    count = (left.holds / pack.holds).partition_point(n => can_include(costs, left, pack, n + 1))
    proof leaves_none_that_fit(costs, left, packs, at, count)
    if count == 0 { continue }
    lot = Lot { pack, count }
    left = Target { holds: left.holds - lot.holds(), cost: left.cost - lot.cost() }
    lots.push(lot)
  }

  proof is_made_up(costs, left.holds)
  lots
}

// Whether some mix that meets the target has this many of the pack.
fn can_include(costs: Costs, target: Target, pack: Pack, count: Int) -> Bool {
  costs.least(target.holds - count * pack.holds) == target.cost - count * pack.price
}
