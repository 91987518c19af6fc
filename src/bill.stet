// Adds up what each pipe needs into a list of materials.
import ./formula { Formula }
import ./number { Number, Units }
import ./outcome { Fault }
import ./product { Product }
import ./rules { MaterialKey }

// What one pipe needs of one material.
pub type Amount = nothing | counted(Portion) | omitted(Omission)

// `figures` are the numbers in the product's label, so that 75 mm can be listed before 100 mm.
pub data Portion { product: Product, figures: List<Units>, quantity: Number }

// A material of one pipe that couldn't be counted, and the formula that stopped it.
pub data Omission { pipe: Size, written_name: Text, formula: Formula, fault: Fault }

// An amount, with its pipe and its material. Only the proofs keep these.
pub data Entry { pipe: Size, material: MaterialKey, amount: Amount }

pub type Bill {
  pub readonly lines: List<Line>,
  pub readonly omissions: List<Omission>,  // If there are any, the lines may be short.
  pub readonly entries: ProofOnly<List<Entry>>,
}
  claim @omissions == omitted(@entries)
  // Whatever was counted has one line, and nothing else has any.
  claim every product: Product {
    @lines.count(line => line.product == product) == min(counted(@entries, product).size, 1)
  }
  claim every line in @lines { is_total(line.quantity, counted(@entries, line.product)) }

// The quantity is none if it's too large to add up.
pub data Line { product: Product, quantity: Number? }

pub spec fn Bill.is_complete(self) -> Bool {
  @omissions.size == 0 and every line in @lines { line.quantity is not none }
}

pub spec fn omitted(entries: [Entry]) -> [Omission] {
  entries.flat_map(entry => if entry.amount is :omitted(omission) { [omission] } else { [] })
}

// The quantities of this product.
pub spec fn counted(entries: [Entry], product: Product) -> [Number] {
  entries.flat_map(entry => if entry.amount is :counted(portion) and portion.product == product {
    [portion.quantity]
  } else {
    []
  })
}

pub spec fn is_total(sum: Number?, quantities: [Number]) -> Bool {
  if sum is some(known) { return known.units == quantities.sum(it => it.units) }
  any n in 0..=quantities.size {
    not -number.max_units <= quantities[..n].sum(it => it.units) <= number.max_units
  }
}

// A bill that is still being added to.
pub type Tally {
  piles: Map<Product, Pile>,
  omissions: List<Omission>,
  pub readonly entries: ProofOnly<List<Entry>>,
}
  claim @omissions == omitted(@entries)
  claim every product: Product { @piles.has(product) == (counted(@entries, product).size > 0) }
  claim every product, pile in @piles { pile.quantities == counted(@entries, product) }

data Pile { rank: Size, figures: List<Units>, quantities: List<Number> = [] }

pub fn Tally.new() -> Tally {
  Tally { piles: Map(), omissions: [], entries: proof_only([]) }
}

// A line is listed by the `rank` of the first entry that's counted in it.
pub fn Tally.add(edit self, entry: Entry, rank: Size) {
  claim @entries == old @entries + [entry]

  match entry.amount {
    :nothing => {}
    :omitted(omission) => @omissions.push(omission)
    :counted(portion) => {
      edit pile =
        @piles.get_or_insert_by(portion.product, () => Pile { rank, figures: portion.figures })

      pile.quantities.push(portion.quantity)
    }
  }

  @entries = proof_only(@entries + [entry])
}

pub fn Tally.bill(take self) -> Bill {
  claim result.entries == @entries

  in_order = @piles.entry_list().sorted_by(it => (it.value.rank, it.value.figures, it.key))
  lines = in_order.map(it => Line { product: it.key, quantity: total(it.value) })
  Bill { lines, omissions: @omissions, entries: @entries }
}

fn total(pile: Pile) -> Number? {
  claim is_total(result, pile.quantities)

  sum = number.total(pile.quantities) catch number.Undefined(_) { return none }
  sum
}
