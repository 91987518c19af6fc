// Picks a lookup's size, once its condition has been worked out for each row of the catalog.
import ./catalog { Catalog }
import ./number { Number }
import ./outcome { Fault, Outcome }

// `outcomes` has the condition's outcome for each row. A size that can't be judged might have
// qualified, so it stops the lookup unless a smaller one qualifies.
pub fn pick_size(listing: Catalog, outcomes: [Outcome]) -> Number {
  require outcomes.size == listing.rows.size

  // The size that's picked is listed and qualifies, and every smaller one is known not to.
  claim if succeeds {
    (any at, row in listing.rows { row.size == result and outcomes[at] is :known(:truth(true)) })
      and every at, row in listing.rows {
        if row.size.units < result.units { outcomes[at] is :known(:truth(false)) }
      }
  }

  // If every size can be judged, it only fails when none qualifies.
  claim if every outcome in outcomes { outcome is :known(:truth(_)) } {
    fails == every outcome in outcomes { outcome is :known(:truth(false)) }
  }

  // A size that qualifies is only held back by one that's no larger, and can't be judged.
  claim if fails {
    every at, row in listing.rows {
      if outcomes[at] is :known(:truth(true)) {
        any other, smaller in listing.rows {
          smaller.size.units <= row.size.units and outcomes[other] is not :known(:truth(_))
        }
      }
    }
  }

  at = listing.smallest(outcomes.map(outcome => not rules_out(outcome)))
    else fail Fault.problem("no size of {listing.name} qualifies")
  _ = outcomes[at].truth()  // It isn't no, so this is yes or it fails.
  listing.rows[at].size
}

pub fn rules_out(outcome: Outcome) -> Bool { outcome is :known(:truth(false)) }
