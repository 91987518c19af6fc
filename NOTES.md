# Notes

## Open questions about the spec
- The spec gives no file formats. Formulas go in a rules file, and the plan is a CSV file, since a
  survey usually ends up in a spreadsheet.
- It names no units. The program has none, so the formulas decide whether a length is in metres or
  in feet.
- Is a formula circular if the circle goes through the side of an `if` that isn't taken? Here it
  is, so that a survey figure can't decide whether the formulas have an order.
- May two pipes discharge side by side at the outlet? Here exactly one does.

## Rules that must always hold
1. Each attribute of each pipe is computed at most once, and only after all that its formula reads.
2. A circular definition is shown as a real path through the field, and gives no figures.
3. Every branch counts exactly once in a downstream total.
4. A size lookup picks the smallest listed pipe that qualifies, or reports that none does.
5. A figure that couldn't be worked out never passes for one that could. No check passes on it, and
   no list of materials is short without saying so.
6. A plan is only accepted if all of its pipes drain to its one outlet.
