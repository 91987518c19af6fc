# Notes

## Open questions about the spec
- The spec gives no file formats. Formulas go in a rules file, and the plan is a CSV file, since a
  survey usually ends up in a spreadsheet.
- It names no units. The program has none, so the formulas decide whether a length is in metres or
  in feet.
- Is a formula circular if the circle goes through the side of an `if` that isn't taken? Here it
  is, so that a survey figure can't decide whether the formulas have an order.
- May two pipes discharge side by side at the outlet? Here exactly one does.
- It sets no limit on how much a `let` function may do. Here one is refused, even if nothing calls
  it, beyond the limits in README.md, since it could otherwise crash the program or never finish.

## Rules that must always hold
1. Each attribute of each pipe is computed at most once, and only after all that its formula reads.
2. A circular definition is shown as a real path through the field, and gives no figures.
3. Every branch counts exactly once in a downstream total.
4. A size lookup picks the smallest listed pipe that qualifies, or reports that none does.
5. A figure that couldn't be worked out never passes for one that could. No check passes on it, and
   no list of materials is short without saying so.
6. A plan is only accepted if all of its pipes drain to its one outlet.

## Other rules
- Names are matched exactly, capitals included. Spaces around a plan's cell don't count.
- A plan is refused if it has a column that no kind takes, or a value that its pipe's kind doesn't.
- Only the first mistake in a file is reported, and only one circle. A circle stops `explain` too.
- A value in the plan replaces that input's formula at that pipe, so it can break a circle.
- A kind that others are `like` may read attributes that only they define. No pipe can then be of it.
- Reading an attribute that a neighbor's kind lacks is a fault. The branch is never skipped.
- `and` and `or` stop once their answer is settled, and `if` works out only the side that it takes.
- A gathering's term can't hold another gathering, and a lookup can't hold another lookup.
- With no branches, `sum` and `count` are 0, `any` is no and `all` is yes.
- A size that can't be judged stops a lookup, unless a smaller one qualifies.
- A catalog can't list a size twice, so a lookup has no ties.
- A number that rounds to 0 at 9 places counts as zero, so it can't be divided by. Halves round away
  from zero.
- A setting that has no answer is a fault of each formula that comes to use it, and of no other.
- A formula may nest about 160 brackets deep.
- Tables give 3 decimal places unless `show` says otherwise, and more if it takes more to give 3
  digits. Workings give 9. With no `show`, the table has every attribute.
- In the table, `-` means that the pipe's kind has no such attribute.
- A material whose quantity is 0 at a pipe is left out there. A negative quantity is a deduction.
- Workings read the attributes that were computed, and only repeat the arithmetic inside a formula.
