# Notes

## Open questions about the spec
- The spec gives no file formats. Formulas go in a rules file, and the plan is a CSV file, since a
  survey usually ends up in a spreadsheet.
- It names no units. The program has none, so the formulas decide whether a length is in metres or
  in feet.
- Is a formula circular if the circle goes through the side of an `if` that isn't taken? Here it
  is, so that a survey figure can't decide whether the formulas have an order.
- May two pipes discharge side by side at the outlet? Here exactly one does.
- It sets no limit on how much a `let` function may do. Here one is refused, even if nothing calls
  it, beyond the limits in README.md, since it could otherwise crash the program or never finish.
  The limits are for each call, and one that's near them takes about 7 ms. Should a whole run have
  a limit? Here it has none, since one could refuse a large field.
- How far should workings go? Here they don't go inside a `let` function or a gathering's term, so a
  check may show only `deep_enough(0.65) = no`, and a lookup in there doesn't list the sizes that it
  tried. Setting those out would make each report longer.
- Should a material replace its parent's if only the name is the same? Here the unit has to match
  too, so "tile" in ft is listed as well as the parent's "tile" in m. Otherwise adding "tile" in
  rolls would drop the metres.
- Are 9 places enough? `1 / 0.05 ^ 8` divides by zero here, while `sqrt(1 - 1 / 3 * 3)` is a
  billionth, since a tiny figure can't be told from what a division left over.

## Rules that must always hold
1. Each attribute of each pipe is computed at most once, and only after all that its formula reads.
2. A circular definition is shown as a real path through the field, and gives no figures.
3. Every branch counts exactly once in a downstream total.
4. A size lookup picks the smallest listed pipe that qualifies, or reports that none does.
5. A figure that couldn't be worked out never passes for one that could. No check passes on it, and
   no list of materials is short without saying so.
6. A plan is only accepted if all of its pipes drain to its one outlet.

## Other rules
- Names are matched exactly, capitals included. Spaces around a plan's cell don't count, even
  no-break ones.
- Both files are UTF-8, and their lines end with LF or CR LF. The rules are refused if any other
  line break stands inside a line, even in a comment.
- A remark may have several lines, unless one has a kind's name where a row would. That's refused,
  as a pipe that's caught between stray quote marks.
- A catalog's cells have spaces between them, and a minus sign has none after it.
- A plan is refused if it has a column that no kind takes, or a value that its pipe's kind doesn't.
- Only the first mistake in a file is reported, and only one circle. A circle stops `explain` too.
- A value in the plan replaces that input's formula at that pipe, so it can break a circle.
- A kind that others are `like` may read attributes that only they define. No pipe can then be of it.
- Reading an attribute that a neighbor's kind lacks is a fault. The branch is never skipped.
- `and` and `or` stop once their answer is settled, and `if` works out only the side that it takes.
- A gathering's term can't hold another gathering, and a lookup can't hold another lookup.
- With no branches, `sum` and `count` are 0, `any` is no and `all` is yes.
- A size that can't be judged stops a lookup, unless a smaller one qualifies.
- A catalog can't list a size twice, so a lookup has no ties.
- A number that rounds to 0 at 9 places counts as zero, so it can't be divided by. Its roots are 0
  unless it's above zero. Halves round away from zero.
- A setting that has no answer is a fault of each formula that comes to use it, and of no other.
  The report names the setting where that starts.
- The report's last line only counts the unknown figures where trouble starts.
- A formula may nest about 160 brackets deep.
- Tables give 3 decimal places unless `show` says otherwise, and more if it takes more to give 3
  digits. Workings give 9. With no `show`, the table has every attribute.
- In the table, `-` means that the pipe's kind has no such attribute.
- A material whose quantity is 0 at a pipe is left out there. A negative quantity is a deduction.
- Workings read the attributes that were computed, and only repeat the arithmetic inside a formula.
