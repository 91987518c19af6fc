# Notes

## Open questions about the spec
None.

## Rules that must always hold
1. Each attribute of each pipe is computed at most once, and only after all that its formula reads.
2. A circular definition is shown as a real path through the field, and gives no figures.
3. Every branch counts exactly once in a downstream total.
4. A size lookup picks the smallest listed pipe that qualifies, or reports that none does.
5. A figure that couldn't be worked out never passes for one that could. No check passes on it, and
   no list of materials is short without saying so.
6. A plan is only accepted if all of its pipes drain to its one outlet.
7. An opened call ends in the very answer that the call has in its formula, even where its arguments
   are shown rounded.
8. The packs bought for a material never hold less than its need, and no mix that holds enough is
   cheaper.
9. A `TOTAL` is exactly the sum of the packs' lines, and is only given when every material of every
   pipe is covered.
10. A pack's row, read back as CSV, has exactly the material, unit, name and figures that the plain
    quote gives that pack.
11. In a plan or a price list that's accepted, every line under the heading is exactly one pipe or
    pack, with that line's own cells, unless it's blank or has only remarks.
12. Adding blank rows, or spaces around cells, never changes an answer, apart from the line in a
    message.

## Other rules
These are the ones that neither SPEC.md nor README.md gives.

### The files
- All three files are UTF-8, and their lines end with LF or CR LF. The rules are refused for any
  other line break inside a line, even in a comment. A plan or a price list is refused for a CR with
  no LF after it, even in a quoted remark, where it could hide a row.
- Only the first mistake is reported. The rules, the plan and any price list are read in that order,
  before a circle is looked for.
- Names are matched exactly, capitals included.
- A plan or a price list may have empty columns with no heading. A price list needs its heading,
  even if it has no rows.
- A plan is refused if it has a column that no kind takes, or a value that its pipe's kind doesn't.
- A price list's numbers are written as a plan's are, so `6.10` and `2E2` will do. They're never
  rounded.
- A catalog's cells have spaces between them, and a minus sign has none after it. It can't list a
  size twice, so a lookup has no ties.
- A kind that others are `like` may read attributes that only they define. No pipe can then be of
  that kind.

### Formulas
- The program has no units, so the formulas decide whether a length is in metres or in feet.
- A circle stops every command, and only one is shown. It counts even if it goes through the side of
  an `if` that isn't taken. A value in the plan can break it, by standing in for an input's formula.
- Reading an attribute that a neighbor's kind lacks is a fault. The branch is never skipped.
- `and` and `or` stop once their answer is settled, and `if` works out only the side that it takes.
- A formula may nest about 160 brackets deep. A gathering's term can't hold another gathering, and a
  lookup can't hold another lookup.
- With no branches, `sum` and `count` are 0, `any` is no and `all` is yes.
- A size that can't be judged stops a lookup, unless a smaller one qualifies.
- A number that rounds to 0 at 9 places counts as zero, so it can't be divided by. Its roots are 0
  unless it's above zero. Halves round away from zero.
- A setting that has no answer is a fault of each formula that comes to use it, and of no other.
  The report names the setting where that starts.
- A `let` function that's beyond its limits is refused even if nothing calls it. The limits are for
  each call, and a whole run has none.

### The report and the quote
- Tables give 3 decimal places unless `show` says otherwise, and more if it takes more to give 3
  digits. With no `show`, the table of pipes has every attribute. In it, `-` means that the pipe's
  kind has no such attribute.
- Materials are listed in the order that their names first come in the rules, then by the figures in
  their labels, and then by label and unit. Names are compared for that just as they are for `like`.
- A negative quantity is a deduction. A need below zero is rounded up too, so -4.55 is shown as
  -4.5, and -0.05 as 0.
- The report's last line only counts the unknown figures where trouble starts.

### The workings
- The side of an `if` that isn't taken is shown as `...`, and a setting only by its value.
- Apart from those that README.md says stay shut, each call that's shown with its figures put in is
  opened. That includes one after an `and` or an `or` that's settled, one in a shut call's
  arguments, and those on both sides of an `if` whose condition isn't yes or no. A call anywhere in
  the brackets of `tile[…].bore` counts as shown on that line.
- An opened call or a size tried stands two spaces further in than the line that holds it. They come
  from left to right, with what's in an argument before its call, and as often as they're written.
