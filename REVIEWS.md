# Reviews

## 2027-01-07, at 13ccb0b

Tried, on the built program:
- Plans and price lists with stray quote marks, blank rows, odd spaces, odd numbers and other
  encodings, and files that were cut short, linked or piped in. A full disk and a closed output.
- The edges of powers, roots and rounding, and `like`, circles and workings with negative figures.
- 1,500 made-up `quote --csv` orders with many ties and awkward names, read back by another CSV
  reader and compared with a search of every mix. All agreed.
- The example's rules on 100,000 pipes, as a chain, a star and a random tree, in 7 s at most. Eleven
  price lists of up to 100,000 packs for one material, of which the slowest took 23 s.

### Bugs
All three use these rules:

```text
kind main
  input length
  total = length + sum(above.total)
  material "tile" in m = length
kind lateral like main
```

**1. Ditto marks lose a pipe without a word, if an earlier cell has a comma.** Run `report` on this
plan, whose remarks stand to the left of `kind`:

```csv
pipe,# note,kind,into,length
M1,,main,,100
L1,wet,lateral,M1,200
"L2, north",",lateral,M1,380
L3,",lateral,M1,360
```
- Right: it's refused with exit code 2, as NOTES.md says of "a pipe that's caught between stray
  quote marks". That does happen if `"L2, north"` is just `L2`. The four pipes come to 1040 m.
- Seen: exit code 0, `3 pipes` and `tile 660 m`. L3 is gone, and `L2, north` has L3's length of 360.

The comma may be in another remark instead. Under `# land,# crew,pipe,kind,into,length`, the rows
`"NW 12, east",",L1,lateral,M1,380` and `,",L2,lateral,M1,360` lose L1 in the same way.

**2. A stray quote mark in the heading loses rows without a word, in a plan or a price list.** The
heading's remark has no closing quote mark, and a later remark ends with an inch mark:

```csv
pipe,kind,into,length,"# remarks
L1,lateral,M1,380,was 4"
M1,main,,100,
```
- Right: it's refused, by the same rule. The two pipes come to 480 m.
- Seen: `report` exits with 0, and gives `1 pipe` and `tile 100 m`.

For a plan with one main of 900 m, this price list loses its roll. `quote` should refuse it, but
exits with 0 and gives 12 coils and `TOTAL 2280.00`, where one roll would cost 1800.00.

```csv
material,unit,pack,holds,price,"# remarks
tile,m,roll,900,1800,fits 4"
tile,m,coil,75,190,
```

**3. A blank row above the heading is refused (minor).** Put `,,,` on the line before
`pipe,kind,into,length`, as a spreadsheet saves an empty first row. A line with one space does the
same, and so does `,,,,` in a price list.
- Right: the row is passed over. NOTES.md says that both files may have blank rows, and a wholly
  empty line there is accepted.
- Seen: exit code 2, with `the heading has no column called pipe`.

### For the owner to decide
Each was seen, and may be deliberate, but could cost you something.
- **`like` can double a material.** A parent has `material "tile" in m = 100`, and its child has
  `material "tile " in m = 110`. The quote buys 210 m with no warning, though the space doesn't
  count in the label. So does `"{ size } tile"` under `"{size} tile"`. Should the child's replace it?
- **`--csv` prints nothing about a failed check,** not even on standard error. The rows look ready
  to bid, and only the exit code of 1 says otherwise.
- **`--csv` adds a row that the ticket doesn't have,** `INCOMPLETE …,#N/A`, to an order with no
  total. It keeps a short list from looking whole, but it would also go onto a supplier's form. This
  is the open question in NOTES.md.
- **`--csv` writes names like `=1+1` and `1/2` unaltered,** so a spreadsheet may take them for a
  formula or a date. Packs' names come from your supplier's list.
- **An invisible character makes a different text.** A cell `clay` that ends with U+200B or U+FEFF
  (the zero-width no-break space), as pasted text can, isn't `"clay"`. So `if soil == "clay"` takes
  its `else` with no warning, while the table shows `clay`. In a label it makes a second material.
- **Ditto marks also lose a pipe whose kind is mistyped.** With the remarks last, `M1,main,,1,"` and
  then `M2,Main,M1,2,"` give one pipe and exit code 0. Should remarks be held to one line?
- **A space outside a quoted cell is refused,** as in `M1, main, , "clay"`, though NOTES.md says
  that spaces around a cell don't count.

## 2027-01-07, at 7211892

This review looked mostly at the rules, the formulas and `explain`. The code hasn't changed since
the one above, so its bugs still stand. Tried, on the built program:
- 3,000 made-up rules and plans, against a separate evaluator that uses exact fractions. They had
  `like`, lookups, gatherings, values from the plan, few brackets, and comments inside continued
  lines. All 194,375 figures agreed, as did the counts of checks, the materials and the exit codes.
- 20,000 copies of the example with a word or two damaged. None panicked or hung.
- A circle through 100,000 pipes, `explain --all` from either end of as many, a catalog of 10,000
  sizes, 2,000 kinds, and a quote for 200 needs of 900,000. None took over 4 s.
- README.md's samples, each file's content twice over, swapped files, an order given as the price
  list, tabs, CR endings, huge exponents, odd names for pipes, and remarks of several lines.

### Bugs
No bug was found in the formulas, their order or their workings. These two use the rules of the
review above, and `quote` has its plan of one main of 900 m.

**4. An unclosed remark with a comma in it loses a pack or a pipe without a word.** This is close to
bug 1. But the comma is in the remark itself, and it happens in a price list too.

```csv
# remarks,material,unit,pack,holds,price
"in stock, Regina,tile,m,roll,900,1800
fits 4",tile,m,coil,75,190
```
- Right: it's refused with exit code 2, as a row that's caught between stray quote marks. That does
  happen without the comma after `stock`. One roll would cost 1800.00.
- Seen: `quote` exits with 0, and gives 12 coils and `TOTAL 2280.00`.

This plan has three pipes and 840 m. `report` exits with 0, and gives `2 pipes` and `tile 460 m`.

```csv
# remarks,pipe,kind,into,length
,M1,main,,100
"wet, north end,L1,lateral,M1,380
was 4",L2,lateral,M1,360
```

**5. A good file is refused for a harmless remark of two lines (minor).** Both of these are just as
a spreadsheet saves them. In the plan, the pipe at the outlet is called `main`.

```csv
pipe,kind,# note,into,length
main,main,,,100
L1,lateral,"wet
in spring",main,200
```

```csv
material,unit,pack,holds,price,# note,# sku,# yard,# kg,# stock
tile,m,coil,75,190,"call first
ask for Dale",A1,Regina,25,40
```
- Right: `report` gives `tile 300 m`, and `quote` gives `TOTAL 2280.00`, as they do with each remark
  on one line. NOTES.md allows several lines, and neither remark has a kind's name or a number.
- Seen: exit code 2, with `a quote that opens here takes in another pipe's row`, or `pack's row`.

### For the owner to decide
Each was seen, and may be deliberate. All but the last gave exit code 0 and no warning.
- **A slip in one pack's material or unit raises the bid.** Beside `tile,m,coil,75,190`, the row
  `Tile,m,roll,900,1800` is passed over, and so is `tile,,roll,900,1800`. So 900 m is quoted at
  2280.00, and not 1800.00. Should a row that nearly matches be pointed out?
- **A comma in a number splits it in two.** `min(length, 1,000)` is the least of `length`, 1 and 0.
  Used as a quantity, it took 900 m of tile off the list. Should `1,000` in a formula be refused?
- **`#` doesn't strike out a row of the plan,** though it begins a comment in the rules and a column
  of remarks in the plan. `#L1,lateral,M1,200` is a pipe called `#L1`, and its tile is counted.
- **A misspelled name under `like` leaves the parent's in force.** With `least_cover = 0.7` in the
  parent and `least_covre = 0.9` in the child, a cover of 0.8 passes. Likewise `kind == "Main"` is
  just no, though no kind has that name. Should either be pointed out?
- **A negative length is a deduction.** Pipes of 900 and -380 give `tile 520 m`. Only a check of
  your own would catch the slip.
- **Ditto marks also lose a pack whose price is mistyped.** With the remarks last,
  `tile,m,coil,75,190,"` and then `tile,m,roll,900,$1800,"` give only the coil. Holding remarks to
  one line would settle this, and bugs 1, 2 and 4.
- **An exact tie can fail a check.** With `grade = 0.35 / 1280`, whose tenth and last place is a 5,
  `grade / 3 * 3 >= grade` is no. So is `sqrt(200000) ^ 2 <= 200000`, as a root has 14 digits.
