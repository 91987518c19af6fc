# Reviews

## 2027-01-07, at 13ccb0b

Tried, on the built program:
- Plans and price lists with stray quote marks, blank rows, odd spaces, odd numbers and other
  encodings, and files that were cut short, linked or piped in. A full disk and a closed output.
- The edges of powers, roots and rounding, and `like`, circles and workings with negative figures.
- 1,500 made-up `quote --csv` orders with many ties and awkward names, read back by another CSV
  reader and compared with a search of every mix. All agreed.
- The example's rules on 100,000 pipes, as a chain, a star and a random tree, in 7 s at most. Eleven
  price lists of up to 100,000 packs for one material, of which the slowest took 23 s.

### Bugs
All three use these rules:

```text
kind main
  input length
  total = length + sum(above.total)
  material "tile" in m = length
kind lateral like main
```

**1. Ditto marks lose a pipe without a word, if an earlier cell has a comma.** Run `report` on this
plan, whose remarks stand to the left of `kind`:

```csv
pipe,# note,kind,into,length
M1,,main,,100
L1,wet,lateral,M1,200
"L2, north",",lateral,M1,380
L3,",lateral,M1,360
```
- Right: it's refused with exit code 2, as NOTES.md says of "a pipe that's caught between stray
  quote marks". That does happen if `"L2, north"` is just `L2`. The four pipes come to 1040 m.
- Seen: exit code 0, `3 pipes` and `tile 660 m`. L3 is gone, and `L2, north` has L3's length of 360.

The comma may be in another remark instead. Under `# land,# crew,pipe,kind,into,length`, the rows
`"NW 12, east",",L1,lateral,M1,380` and `,",L2,lateral,M1,360` lose L1 in the same way.

**2. A stray quote mark in the heading loses rows without a word, in a plan or a price list.** The
heading's remark has no closing quote mark, and a later remark ends with an inch mark:

```csv
pipe,kind,into,length,"# remarks
L1,lateral,M1,380,was 4"
M1,main,,100,
```
- Right: it's refused, by the same rule. The two pipes come to 480 m.
- Seen: `report` exits with 0, and gives `1 pipe` and `tile 100 m`.

For a plan with one main of 900 m, this price list loses its roll. `quote` should refuse it, but
exits with 0 and gives 12 coils and `TOTAL 2280.00`, where one roll would cost 1800.00.

```csv
material,unit,pack,holds,price,"# remarks
tile,m,roll,900,1800,fits 4"
tile,m,coil,75,190,
```

**3. A blank row above the heading is refused (minor).** Put `,,,` on the line before
`pipe,kind,into,length`, as a spreadsheet saves an empty first row. A line with one space does the
same, and so does `,,,,` in a price list.
- Right: the row is passed over. NOTES.md says that both files may have blank rows, and a wholly
  empty line there is accepted.
- Seen: exit code 2, with `the heading has no column called pipe`.

### For the owner to decide
Each was seen, and may be deliberate, but could cost you something.
- **`like` can double a material.** A parent has `material "tile" in m = 100`, and its child has
  `material "tile " in m = 110`. The quote buys 210 m with no warning, though the space doesn't
  count in the label. So does `"{ size } tile"` under `"{size} tile"`. Should the child's replace it?
- **`--csv` prints nothing about a failed check,** not even on standard error. The rows look ready
  to bid, and only the exit code of 1 says otherwise.
- **`--csv` adds a row that the ticket doesn't have,** `INCOMPLETE …,#N/A`, to an order with no
  total. It keeps a short list from looking whole, but it would also go onto a supplier's form. This
  is the open question in NOTES.md.
- **`--csv` writes names like `=1+1` and `1/2` unaltered,** so a spreadsheet may take them for a
  formula or a date. Packs' names come from your supplier's list.
- **An invisible character makes a different text.** A cell `clay` that ends with U+200B or U+FEFF
  (the zero-width no-break space), as pasted text can, isn't `"clay"`. So `if soil == "clay"` takes
  its `else` with no warning, while the table shows `clay`. In a label it makes a second material.
- **Ditto marks also lose a pipe whose kind is mistyped.** With the remarks last, `M1,main,,1,"` and
  then `M2,Main,M1,2,"` give one pipe and exit code 0. Should remarks be held to one line?
- **A space outside a quoted cell is refused,** as in `M1, main, , "clay"`, though NOTES.md says
  that spaces around a cell don't count.
