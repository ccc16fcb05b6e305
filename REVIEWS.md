# Reviews

## 2027-01-09, at 34f7dd8
**No bug found.**

### What was tried
- 5,000 random catalogs, orders and rooms, against a model written for this review. They had every
  kind of fault, sizes that weren't ordered, lines of 0 pairs, two scales and ties. It compared the
  JSON's ranges, their sequence, the totals, the details of missing parts and tools, the whole plan,
  the revised order, `check` on that, and the exit codes. All agreed.
- Fits at their limits and 0.001 mm past them, the largest counts and lengths, and numbers as
  spreadsheets write them. `1,200`, `1.000` and `1e3` pairs are refused, and not misread.
- Files that are empty, cut short, joined to themselves, in other encodings or with other line
  endings. Names with quotes, commas, formulas, invisible characters and other scripts.
- Linked files and folders, `plan --revised` piped into `check`, a full disk, a closed output, and
  odd command lines.
- Five orders of about 150,000 lines, with up to 50,000 styles or 500 factories. Most runs took 1 to
  3 s. `check` took 15 s and 1.6 GB when all nine fits of every shoe failed. `check` and `plan` took
  24 s on styles with 40 positions, 80 fits and a part for each of 60 sizes and 12 widths.

### For the owner to decide
None of these breaks a rule, but each could hurt a user. All use example/catalog.

1. **A style with no fits passes with no warning,** as README.md says. Cut fits.csv to its header,
   and the example's plan calls 1,340 pairs ready and not 950. The other 390 don't fit.
2. **`plan` can call for tools that other moves would make needless,** since shoes take turns. Add
   `Hanoi,MOLD-10;DIE-L;LAST-10-D` to factories.csv, and give Porto and Hanoi room for 100 each.
   Order 100 pairs of Trail D at Leon in US 10, and then 100 in US 10.5. US 10 fills Porto, US 10.5
   waits for two tools, and the exit code is 1. Swap the two lines, and all 200 move.
3. **A range can seem to take in pairs that were ordered in another scale.** Take MOLD-8 from Leon,
   and order Trail D there in US 8, US 10.5 and EU 42.5, which is built as US 9. The plan says
   `Move Trail, width D, US 8 to 10.5`, yet the US 9 pairs stay. Only the line's count shows that.
4. **A last that's listed for two sizes passes** if its fits do, as NOTES.md says, though SPEC.md
   says that a last serves one. List LAST-8.5-D for US 8 in place of LAST-8-D, and both sizes pass.
5. **`--revised` writes formulas as they are,** as README.md says. An order line with the style
   `=1+1` comes out unmarked, for a spreadsheet to run.
6. **An order that's cut short inside its last number is read with no warning,** since a file
   needn't end in a line break. Without its last two bytes, the example's order has 1,732 pairs and
   not 1,822.

## 2027-01-09, at e6edd29
**No bug found.** This review looked where the one above didn't.

### What was tried
- 4,000 random catalogs and orders against a new model, which compared the whole text report (gaps,
  limits, "built as" and what a shared mold serves) and every cell of `expand`. They had every kind
  of fault, names with quotes and commas, shuffled columns, and notes that look like order lines.
  All agreed.
- Cells such as `null`, `NaN` and `-`, long exponents, numbers that would wrap around, and an
  error's line number after cells of several lines. None was misread.
- Odd paths, links within the catalog, and a catalog replaced during a run. A slow pipe that doesn't
  block got the whole report. Signals and a limit on file size never gave a cut report with 0 or 1.
- Thirteen large inputs, most in new shapes: 50,000 styles with 500 factories, one style at 500
  factories, a scale of 250 sizes, conversions repeated 3,000 times, and a factory's tools in one
  cell. Orders of 150,000 lines took up to 7 s. With 2.25 million parts, `check` took 13 s and 4 GB,
  and an order of a million lines took 16 s and 4 GB.

### For the owner to decide
None of these is counted as a bug, but each could hurt a user. All start from example/catalog.

1. **A catalog that's replaced during a run can pass a shoe that fails in both versions,** since its
   files are read one by one. In the old one, give SOLE-9 a cavity of 281 and "last in outsole" a
   `min_mm` of 1. In the new one, keep 279.5 and make that limit -1. Trail D at Porto in US 9.5
   fails in each. Rename the folders, or switch a link, between the reading of dimensions.csv and
   fits.csv, and `check` exits with 0. (factories.csv was padded to 1.5 million rows to allow time.)
2. **Ditto marks in an ignored column can swallow order lines.** This order gives `Affected: 0 of
   200 pairs` and exits with 0. Without the marks it's 100 of 300. As CSV, the two marks enclose one
   cell, so the reading is correct. A spreadsheet would quote them, so it takes a file typed by hand.

       style,factory,scale,size,width,pairs,note
       Trail,Leon,US,8,D,100,rush
       Trail,Leon,US,9,D,100,"
       Trail,Leon,US,10,D,100,"

3. **`--revised` drops the order's other columns, and merges lines that differ only in them,** as
   its ticket asks. With a `color` column, 150 red and 150 blue pairs of Trail D at Leon in US 10
   come out as `Trail,Porto,US,10,D,300`. So it can't replace the real order, and README.md doesn't
   warn of that.
4. **A last that isn't listed as its own tool passes at a factory that lacks it.** README.md says to
   list it, but nothing warns. Give Leon MOLD-10, and change a row of parts.csv to `LAST-10-D,,`.
   Trail D at Leon in US 10 then passes, though Leon has no such last.
5. **A fits.csv that's cut short can lose a limit with no warning,** as an order can lose pairs in
   case 6 above. Make INSOLE-L 200 mm long, and Trail D at Porto in US 10 fails. Drop the last three
   bytes of fits.csv, which leaves `max_mm` blank, and it passes with a gap of 84.8 mm.
6. **Two refusals go further than NOTES.md says.** Both exit with 2. A name with a right-to-left mark
   (U+200F), as pasted Hebrew or Arabic may have, "can't hold a control character". And if fits.csv
   links to `../catalog/v1/fits.csv`, "access is denied", though that file is inside the folder.
