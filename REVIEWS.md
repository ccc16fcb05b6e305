# Reviews

## 2027-01-09, at 34f7dd8
**No bug found.**

### What was tried
- 5,000 random catalogs, orders and rooms, against a model written for this review. They had every
  kind of fault, sizes that weren't ordered, lines of 0 pairs, two scales and ties. It compared the
  JSON's ranges, their sequence, the totals, the details of missing parts and tools, the whole plan,
  the revised order, `check` on that, and the exit codes. All agreed.
- Fits at their limits and 0.001 mm past them, the largest counts and lengths, and numbers as
  spreadsheets write them. `1,200`, `1.000` and `1e3` pairs are refused, and not misread.
- Files that are empty, cut short, joined to themselves, in other encodings or with other line
  endings. Names with quotes, commas, formulas, invisible characters and other scripts.
- Linked files and folders, `plan --revised` piped into `check`, a full disk, a closed output, and
  odd command lines.
- Five orders of about 150,000 lines, with up to 50,000 styles or 500 factories. Most runs took 1 to
  3 s. `check` took 15 s and 1.6 GB when all nine fits of every shoe failed. `check` and `plan` took
  24 s on styles with 40 positions, 80 fits and a part for each of 60 sizes and 12 widths.

### For the owner to decide
None of these breaks a rule, but each could hurt a user. All use example/catalog.

1. **A style with no fits passes with no warning,** as README.md says. Cut fits.csv to its header,
   and the example's plan calls 1,340 pairs ready and not 950. The other 390 don't fit.
2. **`plan` can call for tools that other moves would make needless,** since shoes take turns. Add
   `Hanoi,MOLD-10;DIE-L;LAST-10-D` to factories.csv, and give Porto and Hanoi room for 100 each.
   Order 100 pairs of Trail D at Leon in US 10, and then 100 in US 10.5. US 10 fills Porto, US 10.5
   waits for two tools, and the exit code is 1. Swap the two lines, and all 200 move.
3. **A range can seem to take in pairs that were ordered in another scale.** Take MOLD-8 from Leon,
   and order Trail D there in US 8, US 10.5 and EU 42.5, which is built as US 9. The plan says
   `Move Trail, width D, US 8 to 10.5`, yet the US 9 pairs stay. Only the line's count shows that.
4. **A last that's listed for two sizes passes** if its fits do, as NOTES.md says, though SPEC.md
   says that a last serves one. List LAST-8.5-D for US 8 in place of LAST-8-D, and both sizes pass.
5. **`--revised` writes formulas as they are,** as README.md says. An order line with the style
   `=1+1` comes out unmarked, for a spreadsheet to run.
6. **An order that's cut short inside its last number is read with no warning,** since a file
   needn't end in a line break. Without its last two bytes, the example's order has 1,732 pairs and
   not 1,822.
