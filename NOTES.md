# Notes

## Open questions
None.

## Rules that must always hold
1. A shoe passes only if its size and width have exactly one actual part in every required position.
2. A size converts only by an entry in the supplied tables. Nothing is guessed between entries, or
   picked from entries that disagree.
3. A shoe never passes with parts that don't fit, or whose fit can't be measured.
4. A shoe never passes at a factory that lacks a tool for one of its parts.
5. Each fault of an ordered shoe is in exactly one range, which names what's really at fault. A
   range begins and ends at ordered sizes, and its pairs are those that were ordered in it. Every
   size in it, ordered or not, has its fault, so a shoe that can be built is never reported.
6. A pair with several faults counts once in the total of affected pairs, and no pair is lost.
7. `check` exits with 0 only if every ordered pair can be built.
8. Each moved pair is in exactly one "Move" line, and every ordered size in that line makes its
   move. Every size in it, ordered or not, is short where it was and can be built where it goes. No
   factory takes in more than its room.
9. Every ordered pair is exactly one of ready, moved, waiting and blocked. Checking the revised
   order finds just the waiting and blocked pairs affected.
10. Getting the listed tools, down to any line, frees exactly as many waiting pairs as those lines
    say. The whole list frees them all.
11. The revised order's cells differ from the order's only in moved shoes' factories.
12. An answer comes from just one version of the catalog, as far as a change can be noticed.

## Other rules
These are the ones that neither SPEC.md nor README.md gives.

### Reading the files
- Files are UTF-8, with commas between cells. Blank rows are skipped, and the first other row is the
  header. A cell that looks like ditto marks is refused even in the header or a blank row, and a CR
  alone counts as a line break there.
- Column names may be in any case and order. Other columns are ignored, even if their names repeat.
- Names match exactly, apart from spaces of any kind around them. Their case counts, and so do
  invisible characters and the way that an accent is encoded.
- An order's unknown style, factory, scale, size or width is a failure with its pairs, and not an
  input error. So is a listed part that isn't in parts.csv, a fit's dimension that its part lacks,
  and a tool that no factory has.
- Any other name that one catalog file takes from another has to exist there. A scale, style, part,
  dimension or fit that's defined twice is an input error. So is an unknown or repeated factory in
  the room file. Only the first input error is shown.
- Repeated conversions or overlapping parts list rows are fine if they agree. If they don't, the
  ordered sizes that they touch fail.
- Order lines for the same shoe add up, and a line of 0 pairs isn't checked.
- A catalog file that's a link to somewhere outside the catalog's folder is refused. The folder
  itself may be a link.
- A catalog file that's saved again, or touched, while the catalog is read counts as a change, even
  if its text is the same. Other files in the folder don't count. The run isn't tried again.

### Checking a shoe
- Widths don't convert. An order has to use the style's own names for its widths.
- No factory borrows another's tools, and one of each tool is enough for any number of pairs.
- There's no limit on the sizes that one part may serve: SPEC.md's two, three and one are examples.
  So a last that's listed for two sizes passes, if its fits do in both.
- Two parts from one mold may have different dimensions, as they would after trimming.
- A shoe whose style, size or width can't be resolved has only that fault.
- Fits and tools aren't tested for a position that doesn't have exactly one actual part, so mending
  that position may bring other faults to light.

### Output
- A range is in the scale of the order. Any size without its failure ends it, even one that has
  other faults. A size that isn't in its scale stands alone.
- A size that wasn't ordered may have other faults as well as a range's own, and those aren't
  reported.
- What a size is built as isn't part of a detail's words, so it doesn't end the detail.
- What a shared mold serves is given for each width, ordered or not, as in `US 8 in B; US 9 in D,
  2E`. Widths that have the same sizes are named together.
- A line of `expand` has the status `ok`, `not_used` (an optional position with no part),
  `missing_part`, `several_parts` or `unresolved`.
- In `expand`'s CSV, a cell that a spreadsheet would run as a formula gets a `'` before it, and
  there's no byte-order mark. Opened directly, Excel may garble an accent, or turn a size such as
  `09` or `3-4` into a number or a date.
- Output that's lost to a closed pipe, as with `| head`, gets no message with its exit code of 3.

### Planning
- A shoe's turn, and its place in `expand`, is that of its first line with any pairs.
- A style's short pairs are counted over the whole order, regardless of room, when a factory is
  chosen. Ties go to the one that factories.csv names first.
- Moving pairs out of a factory makes no room there.
- A "Move" line is for one style, width, scale and two factories. The lines are printed in the
  sequence in which `expand` lists their smallest sizes.
- Tools are listed with those that the most pairs need first, then in the catalog's sequence of
  factories, then by character code. A shoe that needs one tool for several parts counts once.
- The revised order keeps the spaces around a cell, but for a factory that changes. Its rows end in
  LF, and it has no byte-order mark, whatever the order had.
