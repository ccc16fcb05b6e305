# Notes

## Open questions
None.

## Rules that must always hold
1. A shoe passes only if its size and width have exactly one actual part in every required position.
2. A size converts only by an entry in the supplied tables. Nothing is guessed between entries, or
   picked from entries that disagree.
3. A shoe never passes with parts that don't fit, or whose fit can't be measured.
4. A shoe never passes at a factory that lacks a tool for one of its parts.
5. A shoe that can be built is never reported: every size in a range, ordered or not, has its fault.
6. A pair with several faults counts once in the total of affected pairs, and no pair is lost.
7. A reported range begins and ends at ordered sizes. Its pairs are those that were ordered in it.
8. Each fault of an ordered shoe is in exactly one range, and names what's really at fault.
9. `check` exits with 0 only if every ordered pair can be built.
10. A pair moves only if it couldn't be built where it was, and can be where it goes. No factory
    takes in more than its room.
11. Every ordered pair is exactly one of ready, moved, waiting and blocked. Checking the revised
    order finds just the waiting and blocked pairs affected.
12. Getting the listed tools, down to any line, frees exactly as many waiting pairs as those lines
    say. The whole list frees them all.
13. Each moved pair is in exactly one "Move" line, and every ordered size in that line's range makes
    its move. Every size in it, ordered or not, is short where it was and can be built where it
    goes.
14. The revised order's cells differ from the order's only in moved shoes' factories.
15. An answer comes from just one version of the catalog, as far as a change can be noticed.

## Other rules
- A conversion is never read backward, or chained through a third scale. Tables round, so either
  would be a guess. Each direction that an order needs has to be supplied.
- A mismatched shared mold is a fit that fails where one of the two parts comes from a mold that
  serves more than one size or width in that position of the style. Its use in another position or
  style doesn't count. Two parts from one mold may have different dimensions, as they would after
  trimming.
- Widths don't convert. An order has to use the style's own names for its widths.
- No factory borrows another's tools. The one that builds a shoe needs every tool of every part, and
  one of each is enough. Capacity doesn't matter, apart from `plan`'s room for moved pairs.
- There's no limit on the sizes that one part may serve: SPEC.md's two, three and one are examples.
  So a last that's listed for two sizes passes, if its fits do in both.
- A style needn't have any fits. Only those in fits.csv are tested, so a style that was left out of
  it passes with no warning.
- Names in `expand`'s CSV stay as they are, apart from formulas, and it has no byte-order mark.
  Opened directly, Excel may garble an accent, or turn a size such as `09` or `3-4` into a number or
  a date.
- An order's unknown style, factory, scale, size or width is a failure with its pairs, and not an
  input error. So is a listed part that isn't in parts.csv, a fit's dimension that its part lacks,
  and a tool that no factory has.
- Any other name that one catalog file takes from another has to exist there. A scale, style, part,
  dimension or fit that's defined twice is an input error. Only the first input error is shown.
- Repeated conversions or overlapping parts list rows are fine if they agree. If they don't, the
  ordered sizes that they touch fail.
- Order lines for the same shoe add up, and a line of 0 pairs isn't checked.
- A shoe whose style, size or width can't be resolved has only that fault.
- Fits and tools aren't tested for a position that doesn't have exactly one actual part, so mending
  that position may bring other faults to light.
- A range is in the scale of the order, and is for one style, factory and width. Any size without
  the failure ends it, ordered or not, even one that has other faults. The same failure is the same
  kind of fault in the same position or fit. A size that isn't in its scale stands alone.
- A size that wasn't ordered may have other faults as well as a range's own, and those aren't
  reported.
- A detail under a range ends at any size, ordered or not, that would have other words. What a size
  is built as isn't part of those words.
- What a shared mold serves is given for each width, ordered or not, as in `US 8 in B; US 9 in D,
  2E`. Widths that have the same sizes are named together. These ranges end at any size that the
  mold doesn't serve.
- Names match exactly, apart from spaces of any kind around them. Their case counts, and so do
  invisible characters and the way that an accent is encoded.
- Column names may be in any case and order. Other columns are ignored, even if their names repeat.
- Files are UTF-8, with commas between cells. Blank rows are skipped, and the first other row is the
  header. A cell that looks like ditto marks is refused even in the header or a blank row, and a CR
  alone counts as a line break there.
- A catalog file that's a link to somewhere outside the catalog's folder is refused. The folder
  itself may be a link.
- A catalog file that's saved again, or touched, while the catalog is read counts as a change, even
  if its text is the same. Other files in the folder don't count. The run isn't tried again.
- A line of `expand` has the status `ok`, `not_used` (an optional position with no part),
  `missing_part` or `several_parts`. A shoe whose style, size or width can't be resolved gets one
  line, `unresolved`. A cell that a spreadsheet would run as a formula gets a `'` before it.
- Output that's lost to a closed pipe, as with `| head`, exits with 3 and prints no message.

## Other rules of `plan`
- A shoe is *ready* if it has no fault, *short* if missing tooling is its only kind of fault, and
  otherwise *blocked*, as it is at an unknown factory. Only short shoes move or call for tools.
- Short shoes are taken in `expand`'s sequence, which is that of each shoe's first line with any
  pairs. Each moves whole, to a factory with all its tools and room left for all its pairs, or
  waits.
- Of those factories, it goes to the one that has all the tools for the most short pairs of its
  style in the whole order, regardless of room. Ties go to the one that factories.csv names first.
- A factory that the room file doesn't list takes nothing in, and moving pairs out makes no room. An
  unknown or repeated factory there is an input error. Without the file there's no limit.
- A range of moves is for one style, width, scale and two factories. A size that was ordered from
  the factory that it leaves, and doesn't make the same move, ends it. Ranges are printed in the
  sequence in which `expand` lists their smallest sizes.
- Tools are listed for the factory where a waiting shoe was ordered: those that the most pairs need
  first, then in the catalog's sequence of factories, then by character code. A shoe that needs one
  tool for several parts counts once.
- A tool frees the waiting pairs that can then be built where they were ordered. Moves that it would
  make possible aren't counted.
- The revised order keeps the spaces around a cell, but for a factory that changes. Its rows end in
  LF, and it has no byte-order mark, whatever the order had.
