# Shoe Parts Across Sizes

`shoeparts` is a command that tells a footwear group which pairs of an order can't be built, and
why. It looks up the parts for every ordered size and width, and finds missing parts, parts that
don't fit together, and factories that lack the right tools. It can also plan where to move pairs
that only lack tools, and which tools to get.

A *style* is a model of shoe, and a *shoe* is one size and width of a style at one factory. A style
has *positions*, such as the outsole, and each is filled by a part. One of those parts is usually
the *last*, the foot-shaped form that a shoe is assembled on. A *fit* is a rule on how far apart the
measurements of two parts may be. One mold often serves several sizes, so its sole may fit the last
of one size and not that of the next.

## Checking an order
The program reads a catalog, which is a folder of CSV files, and an order. The
[example's order](example/order.csv) begins like this:

    style,factory,scale,size,width,pairs
    Trail,Leon,US,8,D,120
    Trail,Leon,US,8.5,D,180

Run `stet build` in this folder, which writes the program to tmp/main. Then check that order:

    $ tmp/main check example/catalog example/order.csv
    Trail at Leon, width D
      US 9.5, 240 pairs: shared mold mismatch (last in outsole)
          SOLE-9 cavity_length 279.5 - LAST-9.5-D length 280.6 = -1.1 mm, but must be 0 to 6
            MOLD-9 serves US 9 to 9.5 in D, 2E
      US 10 to 10.5, 300 pairs: missing tooling (last)
          US 10: Leon lacks LAST-10-D
          US 10.5: Leon lacks LAST-10.5-D
      US 10 to 10.5, 300 pairs: missing tooling (outsole)
          Leon lacks MOLD-10, for SOLE-10

    Trail at Porto, width 2E
      US 9.5 to 10.5, 132 pairs: missing part (insole)
          the parts list names none
      US 9.5, 60 pairs: shared mold mismatch (last in outsole)
          SOLE-9 cavity_length 279.5 - LAST-9.5-2E length 280.6 = -1.1 mm, but must be 0 to 6
            MOLD-9 serves US 9 to 9.5 in D, 2E

    Trail at Porto, width D
      EU 43, 150 pairs: shared mold mismatch (last in outsole)
          EU 43, built as US 9.5: SOLE-9 cavity_length 279.5 - LAST-9.5-D length 280.6 = -1.1 mm, but must be 0 to 6
            MOLD-9 serves US 9 to 9.5 in D, 2E
      EU 43.5, 50 pairs: size not converted
          conversions.csv gives no US size

    Affected: 872 of 1,822 pairs

Each failure has a range of sizes, the pairs that were ordered in them, and details below it.
Failures can overlap, but the total counts each pair once. A fit that fails is a *shared mold
mismatch* if either part's mold serves more than one size or width in that position of the style.
Add `--json` to get the report as JSON.

`check` exits with 0 if every pair can be built, and with 1 if not. Every command exits with 2 for
input that it can't use, and with 3 if its output was lost.

## The input files
The order has the six columns above. The catalog has these eight files, as in
[example/catalog](example/catalog). Each needs its header, even if it has no rows. A list in a cell
is written `D;2E`.

| File | Columns | A row says |
|-|-|-|
| sizes.csv | `scale`, `sizes` | A scale's sizes, as a list from smallest to largest. They're labels, so `13K` and `42 2/3` work, and `9.0` isn't `9`. |
| conversions.csv | `from_scale`, `from_size`, `to_scale`, `to_size` | What an ordered size is in a style's scale. Tables round, so a row is only read in that direction, and never chained. |
| styles.csv | `style`, `scale`, `widths`, `required`, `optional` | The scale that a style is built in, its widths, and its required and optional positions. |
| parts_lists.csv | `style`, `position`, `first_size`, `last_size`, `widths`, `part` | The part for a range of sizes, in a list of widths, or `*` for all the style's. |
| parts.csv | `part`, `mold`, `other_tools` | That a part exists, and the one mold and the list of other tools that it needs, if any. List a last as a part that needs itself as a tool. |
| dimensions.csv | `part`, `dimension`, `mm` | One measurement, to at most three decimal places. |
| fits.csv | `style`, `fit`, `first_position`, `first_dimension`, `second_position`, `second_dimension`, `min_mm`, `max_mm` | That the first dimension less the second has to be from `min_mm` to `max_mm`, inclusive. One limit may be blank. |
| factories.csv | `factory`, `tools` | Molds and other tools that a factory has. Its rows add up. |

## Listing the parts
`tmp/main expand example/catalog example/order.csv` prints CSV, with a line for each position of
each ordered shoe. A shoe whose style, size or width can't be resolved gets a single line. `expand`
only looks parts up, so it tests no fits or tools, and exits with 0 whatever it finds.

## Planning moves and tools
A shoe is *ready* if it has no fault, *short* if missing tooling is its only kind of fault, and
otherwise *blocked*. `plan` has each short shoe *moved*, whole, to a factory that has all its tools
and room for all its pairs. If there's none, the shoe is *waiting*, and the tools that its own
factory lacks are listed.

    $ tmp/main plan example/catalog example/order.csv --room example/room.csv
    Move Trail, width D, US 10, 180 pairs: Leon to Porto
    Get LAST-10.5-D for Leon: needed by 120 pairs, frees 0
    Get MOLD-10 for Leon: needed by 120 pairs, frees 120
    Of 1,822 pairs: 950 ready, 180 moved, 120 waiting, 572 blocked

- Shoes take their turns in the order's sequence. To keep a style together, each goes to the factory
  that has the tools for the most short pairs of its style.
- A tool "frees" the waiting pairs that can be built where they were ordered, once it and those
  above it have been got. Moves that it would make possible aren't counted.
- `--room` names a CSV file with the columns `factory` and `pairs`, which says how many moved pairs
  each factory can take in. One that isn't listed takes none. Without `--room` there's no limit.
- `--revised` prints only the order after the moves, to take the real one's place. It has the
  order's own header and all its lines, in their sequence and with all their columns. Only the
  factory changes, on each line that has pairs of a moved shoe. Lines of 0 pairs stay as they are,
  and blank rows are left out. Every cell keeps its text, quoted only where CSV needs it.

`plan` exits with 0 if nothing is waiting or blocked, and otherwise with 1.

## How sizes join into ranges
A range is for one style, factory, width and scale, and for one kind of fault in one position or
fit. It begins and ends at ordered sizes, and runs over a size that wasn't ordered only if that size
would have the same failure. So `US 10 to 12` is true of 10.5 and 11.5, even if only whole sizes
were ordered. Such a size adds no pairs, detail or "built as", and a detail runs over a size only if
it would have the same words.

A "Move" line runs over a size that wasn't ordered only if that size would be short at the first
factory, and could be built at the second. Room doesn't count for it.

## Limits
- Only the fits in fits.csv are tested, so **a style with no fits passes without any being tested,**
  and with no warning.
- A file that's cut short inside its last cell is read with no warning, which can lose pairs or a
  fit's limit.
- Two lone `"` that were typed as ditto marks would swallow the lines between them. So in any file
  and column, a quoted cell of several lines is refused if it begins with a line break or a comma,
  spaces aside. Other stray quotes can still swallow lines with no warning, as `"rush` on one line
  and `6"` on a later one do.
- A name with a direction mark (U+200E, U+200F or U+061C) is refused as having a control character.
- A catalog file's link that leaves the folder by `..` and comes back in is refused.
- If the catalog is replaced during a run, the command either answers from just one version, or
  exits with 2 and says that the catalog changed. It goes by each file's identity, size and times,
  from just before it reads the first until it has read them all. So it can't notice:
  - A catalog that's half replaced or half written, and stays so for all that time, as when a copy
    has stalled. To be safe, prepare the new one in its own folder, and then switch a link to it.
  - A file that's rewritten in place and keeps its size and times, as it may within one tick of the
    disk's clock, or on a network disk that reports them late.
  - An order or a room file that was meant for another version of the catalog.
- The plan may not be the best one. Where room is tight, other moves might leave fewer pairs
  waiting.
- The revised order keeps every cell's text, so a spreadsheet would run a formula in one, and a
  terminal would act on a control character.
- A size inside a range takes about as long to check as one that was ordered, even if it wasn't.

[NOTES.md](NOTES.md) has the finer rules.

## What's proved, and what's only tested
`stet prove` proves these of the answers, for any catalog, order and room that have been read. The
exact definitions are in [src/specs](src/specs).
- A shoe passes exactly when its size and width resolve, each required position has one actual part,
  each optional one has one or none, its fits hold, and its factory has every tool. Each fault
  that's found is true, and none is left out or repeated, though some keep others from being tested.
- A failed fit is called a shared mold mismatch exactly when it's one, and the sizes and widths that
  are found for the mold are just those that it serves.
- Each fault of an ordered shoe is in exactly one range. A range begins and ends at ordered sizes,
  has the pairs ordered in it, and is as long as it can be. Every size in it has its fault. The
  total counts each affected pair once, and the JSON says just what was found.
- `expand` finds the right parts and status for each position of a shoe.
- `plan` gives each shoe the fate and the factory that the rules above do, and keeps within the
  room. Its totals, "Move" lines and "Get" lines are true, and once its moves are made, only the
  waiting and blocked pairs can't be built. The revised order differs only in moved shoes'
  factories.
- The exit codes 0 and 1 mean what's said above, and neither is given for output that was cut short.
  (`--help` checks nothing, and exits with 0.)

As the catalog is read, every run checks that no scale has a size twice, that a parts list row
covers at least one size and width, and that a fit names positions of its style.

The rest is only tested:
- No proof covers reading the command line or the files. That includes keeping the order's lines in
  sequence, refusing bad input, noticing a changed catalog, and the exit codes 2 and 3.
- None covers writing the answers as text or CSV. That includes the sequence of their lines, the
  details under a range, `expand`'s `built_size` and `pairs`, and that every range and shoe is
  printed.
- None says that each "Move" line is as long as it can be, or that the program never crashes.

`stet test --scripts` runs the tests. They compare each command's text or CSV with a plain model's
on random catalogs, read files that are damaged or oddly laid out, replace the catalog during a run,
and check and plan an order of 150,000 lines.
