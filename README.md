# Shoe Parts Across Sizes

`shoeparts` expands a shoe's parts list over every ordered size and width. It finds missing parts,
mismatched shared molds and factories that lack the right tooling, and reports them as size ranges
with the number of pairs affected. It also plans where to move pairs that only lack tooling, and
which tools to get.

    stet build                                             # writes tmp/main
    tmp/main check example/catalog example/order.csv       # what can't be built, and why
    tmp/main check example/catalog example/order.csv --json
    tmp/main expand example/catalog example/order.csv      # each shoe's parts, as CSV
    tmp/main plan example/catalog example/order.csv        # where to move pairs, and what to get

Here is part of [the example's report](example/report.txt):

    Trail at Porto, width 2E
      US 9.5 to 10.5, 132 pairs: missing part (insole)
          the parts list names none
      US 9.5, 60 pairs: shared mold mismatch (last in outsole)
          SOLE-9 cavity_length 279.5 - LAST-9.5-2E length 280.6 = -1.1 mm, but must be 0 to 6
            MOLD-9 serves US 9 to 9.5 in D, 2E

    Affected: 872 of 1,822 pairs

Failures can overlap, as those two do, but the total counts each pair once. `check` exits with 0 if
every pair can be built, and 1 if not. `expand` only looks parts up: it tests no fits or tools, and
exits with 0 whatever it finds. Both exit with 2 for input that they can't use, and 3 if their
output was lost.

A range begins and ends at ordered sizes. It runs over a size that wasn't ordered for its style,
factory, width and scale only if that size would have the same failure. So `US 10 to 12` is true of
10.5 and 11.5, even if only whole sizes were ordered. A detail runs over such a size only if it
would have the same words. That size adds no pairs, detail or "built as", though it takes about as
long to check as one that was ordered.

## Planning
    shoeparts plan CATALOG ORDER [--room FILE] [--revised]

A shoe is *ready* if it has no fault, *short* if missing tooling is its only kind of fault, and
otherwise *blocked*. Each short shoe is *moved*, whole, to a factory that has all its tools and room
for all its pairs. If there's none it's *waiting*, and the tools that it lacks are listed. This is
the example's plan, with `--room example/room.csv`:

    Move Trail, width D, US 10, 180 pairs: Leon to Porto
    Get LAST-10.5-D for Leon: needed by 120 pairs, frees 0
    Get MOLD-10 for Leon: needed by 120 pairs, frees 120
    Of 1,822 pairs: 950 ready, 180 moved, 120 waiting, 572 blocked

- Shoes take their turns in the order's sequence. To keep a style together, each goes to the factory
  that has the tools for the most short pairs of its style.
- A "Move" line runs over a size that wasn't ordered only if that size would be short at the first
  factory, and could be built at the second. Room doesn't count for it.
- "Frees" is the waiting pairs that can be built with that tool, once those above it have been got.
- `--room` names a CSV file with the columns `factory` and `pairs`: how many moved pairs each
  factory can take in. One that isn't listed takes none. Without `--room` there's no limit.
- `--revised` prints only the order after the moves, to take the real one's place. It has the
  order's own header and all its lines, in their sequence and with all their columns. Only the
  factory changes, on each line that has pairs of a moved shoe. Lines of 0 pairs stay as they are,
  and blank rows are left out. Every cell keeps its text, quoted only where CSV needs it, so a
  spreadsheet would run a formula in one, and a terminal would act on a control character.

`plan` exits with 0 if nothing is waiting or blocked, and else with 1. Its 2 and 3 are as for
`check`.

## The input
The order is one CSV file, with the columns `style`, `factory`, `scale`, `size`, `width` and
`pairs`. The catalog is a folder of eight, as in [example/catalog](example/catalog). Each needs its
header, even if it has no rows. A list in a cell is written `D;2E`.

| File | Columns | A row says |
|-|-|-|
| sizes.csv | `scale`, `sizes` | A scale's sizes, as a list from smallest to largest. They're labels, so `13K` and `42 2/3` work, and `9.0` isn't `9`. |
| conversions.csv | `from_scale`, `from_size`, `to_scale`, `to_size` | What an ordered size is in a style's scale. It's only read in that direction, and never chained. |
| styles.csv | `style`, `scale`, `widths`, `required`, `optional` | The scale that a style is built in, its widths, and its required and optional positions. |
| parts_lists.csv | `style`, `position`, `first_size`, `last_size`, `widths`, `part` | The part for a range of sizes, in a list of widths, or `*` for all the style's. |
| parts.csv | `part`, `mold`, `other_tools` | That a part exists, and the one mold and the list of other tools that it needs, if any. A last, the form that a shoe is assembled on, is a part that needs itself as a tool. |
| dimensions.csv | `part`, `dimension`, `mm` | One measurement, to at most three decimal places. |
| fits.csv | `style`, `fit`, `first_position`, `first_dimension`, `second_position`, `second_dimension`, `min_mm`, `max_mm` | That the first dimension less the second has to be from `min_mm` to `max_mm`, inclusive. One limit may be blank. |
| factories.csv | `factory`, `tools` | Molds and other tools that a factory has. Its rows add up. |

A quoted cell may have several lines, but in any file and any column it's refused if it then begins
with a line break or a comma, spaces aside. That's how CSV reads two lone `"` that were typed as
ditto marks, and the lines between them would be lost. Other stray quotes can still swallow lines
with no warning, as `"rush` on one line and `6"` on a later one do.

If the catalog is replaced during a run, each command either answers from just one version, or exits
with 2 and says that the catalog changed. It goes by each file's identity, size and times, from just
before it reads the first until it has read the last. So it can't notice:
- A catalog that's half replaced or half written, and stays so for all that time, as when a copy has
  stalled. To be safe, prepare the new one in its own folder, and then switch a link to it.
- A file that's rewritten in place and keeps its size and times, as it may within one tick of the
  disk's clock, or on a network disk that reports them late.
- An order or a room file that was meant for another version of the catalog.

A fit that fails is a *shared mold mismatch* if either part's mold serves more than one size or
width in that position of the style. Only the fits in fits.csv are tested, so **a style with no fits
passes without any being tested,** and with no warning. NOTES.md has the finer rules.

## What's proved, and what's tested
The proofs hold for any catalog, order and room, and cover the answers that are worked out from
them. Reading the files is only tested, and so is writing the answers as text or CSV. Only the JSON
is proved to say what was found.

**Proved of each shoe**
- It has no faults exactly when all of this holds (src/specs/faults_spec.stet spells it out):
  - Its style is made in its width, and its size is in the style's scale or the tables convert it
    to just one size there.
  - Each required position has exactly one part, each optional one has at most one, and those parts
    exist.
  - Each fit that fits.csv gives between those parts can be measured, and is within its limits.
  - Its factory is known, and has each part's mold and other tools.
- Each fault that's found is true of it, down to the position, fit, parts, gap or tools, and none is
  left out or found twice (src/specs/faults_spec.stet). As NOTES.md says, some faults keep others from being
  tested.
- A gap that's out of its limits is a shared mold mismatch exactly when the mold of either part
  serves more than one size or width in that part's position. The sizes and widths that are found
  for that mold are just those that it serves there.

**Proved of `check`**
- The ranges take in every ordered shoe that can't be built, and no shoe that can, ordered or not.
- A range is for one kind of fault in one position or fit, such as "missing tooling (outsole)". Each
  fault of each ordered shoe is in exactly one range (src/specs/failures_spec.stet).
- A range begins and ends at ordered sizes, every size in it has its fault, ordered or not, and its
  pairs are those ordered in it. It's as long as it can be: it couldn't reach another ordered size
  without taking in one that doesn't have that fault.
- The total of affected pairs is the sum of the pairs of the shoes that can't be built, each counted
  once. It's never more than the pairs ordered.
- The JSON has all the ranges and the totals, with nothing lost or changed.

**Proved of `expand`**
- A shoe whose style, size or width can't be resolved gets a single `unresolved` line.
- Any other has one line for each position of its style, with the parts that are listed for it and
  the right status. That's `ok` exactly when the position has one part, which exists.

**Proved of `plan`**
- Each ordered shoe is exactly one of ready, moved, waiting and blocked, and the four totals are the
  pairs of those shoes. They add up to the order's.
- A shoe moves only if it's short where it was, and can be built where it goes. No factory takes in
  more than its room.
- A short shoe waits only if no factory has its tools and room left at its turn. If several do, it
  goes to the one with the tools for the most short pairs of its style (src/specs/moves_spec.stet). This
  doesn't make it the best plan: where room is tight, other moves might leave fewer pairs waiting.
- Each moved shoe is in exactly one "Move" line, which names its two factories, and no other ordered
  shoe is in any. A line begins and ends at ordered sizes, and its pairs are those ordered in it.
  Every size in it, ordered or not, is short where it was and can be built where it goes
  (src/specs/transfers_spec.stet).
- Once the moves are made, only the waiting and blocked pairs can't be built.
- The revised order has the header and each line that was read, in their sequence. No cell differs
  but the factory on a line with pairs of a moved shoe, which is the one that it goes to
  (src/revision.stet).
- There's one line for each factory and tool that waiting shoes lack, with the pairs that need it.
  Getting the tools down to any line frees exactly as many waiting pairs as those lines say, and the
  whole list frees them all (src/specs/purchases_spec.stet). A freed pair can be built where it was ordered.
  Moves that a new tool would allow aren't counted.

**Proved of the exit codes**, apart from `--help`, which checks nothing and exits with 0
- For `check`, 0 means that every pair can be built, and 1 that some can't. For `plan`, they mean
  the same once its moves are made.
- No command exits with 0 or 1 if its output was cut short.

**Checked on every run,** as the catalog is read: no scale has a size twice, a parts list row covers
at least one size and width, and a fit names positions of its style.

**Only tested**
- Reading the command line and the files, accepting good input and refusing bad, and the exit codes
  2 and 3. That includes keeping the order's lines in sequence, which sets the shoes' turns in
  `plan`.
- That an answer comes from one version of the catalog. The tests replace it in five ways, before
  each file operation of each command.
- That the program never crashes.
- The details under a range: their words, their sizes, that those words are true of each size that
  they run over, and what the sizes convert to. So the right part or tool, or what a shared mold
  serves, is proved to be found, but only tested to be printed.
- The sequence of the ranges, and all of the text report, even that it shows every range and the
  totals.
- `expand`'s CSV, its `built_size` and `pairs`, and that it goes through every shoe.
- That each range of `plan`'s moves is as long as it can be, the sequence of its "Move" and "Get"
  lines, and all of its text.
- Reading the order's cells for `--revised`, with each line's shoe and which column is the factory,
  and writing them as CSV. Also that `check` reads that back, and finds just the waiting and blocked
  pairs.

On random files with every kind of fault, the tests compare the whole text report, every cell of
`expand` and both forms of the plan with a plain model's. They also read the catalog and the order
in other layouts and with stray spaces or ditto marks, and feed the checker and the planner damaged files. The
built program is made to check an order of 120,000 lines, and to check and plan one of 150,000 in
3,000 styles, with and without half sizes that nobody ordered.
