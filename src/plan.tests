import random
import ./model { World }
import ./worlds

fn order_sheet(text: Str) -> Sheet { Sheet { name: "order.csv", text } }

test "from the files to the text, the planner agrees with a plain model" (seed: u64) {
  world = World.to_plan(seed)
  (catalog, order, room) = worlds.inputs_of(world)
  made = of(catalog, order, room)
  expect made.as_text() == world.plan()
  expect made.as_revised_order(order_sheet(world.file("order.csv"))) == world.revised_order()
}

test "checking the revised order finds just the waiting and blocked pairs" (seed: u64) {
  world = World.to_plan(seed)
  (catalog, order, room) = worlds.inputs_of(world)
  made = of(catalog, order, room)
  revised = made.as_revised_order(order_sheet(world.file("order.csv")))
  verdict = order_file.read(order_sheet(revised)).check(catalog)
  expect verdict.ordered_pairs == order.total
  expect verdict.affected_pairs == made.totals.waiting + made.totals.blocked
  expect verdict.failed.map(each => (each.shoe, each.pairs))
    == made.shoes
      .filter(each => each.fate is :waiting(_) | :blocked)
      .map(each => (each.shoe, each.pairs))
}

table Piece        | text: Str {
  letter           | "é"
  formula          | "="
  apostrophe       | "'"
  comma            | ","
  quote            | "\"\""
  space            | " "
  no_break_space   | "\u{a0}"
  byte_order_mark  | "\u{feff}"
  zero_width_space | "\u{200b}"
}

type Cell = List<Piece> where it.size <= 4

test "any name that an order can have is read back from the revised order" (pieces: Cell) {
  name = "\"{pieces.map(piece => "{piece.text}").join("")}\""
  text = "pairs,style,factory,scale,size,width\n7,{name},{name},{name},{name},{name}"
  order = order_file.read(Sheet { name: "order.csv", text }) catch sheets.BadInput(_) { return }
  revised = of(Catalog {}, order, none).as_revised_order(order_sheet(text))
  expect order_file.read(Sheet { name: "revised.csv", text: revised }).shoes == order.shoes
}

const notes: List<Text> = [
  "", " ", "red", " 09 ", "=1+1", "\"", "a, b", "a\nb", "a\r\n\r\n,b", "Léon", "F0", "note",
]

const paddings: List<Text> = ["", "", " ", "\u{a0}"]

fn any_of(choices: [Text], edit rng: random.Rng) -> Text { choices[rng.below(choices.size)] }

fn in_quotes(cell: Str) -> Text { "\"{cell.replace("\"", "\"\"")}\"" }

fn as_needed(cell: Str) -> Text {
  if cell.chars.any(c => c is ',' | '"' | '\n' | '\r') { in_quotes(cell) } else { cell }
}

test "in any layout, only the factories of moved shoes are revised" (seed: u64, layout: u64) {
  world = World.to_plan(seed)
  (before, after) = (world.file("order.csv").lines(), world.revised_order().lines())
  var rng = random.new(layout), text = any_of(["", "\u{feff}"], edit rng), expected = ""
  var places = List.filled_by(6 + rng.below(4), at => at)
  rng.shuffle(edit places)
  for at, line in before {
    (names, revised) = (line.split(',').list(), after[at].split(',').list())
    var cells = List<Text>(), wanted = List<Text>()
    for place in places {
      name = names.get(place)
      cell = if name is some(word) {
        spelled = if at == 0 and rng.below(2) == 0 { word.upper_ascii() } else { "{word}" }
        "{any_of(paddings, edit rng)}{spelled}{any_of(paddings, edit rng)}"
      } else {
        any_of(notes, edit rng)
      }

      cells.push(if rng.below(4) == 0 { in_quotes(cell) } else { as_needed(cell) })
      wanted.push(as_needed(if name == revised.get(place) { cell } else { revised[place] }))
    }

    while rng.below(4) == 0 { text.add(any_of(["\n", " ,,\r\n"], edit rng)) }
    text.add(cells.join(",") + any_of(["\n", "\r\n"], edit rng))
    expected.add(wanted.join(",") + "\n")
  }

  (catalog, order, room) = worlds.inputs_with(world, "order.csv", text)
  expect of(catalog, order, room).as_revised_order(order_sheet(text)) == expected
}
