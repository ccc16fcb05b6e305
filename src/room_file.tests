import ./example
import ./sheets { BadInput }

const header = "factory,pairs\n"

fn read_text(text: Str) -> Room {
  read(Sheet { name: "room.csv", text }, example.catalog_with([]))
}

fn refusal(text: Str) -> Text {
  _ = read_text(text) catch BadInput(e) { return "{e.line}: {e.message}" }
  "accepted"
}

test "the room is read like the other files" {
  expect read_text("\u{feff}Pairs,note, Factory\r\n,,\r\n150,busy, Porto \r\n0,,Leon")
    == Map.of_pairs([("Porto", 150), ("Leon", 0)])
  expect read_text(header).is_empty()
  expect refusal("factory\n") == "1: there's no column pairs"
}

test "a factory that's unknown or listed twice is refused, even with no room" {
  expect refusal(header + "Porto,1\nporto,0") == "3: factory porto isn't in factories.csv"
  expect refusal(header + "Porto,0\nPorto ,0") == "3: factory Porto is already on an earlier line"
}

test "room is a whole number of pairs, 0 or more" {
  expect refusal(header + "Porto,-1") == "2: pairs: must be at least 0"
  expect refusal(header + "Porto,1.5") == "2: pairs: must be a whole number"
  expect refusal(header + "Porto,") == "2: pairs: is empty, but must be a whole number"
  expect refusal(header + "Porto,9223372036854775807\nLeon,9223372036854775807") == "accepted"
}
