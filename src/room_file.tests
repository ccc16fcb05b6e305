import ./example
import ./sheets { refusal }

const header = "factory,pairs\n"

fn read_text(text: Str) -> Room {
  read(Sheet { name: "room.csv", text }, example.catalog_with([]))
}

test "the room is read like the other files" {
  expect read_text("\u{feff}Pairs,note, Factory\r\n,,\r\n150,busy, Porto \r\n0,,Leon")
    == Map.of_pairs([("Porto", 150), ("Leon", 0)])
  expect read_text(header).is_empty()
  expect refusal(read_text, "factory\n") == "1: there's no column pairs"
}

test "a factory that's unknown or listed twice is refused, even with no room" {
  expect refusal(read_text, header + "Porto,1\nporto,0")
    == "3: factory porto isn't in factories.csv"
  expect refusal(read_text, header + "Porto,0\nPorto ,0")
    == "3: factory Porto is already on an earlier line"
}

test "room is a whole number of pairs, 0 or more" {
  expect refusal(read_text, header + "Porto,-1") == "2: pairs: must be at least 0"
  expect refusal(read_text, header + "Porto,1.5") == "2: pairs: must be a whole number"
  expect refusal(read_text, header + "Porto,") == "2: pairs: is empty, but must be a whole number"
  expect refusal(read_text, header + "Porto,9223372036854775807\nLeon,9223372036854775807")
    == "accepted"
}
