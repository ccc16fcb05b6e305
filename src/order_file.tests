import ./sheets { refusal }

const header = "style,factory,scale,size,width,pairs\n"

fn read_text(text: Str) -> Order { read(Sheet { name: "order.csv", text }) }

test "an order is read as a spreadsheet saves it" {
  order = read_text(
    "\u{feff}Pairs, Style,factory,scale,size,width,note\r\n"
      + "10,boot, Porto ,EU,42 2/3,D,\"rush, please\"\r\n,,,,,,\r\n\r\n5,boot,Porto,EU,42 2/3,D,"
  )

  shoe = Shoe { style: "boot", factory: "Porto", scale: "EU", size: "42 2/3", width: "D" }
  expect order.shoes == Map.of_pairs([(shoe, 15)])
}

test "a file needs its columns even if it has no rows" {
  expect refusal(read_text, header) == "accepted"
  expect refusal(read_text, "") == "1: there's no column style"
  expect refusal(read_text, "style,factory,scale,size,width,qty\n") == "1: there's no column pairs"
}

test "a bad row is refused with its line" {
  expect refusal(read_text, header + "\nboot,Porto,US,9,D,-1") == "3: pairs: must be at least 0"
  expect refusal(read_text, header + "boot,Porto,US,9,D,1.5") == "2: pairs: must be a whole number"
  expect refusal(read_text, header + "boot,Porto,US,9,D,")
    == "2: pairs: is empty, but must be a whole number"
  expect refusal(read_text, header + "boot,Porto,US, ,D,1") == "2: size: can't be blank"
  expect refusal(read_text, header + "boot\u{1b},Porto,US,9,D,1")
    == "2: style: can't hold a control character"
  expect refusal(read_text, header + "boot,Porto,US,9,5,D,1")
    == "2: a row has a different number of cells than the header"
  expect refusal(read_text, header + "boot,Porto,US,9,D,9223372036854775807\n".repeat(2))
    == "3: the order has too many pairs to count"
}

test "a row that lacks any one cell is refused, and never skipped" {
  at = each(0..6)
  var cells: List<Text> = ["boot", "Porto", "US", "9", "D", "1"]
  cells[at] = ""
  expect refusal(read_text, header + cells.join(","))
    .starts_with("2: {header.trim().split(',').list()[at]}: ")
}

test "a row with only a note is refused, and never skipped" {
  expect refusal(read_text, "note,{header}7 more boots,,,,,,") == "2: style: can't be blank"
}

test "a file whose rows or columns could be misread is refused" {
  noted = "style,factory,scale,size,width,pairs,note"
  expect refusal(read_text, "{header.trim()},Pairs\nboot,Porto,US,9,D,0,7")
    == "1: two columns have the same name"
  expect refusal(read_text, "{noted}\rboot,Porto,US,9,D,7,\r") == "1: a CR isn't followed by an LF"
  expect refusal(read_text, "{noted}\nboot,Porto,US,9,D,7,\"rush\nboot,Porto,US,10,D,7,")
    == "2: a quote isn't closed"
}

test "names that only look alike are different shoes" {
  order = read_text(
    header
      + [
        "boot,Porto,US,9,D,1", "Boot,Porto,US,9,D,2", "boot,porto,US,9,D,3", "boot,Porto,us,9,D,4",
        "boot,Porto,US,9.0,D,5", "boot,Porto,US,09,D,6", "boot,Porto,US,9,d,7",
      ].join("\n")
  )
  expect order.shoes.values() == [1, 2, 3, 4, 5, 6, 7]
}

test "a column that isn't needed is ignored, even if its name is repeated" {
  for extra in ["note,note", "note,Note", " , ", "pairs2,pairs_"] {
    expect read_text("{extra},{header}1,2,boot,Porto,US,9,D,7").total == 7
  }
}

test "a blank row is skipped, even above the header" {
  expect read_text(",,,,,\n{header}boot,Porto,US,9,D,7").total == 7
  expect read_text("{header}boot,Porto,US,9,D,7\n  \n").total == 7
}

test "a missing column is blamed on the header's own line" {
  expect refusal(read_text, "\n\nstyle,factory,scale,size,width,pairs2\n")
    == "3: there's no column pairs"
}

test "a no-break space around a name is a space like any other" {
  expect read_text("{header}boot\u{a0},Porto,US,9,D,7").shoes.keys()[0].style == "boot"
  expect refusal(read_text, "{header}\u{a0},Porto,US,9,D,7") == "2: style: can't be blank"
}
