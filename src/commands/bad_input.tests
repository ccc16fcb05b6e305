// How the commands refuse input that they can't use.
import server/scenarios { CommandResult, run_command, write_file }
import ./catalogs { all_tools, close_fits, leon, three_molds, whole_sizes, with_catalog }
import ./scenes { add_line, with_example, write_order, write_room }

test "input that can't be used exits with 2, and says where" with scenarios {
  with_example(() => {
    expect run_command("expand nowhere order.csv") == CommandResult {
      exit_code: 2,
      stderr: "shoeparts: nowhere/sizes.csv: no such file or folder\n",
    }

    write_order(["Trail,Leon,US,9,D,lots"])
    expect run_command("expand catalog order.csv") == CommandResult {
      exit_code: 2,
      stderr: "shoeparts: order.csv:2: pairs: must be a whole number\n",
    }

    add_line("catalog/conversions.csv", "EU,45,US,10.5")
    expect run_command("expand catalog order.csv") == CommandResult {
      exit_code: 2,
      stderr: "shoeparts: conversions.csv:7: size EU 45 isn't in sizes.csv\n",
    }

    expect run_command("expand catalog").exit_code == 2
  })
}

test "a measurement with four decimal places is refused, and isn't rounded" with scenarios {
  var rows = close_fits()
  rows.dimensions[6] = "SOLE-9,cavity,280.5995"
  with_catalog(rows, () => {
    write_order(["Trail,Porto,US,8,D,10"])
    outcome = run_command("check catalog order.csv")
    expect outcome.exit_code == 2 and outcome.stdout == ""
    expect outcome.stderr.starts_with("shoeparts: dimensions.csv:8: mm: ")
  })
}

test "a file that isn't UTF-8 is refused, since its names could run together" with scenarios {
  with_example(() => {
    latin_1: List<u8> = [0xf3]
    write_file("order.csv", concat([
      "style,factory,scale,size,width,pairs\nTrail,Le",
      latin_1,
      "n,US,8,D,1",
    ]))
    expect run_command("check catalog order.csv")
      == CommandResult { exit_code: 2, stderr: "shoeparts: order.csv: it isn't UTF-8 text\n" }
  })
}

test "a room file that can't be used exits with 2, and says where" with scenarios {
  with_catalog(whole_sizes([leon, "Porto,{all_tools}"]), () => {
    write_order(["Trail,Leon,US,10,D,10"])
    expect run_command("plan catalog order.csv --room room.csv")
      == CommandResult { exit_code: 2, stderr: "shoeparts: room.csv: no such file or folder\n" }

    write_room(["Porto,10", "Lisbon,10"])
    expect run_command("plan catalog order.csv --room room.csv") == CommandResult {
      exit_code: 2,
      stderr: "shoeparts: room.csv:3: factory Lisbon isn't in factories.csv\n",
    }

    write_room(["Porto,5", "Porto,5"])
    expect run_command("plan catalog order.csv --room room.csv") == CommandResult {
      exit_code: 2,
      stderr: "shoeparts: room.csv:3: factory Porto is already on an earlier line\n",
    }
  })
}

const ditto_complaint =
  `a cell of several lines begins with a line break or a comma (is a lone " used as a ditto mark?)`

test "ditto marks that would swallow a line of the order are refused" with scenarios {
  with_catalog(three_molds("MOLD-9"), () => {
    write_file(
      "order.csv",
      "style,factory,scale,size,width,pairs,note\nTrail,Leon,US,9,D,100,rush\n"
        + "Trail,Leon,US,9.5,D,100,\"\nTrail,Leon,US,10,D,100,\"\n",
    )
    expect run_command("check catalog order.csv")
      == CommandResult { exit_code: 2, stderr: "shoeparts: order.csv:3: {ditto_complaint}\n" }
  })
}

test "ditto marks that would swallow a line of the catalog are refused" with scenarios {
  with_catalog(three_molds("MOLD-9"), () => {
    lines: List<Text> = [
      "style,position,by,first_size,last_size,widths,part",
      "Trail,outsole,design,8,8.5,*,SOLE-8",
      `Trail,outsole,",9,9.5,*,SOLE-9`,
      `Trail,outsole,",10,11,*,SOLE-10`,
    ]
    write_file("catalog/parts_lists.csv", lines.join("\n"))
    write_order(["Trail,Leon,US,8,D,60", "Trail,Leon,US,10,D,120", "Trail,Leon,EU,42,D,500"])
    expect run_command("expand catalog order.csv")
      == CommandResult { exit_code: 2, stderr: "shoeparts: parts_lists.csv:3: {ditto_complaint}\n" }
  })
}
