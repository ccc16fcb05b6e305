// These tests run the real main on a simulated machine that holds the example's files.
import server/scenarios { CommandResult, run_command, start_command, write_file }
import ./commands/catalogs {
  all_lasts, all_tools, half_sizes, leon, three_molds, whole_sizes, with_catalog,
}
import ./commands/scenes { add_line, with_example, write_order, write_room, write_whole_sizes }

// Runs the scene on a simulated machine that has main installed, and a folder for the catalog.
pub fn with_machine(scene: fn()) {
  scenarios.run(main, autostart: false, files: [("catalog/notes.txt", "")], scene)
}

test "input that can't be used exits with 2, and says where" with scenarios {
  with_example(() => {
    expect run_command("expand nowhere order.csv") == CommandResult {
      exit_code: 2,
      stderr: "shoeparts: nowhere/sizes.csv: no such file or folder\n",
    }

    write_order(["Trail,Leon,US,9,D,lots"])
    expect run_command("expand catalog order.csv") == CommandResult {
      exit_code: 2,
      stderr: "shoeparts: order.csv:2: pairs: must be a whole number\n",
    }

    add_line("catalog/conversions.csv", "EU,45,US,10.5")
    expect run_command("expand catalog order.csv") == CommandResult {
      exit_code: 2,
      stderr: "shoeparts: conversions.csv:7: size EU 45 isn't in sizes.csv\n",
    }

    expect run_command("expand catalog").exit_code == 2
  })
}

test "a file that isn't UTF-8 is refused, since its names could run together" with scenarios {
  with_example(() => {
    latin_1: List<u8> = [0xf3]
    write_file("order.csv", concat([
      "style,factory,scale,size,width,pairs\nTrail,Le",
      latin_1,
      "n,US,8,D,1",
    ]))
    expect run_command("check catalog order.csv")
      == CommandResult { exit_code: 2, stderr: "shoeparts: order.csv: it isn't UTF-8 text\n" }
  })
}

test "output that's lost to a closed pipe exits with 3, quietly" with scenarios {
  command = each("check", "check --json", "expand", "plan", "plan --revised")
  with_example(() => {
    tool = start_command("{command} catalog order.csv")
    tool.close_output()
    expect tool.wait_for_exit(10s) == 3
    expect tool.stderr() == ""
  })
}

test "plan moves short shoes in ranges, and exits with 1 if any are blocked" with scenarios {
  with_catalog(whole_sizes([leon, "Porto,{all_tools}"]), () => {
    write_order([
      "Trail,Leon,US,9,D,950", "Trail,Leon,US,11,D,400", "Trail,Leon,EU,43,2E,1",
      "Trail,Leon,US,10,D,500", "Trail,Leon,US,10,D,300", "Trail,Leon,US,12,2E,30",
      "Trail,Leon,EU,44,D,15", "Trail,Lisbon,US,8,D,5",
    ])
    expect run_command("plan catalog order.csv") == CommandResult {
      exit_code: 1,
      stdout: """
        Move Trail, width 2E, EU 43, 1 pair: Leon to Porto
        Move Trail, width D, US 10 to 11, 1,200 pairs: Leon to Porto
        Of 2,201 pairs: 950 ready, 1,201 moved, 0 waiting, 50 blocked

        """,
    }
  })
}

test "plan keeps a style together, and exits with 0 if all can then be built" with scenarios {
  rows = whole_sizes([
    leon,
    "Hanoi,MOLD-10;LAST-10",
    "Porto,MOLD-10;LAST-10;LAST-11",
    "Chennai,MOLD-10;LAST-10;LAST-11",
    "Dhaka,MOLD-10;LAST-12",
  ])
  with_catalog(rows, () => {
    write_order(["Trail,Leon,US,10,D,100", "Trail,Leon,US,11,D,60", "Trail,Leon,US,12,D,24"])
    expect run_command("plan catalog order.csv") == CommandResult {
      stdout: """
        Move Trail, width D, US 10 to 11, 160 pairs: Leon to Porto
        Move Trail, width D, US 12, 24 pairs: Leon to Dhaka
        Of 184 pairs: 0 ready, 184 moved, 0 waiting, 0 blocked

        """,
    }
  })
}

test "plan fills only the room that's given, and lists tools for the rest" with scenarios {
  rows = whole_sizes([leon, "Porto,{all_tools}", "Hanoi,MOLD-10;LAST-10", "Chennai,{all_tools}"])
  with_catalog(rows, () => {
    write_order([
      "Trail,Leon,US,8,D,40", "Trail,Leon,US,11,D,100", "Trail,Leon,US,12,D,80",
      "Trail,Leon,US,10,D,50", "Trail,Leon,US,10,2E,30", "Trail,Leon,US,11,2E,1",
      "Trail,Leon,US,12,2E,6",
    ])
    write_room(["Hanoi,30", "Porto,150"])
    expect run_command("plan catalog order.csv --room room.csv") == CommandResult {
      exit_code: 1,
      stdout: """
        Move Trail, width D, US 10 to 11, 150 pairs: Leon to Porto
        Move Trail, width 2E, US 10, 30 pairs: Leon to Hanoi
        Get MOLD-10 for Leon: needed by 81 pairs, frees 0
        Get LAST-12 for Leon: needed by 80 pairs, frees 80
        Get LAST-11 for Leon: needed by 1 pair, frees 1
        Of 307 pairs: 40 ready, 180 moved, 81 waiting, 6 blocked

        """,
    }
  })
}

test "with no room anywhere, plan lists the most needed tools first" with scenarios {
  with_catalog(whole_sizes([leon, "Hanoi,MOLD-10;LAST-8;LAST-10"]), () => {
    write_order([
      "Trail,Hanoi,US,8,D,120", "Trail,Leon,US,10,D,180", "Trail,Leon,US,11,D,120",
      "Trail,Leon,US,12,D,120", "Trail,Leon,US,12,2E,500", "Trail,Hanoi,US,11,D,1",
    ])
    write_room([])
    expect run_command("plan catalog order.csv --room room.csv") == CommandResult {
      exit_code: 1,
      stdout: """
        Get MOLD-10 for Leon: needed by 420 pairs, frees 0
        Get LAST-10 for Leon: needed by 180 pairs, frees 180
        Get LAST-11 for Leon: needed by 120 pairs, frees 120
        Get LAST-12 for Leon: needed by 120 pairs, frees 120
        Get MOLD-8 for Hanoi: needed by 120 pairs, frees 120
        Get LAST-11 for Hanoi: needed by 1 pair, frees 1
        Of 1,041 pairs: 0 ready, 0 moved, 541 waiting, 500 blocked

        """,
    }
  })
}

test "moving pairs out makes no room" with scenarios {
  with_catalog(whole_sizes(["Leon,MOLD-8;LAST-8", "Porto,MOLD-8;LAST-9"]), () => {
    write_order(["Trail,Leon,US,9,D,60", "Trail,Porto,US,8,D,60"])
    write_room(["Porto,60", "Leon,59"])
    expect run_command("plan catalog order.csv --room room.csv") == CommandResult {
      exit_code: 1,
      stdout: """
        Move Trail, width D, US 9, 60 pairs: Leon to Porto
        Get LAST-8 for Porto: needed by 60 pairs, frees 60
        Of 120 pairs: 0 ready, 60 moved, 60 waiting, 0 blocked

        """,
    }
  })
}

test "a room file that can't be used exits with 2, and says where" with scenarios {
  with_catalog(whole_sizes([leon, "Porto,{all_tools}"]), () => {
    write_order(["Trail,Leon,US,10,D,10"])
    expect run_command("plan catalog order.csv --room room.csv")
      == CommandResult { exit_code: 2, stderr: "shoeparts: room.csv: no such file or folder\n" }

    write_room(["Porto,10", "Lisbon,10"])
    expect run_command("plan catalog order.csv --room room.csv") == CommandResult {
      exit_code: 2,
      stderr: "shoeparts: room.csv:3: factory Lisbon isn't in factories.csv\n",
    }

    write_room(["Porto,5", "Porto,5"])
    expect run_command("plan catalog order.csv --room room.csv") == CommandResult {
      exit_code: 2,
      stderr: "shoeparts: room.csv:3: factory Porto is already on an earlier line\n",
    }
  })
}

test "plan prints just its totals if there's nothing to do" with scenarios {
  with_example(() => {
    write_order(["Trail,Leon,US,8,D,1"])
    expect run_command("plan catalog order.csv")
      == CommandResult { stdout: "Of 1 pair: 1 ready, 0 moved, 0 waiting, 0 blocked\n" }

    write_order([])
    expect run_command("plan catalog order.csv")
      == CommandResult { stdout: "Of 0 pairs: 0 ready, 0 moved, 0 waiting, 0 blocked\n" }
  })
}

test "plan can print the revised order, with each of its lines" with scenarios {
  rows = whole_sizes([leon, "Porto,{all_tools}", "Hanoi,MOLD-10;LAST-10", "Chennai,{all_tools}"])
  with_catalog(rows, () => {
    write_order([
      "Trail,Leon,US,8,D,40", "Trail,Leon,US,11,D,100", "Trail,Leon,US,12,D,80",
      "Trail,Leon,US,10,D,50", "Trail,Leon,US,10,2E,30", "Trail,Leon,US,11,2E,1",
      "Trail,Leon,US,12,2E,6", "Trail,Leon,US,9,D,0", "Trail,Porto,US,11,D,7",
    ])
    write_room(["Hanoi,30", "Porto,150"])
    expect run_command("plan catalog order.csv --room room.csv --revised") == CommandResult {
      exit_code: 1,
      stdout: """
        style,factory,scale,size,width,pairs
        Trail,Leon,US,8,D,40
        Trail,Porto,US,11,D,100
        Trail,Leon,US,12,D,80
        Trail,Porto,US,10,D,50
        Trail,Hanoi,US,10,2E,30
        Trail,Leon,US,11,2E,1
        Trail,Leon,US,12,2E,6
        Trail,Leon,US,9,D,0
        Trail,Porto,US,11,D,7

        """,
    }
  })
}

test "the revised order has names as they are, and check reads them back" with scenarios {
  with_example(() => {
    add_line("catalog/factories.csv", `"=Hue, ""B""",MOLD-10;DIE-L;LAST-10-D`)
    write_room([`"=Hue, ""B""",1200`])
    write_order(["Trail,Leon,US,10,D,1200", "@Trail,Léon,US,09,-,3"])
    revised = run_command("plan catalog order.csv --room room.csv --revised")
    expect revised == CommandResult {
      exit_code: 1,
      stdout: "style,factory,scale,size,width,pairs\n"
        + `Trail,"=Hue, ""B""",US,10,D,1200`
        + "\n@Trail,Léon,US,09,-,3\n",
    }

    write_file("order.csv", revised.stdout)
    expect run_command("check catalog order.csv").stdout.ends_with("Affected: 3 of 1,203 pairs\n")
  })
}

test "plan moves an order of whole sizes in one line" with scenarios {
  with_catalog(half_sizes("MOLD-8;{all_lasts}"), () => {
    write_whole_sizes()
    expect run_command("plan catalog order.csv") == CommandResult {
      stdout: """
        Move Trail, width D, US 10 to 12, 420 pairs: Leon to Porto
        Of 600 pairs: 180 ready, 420 moved, 0 waiting, 0 blocked

        """,
    }
  })
}

test "a size that waits ends a range of moves" with scenarios {
  with_catalog(half_sizes(all_lasts), () => {
    write_order([
      "Trail,Leon,US,12,D,10", "Trail,Leon,US,11,D,20", "Trail,Leon,US,10,D,500",
      "Trail,Leon,US,9,D,30", "Trail,Leon,US,8,D,40",
    ])
    write_room(["Porto,100"])
    expect run_command("plan catalog order.csv --room room.csv") == CommandResult {
      exit_code: 1,
      stdout: """
        Move Trail, width D, US 11 to 12, 30 pairs: Leon to Porto
        Move Trail, width D, US 8 to 9, 70 pairs: Leon to Porto
        Get MOLD-10 for Leon: needed by 500 pairs, frees 500
        Of 600 pairs: 0 ready, 100 moved, 500 waiting, 0 blocked

        """,
    }
  })
}

test "a range of moves doesn't run over a size that could stay" with scenarios {
  with_catalog(three_molds("MOLD-9"), () => {
    write_order([
      "Trail,Leon,US,8,D,60", "Trail,Leon,US,10,D,120", "Trail,Leon,EU,42,D,500",
      "Trail,Leon,US,11,D,30",
    ])
    expect run_command("plan catalog order.csv") == CommandResult {
      stdout: """
        Move Trail, width D, US 8, 60 pairs: Leon to Porto
        Move Trail, width D, US 10 to 11, 150 pairs: Leon to Porto
        Of 710 pairs: 500 ready, 210 moved, 0 waiting, 0 blocked

        """,
    }
  })
}

test "a range of moves doesn't run over a size that couldn't be built there" with scenarios {
  var rows = three_molds("DIE-1")
  rows.factories[1] = "Porto,MOLD-8;MOLD-10"
  with_catalog(rows, () => {
    write_order(["Trail,Leon,US,8,D,60", "Trail,Leon,US,10,D,120"])
    expect run_command("plan catalog order.csv") == CommandResult {
      stdout: """
        Move Trail, width D, US 8, 60 pairs: Leon to Porto
        Move Trail, width D, US 10, 120 pairs: Leon to Porto
        Of 180 pairs: 0 ready, 180 moved, 0 waiting, 0 blocked

        """,
    }
  })
}

const ditto_complaint =
  `a cell of several lines begins with a line break or a comma (is a lone " used as a ditto mark?)`

test "ditto marks that would swallow a line of the order are refused" with scenarios {
  with_catalog(three_molds("MOLD-9"), () => {
    write_file(
      "order.csv",
      "style,factory,scale,size,width,pairs,note\nTrail,Leon,US,9,D,100,rush\n"
        + "Trail,Leon,US,9.5,D,100,\"\nTrail,Leon,US,10,D,100,\"\n",
    )
    expect run_command("check catalog order.csv")
      == CommandResult { exit_code: 2, stderr: "shoeparts: order.csv:3: {ditto_complaint}\n" }
  })
}

test "ditto marks that would swallow a line of the catalog are refused" with scenarios {
  with_catalog(three_molds("MOLD-9"), () => {
    lines: List<Text> = [
      "style,position,by,first_size,last_size,widths,part",
      "Trail,outsole,design,8,8.5,*,SOLE-8",
      `Trail,outsole,",9,9.5,*,SOLE-9`,
      `Trail,outsole,",10,11,*,SOLE-10`,
    ]
    write_file("catalog/parts_lists.csv", lines.join("\n"))
    write_order(["Trail,Leon,US,8,D,60", "Trail,Leon,US,10,D,120", "Trail,Leon,EU,42,D,500"])
    expect run_command("expand catalog order.csv")
      == CommandResult { exit_code: 2, stderr: "shoeparts: parts_lists.csv:3: {ditto_complaint}\n" }
  })
}

test "the revised order has the order's own header, lines and columns" with scenarios {
  with_catalog(three_molds("MOLD-9"), () => {
    write_file(
      "order.csv",
      """
        PO,Style,color,size,scale,width,pairs,Factory,note
        A1,Trail,"red",10,US,D,150,Leon,"rush, by air"
        A1,Trail,red,9,US,D,80,Leon,"box in sixes
        label ""EU""\"

        A2,Trail,blue,10,US,D,150,Leon,
        A2,Trail,green,10,US,D,0,Leon,dropped
        A2,Trail,blue,10,US,D,40,Porto,
        A3,Trail,blue,13,US,D,5,Leon,=1+1

        """,
    )
    expect run_command("plan catalog order.csv --revised") == CommandResult {
      exit_code: 1,
      stdout: """
        PO,Style,color,size,scale,width,pairs,Factory,note
        A1,Trail,red,10,US,D,150,Porto,"rush, by air"
        A1,Trail,red,9,US,D,80,Leon,"box in sixes
        label ""EU""\"
        A2,Trail,blue,10,US,D,150,Porto,
        A2,Trail,green,10,US,D,0,Leon,dropped
        A2,Trail,blue,10,US,D,40,Porto,
        A3,Trail,blue,13,US,D,5,Leon,=1+1

        """,
    }
  })
}
