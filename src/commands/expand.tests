// What `expand` prints.
import server/scenarios { CommandResult, run_command }
import ./catalogs { flawed_parts, with_catalog }
import ./scenes { add_line, with_example, write_order }

test "expand lists each position of each ordered shoe" with scenarios {
  with_example(() => {
    add_line("catalog/parts_lists.csv", "Trail,outsole,10,10,2E,SOLE-9\nTrail,shank,9,9,D,NEW")
    write_order([
      "Trail,Leon,EU,42.5,D,5", "Trail,Leon,US,10,2E,7", "Trail,Leon,EU,43.5,D,1",
      "=1+1,Leon,US,8,D,2", "Trail,Leon,US,8,D,3",
    ])
    expect run_command("expand catalog order.csv") == CommandResult {
      stdout: """
        style,factory,scale,size,width,pairs,built_size,position,part,status
        Trail,Leon,EU,42.5,D,5,US 9,last,LAST-9-D,ok
        Trail,Leon,EU,42.5,D,5,US 9,outsole,SOLE-9,ok
        Trail,Leon,EU,42.5,D,5,US 9,insole,INSOLE-S,ok
        Trail,Leon,EU,42.5,D,5,US 9,shank,NEW,missing_part
        Trail,Leon,US,10,2E,7,US 10,last,LAST-10-2E,ok
        "Trail","Leon","US","10","2E","7","US 10","outsole","SOLE-10;SOLE-9","several_parts"
        Trail,Leon,US,10,2E,7,US 10,insole,,missing_part
        Trail,Leon,US,10,2E,7,US 10,shank,SHANK,ok
        Trail,Leon,EU,43.5,D,1,,,,unresolved
        "'=1+1","Leon","US","8","D","2","","","","unresolved"
        Trail,Leon,US,8,D,3,US 8,last,LAST-8-D,ok
        Trail,Leon,US,8,D,3,US 8,outsole,SOLE-8,ok
        Trail,Leon,US,8,D,3,US 8,insole,INSOLE-S,ok
        Trail,Leon,US,8,D,3,US 8,shank,,not_used

        """,
    }
  })
}

test "expand adds up a shoe's lines, and leaves out one of 0 pairs" with scenarios {
  with_catalog(flawed_parts(), () => {
    write_order([
      "Trail,Porto,US,9,D,30", "Trail,Leon,EU,42,D,20", "Trail,Porto,EU,44,D,7",
      "Trail,Porto,US,10,D,0", "Trail,Porto,US,8,D,10", "Trail,Porto,US,9,D,6",
    ])
    expect run_command("expand catalog order.csv") == CommandResult {
      stdout: """
        style,factory,scale,size,width,pairs,built_size,position,part,status
        Trail,Porto,US,9,D,36,US 9,last,LAST-9,ok
        Trail,Porto,US,9,D,36,US 9,outsole,SOLE-9,ok
        "Trail","Porto","US","9","D","36","US 9","shank","SHANK-A;SHANK-B","several_parts"
        Trail,Leon,EU,42,D,20,US 8.5,last,LAST-NEW,missing_part
        Trail,Leon,EU,42,D,20,US 8.5,outsole,SOLE-8,ok
        Trail,Leon,EU,42,D,20,US 8.5,shank,,not_used
        Trail,Porto,EU,44,D,7,,,,unresolved
        Trail,Porto,US,8,D,10,US 8,last,,missing_part
        Trail,Porto,US,8,D,10,US 8,outsole,SOLE-8,ok
        Trail,Porto,US,8,D,10,US 8,shank,,not_used

        """,
    }
  })
}

test "expand prints just its header for an empty order" with scenarios {
  with_example(() => {
    write_order([])
    expect run_command("expand catalog order.csv") == CommandResult {
      stdout: "style,factory,scale,size,width,pairs,built_size,position,part,status\n",
    }
  })
}
