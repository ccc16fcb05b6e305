// What `plan` prints, and how it exits.
import server/scenarios { CommandResult, run_command }
import ./catalogs { all_lasts, all_tools, half_sizes, leon, three_molds, whole_sizes, with_catalog }
import ./scenes { with_example, write_order, write_room, write_whole_sizes }

test "plan prints just its totals if there's nothing to do" with scenarios {
  with_example(() => {
    write_order(["Trail,Leon,US,8,D,1"])
    expect run_command("plan catalog order.csv")
      == CommandResult { stdout: "Of 1 pair: 1 ready, 0 moved, 0 waiting, 0 blocked\n" }

    write_order([])
    expect run_command("plan catalog order.csv")
      == CommandResult { stdout: "Of 0 pairs: 0 ready, 0 moved, 0 waiting, 0 blocked\n" }
  })
}

test "plan moves short shoes in ranges, and exits with 1 if any are blocked" with scenarios {
  with_catalog(whole_sizes([leon, "Porto,{all_tools}"]), () => {
    write_order([
      "Trail,Leon,US,9,D,950", "Trail,Leon,US,11,D,400", "Trail,Leon,EU,43,2E,1",
      "Trail,Leon,US,10,D,500", "Trail,Leon,US,10,D,300", "Trail,Leon,US,12,2E,30",
      "Trail,Leon,EU,44,D,15", "Trail,Lisbon,US,8,D,5",
    ])
    expect run_command("plan catalog order.csv") == CommandResult {
      exit_code: 1,
      stdout: """
        Move Trail, width 2E, EU 43, 1 pair: Leon to Porto
        Move Trail, width D, US 10 to 11, 1,200 pairs: Leon to Porto
        Of 2,201 pairs: 950 ready, 1,201 moved, 0 waiting, 50 blocked

        """,
    }
  })
}

test "plan keeps a style together, and exits with 0 if all can then be built" with scenarios {
  rows = whole_sizes([
    leon,
    "Hanoi,MOLD-10;LAST-10",
    "Porto,MOLD-10;LAST-10;LAST-11",
    "Chennai,MOLD-10;LAST-10;LAST-11",
    "Dhaka,MOLD-10;LAST-12",
  ])
  with_catalog(rows, () => {
    write_order(["Trail,Leon,US,10,D,100", "Trail,Leon,US,11,D,60", "Trail,Leon,US,12,D,24"])
    expect run_command("plan catalog order.csv") == CommandResult {
      stdout: """
        Move Trail, width D, US 10 to 11, 160 pairs: Leon to Porto
        Move Trail, width D, US 12, 24 pairs: Leon to Dhaka
        Of 184 pairs: 0 ready, 184 moved, 0 waiting, 0 blocked

        """,
    }
  })
}

test "plan fills only the room that's given, and lists tools for the rest" with scenarios {
  rows = whole_sizes([leon, "Porto,{all_tools}", "Hanoi,MOLD-10;LAST-10", "Chennai,{all_tools}"])
  with_catalog(rows, () => {
    write_order([
      "Trail,Leon,US,8,D,40", "Trail,Leon,US,11,D,100", "Trail,Leon,US,12,D,80",
      "Trail,Leon,US,10,D,50", "Trail,Leon,US,10,2E,30", "Trail,Leon,US,11,2E,1",
      "Trail,Leon,US,12,2E,6",
    ])
    write_room(["Hanoi,30", "Porto,150"])
    expect run_command("plan catalog order.csv --room room.csv") == CommandResult {
      exit_code: 1,
      stdout: """
        Move Trail, width D, US 10 to 11, 150 pairs: Leon to Porto
        Move Trail, width 2E, US 10, 30 pairs: Leon to Hanoi
        Get MOLD-10 for Leon: needed by 81 pairs, frees 0
        Get LAST-12 for Leon: needed by 80 pairs, frees 80
        Get LAST-11 for Leon: needed by 1 pair, frees 1
        Of 307 pairs: 40 ready, 180 moved, 81 waiting, 6 blocked

        """,
    }
  })
}

test "moving pairs out makes no room" with scenarios {
  with_catalog(whole_sizes(["Leon,MOLD-8;LAST-8", "Porto,MOLD-8;LAST-9"]), () => {
    write_order(["Trail,Leon,US,9,D,60", "Trail,Porto,US,8,D,60"])
    write_room(["Porto,60", "Leon,59"])
    expect run_command("plan catalog order.csv --room room.csv") == CommandResult {
      exit_code: 1,
      stdout: """
        Move Trail, width D, US 9, 60 pairs: Leon to Porto
        Get LAST-8 for Porto: needed by 60 pairs, frees 60
        Of 120 pairs: 0 ready, 60 moved, 60 waiting, 0 blocked

        """,
    }
  })
}

test "with no room anywhere, plan lists the most needed tools first" with scenarios {
  with_catalog(whole_sizes([leon, "Hanoi,MOLD-10;LAST-8;LAST-10"]), () => {
    write_order([
      "Trail,Hanoi,US,8,D,120", "Trail,Leon,US,10,D,180", "Trail,Leon,US,11,D,120",
      "Trail,Leon,US,12,D,120", "Trail,Leon,US,12,2E,500", "Trail,Hanoi,US,11,D,1",
    ])
    write_room([])
    expect run_command("plan catalog order.csv --room room.csv") == CommandResult {
      exit_code: 1,
      stdout: """
        Get MOLD-10 for Leon: needed by 420 pairs, frees 0
        Get LAST-10 for Leon: needed by 180 pairs, frees 180
        Get LAST-11 for Leon: needed by 120 pairs, frees 120
        Get LAST-12 for Leon: needed by 120 pairs, frees 120
        Get MOLD-8 for Hanoi: needed by 120 pairs, frees 120
        Get LAST-11 for Hanoi: needed by 1 pair, frees 1
        Of 1,041 pairs: 0 ready, 0 moved, 541 waiting, 500 blocked

        """,
    }
  })
}

test "whole sizes move in one line if the half sizes between could move too" with scenarios {
  with_catalog(half_sizes("MOLD-8;{all_lasts}"), () => {
    write_whole_sizes()
    expect run_command("plan catalog order.csv") == CommandResult {
      stdout: """
        Move Trail, width D, US 10 to 12, 420 pairs: Leon to Porto
        Of 600 pairs: 180 ready, 420 moved, 0 waiting, 0 blocked

        """,
    }
  })
}

test "a size that waits ends a range of moves" with scenarios {
  with_catalog(half_sizes(all_lasts), () => {
    write_order([
      "Trail,Leon,US,12,D,10", "Trail,Leon,US,11,D,20", "Trail,Leon,US,10,D,500",
      "Trail,Leon,US,9,D,30", "Trail,Leon,US,8,D,40",
    ])
    write_room(["Porto,100"])
    expect run_command("plan catalog order.csv --room room.csv") == CommandResult {
      exit_code: 1,
      stdout: """
        Move Trail, width D, US 11 to 12, 30 pairs: Leon to Porto
        Move Trail, width D, US 8 to 9, 70 pairs: Leon to Porto
        Get MOLD-10 for Leon: needed by 500 pairs, frees 500
        Of 600 pairs: 0 ready, 100 moved, 500 waiting, 0 blocked

        """,
    }
  })
}

test "a range of moves doesn't run over a size that could stay" with scenarios {
  with_catalog(three_molds("MOLD-9"), () => {
    write_order([
      "Trail,Leon,US,8,D,60", "Trail,Leon,US,10,D,120", "Trail,Leon,EU,42,D,500",
      "Trail,Leon,US,11,D,30",
    ])
    expect run_command("plan catalog order.csv") == CommandResult {
      stdout: """
        Move Trail, width D, US 8, 60 pairs: Leon to Porto
        Move Trail, width D, US 10 to 11, 150 pairs: Leon to Porto
        Of 710 pairs: 500 ready, 210 moved, 0 waiting, 0 blocked

        """,
    }
  })
}

test "a range of moves doesn't run over a size that couldn't be built there" with scenarios {
  var rows = three_molds("DIE-1")
  rows.factories[1] = "Porto,MOLD-8;MOLD-10"
  with_catalog(rows, () => {
    write_order(["Trail,Leon,US,8,D,60", "Trail,Leon,US,10,D,120"])
    expect run_command("plan catalog order.csv") == CommandResult {
      stdout: """
        Move Trail, width D, US 8, 60 pairs: Leon to Porto
        Move Trail, width D, US 10, 120 pairs: Leon to Porto
        Of 180 pairs: 0 ready, 180 moved, 0 waiting, 0 blocked

        """,
    }
  })
}
