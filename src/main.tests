// These tests run the real main on a simulated machine that holds the example's files.
import server/scenarios { CommandResult, read_file, run_command, start_command, write_file }
import ./example

const example_order: [u8] = embed "../example/order.csv"
const example_report: [u8] = embed "../example/report.txt"

fn with_example(scene: fn()) {
  scenarios.run(main, autostart: false, files: [("catalog/notes.txt", "")], () => {
    for (name, bytes) in example.catalog_files_by_name { write_file("catalog/{name}", bytes) }
    write_file("order.csv", example_order)
    scene()
  })
}

fn write_order(lines: [Str]) {
  write_file("order.csv", "style,factory,scale,size,width,pairs\n{lines.join("\n")}")
}

fn add_line(file: Str, line: Str) {
  write_file(file, "{read_file(file) else panic("the example has that file")}{line}\n")
}

test "check reports the example's failures, and exits with 1" with scenarios {
  with_example(() => {
    expect run_command("check catalog order.csv")
      == CommandResult { exit_code: 1, stdout: example_report.utf8_lossy() }
  })
}

test "an order that can be built exits with 0, even an empty one" with scenarios {
  with_example(() => {
    write_order(["Trail,Leon,US,8,D,1"])
    expect run_command("check catalog order.csv")
      == CommandResult { stdout: "Affected: 0 of 1 pair\n" }

    write_order([])
    expect run_command("check catalog order.csv")
      == CommandResult { stdout: "Affected: 0 of 0 pairs\n" }
  })
}

test "check can print its report as JSON" with scenarios {
  with_example(() => {
    write_order(["Trail,Porto,EU,44,2E,12", "Trail,Porto,US,8,D,30"])
    expect run_command("check catalog order.csv --json") == CommandResult {
      exit_code: 1,
      stdout: `{"ordered_pairs":42,"affected_pairs":12,"failures":[{"style":"Trail",`
        + `"factory":"Porto","width":"2E","scale":"EU","first_size":"44","last_size":"44",`
        + `"pairs":12,"kind":"missing_part","subject":"insole","details":[{"first_size":"44",`
        + `"last_size":"44","built_sizes":["US 10"],"text":"the parts list names none",`
        + `"notes":[]}]}]}`
        + "\n",
    }
  })
}

test "expand lists each position of each ordered shoe" with scenarios {
  with_example(() => {
    add_line("catalog/parts_lists.csv", "Trail,outsole,10,10,2E,SOLE-9\nTrail,shank,9,9,D,NEW")
    write_order([
      "Trail,Leon,EU,42.5,D,5", "Trail,Leon,US,10,2E,7", "Trail,Leon,EU,43.5,D,1",
      "=1+1,Leon,US,8,D,2", "Trail,Leon,US,8,D,3",
    ])
    expect run_command("expand catalog order.csv") == CommandResult {
      stdout: """
        style,factory,scale,size,width,pairs,built_size,position,part,status
        Trail,Leon,EU,42.5,D,5,US 9,last,LAST-9-D,ok
        Trail,Leon,EU,42.5,D,5,US 9,outsole,SOLE-9,ok
        Trail,Leon,EU,42.5,D,5,US 9,insole,INSOLE-S,ok
        Trail,Leon,EU,42.5,D,5,US 9,shank,NEW,missing_part
        Trail,Leon,US,10,2E,7,US 10,last,LAST-10-2E,ok
        "Trail","Leon","US","10","2E","7","US 10","outsole","SOLE-10;SOLE-9","several_parts"
        Trail,Leon,US,10,2E,7,US 10,insole,,missing_part
        Trail,Leon,US,10,2E,7,US 10,shank,SHANK,ok
        Trail,Leon,EU,43.5,D,1,,,,unresolved
        "'=1+1","Leon","US","8","D","2","","","","unresolved"
        Trail,Leon,US,8,D,3,US 8,last,LAST-8-D,ok
        Trail,Leon,US,8,D,3,US 8,outsole,SOLE-8,ok
        Trail,Leon,US,8,D,3,US 8,insole,INSOLE-S,ok
        Trail,Leon,US,8,D,3,US 8,shank,,not_used

        """,
    }
  })
}

test "input that can't be used exits with 2, and says where" with scenarios {
  with_example(() => {
    expect run_command("expand nowhere order.csv") == CommandResult {
      exit_code: 2,
      stderr: "shoeparts: nowhere/sizes.csv: no such file or folder\n",
    }

    write_order(["Trail,Leon,US,9,D,lots"])
    expect run_command("expand catalog order.csv") == CommandResult {
      exit_code: 2,
      stderr: "shoeparts: order.csv:2: pairs: must be a whole number\n",
    }

    add_line("catalog/conversions.csv", "EU,45,US,10.5")
    expect run_command("expand catalog order.csv") == CommandResult {
      exit_code: 2,
      stderr: "shoeparts: conversions.csv:7: size EU 45 isn't in sizes.csv\n",
    }

    expect run_command("expand catalog").exit_code == 2
  })
}

test "a file that isn't UTF-8 is refused, since its names could run together" with scenarios {
  with_example(() => {
    latin_1: List<u8> = [0xf3]
    write_file("order.csv", concat([
      "style,factory,scale,size,width,pairs\nTrail,Le",
      latin_1,
      "n,US,8,D,1",
    ]))
    expect run_command("check catalog order.csv")
      == CommandResult { exit_code: 2, stderr: "shoeparts: order.csv: it isn't UTF-8 text\n" }
  })
}

test "expand prints just its header for an empty order" with scenarios {
  with_example(() => {
    write_order([])
    expect run_command("expand catalog order.csv") == CommandResult {
      stdout: "style,factory,scale,size,width,pairs,built_size,position,part,status\n",
    }
  })
}

test "output that's lost to a closed pipe exits with 3, quietly" with scenarios {
  command = each("check", "check --json", "expand")
  with_example(() => {
    tool = start_command("{command} catalog order.csv")
    tool.close_output()
    expect tool.wait_for_exit(10s) == 3
    expect tool.stderr() == ""
  })
}
