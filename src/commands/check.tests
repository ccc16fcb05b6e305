// What `check` prints, and how it exits.
import server/scenarios { CommandResult, run_command, write_file }
import ./catalogs { all_lasts, close_fits, flawed_parts, half_sizes, three_molds, with_catalog }
import ./scenes { example_report, with_example, write_order, write_whole_sizes }

test "check reports the example's failures, and exits with 1" with scenarios {
  with_example(() => {
    expect run_command("check catalog order.csv")
      == CommandResult { exit_code: 1, stdout: example_report.utf8_lossy() }
  })
}

test "an order that can be built exits with 0, even an empty one" with scenarios {
  with_example(() => {
    write_order(["Trail,Leon,US,8,D,1"])
    expect run_command("check catalog order.csv")
      == CommandResult { stdout: "Affected: 0 of 1 pair\n" }

    write_order([])
    expect run_command("check catalog order.csv")
      == CommandResult { stdout: "Affected: 0 of 0 pairs\n" }
  })
}

test "check can print its report as JSON" with scenarios {
  with_example(() => {
    write_order(["Trail,Porto,EU,44,2E,12", "Trail,Porto,US,8,D,30"])
    expect run_command("check catalog order.csv --json") == CommandResult {
      exit_code: 1,
      stdout: `{"ordered_pairs":42,"affected_pairs":12,"failures":[{"style":"Trail",`
        + `"factory":"Porto","width":"2E","scale":"EU","first_size":"44","last_size":"44",`
        + `"pairs":12,"kind":"missing_part","subject":"insole","details":[{"first_size":"44",`
        + `"last_size":"44","built_sizes":["US 10"],"text":"the parts list names none",`
        + `"notes":[]}]}]}`
        + "\n",
    }
  })
}

test "a fit fails 0.001 mm past either limit, and only a shared mold is blamed" with scenarios {
  with_catalog(close_fits(), () => {
    write_order([
      "Trail,Porto,US,8,D,10", "Trail,Porto,US,8.5,D,20", "Trail,Porto,US,9,D,30",
      "Trail,Porto,US,9.5,D,40", "Trail,Porto,US,10,D,50",
    ])
    expect run_command("check catalog order.csv") == CommandResult {
      exit_code: 1,
      stdout: """
        Trail at Porto, width D
          US 9.5, 40 pairs: shared mold mismatch (seat)
              SOLE-9 cavity 280.599 - LAST-9.5 length 280.6 = -0.001 mm, but must be 0 to 6
                MOLD-9 serves US 9 to 9.5 in D
          US 10, 50 pairs: parts don't fit (seat)
              SOLE-10 cavity 290.801 - LAST-10 length 284.8 = 6.001 mm, but must be 0 to 6

        Affected: 90 of 150 pairs

        """,
    }
  })
}

test "failures that overlap count each pair once in the total" with scenarios {
  with_catalog(close_fits(), () => {
    write_order(["Trail,Leon,US,9.5,D,40", "Trail,Leon,US,8,D,10", "Trail,Leon,US,9,D,30"])
    expect run_command("check catalog order.csv") == CommandResult {
      exit_code: 1,
      stdout: """
        Trail at Leon, width D
          US 9 to 9.5, 70 pairs: missing tooling (outsole)
              Leon lacks MOLD-9, for SOLE-9
          US 9.5, 40 pairs: shared mold mismatch (seat)
              SOLE-9 cavity 280.599 - LAST-9.5 length 280.6 = -0.001 mm, but must be 0 to 6
                MOLD-9 serves US 9 to 9.5 in D
          US 9.5, 40 pairs: missing tooling (last)
              Leon lacks LAST-9.5

        Affected: 70 of 80 pairs

        """,
    }
  })
}

test "a size fails if the tables convert it to two sizes, or to none" with scenarios {
  with_catalog(close_fits(), () => {
    write_order([
      "Trail,Porto,UK,7,D,5", "Trail,Porto,EU,41,D,10", "Trail,Porto,EU,43,D,20",
      "Trail,Porto,EU,44,D,30",
    ])
    expect run_command("check catalog order.csv") == CommandResult {
      exit_code: 1,
      stdout: """
        Trail at Porto, width D
          EU 43 to 44, 50 pairs: size not converted
              EU 43: conversions.csv gives US 9 and US 9.5
              EU 44: conversions.csv gives no US size
          UK 7, 5 pairs: size not converted
              conversions.csv gives no US size

        Affected: 55 of 65 pairs

        """,
    }
  })
}

test "a position needs exactly one actual part, and a fit needs its dimensions" with scenarios {
  with_catalog(flawed_parts(), () => {
    write_order([
      "Trail,Porto,US,8,D,10", "Trail,Porto,US,8.5,D,20", "Trail,Porto,US,9,D,30",
      "Trail,Porto,US,10,D,50",
    ])
    expect run_command("check catalog order.csv") == CommandResult {
      exit_code: 1,
      stdout: """
        Trail at Porto, width D
          US 8 to 8.5, 30 pairs: missing part (last)
              US 8: the parts list names none
              US 8.5: LAST-NEW isn't in parts.csv
          US 9, 30 pairs: more than one part (shank)
              the parts list names SHANK-A and SHANK-B
          US 10, 50 pairs: fit can't be tested (seat)
              LAST-10 has no length

        Affected: 110 of 110 pairs

        """,
    }
  })
}

test "names that the catalog doesn't know are failures with their pairs" with scenarios {
  with_catalog(close_fits(), () => {
    write_order([
      "Trail,Porto,US,8,4E,1", "Trail,Lisbon,US,9.5,D,40", "Clog,Porto,US,8,D,600",
      "Clog,Porto,US,10,D,600",
    ])
    expect run_command("check catalog order.csv") == CommandResult {
      exit_code: 1,
      stdout: """
        Clog at Porto, width D
          US 8 to 10, 1,200 pairs: unknown style
              Clog isn't in styles.csv

        Trail at Lisbon, width D
          US 9.5, 40 pairs: shared mold mismatch (seat)
              SOLE-9 cavity 280.599 - LAST-9.5 length 280.6 = -0.001 mm, but must be 0 to 6
                MOLD-9 serves US 9 to 9.5 in D
          US 9.5, 40 pairs: unknown factory
              Lisbon isn't in factories.csv

        Trail at Porto, width 4E
          US 8, 1 pair: unknown width
              Trail is only made in D

        Affected: 1,241 of 1,241 pairs

        """,
    }
  })
}

test "an order is checked as a spreadsheet saves it" with scenarios {
  with_catalog(close_fits(), () => {
    write_file(
      "order.csv",
      "\u{feff}Pairs, Style ,factory,scale,size,width,note\r\n"
        + "600,Trail, Leon ,EU,42,D,\"rush, by air\"\r\n,,,,,,\r\n"
        + "0,Trail,Leon,US,10,D,dropped\r\n450,Trail,Porto,US,9,D,",
    )
    expect run_command("check catalog order.csv")
      == CommandResult { stdout: "Affected: 0 of 1,050 pairs\n" }
  })
}

test "a missing mold is one failure if the half sizes between would lack it too" with scenarios {
  with_catalog(half_sizes("MOLD-8;{all_lasts}"), () => {
    write_whole_sizes()
    expect run_command("check catalog order.csv") == CommandResult {
      exit_code: 1,
      stdout: """
        Trail at Leon, width D
          US 10 to 12, 420 pairs: missing tooling (outsole)
              Leon lacks MOLD-10, for SOLE-10

        Affected: 420 of 600 pairs

        """,
    }
  })
}

test "a size that passes ends a range, and one of 0 pairs that would fail doesn't" with scenarios {
  with_catalog(half_sizes("MOLD-8;MOLD-10;LAST-9.5;LAST-10;LAST-10.5"), () => {
    write_order([
      "Trail,Leon,US,12,D,12", "Trail,Leon,US,8,D,60", "Trail,Leon,US,8.5,D,0",
      "Trail,Leon,US,9,D,120", "Trail,Leon,US,10,D,240", "Trail,Leon,US,11,D,36",
    ])
    expect run_command("check catalog order.csv") == CommandResult {
      exit_code: 1,
      stdout: """
        Trail at Leon, width D
          US 8 to 9, 180 pairs: missing tooling (last)
              US 8: Leon lacks LAST-8
              US 9: Leon lacks LAST-9
          US 11 to 12, 48 pairs: missing tooling (last)
              US 11: Leon lacks LAST-11
              US 12: Leon lacks LAST-12

        Affected: 228 of 468 pairs

        """,
    }
  })
}

test "ranges and details don't end for what's ordered in another width or factory" with scenarios {
  with_catalog(half_sizes(all_lasts), () => {
    write_order([
      "Trail,Leon,US,8,D,10", "Trail,Leon,US,9,D,20", "Trail,Leon,US,10,D,30",
      "Trail,Leon,US,11.5,D,40", "Trail,Leon,US,11,2E,5", "Trail,Porto,US,10.5,D,7",
      "Trail,Leon,US,13,D,1",
    ])
    expect run_command("check catalog order.csv") == CommandResult {
      exit_code: 1,
      stdout: """
        Trail at Leon, width 2E
          US 11, 5 pairs: missing tooling (outsole)
              Leon lacks MOLD-10, for SOLE-10

        Trail at Leon, width D
          US 8 to 11.5, 100 pairs: missing tooling (outsole)
              US 8 to 9: Leon lacks MOLD-8, for SOLE-8
              US 10 to 11.5: Leon lacks MOLD-10, for SOLE-10
          US 13, 1 pair: unknown size
              US 13 isn't in sizes.csv

        Affected: 106 of 113 pairs

        """,
    }
  })
}

test "a range doesn't run over a size that could be built" with scenarios {
  with_catalog(three_molds("MOLD-9"), () => {
    write_order(["Trail,Leon,US,8,D,60", "Trail,Leon,US,10,D,120", "Trail,Leon,EU,42,D,500"])
    expect run_command("check catalog order.csv") == CommandResult {
      exit_code: 1,
      stdout: """
        Trail at Leon, width D
          US 8, 60 pairs: missing tooling (outsole)
              Leon lacks MOLD-8, for SOLE-8
          US 10, 120 pairs: missing tooling (outsole)
              Leon lacks MOLD-10, for SOLE-10

        Affected: 180 of 680 pairs

        """,
    }
  })
}

test "a range doesn't run over a size that would have only another fault" with scenarios {
  var rows = three_molds("MOLD-9")
  rows.conversions = ["EU,41,US,8", "EU,43,US,10", "EU,44,US,10.5", "EU,45,US,11"]
  with_catalog(rows, () => {
    write_order(["Trail,Leon,EU,41,D,10", "Trail,Leon,EU,43,D,20", "Trail,Leon,EU,45,D,30"])
    expect run_command("check catalog order.csv --json") == CommandResult {
      exit_code: 1,
      stdout: `{"ordered_pairs":60,"affected_pairs":60,"failures":[{"style":"Trail",`
        + `"factory":"Leon","width":"D","scale":"EU","first_size":"41","last_size":"41",`
        + `"pairs":10,"kind":"missing_tooling","subject":"outsole","details":[{"first_size":"41",`
        + `"last_size":"41","built_sizes":["US 8"],"text":"Leon lacks MOLD-8, for SOLE-8",`
        + `"notes":[]}]},{"style":"Trail","factory":"Leon","width":"D","scale":"EU",`
        + `"first_size":"43","last_size":"45","pairs":50,"kind":"missing_tooling",`
        + `"subject":"outsole","details":[{"first_size":"43","last_size":"45",`
        + `"built_sizes":["US 10","US 11"],"text":"Leon lacks MOLD-10, for SOLE-10",`
        + `"notes":[]}]}]}`
        + "\n",
    }
  })
}

test "a detail doesn't run over a size that would have other words" with scenarios {
  var rows = three_molds("MOLD-10")
  rows.parts_lists[2] = "Trail,outsole,10,11,*,SOLE-8"
  with_catalog(rows, () => {
    write_order(["Trail,Leon,US,8,D,10", "Trail,Leon,US,10,D,20", "Trail,Leon,US,11,D,30"])
    expect run_command("check catalog order.csv") == CommandResult {
      exit_code: 1,
      stdout: """
        Trail at Leon, width D
          US 8 to 11, 60 pairs: missing tooling (outsole)
              US 8: Leon lacks MOLD-8, for SOLE-8
              US 10 to 11: Leon lacks MOLD-8, for SOLE-8

        Affected: 60 of 60 pairs

        """,
    }
  })
}

test "a size that wasn't ordered adds nothing to the built sizes in the JSON" with scenarios {
  with_catalog(half_sizes("MOLD-8;{all_lasts}"), () => {
    write_order(["Trail,Leon,EU,42,D,100", "Trail,Leon,EU,43,D,150", "Trail,Leon,EU,45,D,50"])
    expect run_command("check catalog order.csv --json") == CommandResult {
      exit_code: 1,
      stdout: `{"ordered_pairs":300,"affected_pairs":200,"failures":[{"style":"Trail",`
        + `"factory":"Leon","width":"D","scale":"EU","first_size":"43","last_size":"45",`
        + `"pairs":200,"kind":"missing_tooling","subject":"outsole","details":[{"first_size":"43",`
        + `"last_size":"45","built_sizes":["US 10","US 12"],`
        + `"text":"Leon lacks MOLD-10, for SOLE-10","notes":[]}]}]}`
        + "\n",
    }
  })
}
