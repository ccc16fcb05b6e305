// What `plan --revised` prints.
import server/scenarios { CommandResult, run_command, write_file }
import ./catalogs { all_tools, leon, three_molds, whole_sizes, with_catalog }
import ./scenes { add_line, with_example, write_order, write_room }

test "plan can print the revised order, with each of its lines" with scenarios {
  rows = whole_sizes([leon, "Porto,{all_tools}", "Hanoi,MOLD-10;LAST-10", "Chennai,{all_tools}"])
  with_catalog(rows, () => {
    write_order([
      "Trail,Leon,US,8,D,40", "Trail,Leon,US,11,D,100", "Trail,Leon,US,12,D,80",
      "Trail,Leon,US,10,D,50", "Trail,Leon,US,10,2E,30", "Trail,Leon,US,11,2E,1",
      "Trail,Leon,US,12,2E,6", "Trail,Leon,US,9,D,0", "Trail,Porto,US,11,D,7",
    ])
    write_room(["Hanoi,30", "Porto,150"])
    expect run_command("plan catalog order.csv --room room.csv --revised") == CommandResult {
      exit_code: 1,
      stdout: """
        style,factory,scale,size,width,pairs
        Trail,Leon,US,8,D,40
        Trail,Porto,US,11,D,100
        Trail,Leon,US,12,D,80
        Trail,Porto,US,10,D,50
        Trail,Hanoi,US,10,2E,30
        Trail,Leon,US,11,2E,1
        Trail,Leon,US,12,2E,6
        Trail,Leon,US,9,D,0
        Trail,Porto,US,11,D,7

        """,
    }
  })
}

test "the revised order has the order's own header, lines and columns" with scenarios {
  with_catalog(three_molds("MOLD-9"), () => {
    write_file(
      "order.csv",
      """
        PO,Style,color,size,scale,width,pairs,Factory,note
        A1,Trail,"red",10,US,D,150,Leon,"rush, by air"
        A1,Trail,red,9,US,D,80,Leon,"box in sixes
        label ""EU""\"

        A2,Trail,blue,10,US,D,150,Leon,
        A2,Trail,green,10,US,D,0,Leon,dropped
        A2,Trail,blue,10,US,D,40,Porto,
        A3,Trail,blue,13,US,D,5,Leon,=1+1

        """,
    )
    expect run_command("plan catalog order.csv --revised") == CommandResult {
      exit_code: 1,
      stdout: """
        PO,Style,color,size,scale,width,pairs,Factory,note
        A1,Trail,red,10,US,D,150,Porto,"rush, by air"
        A1,Trail,red,9,US,D,80,Leon,"box in sixes
        label ""EU""\"
        A2,Trail,blue,10,US,D,150,Porto,
        A2,Trail,green,10,US,D,0,Leon,dropped
        A2,Trail,blue,10,US,D,40,Porto,
        A3,Trail,blue,13,US,D,5,Leon,=1+1

        """,
    }
  })
}

test "the revised order has names as they are, and check reads them back" with scenarios {
  with_example(() => {
    add_line("catalog/factories.csv", `"=Hue, ""B""",MOLD-10;DIE-L;LAST-10-D`)
    write_room([`"=Hue, ""B""",1200`])
    write_order(["Trail,Leon,US,10,D,1200", "@Trail,Léon,US,09,-,3"])
    revised = run_command("plan catalog order.csv --room room.csv --revised")
    expect revised == CommandResult {
      exit_code: 1,
      stdout: "style,factory,scale,size,width,pairs\n"
        + `Trail,"=Hue, ""B""",US,10,D,1200`
        + "\n@Trail,Léon,US,09,-,3\n",
    }

    write_file("order.csv", revised.stdout)
    expect run_command("check catalog order.csv").stdout.ends_with("Affected: 3 of 1,203 pairs\n")
  })
}
