// What the tests in this folder share. They run the real main on a simulated machine.
import server/scenarios { read_file, write_file }
import ../example
import ../main { with_machine }

const example_order: [u8] = embed "../../example/order.csv"
pub const example_report: [u8] = embed "../../example/report.txt"

// The machine has the example's catalog and order.
pub fn with_example(scene: fn()) {
  with_machine(() => {
    for (name, bytes) in example.catalog_files_by_name { write_file("catalog/{name}", bytes) }
    write_file("order.csv", example_order)
    scene()
  })
}

pub fn write_order(lines: [Str]) {
  write_file("order.csv", "style,factory,scale,size,width,pairs\n{lines.join("\n")}")
}

pub fn write_room(lines: [Str]) { write_file("room.csv", "factory,pairs\n{lines.join("\n")}") }

pub fn add_line(file: Str, line: Str) {
  write_file(file, "{read_file(file) else panic("the example has that file")}{line}\n")
}

pub fn write_whole_sizes() {
  write_order([
    "Trail,Leon,US,8,D,60", "Trail,Leon,US,9,D,120", "Trail,Leon,US,10,D,240",
    "Trail,Leon,US,11,D,120", "Trail,Leon,US,12,D,60",
  ])
}
