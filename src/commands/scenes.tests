// What the tests in this folder share. They run the real main on a simulated machine.
import server/scenarios { read_file, write_file }

pub const example_report: [u8] = embed "../../example/report.txt"

pub fn write_order(lines: [Str]) {
  write_file("order.csv", "style,factory,scale,size,width,pairs\n{lines.join("\n")}")
}

pub fn write_room(lines: [Str]) { write_file("room.csv", "factory,pairs\n{lines.join("\n")}") }

pub fn add_line(file: Str, line: Str) {
  write_file(file, "{read_file(file) else panic("the example has that file")}{line}\n")
}
