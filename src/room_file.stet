// Reads how many moved pairs each factory can take in.
import csv
import ./catalog { Catalog }
import ./orders { Pairs }
import ./sheets { Name, Sheet, repeated, unknown }

// Keyed by factory. One that isn't listed has no room.
pub type Room = Map<Text, Pairs>

data RoomLine is csv.Csv { factory: Name, pairs: Pairs }

pub fn read(sheet: Sheet, catalog: Catalog) -> Room {
  var room: Room = Map()
  sheet.each_row<RoomLine>(line => {
    if not catalog.factories.has(line.factory) {
      fail unknown("factory", line.factory, "factories.csv")
    }

    if room.has(line.factory) { fail repeated("factory", line.factory) }
    room[line.factory] = line.pairs
  })

  room
}
