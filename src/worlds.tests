// The model's worlds, as the program reads them from their files.
import ./catalog { Catalog }
import ./catalog_files
import ./model { World }
import ./order_file
import ./orders { Order }
import ./room_file { Room }
import ./sheets { Sheet }

pub fn inputs_of(world: World) -> (Catalog, Order, Room?) {
  inputs_from(world, name => world.file(name))
}

// Reads what `text_of` gives for each of the world's files.
pub fn inputs_from(world: World, text_of: fn(Str) -> Text) -> (Catalog, Order, Room?) {
  catalog = catalog_files.read(name => Sheet { name, text: text_of(name) })
  order = order_file.read(Sheet { name: "order.csv", text: text_of("order.csv") })
  room: Room? = if world.has_room_file() {
    room_file.read(Sheet { name: "room.csv", text: text_of("room.csv") }, catalog)
  } else {
    none
  }

  (catalog, order, room)
}
