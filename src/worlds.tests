// The model's worlds, as the program reads them from their files.
import ./catalog { Catalog }
import ./catalog_files
import ./model { World }
import ./order_file
import ./orders { Order }
import ./room_file { Room }
import ./sheets { Sheet }

pub fn file_names(world: World) -> List<Text> {
  names = catalog_files.file_names + ["order.csv"]
  if world.has_room_file() { names + ["room.csv"] } else { names }
}

pub fn inputs_of(world: World) -> (Catalog, Order, Room?) {
  inputs_from(world, name => world.file(name))
}

// Reads the world with other text in one of its files.
pub fn inputs_with(world: World, file: Str, text: Str) -> (Catalog, Order, Room?) {
  inputs_from(world, name => if name == file { text } else { world.file(name) })
}

// Reads what `text_of` gives for each of the world's files.
pub fn inputs_from(world: World, text_of: fn(Str) -> Text) -> (Catalog, Order, Room?) {
  catalog = catalog_files.read(name => Sheet { name, text: text_of(name) })
  order = order_file.read(Sheet { name: "order.csv", text: text_of("order.csv") })
  room: Room? = if world.has_room_file() {
    room_file.read(Sheet { name: "room.csv", text: text_of("room.csv") }, catalog)
  } else {
    none
  }

  (catalog, order, room)
}
