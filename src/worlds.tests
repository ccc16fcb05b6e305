// The model's worlds, as the program reads them from their files.
import ./catalog { Catalog }
import ./catalog_files
import ./model { World }
import ./order_file
import ./orders { Order }
import ./room_file { Room }
import ./sheets { Sheet }

pub fn inputs_of(world: World) -> (Catalog, Order, Room?) {
  catalog = catalog_files.read(name => sheet(world, name))
  order = order_file.read(sheet(world, "order.csv"))
  room: Room? = if world.has_room_file() {
    room_file.read(sheet(world, "room.csv"), catalog)
  } else {
    none
  }

  (catalog, order, room)
}

fn sheet(world: World, name: Str) -> Sheet { Sheet { name, text: world.file(name) } }
