import ./model { World }
import ./worlds

test "from the files to the text, the planner agrees with a plain model" (seed: u64) {
  world = World.to_plan(seed)
  (catalog, order, room) = worlds.inputs_of(world)
  expect of(catalog, order, room).as_text() == world.plan()
}
