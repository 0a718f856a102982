import ../rules/world { World }

test "a flier is shown partway along her latest hop, and anyone else just where she is" {
  var world = World(1)
  world.run_until(world.day() + 4)
  before = Map.of(world.butterflies, one => (one.id, one.position().place()))
  world.step()
  expect world.butterflies.any(one => one.is_flying())
    and world.butterflies.any(one => one.is_perched())
  for one in world.butterflies {
    (from, to) = (before.get(one.id) else panic("a newcomer"), one.position().place())
    expect (figure_of(one, 0.25, 1).at - (from * 0.75 + to * 0.25)).length() < 0.01
  }
}
