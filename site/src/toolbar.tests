import ./rules/calendar { day_of }
import ./rules/fixtures { everywhere }
import ./rules/world { World }

// How many adults and how many leaves there are at the next dawn. Painting shifts the dice, so
// those who are old enough to die by chance aren't counted.
fn left_after(before: World, brush: Brush?) -> (Int, Int) {
  var world = copy before
  if brush is some(held) { world.paint(everywhere(held)) }
  world.run_until(world.day() + 1)
  (
    world.butterflies.count(one => one.choice is not none and one.body.wear <= 27),
    world.meadow.patches.sum(ground => Int(ground.leaves)),
  )
}

test "if a brush can kill adults or take leaves overnight, at any time of year, its hint says so" {
  set_time_limit(2m)
  var world = World(1), killers = Set<Text>(), cutters = Set<Text>()
  for day in day_of(:april, 1)..day_of(:april, 1) + 365 by 10 {
    world.run_until(day)
    (adults, leaves) = left_after(world, none)
    for tool in tools {
      (adults_left, leaves_left) = left_after(world, tool.brush)
      if adults_left < adults * 95 / 100 {
        expect tool.hint.contains("kills butterflies")
        _ = killers.add(tool.label)
      }

      if leaves_left < leaves / 2 {
        expect tool.hint.contains("takes the milkweed's leaves") or tool.hint.contains("Cut")
        _ = cutters.add(tool.label)
      }
    }
  }

  expect killers.has("Chill") and cutters.has("Chill") and cutters.has("Mow")
}
