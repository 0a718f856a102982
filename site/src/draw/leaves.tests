import ../rules/fixtures { may_21, world_on }
import ./wings

test "all year, each of the young has a leaf under her middle just if her own patch is in leaf" {
  set_time_limit(2m)
  var world = World(1), fed = 0, hungry = 0
  for day in 440..660 by 4 {
    world.run_until(day)
    leaves = under_the_young(world)
    for one in world.butterflies {
      if life.stage(one) is :chrysalis | :adult { continue }
      at = wings.figure_of(one, 1, 6).at
      is_in_leaf = world.meadow.at(one.position()).has_milkweed()
      expect leaves.any(leaf => leaf.distance_to(at) < 0) == is_in_leaf
      if is_in_leaf { fed += 1 } else { hungry += 1 }
    }
  }

  expect fed > 1000 and hungry > 1000
}

test "the leaf that's made for one by herself is the one that she has among everyone's" {
  set_time_limit(2m)
  world = world_on(may_21)
  leaves = under_the_young(world)
  for one in world.butterflies {
    expect under(one, world) == leaves.first_where(leaf => leaf.id == one.id)
  }

  expect leaves.any(leaf => leaf.high != vec2(99, 99))
}
