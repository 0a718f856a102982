import ./calendar { day_of }
import ./fixtures { may_21, world_on }
import ./patch
import ./world { World }

// The prairie is all land for a long way round.
const prairie = Point { x: 2190, y: 1470 }

fn off_by(east: Int, south: Int) -> Point { Point { x: prairie.x + east, y: prairie.y + south } }

// A mown map, with just so many leaves in these patches.
fn meadow_with(stands: [(Point, Int)]) -> Meadow {
  var meadow = Meadow(150)
  for edit ground in meadow.patches { ground.paint(:mow, patch.full) }
  for (at, leaves) in stands {
    meadow.at(at).paint(:milkweed, leaves)
    expect meadow.at(at).leaves == leaves
  }

  meadow
}

test "a patch whose middle is exactly 120 km away is within reach, and at 121 km it isn't" {
  meadow = meadow_with([(prairie, 300)])
  (east, south) = each((1, 0), (-1, 0), (0, 1), (0, -1))
  expect best_milkweed(off_by(east * 120, south * 120), meadow) == prairie
  expect best_milkweed(off_by(east * 121, south * 121), meadow) is none
}

test "the reach is a circle, and isn't rounded" {
  meadow = meadow_with([(prairie, 300)])
  expect best_milkweed(off_by(72, 96), meadow) == prairie
  expect best_milkweed(off_by(120, 1), meadow) is none
  expect best_milkweed(off_by(90, 90), meadow) is none
}

test "a patch that has a few leaves, but is down to stalks itself, won't do" {
  expect best_milkweed(off_by(60, 0), meadow_with([(prairie, 49)])) is none
  expect best_milkweed(off_by(60, 0), meadow_with([(prairie, 50)])) == prairie
}

test "the most leaves come first, then the nearest, the furthest north and the furthest west" {
  (better, more, worse) = each(
    (off_by(120, 0), 1, off_by(0, -60)),
    (off_by(0, 60), 0, off_by(-60, -60)),
    (off_by(60, -60), 0, off_by(-60, 60)),
    (off_by(-60, 60), 0, off_by(60, 60)),
  )
  expect best_milkweed(prairie, meadow_with([(better, 300 + more), (worse, 300)])) == better
}

test "no patch is passed over for being wet, and none is in reach from the map's corners" {
  var meadow = Meadow(190)
  for edit ground in meadow.patches { ground.paint(:milkweed, patch.full) }
  for cell, ground in meadow.patches {
    if ground.is_land { expect continent.is_ashore(map.middle_point(cell)) }
  }

  corner = Point { x: each(0, map.width - 1), y: each(0, map.height - 1) }
  expect best_milkweed(corner, meadow) is none
}

// ## Carrying her

fn id_at(world: World, x: Int, y: Int) -> Int {
  [one] = world.butterflies.filter(one => one.position() == Point { x, y }) else panic("not alone")
  one.id
}

fn found_in(world: World, id: Int) -> Butterfly? {
  world.butterflies.first_where(one => one.id == id)
}

test "on 21 May of year 2, each is carried to the best patch in her reach" {
  set_time_limit(2m)
  var world = world_on(may_21)
  for (stage, from, to, kilometers) in [
    (life.Stage.caterpillar, (1645, 2153), (1710, 2250), 117),
    (life.Stage.caterpillar, (2767, 2040), (2850, 2070), 88),
    (life.Stage.caterpillar, (2831, 1991), (2910, 2010), 81),
    (life.Stage.caterpillar, (2825, 1975), (2850, 1890), 89),
    (life.Stage.egg, (1506, 1843), (1470, 1950), 113),
  ] {
    id = id_at(world, from.0, from.1)
    world.carry(id)
    carried = found_in(world, id) else panic("she's gone")
    expect (life.stage(carried), carried.position()) == (stage, Point { x: to.0, y: to.1 })
    expect carried.lineage.carry?.kilometers == kilometers
  }
}

test "left on her stalks she starves at the next dawn, and carried she's a chrysalis on 26 May" {
  set_time_limit(2m)
  var world = world_on(may_21)
  var left = copy world
  id = id_at(world, 1645, 2153)
  left.run_until(left.day() + 1)
  expect found_in(left, id) is none

  world.carry(id)
  world.run_until(365 + day_of(:may, 26))
  grown = found_in(world, id) else panic("she's gone")
  expect (life.stage(grown), grown.position()) == (:chrysalis, Point { x: 1710, y: 2250 })
}

// README.md's rule for where she's carried, worked out apart from the code that it checks.
fn slow_destination(one: Butterfly, meadow: Meadow) -> Point? {
  if life.stage(one) is :chrysalis | :adult or meadow.at(one.position()).leaves >= 50 {
    return none
  }

  var best: Point? = none, most = 49, nearest = 0.0
  for y in 30..map.height by 60 {
    for x in 30..map.width by 60 {
      away = F64((x - one.position().x).pow(2) + (y - one.position().y).pow(2)).sqrt()
      if away > 120.0 { continue }
      leaves = meadow.at(Point { x, y }).leaves
      if leaves > most or (leaves == most and away < nearest) {
        (best, most, nearest) = (Point { x, y }, leaves, away)
      }
    }
  }

  best
}

test "for a year, a carry moves just the one who needs it, and she flies on from where she's set down" {
  set_time_limit(5m)
  var world = World(1), set_down = Map<Int, Point>(), again = 0, stuck = 0, flown = 0
  for day in 70..365 by 3 {
    world.run_until(day)
    var expected = world.butterflies.map(one => one.position())
    for k, one in copy world.butterflies {
      if slow_destination(one, world.meadow) is some(to) {
        if set_down.has(one.id) { again += 1 }
        (expected[k], set_down[one.id]) = (to, to)
      } else if is_on_stalks(one, world.meadow) {
        stuck += 1
      }

      world.carry(one.id)
      expect world.butterflies[k].body == one.body and world.butterflies[k].memory == one.memory
    }

    expect world.butterflies.map(one => one.position()) == expected
    for one in world.butterflies {
      expect (one.lineage.carry is none) == not set_down.has(one.id)
      if set_down.get(one.id) is some(place) and one.lineage.route.size > 1 {
        expect one.lineage.route[0] == place and place.kilometers_to(one.lineage.route[1]) < 30
        flown += 1
      }
    }
  }

  expect again > 100 and stuck > 10 and flown > 100
}
