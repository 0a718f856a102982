import ./patch

// The prairie is all land for a long way round.
const prairie = Point { x: 2190, y: 1470 }

fn off_by(east: Int, south: Int) -> Point { Point { x: prairie.x + east, y: prairie.y + south } }

// A mown map, with just so many leaves in these patches.
fn meadow_with(stands: [(Point, Int)]) -> Meadow {
  var meadow = Meadow(150)
  for edit ground in meadow.patches { ground.paint(:mow, patch.full) }
  for (at, leaves) in stands {
    meadow.at(at).paint(:milkweed, leaves)
    expect meadow.at(at).leaves == leaves
  }

  meadow
}

test "a patch whose middle is exactly 120 km away is within reach, and at 121 km it isn't" {
  meadow = meadow_with([(prairie, 300)])
  (east, south) = each((1, 0), (-1, 0), (0, 1), (0, -1))
  expect best_milkweed(off_by(east * 120, south * 120), meadow) == prairie
  expect best_milkweed(off_by(east * 121, south * 121), meadow) is none
}

test "the reach is a circle, and isn't rounded" {
  meadow = meadow_with([(prairie, 300)])
  expect best_milkweed(off_by(72, 96), meadow) == prairie
  expect best_milkweed(off_by(120, 1), meadow) is none
  expect best_milkweed(off_by(90, 90), meadow) is none
}

test "a patch that has a few leaves, but is down to stalks itself, won't do" {
  expect best_milkweed(off_by(60, 0), meadow_with([(prairie, 49)])) is none
  expect best_milkweed(off_by(60, 0), meadow_with([(prairie, 50)])) == prairie
}

test "the most leaves come first, then the nearest, the furthest north and the furthest west" {
  (better, more, worse) = each(
    (off_by(120, 0), 1, off_by(0, -60)),
    (off_by(0, 60), 0, off_by(-60, -60)),
    (off_by(60, -60), 0, off_by(-60, 60)),
    (off_by(-60, 60), 0, off_by(60, 60)),
  )
  expect best_milkweed(prairie, meadow_with([(better, 300 + more), (worse, 300)])) == better
}

test "no patch is passed over for being wet, and none is in reach from the map's corners" {
  var meadow = Meadow(190)
  for edit ground in meadow.patches { ground.paint(:milkweed, patch.full) }
  for cell, ground in meadow.patches {
    if ground.is_land { expect continent.is_ashore(map.middle_of(cell)) }
  }

  corner = Point { x: each(0, map.width - 1), y: each(0, map.height - 1) }
  expect best_milkweed(corner, meadow) is none
}
