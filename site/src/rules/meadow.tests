import shading { vec2 }
import ./fixtures { everywhere, sweep }

fn share_in_leaf(meadow: Meadow, from_row: Int, to_row: Int) -> Int {
  planted = meadow.patches[from_row * map.columns..to_row * map.columns].filter(p => p.roots > 0)
  planted.count(p => p.has_milkweed()) * 100 / planted.size
}

test "spring comes up the continent from the south" {
  (april, july) = (Meadow(95), Meadow(190))
  expect share_in_leaf(april, 38, 50) > 80 and share_in_leaf(april, 0, 18) == 0
  expect share_in_leaf(july, 0, 18) > 90
}

test "a stroke plants the land under it, and nothing else" {
  before = Meadow(150)
  var meadow = copy before
  meadow.paint(sweep(:milkweed, vec2(1800, 2730), vec2(3200, 2730), 100))
  expect not before.at(Point { x: 1900, y: 2730 }).has_milkweed()
  expect meadow.at(Point { x: 1900, y: 2730 }).leaves == patch.full
  expect not meadow.at(Point { x: 3100, y: 2730 }).has_milkweed()  // This is in the gulf.
  for cell in 0..map.cell_count {
    if (map.middle_place(cell).y - 2730).abs() > 100 {
      expect meadow.patches[cell] == before.patches[cell]
    }
  }
}

test "sowing the whole map puts milkweed inland, and on no patch whose middle is drawn as water" {
  var meadow = Meadow(190)
  meadow.paint(everywhere(:milkweed))
  for cell, ground in meadow.patches {
    to_the_shore = continent.inland(map.middle_place(cell))
    if to_the_shore <= 0 { expect ground.roots == 0 and not ground.has_milkweed() }
    if to_the_shore > 60 { expect ground.roots == patch.full }
  }
}
