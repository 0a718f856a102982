import ./map

test "the grove is high ground, well away from the sea" {
  expect inland(grove) > 2 * grove_radius and altitude(grove) > 0.4
}

test "there's land all the way from the grove to the far north" {
  y = F32(each(5..33)) * 100
  expect inland(vec2(2100, y)) > 0
}

test "the sea surrounds the continent, and there are lakes in it" {
  for cell in 0..map.columns {
    expect inland(map.middle_place(cell)) < 0
    expect inland(map.middle_place(map.cell_count - 1 - cell)) < 0
  }

  expect inland(vec2(2840, 1040)) < 0
}

test "the desert is dry, and the prairie isn't" {
  expect moisture(vec2(1800, 2740)) < 0.05 and moisture(vec2(2200, 1500)) > 0.4
}
