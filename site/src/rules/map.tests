test "a cell's middle is in that cell, as a place or as a point" (cell: Cell) {
  expect Point.nearest(middle_place(cell)).cell() == cell
  expect middle_point(cell).place() == middle_place(cell)
}

test "a place off the map is brought to its edge" {
  expect Point.nearest(vec2(-70, 9000)) == Point { x: 0, y: height - 1 }
  expect Point.nearest(vec2(10.4, 10.6)) == Point { x: 10, y: 11 }
}

test "a distance is rounded to the nearest kilometer" (from: Point, to: Point) {
  expect (F32(from.kilometers_to(to)) - (to.place() - from.place()).length()).abs() < 0.501
}
