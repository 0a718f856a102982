test "the whole map fits a window of any shape, without being stretched" {
  camera = Camera { size: each(vec2(1000, 800), vec2(390, 700), vec2(2400, 600)) }
  (first, last) = (camera.pixel_of(Vec2.zero()), camera.pixel_of(map_size))
  expect first.x > -0.01 and first.y > -0.01 and min(first.x, first.y) < 0.01
  expect (first + last - camera.size).length() < 0.01
  expect ((last.x - first.x) / (last.y - first.y)).is_near(1.25, 0.001)
  expect (camera.place_under(camera.pixel_of(vec2(700, 900))) - vec2(700, 900)).length() < 0.01
}
