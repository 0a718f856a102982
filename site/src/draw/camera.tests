test "the whole map fits a window of any shape, without being stretched" {
  camera = Camera { size: each(vec2(1000, 800), vec2(390, 700), vec2(2400, 600)) }
  (first, last) = (camera.pixel_of(Vec2.zero()), camera.pixel_of(map_size))
  expect first.x > -0.01 and first.y > -0.01 and min(first.x, first.y) < 0.01
  expect (first + last - camera.size).length() < 0.01
  expect ((last.x - first.x) / (last.y - first.y)).is_near(1.25, 0.001)
  expect (camera.place_under(camera.pixel_of(vec2(700, 900))) - vec2(700, 900)).length() < 0.01
}

test "zooming keeps the same place under the pointer" {
  var camera = Camera {}
  held = camera.place_under(vec2(300, 200))
  camera.follow(vec2(300, 200), vec2(300, 200), 3)
  expect camera.zoom == 3 and (camera.pixel_of(held) - vec2(300, 200)).length() < 0.1
  camera.follow(vec2(300, 200), vec2(350, 180), 1)
  expect (camera.pixel_of(held) - vec2(350, 180)).length() < 0.1
}

test "no gesture can lose the map" (gestures: List<(i16, i16, u8)>) {
  var camera = Camera {}
  for (x, y, scale) in gestures {
    camera.follow(vec2(500, 400), vec2(F32(x), F32(y)), F32(scale) / 16)
    expect 1 <= camera.zoom <= closest_zoom
    expect 0 < camera.center.x < map_size.x and 0 < camera.center.y < map_size.y
  }

  camera.follow(vec2(0, 0), vec2(0, 0), 0)
  expect camera == Camera {}
}
