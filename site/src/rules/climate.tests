const north: F32 = 400
const south: F32 = 3300

test "summer days are longer in the north, and winter days are shorter" {
  // At 48 degrees north, an almanac gives just under 16 hours in June, and just over 8 in December.
  expect daylight(north, 171).is_near(15.9, 0.1)
  expect daylight(north, 354).is_near(8.1, 0.1)
  expect daylight(south, 171).is_near(13.4, 0.1)
  expect daylight(north, 80).is_near(12, 0.1) and daylight(south, 80).is_near(12, 0.1)
}

test "the north freezes every winter, and the southern lowlands never do" {
  (year, x) = (F32(each(0, 1, 7, 300)) * 365, F32(each(500, 2000, 4000)))
  expect warmth(vec2(x, north), 0, year + 20) < -5
  expect warmth(vec2(x, north), 0, year + 200) > 17
  expect warmth(vec2(x, south), 0, year + 20) > 14
}

test "mountains are colder than the plain" {
  expect warmth(vec2(900, 1500), 1, 200) < warmth(vec2(900, 1500), 0, 200) - 10
}
