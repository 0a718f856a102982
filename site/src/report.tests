import ./helpers { paint_everywhere, play_until }
import ./rules/calendar { day_of }
import ./rules/patch { Brush }
import ./session { Session }

// Paints the whole map on one day, and reads both columns of a year on a later one.
fn columns_after(brush: Brush, day: Int, until: Int, year: Int) -> (List<Int>, List<Int>) {
  var visit = Session()
  play_until(edit visit, day)
  paint_everywhere(edit visit, brush)
  play_until(edit visit, until)
  rows = Report.of(visit.world.ledger, visit.wild_world().ledger, Lookup { year }).rows
  (rows.map(row => row.yours), rows.map(row => row.wild))
}

test "a year after sowing the whole map, the wild's year 2 is an unpainted one" {
  set_time_limit(5m)
  (yours, wild) = columns_after(:milkweed, 365, 2 * 365, 2)
  expect yours == [340, 0, 27_950, 27_950, 0, 1906, 21_606, 2508, 1642, 628]
  expect wild == [340, 0, 5498, 0, 3, 2444, 1912, 252, 903, 324]
}

test "the dawn after a chill in January, the frost is only in her column" {
  set_time_limit(2m)
  chilled = 365 + day_of(:january, 16)
  (yours, wild) = columns_after(:chill, chilled, chilled + 1, 2)
  expect yours == [340, 0, 0, 0, 270, 0, 0, 9, 0, 61]
  expect wild == [340, 0, 0, 0, 0, 0, 0, 9, 0, 331]
}

test "the year after mowing ends her line, she has founders and the wild has none" {
  set_time_limit(5m)
  (yours, wild) = columns_after(:mow, 365 + day_of(:may, 11), 3 * 365 + day_of(:april, 1), 3)
  expect yours == [0, 140, 4397, 0, 3, 1678, 1598, 95, 837, 326]
  expect wild == [324, 0, 6251, 0, 2, 2754, 2171, 209, 1134, 305]
}
