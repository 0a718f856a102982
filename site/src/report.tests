import ./helpers { play_until }
import ./rules/calendar { day_of }
import ./rules/fixtures { everywhere }
import ./rules/life
import ./rules/patch { Brush }
import ./session { Session }

// Paints the whole map on one day, and reads both columns of a year on a later one.
fn columns_after(brush: Brush, day: Int, until: Int, year: Int) -> (List<Int>, List<Int>) {
  var visit = Session()
  play_until(edit visit, day)
  visit.obey(:paint(everywhere(brush)))
  play_until(edit visit, until)
  rows = Report.of(visit.world.ledger, visit.wild_world().ledger, Lookup { year }).rows
  (rows.map(row => row.yours), rows.map(row => row.wild))
}

test "a year after sowing the whole map, the wild's year 2 is an unpainted one" {
  set_time_limit(5m)
  (yours, wild) = columns_after(:milkweed, 365, 2 * 365, 2)
  expect yours == [340, 0, 27_950, 27_950, 0, 1906, 21_606, 2508, 1642, 628]
  expect wild == [340, 0, 5498, 0, 3, 2444, 1912, 252, 903, 324]
}

test "the dawn after a chill in January, the frost is only in her column" {
  set_time_limit(2m)
  chilled = 365 + day_of(:january, 16)
  (yours, wild) = columns_after(:chill, chilled, chilled + 1, 2)
  expect yours == [340, 0, 0, 0, 270, 0, 0, 9, 0, 61]
  expect wild == [340, 0, 0, 0, 0, 0, 0, 9, 0, 331]
}

test "the year after mowing ends her line, she has founders and the wild has none" {
  set_time_limit(5m)
  (yours, wild) = columns_after(:mow, 365 + day_of(:may, 11), 3 * 365 + day_of(:april, 1), 3)
  expect yours == [0, 140, 4397, 0, 3, 1678, 1598, 95, 837, 326]
  expect wild == [324, 0, 6251, 0, 2, 2754, 2171, 209, 1134, 305]
}

test "the note gives the worst patch's count, and the brush that would help" {
  set_time_limit(2m)
  var visit = Session()
  play_until(edit visit, 365 + day_of(:january, 16))
  visit.obey(:paint(everywhere(:chill)))
  play_until(edit visit, visit.world.day() + 1)
  (first, second) = (visit.world.ledger.account_of(1), visit.world.ledger.account_of(2))
  expect note_on(second, Cause.frost)
    == "7 patches are marked, and the worst has 75. The Warm brush helps, by keeping off a frost."
  expect note_on(first, Cause.no_leaves)
    .starts_with("282 patches are marked, and the worst has 54. The Milkweed")
  expect note_on(first, Cause.frost).starts_with("Nothing is marked")
  expect note_on(first, Cause.old_age).ends_with("No brush helps with old age.")
}

fn deaths_in_a_month(before: Session, brush: Brush?, cause: Cause) -> Int {
  var visit = copy before
  if brush is some(held) { visit.obey(:paint(everywhere(held))) }
  play_until(edit visit, visit.world.day() + 30)
  visit.world.ledger.this_year.toll(cause).total - before.world.ledger.this_year.toll(cause).total
}

test "the brush that's named for a cause does save some from it" {
  set_time_limit(5m)
  (cause, brush, day) = each(
    (Cause.frost, Brush.warm, 365 + day_of(:january, 16)),
    (Cause.no_leaves, Brush.milkweed, 365 + day_of(:april, 1)),
    (Cause.hunger, Brush.flowers, day_of(:september, 27)),
  )
  expect advice_on(cause).lower_ascii().starts_with("the {brush.name} brush helps")
  var visit = Session()
  play_until(edit visit, day)
  if cause == :frost { visit.obey(:paint(everywhere(:chill))) }
  expect deaths_in_a_month(visit, brush, cause) < deaths_in_a_month(visit, none, cause)
}

// Sowing makes more young, and so more who are taken. So this follows only those who are in their
// chrysalis already, whom nothing else kills in summer.
test "milkweed is named for predators, and does hide the young from them" {
  set_time_limit(2m)
  expect advice_on(:predators).starts_with("The Milkweed brush helps")
  var wild = Session()
  play_until(edit wild, 365 + day_of(:june, 1))
  var sown = copy wild
  sown.obey(:paint(everywhere(:milkweed)))
  ids = wild.world.butterflies.filter(one => life.stage(one) == :chrysalis).map(one => one.id)
  play_until(edit wild, wild.world.day() + 8)
  play_until(edit sown, wild.world.day())
  expect sown.world.butterflies.count(one => ids.has(one.id))
    > wild.world.butterflies.count(one => ids.has(one.id))
}

fn report_on(visit: Session, lookup: Lookup) -> Report {
  Report.of(visit.world.ledger, visit.wild_world().ledger, lookup)
}

// The year that's shown after this many presses, forward or back.
fn year_after(visit: Session, edit lookup: Lookup, presses: Int) -> Int {
  for _ in 0..presses.abs() { lookup.step(presses.clamp(-1, 1), report_on(visit, lookup)) }
  report_on(visit, lookup).year
}

test "the chosen year stays at New Year, until it's too old, and then the oldest is shown" {
  set_time_limit(10m)
  var visit = Session(), oldest = Lookup { year: 10 }, fifth = Lookup { year: 10 }
  play_until(edit visit, 9 * 365 + day_of(:december, 20))
  expect year_after(visit, edit oldest, 1) == 10 and year_after(visit, edit oldest, -9) == 1
  expect report_on(visit, oldest).oldest_year == 1 and year_after(visit, edit fifth, -5) == 5

  play_until(edit visit, 10 * 365)
  shown = report_on(visit, oldest)
  expect (shown.year, shown.oldest_year, shown.this_year) == (2, 2, 11)
  expect shown.rows.map(row => row.yours) == [340, 0, 5498, 0, 3, 2444, 1912, 252, 903, 324]
  expect report_on(visit, fifth).year == 5

  var onward = copy oldest
  expect year_after(visit, edit oldest, -1) == 2 and year_after(visit, edit onward, 1) == 3
}
