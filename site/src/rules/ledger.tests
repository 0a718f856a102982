import ./calendar { day_of }
import ./continent
import ./fixtures { everywhere, painter, world_on }
import ./map
import ./meadow { Stroke }
import ./patch { Brush }
import ./world { World }

const year = calendar.days_per_year

// In the order that the panel has them.
fn figures(account: Account) -> List<Int> {
  [account.at_start, account.founders, account.eggs, account.garden_eggs]
    + Cause.all.map(cause => account.toll(cause).total)
    + [account.alive]
}

// At full strength over the whole map, just after that day's dawn.
fn painted_on(day: Int, brush: Brush) -> World {
  var world = world_on(day)
  world.paint(everywhere(brush))
  world
}

test "left unpainted, years 1 and 2 have the account that they always had" {
  set_time_limit(2m)
  world = world_on(3 * year + day_of(:april, 1))
  first = world.ledger.account_of(1)
  expect figures(first) == [0, 140, 5231, 0, 0, 2142, 1942, 92, 855, 340]
  expect figures(world.ledger.account_of(2)) == [340, 0, 5498, 0, 3, 2444, 1912, 252, 903, 324]
  expect (first.toll(:no_leaves).by_patch.size, first.toll(:no_leaves).worst) == (282, 54)
  expect first.toll(:frost).by_patch.is_empty()
}

test "with the map sown on 1 January of year 2, every egg of that year is in a garden" {
  set_time_limit(5m)
  var world = painted_on(year, :milkweed)
  world.run_until(2 * year)
  expect figures(world.ledger.account_of(2))
    == [340, 0, 27_950, 27_950, 0, 1906, 21_606, 2508, 1642, 628]
}

test "a chill on 16 January of year 2 kills 270 in seven patches of the grove" {
  set_time_limit(2m)
  var world = painted_on(year + day_of(:january, 16), :chill)
  world.run_until(world.day() + 1)
  expect figures(world.ledger.this_year) == [340, 0, 0, 0, 270, 0, 0, 9, 0, 61]
  frost = world.ledger.this_year.toll(:frost)
  expect (frost.by_patch.size, frost.worst) == (7, 75)
  expect frost.by_patch.all((cell, _) => (map.middle_place(cell) - continent.grove).length() < 160)
}

test "mown on 11 May of year 2, that year ends with nobody, and the next has founders" {
  set_time_limit(2m)
  var world = painted_on(year + day_of(:may, 11), :mow)
  world.run_until(3 * year + day_of(:april, 1))
  expect world.ledger.account_of(2).alive == 0
  expect figures(world.ledger.account_of(3)) == [0, 140, 4397, 0, 3, 1678, 1598, 95, 837, 326]
}

test "ten years are kept, and one that's too old gives way to the oldest" {
  var ledger = Ledger()
  founder = World(1).butterflies[0]
  for _ in 1..10 {
    ledger.add_newcomer(founder)
    ledger.turn_the_year()
  }

  expect [1, 5, 10].map(wanted => ledger.account_of(wanted).year) == [1, 5, 10]
  ledger.turn_the_year()
  expect [1, 2, 5, 11].map(wanted => ledger.account_of(wanted).year) == [2, 2, 5, 11]
  expect ledger.account_of(5).at_start == 4
}

// What a watcher makes of a death, from the butterfly and the meadow as they were a tick ago, and
// from the dawn's warmth. It can't see the dice or who ate first, so it only tells these apart.
type Seen = frozen | young | starved_adult | old

fn seen_as(cause: Cause) -> Seen {
  match cause {
    :frost => :frozen
    :no_leaves | :predators => :young
    :hunger => :starved_adult
    :old_age => :old
  }
}

fn death_seen(one: Butterfly, world: World) -> Seen {
  if world.meadow.at(one.position()).warmth < -20 { return :frozen }
  if one.choice is none { return :young }
  if one.body.fat < 0 or (one.is_wintering() and one.body.fat < 3) { :starved_adult } else { :old }
}

fn deaths_written(account: Account) -> Map<(Seen, Cell), Int> {
  var found = Map<(Seen, Cell), Int>()
  for cause in Cause.all {
    for cell, count in account.toll(cause).by_patch {
      found.get_or_insert((seen_as(cause), cell), 0) += count
    }
  }

  found
}

test "for two painted years, the account has just what a watcher saw come and go" {
  set_time_limit(5m)
  var world = World(3), deaths = Map<(Seen, Cell), Int>()
  var at_start = 0, eggs = 0, garden_eggs = 0, kinds = Set<Seen>()
  wild = copy world.meadow
  while world.day() < 2 * year {
    // The watcher has to see deaths by frost too. So each stroke runs on to the grove, and in the
    // second December it's a chill.
    if painter.stroke_at(world.tick) is some(stroke) {
      brush = if world.day() > year + 350 { :chill } else { stroke.brush }
      world.paint(Stroke { ..stroke, brush, to: continent.grove })
    }

    before = copy world.butterflies
    world.step()
    if world.tick % (year * calendar.ticks_per_day) == 0 {
      (deaths, at_start, eggs, garden_eggs) = (Map(), before.size, 0, 0)
    }

    (were, are) = (Set.of(before.map(one => one.id)), Set.of(world.butterflies.map(one => one.id)))
    for one in before {
      if are.has(one.id) { continue }
      deaths.get_or_insert((death_seen(one, world), one.position().cell()), 0) += 1
      _ = kinds.add(death_seen(one, world))
    }

    for one in world.butterflies {
      if were.has(one.id) or one.mother_id is none { continue }
      eggs += 1
      if world.meadow.at(one.position()).roots > wild.at(one.position()).roots { garden_eggs += 1 }
    }

    account = world.ledger.this_year
    expect (account.at_start, account.eggs, account.garden_eggs) == (at_start, eggs, garden_eggs)
    expect account.alive == world.butterflies.size and deaths_written(account) == deaths
  }

  expect kinds.size == 4
    and 0 < world.ledger.account_of(2).garden_eggs < world.ledger.account_of(2).eggs
}
