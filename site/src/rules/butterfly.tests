import ./calendar
import ./continent
import ./fixtures { dab }
import ./meadow

const prairie = Point { x: 2190, y: 1470 }
const next_field = Point { x: 2490, y: 1470 }

test "an egg is laid on milkweed, and not on flowers, mown ground or the sea" {
  var meadow = Meadow(150)
  var mother = Butterfly.founder(1, prairie, meadow, 150)
  mother.decide(150)
  meadow.paint(dab(:mow, prairie.place(), 100))
  meadow.paint(dab(:flowers, prairie.place(), 100))
  expect mother.lay_egg(2, meadow, 150) is none

  meadow.paint(dab(:milkweed, prairie.place(), 100))
  expect mother.lay_egg(2, meadow, 150)?.lineage.generation == 2

  mother.fly_to(Point { x: 3100, y: 2610 })
  meadow.paint(dab(:milkweed, mother.position().place(), 100))
  expect mother.lay_egg(3, meadow, 150) is none
}

test "no egg is laid in the sea, at the corner of a patch that has milkweed" {
  (meadow, offshore) = (Meadow(190), Point { x: 3719, y: 316 })
  expect meadow.at(offshore).has_milkweed() and continent.inland(offshore.place()) < 0
  var mother = Butterfly.founder(1, prairie, Meadow(150), 150)
  mother.decide(150)
  mother.fly_to(offshore)
  expect mother.plan() == Plan.breed and mother.lay_egg(2, meadow, 190) is none
}

test "two neighbors choose differently on the same day, when only one felt a cold spell" {
  start = calendar.day_of(:july, 25)
  var meadow = Meadow(start)
  var chilled = Butterfly.founder(1, prairie, meadow, start)
  var neighbor = Butterfly.founder(2, next_field, meadow, start)
  for day in start..start + 20 {
    meadow.paint(dab(:chill, prairie.place(), 100))
    meadow.pass_day(day)
    chilled.feel(meadow)
    neighbor.feel(meadow)
  }

  // Changing places at the last moment makes no difference. It's what they lived through that
  // counts.
  chilled.fly_to(next_field)
  neighbor.fly_to(prairie)
  chilled.decide(start + 20)
  neighbor.decide(start + 20)
  expect chilled.plan() == Plan.save and neighbor.plan() == Plan.breed
}
