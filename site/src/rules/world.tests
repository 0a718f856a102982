import shading { vec2 }
import ./calendar { day_of }
import ./climate
import ./fixtures { Painter, everywhere, sweep, world_on }
import ./instinct { Plan }
import ./lineage { Leg }
import ./patch { Brush }

const first_winter = day_of(:december, 15)
const year = calendar.days_per_year

fn wintering(world: World) -> List<Butterfly> {
  world.butterflies.filter(one => one.is_wintering())
}

test "four generations go north, and the fifth comes back to a grove that it has never seen" {
  set_time_limit(2m)
  var world = world_on(day_of(:august, 10))
  fliers = world.butterflies.filter(one => one.plan() == Plan.breed)
  expect fliers.count(one => one.lineage.generation == 4) > fliers.size * 8 / 10
  expect fliers.count(one => one.position().y < 1300) > fliers.size * 7 / 10

  world.run_until(first_winter)
  arrivals = wintering(world)
  expect arrivals.size > founder_count
  expect arrivals.count(one => one.lineage.generation == 5) > arrivals.size * 7 / 10
  for one in arrivals {
    expect (one.position().place() - continent.grove).length() < continent.grove_radius
    expect one.lineage.route[0].y < 2800 and one.body.eggs_laid == 0
  }
}

test "the sleepers wake in early spring, and the migration goes on for years without help" {
  set_time_limit(2m)
  var world = World(2)
  for years in 1..=3 {
    world.run_until(years * year + day_of(:february, 1))
    expect wintering(world).size > 100
    world.run_until(years * year + day_of(:march, 25))
    expect wintering(world).is_empty()
  }
}

// Where a mother had got to when she laid an egg. `places` is how long her path was.
data Laying { mother_id: Int, places: Int }

// What a watcher has seen of one butterfly, without looking at her own route or ancestors.
// `slept_at` is the place in her path at which she was first seen on the fir.
data Sighting {
  path: List<Point>,
  generation: Int,
  first_day: Int,
  laying: Laying? = none,
  slept_at: Size? = none,
  is_from_garden: Bool = false,
}

type Notes = Map<Int, Sighting>

fn sighting_of(notes: Notes, id: Int) -> read Sighting { notes.get(id) else panic("never seen") }

fn note_founders(world: World) -> Notes {
  Map.of(world.butterflies, one => {
    (
      one.id,
      Sighting { path: [one.position()], generation: 1, first_day: world.day(), slept_at: 0 },
    )
  })
}

// The watcher notes each new egg and each move. A founder who came now would fail as an egg with no
// mother. `wild` is a meadow that was never painted.
fn watch_one_tick(edit world: World, edit notes: Notes, wild: Meadow) {
  newest = world.next_id
  world.step()
  for one in world.butterflies {
    if edit notes.get(one.id) is some(sighting) {
      note_move(edit sighting, one)
      continue
    }

    ground = world.meadow.at(one.position())
    expect one.id >= newest and ground.is_land and ground.leaves >= 50
    expect continent.inland(one.position().place()) > 0
    mother = world.butterflies.first_where(other => other.id == one.mother_id)
      else panic("an egg with no mother")
    expect mother.position() == one.position() and mother.plan() == Plan.breed
    (places, generation) =
      (sighting_of(notes, mother.id).path.size, sighting_of(notes, mother.id).generation + 1)
    expect one.lineage.generation == generation
    laying = Laying { mother_id: mother.id, places }
    is_from_garden = ground.roots > wild.at(one.position()).roots
    notes[one.id] = Sighting {
      path: [one.position()],
      generation,
      first_day: world.day(),
      laying,
      is_from_garden,
    }
  }
}

fn note_move(edit sighting: Sighting, one: Butterfly) {
  was_at = sighting.path[sighting.path.size - 1]
  expect (one.position().place() - was_at.place()).length() < 30
  if one.is_flying() { sighting.path.push(one.position()) }
  expect sighting.path.last() == one.position()
  if one.is_wintering() {
    if sighting.slept_at is none { sighting.slept_at = sighting.path.size - 1 }
    expect sighting.slept_at == sighting.path.size - 1
    expect (one.position().place() - continent.grove).length() < continent.grove_radius
  }
}

// Her relay as README.md describes it, from the notes alone.
fn relay_seen(notes: Notes, id: Int, today: Int) -> List<Leg> {
  var daughter = sighting_of(notes, id)
  var legs: List<Leg> = [leg_seen(daughter, daughter.path.size, today)]
  while daughter.laying is some(laying) and legs.size <= 8 {
    mother = sighting_of(notes, laying.mother_id)
    legs.insert(0, leg_seen(mother, laying.places, daughter.first_day))
    if mother.slept_at is not none { break }
    daughter = mother
  }

  legs
}

fn leg_seen(sighting: Sighting, places: Int, last_day: Int) -> Leg {
  Leg {
    generation: sighting.generation,
    route: sighting.path[..places],
    roost: sighting.slept_at,
    first_day: sighting.first_day,
    last_day,
    is_from_garden: sighting.is_from_garden,
  }
}

// The usual painter keeps some lines breeding through a winter, and the test below expects every
// relay to go back to a sleeper. So this one paints less, and stays north of the desert.
const gentle_painter = Painter { ticks_apart: 90, southmost: 2600, radius: 200 }

// The viewer is busy too. Everyone's relay is checked every ten days, and on the last day.
fn watch_until(edit world: World, edit notes: Notes, day: Int) {
  wild = Meadow(founding_day)
  while world.day() < day {
    if gentle_painter.stroke_at(world.tick) is some(stroke) { world.paint(stroke) }
    watch_one_tick(edit world, edit notes, wild)
    if world.tick % 40 != 0 and world.day() < day { continue }
    for one in world.butterflies {
      expect one.lineage.relay(world.day()) == relay_seen(notes, one.id, world.day())
    }
  }
}

test "for three years, every egg is on milkweed under its mother, and every relay is what a watcher saw" {
  set_time_limit(5m)
  var world = World(3)
  var notes = note_founders(world)
  for years in 0..3 {
    watch_until(edit world, edit notes, years * year + first_winter)
    arrivals = wintering(world)
    expect arrivals.size > 50

    // The first year's relays begin with a founder. After that they begin with one who hatched in
    // the north, flew south and wintered.
    for one in arrivals {
      eldest = one.lineage.ancestors[0]
      if years == 0 {
        expect eldest.generation == 1
      } else {
        expect eldest.route[0].y < 2800 and eldest.roost is some(roost) and roost > 20
      }
    }
  }

  expect notes.count((_, sighting) => sighting.is_from_garden) > 100
}

test "each day, every butterfly remembers the light and warmth of the place where she was" {
  set_time_limit(2m)
  var world = world_on(day_of(:march, 28))
  before = Map.of(world.butterflies, one => (one.id, one))
  world.run_until(world.day() + 1)
  var checked = 0
  for one in world.butterflies {
    earlier = before.get(one.id) else continue

    // The day turned just before this tick's hop.
    route = one.lineage.route
    was_at = route[route.size - (if one.is_flying() { 2 } else { 1 })]
    expected = earlier.memory.after(world.meadow.at(was_at).reading())
    expect (one.memory.daylight, one.memory.warmth) == (expected.daylight, expected.warmth)
    checked += 1
  }

  expect checked > 200
}

// The proofs stop at what a patch says, so this checks that it tells the truth.
test "each patch has that day's light and warmth for its own place, year after year" {
  set_time_limit(2m)
  var world = World(1)
  for day in 80..5 * year by 97 {
    world.run_until(day)
    for cell, ground in world.meadow.patches {
      at = map.middle_place(cell)
      expect (F32(ground.daylight) / 3600).is_near(climate.daylight(at.y, F32(day)), 0.001)
      degrees = climate.warmth(at, continent.altitude(at), F32(day))
      expect (F32(ground.warmth) / 10).is_near(degrees, 0.101)
    }
  }
}

test "milkweed makes more butterflies, and flowers on the way south make them fatter" {
  set_time_limit(2m)
  var wild = World(1), sown = World(1)
  sown.paint(sweep(:milkweed, vec2(1500, 2300), vec2(2600, 2200), 260))
  wild.run_until(day_of(:may, 5))
  sown.run_until(day_of(:may, 5))
  expect sown.butterflies.size > wild.butterflies.size * 3 / 2

  wild.run_until(day_of(:september, 1))
  var flowered = copy wild
  flowered.paint(sweep(:flowers, vec2(2150, 2200), vec2(2100, 3100), 500))
  wild.run_until(first_winter)
  flowered.run_until(first_winter)
  (lean, fed) = (wintering(wild), wintering(flowered))
  expect fed.sum(one => one.body.fat) / fed.size > lean.sum(one => one.body.fat) / lean.size + 100
}

test "a garden that's sown north of the desert as the page opens is in leaf the next spring" {
  set_time_limit(2m)
  var wild = world_on(day_of(:september, 27))
  var sown = copy wild
  sown.paint(sweep(:milkweed, vec2(1200, 2300), vec2(2600, 2300), 260))
  wild.run_until(year + day_of(:april, 10))
  sown.run_until(year + day_of(:april, 10))
  expect sown.meadow.patches.count(ground => ground.has_milkweed())
    > wild.meadow.patches.count(ground => ground.has_milkweed())
}

test "without milkweed the line ends, and new founders come the next spring" {
  set_time_limit(2m)
  var world = World(1)
  for day in founding_day..day_of(:june, 1) {
    world.paint(everywhere(:mow))
    world.run_until(day + 1)
    expect world.next_id == founder_count
  }

  expect world.butterflies.is_empty()
  world.run_until(year + founding_day)
  expect world.butterflies.size == founder_count
  expect world.butterflies.all(one => one.lineage.generation == 1)
}

// How many of those who were young on `day`, north of the prairie, choose to save.
fn savers_among_the_young(day: Int, brush: Brush?) -> Int {
  var world = world_on(day)
  if brush is some(held) {
    world.paint(sweep(held, vec2(600, 900), vec2(4400, 900), 1400))
  }

  young = Set.of(world.butterflies.filter(one => one.choice is none).map(one => one.id))
  world.run_until(day + 28)
  world.butterflies.count(one => young.has(one.id) and one.plan() == Plan.save)
}

test "a cold spell in July sends some south early, and fresh milkweed in August keeps some breeding" {
  set_time_limit(2m)
  (july, august) = (day_of(:july, 16), day_of(:august, 10))
  expect savers_among_the_young(july, Brush.chill) > savers_among_the_young(july, none) + 30
  expect savers_among_the_young(august, Brush.milkweed) < savers_among_the_young(august, none) / 2
}

test "a sleeper who starves at the dawn of 1 January is among the new year's dead" {
  set_time_limit(2m)
  var world = World(1)
  while world.tick < year * ticks_per_day - 1 { world.step() }
  (alive, starved) = (world.butterflies.size, world.ledger.this_year.toll(:hunger).total)
  for edit one in world.butterflies { one.body.fat = life.most_fat }
  world.butterflies[0].body.fat = 0
  world.step()

  (first, second) = (world.ledger.account_of(1), world.ledger.account_of(2))
  expect (first.alive, first.toll(:hunger).total) == (alive, starved)
  expect (second.at_start, second.toll(:hunger).total, second.alive) == (alive, 1, alive - 1)
}
