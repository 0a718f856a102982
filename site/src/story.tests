import shading { Vec2, vec2 }
import ./draw/leaves
import ./helpers { play_until, trace_at }
import ./rules/continent
import ./rules/fixtures { dab, hungry_caterpillar, length_of, may_21, painter, sweep, world_on }
import ./rules/map { Point }
import ./rules/meadow
import ./rules/world { World }
import ./session { Session }

// Of two shrinking days, on milkweed of just this age.
fn memory_of(plant_age: instinct.PlantAge) -> Memory {
  first_day = instinct.Reading { daylight: 49_613, warmth: 164, plant_age }
  Memory.first(first_day).after(instinct.Reading { ..first_day, daylight: 47_160 })
}

test "the cues are told in hours, degrees and days, with their weights" {
  expect cues(memory_of(110)) == [
    Cue { name: "Days", felt: "13 h 06, shrinking", weight: 171 },
    Cue { name: "Warmth", felt: "16.4 °C", weight: 9 },
    Cue { name: "Milkweed", felt: "110 days old", weight: 25 },
  ]
}

fn milkweed_cue(plant_age: instinct.PlantAge) -> Cue { cues(memory_of(plant_age))[2] }

test "milkweed of about 60 days gave her no sign either way" {
  expect [57, 60, 63].all(age => milkweed_cue(age).felt == "no sign either way")
  expect milkweed_cue(56).felt == "56 days old" and milkweed_cue(64).felt == "64 days old"
}

test "at any age, milkweed is told by its age if it weighed with her, and otherwise as no sign" {
  for age in 0..=365 {
    cue = milkweed_cue(age)
    expect cue.felt == if cue.weight.abs() > 1 { "{age} days old" } else { "no sign either way" }
  }
}

fn card_at(day: Int, place: Vec2) -> Story {
  var visit = Session()
  play_until(edit visit, day)
  _ = trace_at(edit visit, place)
  Story.of(visit.trace else panic("nobody is traced"), visit.world.meadow)
}

test "one who had only been on plants of 140 to 155 days isn't said to have felt one of 71" {
  told = card_at(session.opening_day, vec2(1236, 1138))
  expect told.decision == "On 10 September she chose to breed. She had felt:"
  expect told.cues[2].felt == "was old, and the memory has faded"
  expect told.cues.map(cue => cue.weight) == [48, -9, 5]
}

test "a caterpillar on the stalks of a plant of 32 days isn't said to have felt one of 54" {
  told = card_at(365 + calendar.day_of(:april, 5), vec2(1888, 2360))
  expect told.status == "She's a caterpillar, and her patch is down to stalks."
  expect told.cues[2].felt == "was young, and the memory has faded"
  expect told.cues.sum(cue => cue.weight) == -7
}

test "an egg on a leaf has its age on her card" {
  expect card_at(may_21, vec2(1852, 1745)).cues[2].felt == "34 days old"
}

// The ages of the milkweed that she has been on, as she was laid and at each dawn since.
// Caterpillars may eat a patch bare before or after her turn, so `maybe` has more than `surely`.
data Notes { surely: List<Int> = [], maybe: List<Int> = [] }

fn Notes.add(edit self, place: Point, uneaten: Meadow, eaten: Meadow) {
  if uneaten.at(place).has_milkweed() { @maybe.push(uneaten.at(place).age) }
  if eaten.at(place).has_milkweed() { @surely.push(eaten.at(place).age) }
}

// This returns which kind of thing the card said.
fn expect_true_of_her(felt: Str, memory: Memory, notes: Notes) -> Text {
  if felt.strip_suffix(" days old") is some(digits) {
    age = digits.to_int() else panic("no age")
    expect notes.maybe.any(met => met <= age) and notes.maybe.any(met => met >= age)
    return "an age"
  }

  match felt {
    "was old, and the memory has faded" => {
      expect not notes.maybe.is_empty() and notes.surely.all(met => met > memory.plant_age > 63)
    }
    "was young, and the memory has faded" => {
      expect not notes.maybe.is_empty() and notes.surely.all(met => met < memory.plant_age < 57)
    }
    else => expect felt == "no sign either way" and 57 <= memory.plant_age <= 63
  }

  felt
}

test "watched from outside for a year, every card is true of the milkweed that she had been on" {
  set_time_limit(5m)
  is_meddling = each(false, true)
  var world = World(1), so_far = Map<Int, Notes>(), said = Set<Text>()
  while world.day() < 365 + 100 {
    if is_meddling and painter.stroke_at(world.tick) is some(stroke) {
      world.paint(stroke)
      for id in world.butterflies.map(one => one.id) { world.carry(id) }
    }

    var uneaten = copy world.meadow
    before = Map.of(world.butterflies, one => (one.id, (one.position(), one.choice)))
    world.step()
    is_dawn = world.tick % calendar.ticks_per_day == 0
    if is_dawn { uneaten.pass_day(world.day()) }
    for one in world.butterflies {
      edit notes = so_far.get_or_insert(one.id, Notes {})
      if before.get(one.id) is some((place, choice)) {
        if not is_dawn { continue }
        notes.add(place, uneaten, world.meadow)
        if choice is not none and choice == one.choice { continue }
      } else {
        notes.add(one.lineage.route[0], world.meadow, world.meadow)
      }

      felt = Story.of(Trace(one, world.day()), world.meadow).cues[2].felt
      _ = said.add(expect_true_of_her(felt, one.choice?.because else one.memory, notes))
    }
  }

  expect said.size == 4
}

test "an egg that has seen only one day isn't said to have felt the days growing" {
  memory = Memory.first(instinct.Reading { daylight: 43_200, warmth: 150, plant_age: 110 })
  expect cues(memory)[0].felt == "12 h 00"
}

test "none of the young is said to have felt the days change against the season" {
  set_time_limit(2m)
  var world = World(1), told = Set<Text>()
  for day in 70..300 {
    world.run_until(day)

    // A memory takes a couple of weeks to notice midsummer.
    if calendar.day_of(:june, 20) <= day < calendar.day_of(:july, 5) { continue }
    season = if day < calendar.day_of(:june, 20) { "growing" } else { "shrinking" }
    for one in world.butterflies {
      if one.choice is not none { continue }
      trend = cues(one.memory)[0].felt.cut_text(", ").1 else continue
      expect trend == season
      _ = told.add(trend)
    }
  }

  expect told.size == 2
}

test "at every season, the weights that are shown explain the choice that was made" {
  var world = World(1), kinds = Set<Text>()
  for day in 100..480 by 20 {
    world.run_until(day)
    for one in world.butterflies {
      story = Story.of(Trace(one, day), world.meadow)
      plan = one.plan() else continue
      expect (story.cues.sum(cue => cue.weight) >= story.needed) == (plan == :save)
      _ = kinds.add(story.decision.cut_text(" she ").1 else "")
    }
  }

  expect kinds.size == 3
}

test "at whatever stage a traced one dies, no line of her card speaks as if she were alive" {
  set_time_limit(2m)
  var world = World(1), stages = Set<life.Stage>()
  world.run_until(may_21)
  var traces = world.butterflies.map(one => Trace(one, may_21))
  for _ in 0..30 {
    for _ in 0..calendar.ticks_per_day {
      world.step()
      for edit trace in traces { trace.keep_up(world) }
    }

    for trace in traces {
      (told, stage) = (Story.of(trace, world.meadow), life.stage(trace.subject))
      lines = [told.status, told.decision].list() + told.cues.map(cue => cue.felt)
      is_alive = world.butterflies.any(one => one.id == told.id)
      expect lines.any(line => line.contains("died")) != is_alive
      expect told.decision.starts_with("On ") == (stage == :adult)
      if is_alive { continue }
      for words in ["She's", "yet", "So far", "has felt"] {
        expect not lines.any(line => line.contains(words))
      }

      expect told.offer == :not_needed
      _ = stages.add(stage)
    }
  }

  expect stages.size == 4
}

test "a second year's story has each ancestor's own number, distance and starting place" {
  set_time_limit(2m)
  world = world_on(365 + 305)
  arrival = world.butterflies.first_where(one => {
    one.is_wintering() and one.lineage.generation == 9 and one.lineage.ancestors.size == 4
  }) else panic("no arrival")

  story = Story.of(Trace(arrival, world.day()), world.meadow)
  routes = arrival.lineage.ancestors.map(leg => leg.route) + [arrival.lineage.route]

  expect story.generation == 9
  expect story.chapters.map(told => told.generation) == [5, 6, 7, 8, 9]
  expect story.kilometers == routes.sum(route => length_of(route))
  laid = date_text(arrival.lineage.ancestors[1].first_day)
  expect story.chapters[0].journey
    == "{length_of(routes[0]).with_commas()} km, south and back; laid {laid}"

  // The eldest's number is pinned in the grove, and the others' where they were laid.
  expect (story.chapters[0].start - continent.grove).length() < continent.grove_radius
  expect story.chapters[1..].map(told => told.start) == routes[1..].map(route => route[0].place())
}

test "the first arrival of 15 December of year 3 goes back to her 3× great-grandmother" {
  set_time_limit(2m)
  var visit = Session()
  play_until(edit visit, 2 * 365 + calendar.day_of(:december, 15))
  visit.obey(:trace_an_arrival)
  told = Story.of(visit.trace else panic("nobody is traced"), visit.world.meadow)
  expect (told.generation, told.kilometers, told.chapters.size) == (14, 10_120, 6)
  expect told.chapters[0].who == "3× great-grandmother"
}

test "each one who's from a garden is ringed where she was laid, even the eldest, who wintered" {
  set_time_limit(2m)
  var world = world_on(calendar.day_of(:july, 1))
  world.paint(sweep(:milkweed, vec2(600, 900), vec2(2400, 900), 600))
  world.run_until(365 + 100)
  daughter = world.butterflies.first_where(one => {
    one.lineage.ancestors.size == 1
      and one.lineage.ancestors[0].is_from_garden
      and one.lineage.ancestors[0].roost is not none
  }) else panic("no gardened sleeper has a daughter")

  chapters = Story.of(Trace(daughter, world.day()), world.meadow).chapters
  laid_at = daughter.lineage.ancestors[0].route[0].place()
  expect chapters.map(told => told.garden) == [some(laid_at), none]
  expect laid_at.y < 1500 and chapters[0].start.y > 3000
}

test "the card says that her patch is down to stalks just when she's drawn with no leaf" {
  set_time_limit(2m)
  var world = World(1), told = Set<Text>()
  for day in 80..200 by 5 {
    world.run_until(day)
    with_a_leaf = Set.of(leaves.under_the_young(world).map(leaf => leaf.id))
    for one in world.butterflies {
      if life.stage(one) is :chrysalis | :adult { continue }
      doing = Story.of(Trace(one, day), world.meadow).status
      expect doing.contains("down to stalks") != with_a_leaf.has(one.id)
      expect doing.contains("milkweed") == with_a_leaf.has(one.id)
      expect doing.contains(life.stage(one).name)
      _ = told.add(doing)
    }
  }

  expect told.size == 4
}

test "one who's carried out of a garden keeps her ring and her number where she was laid" {
  set_time_limit(2m)
  var world = World(1)
  world.paint(sweep(:milkweed, vec2(1500, 2300), vec2(2300, 2300), 200))
  world.run_until(calendar.day_of(:april, 1))
  k = world.butterflies.find_last_where(one => one.lineage.is_from_garden) else panic("no egg")
  egg = copy world.butterflies[k]
  laid_at = egg.position().place()
  world.paint(dab(:mow, laid_at, 100))
  world.carry(egg.id)
  expect world.butterflies[k].position() != egg.position()

  (before, after) = (Trace(egg, world.day()), Trace(world.butterflies[k], world.day()))
  (was, told) = (Story.of(before, world.meadow), Story.of(after, world.meadow))
  expect told.chapters == was.chapters and told.kilometers == was.kilometers
  expect (told.chapters[1].garden, told.chapters[1].start) == (some(laid_at), laid_at)
}

test "the card offers to carry her just when it says that her patch is down to stalks" {
  set_time_limit(2m)
  var world = World(1), bare = Set<life.Stage>(), offers = Set<CarryOffer>()
  for day in 80..200 by 5 {
    world.run_until(day)
    for one in world.butterflies {
      story = Story.of(Trace(one, day), world.meadow)
      expect (story.offer != :not_needed) == story.status.contains("down to stalks")
      expect story.carried is none
      _ = offers.add(story.offer)
      if world.meadow.at(one.position()).leaves == 0 { _ = bare.add(life.stage(one)) }
    }
  }

  expect offers.size == 3 and bare.has(:chrysalis) and bare.has(:adult)
}

test "there's no offer to carry one who has starved on her stalks" {
  set_time_limit(2m)
  var world = world_on(may_21)
  hungry = world.butterflies.first_where(one => one.position().place() == hungry_caterpillar)
    else panic("she isn't there")
  var trace = Trace(hungry, may_21)
  expect Story.of(trace, world.meadow).offer == :within_reach
  world.run_until(may_21 + 1)
  trace.keep_up(world)
  expect trace.has_died and Story.of(trace, world.meadow).offer == :not_needed
}

test "an egg can be carried again, and her card tells of the latest" {
  set_time_limit(2m)
  var world = world_on(may_21)
  egg = world.butterflies.first_where(one => one.position() == Point { x: 1506, y: 1843 })
    else panic("she isn't there")
  var trace = Trace(egg, may_21)
  id = trace.subject.id
  world.carry(id)
  trace.keep_up(world)
  told = Story.of(trace, world.meadow)
  expect (told.status, told.offer) == ("She's an egg on a milkweed leaf.", :not_needed)
  expect told.carried == "You carried her 113 km on 21 May."

  world.run_until(may_21 + 1)
  set_down = vec2(1470, 1950)
  world.paint(dab(:mow, set_down, 50))
  world.carry(id)
  trace.keep_up(world)
  expect trace.subject.position() == Point { x: 1410, y: 1950 }
  expect Story.of(trace, world.meadow).carried == "You carried her 60 km on 22 May."
}

test "the line about a carry stays at every stage of her life, and isn't on her daughter's card" {
  set_time_limit(2m)
  var world = World(1), lines = Map<Int, Text>(), stages = Set<life.Stage>(), daughters = 0
  world.run_until(may_21)
  for k, one in copy world.butterflies {
    world.carry(one.id)
    if world.butterflies[k].position() == one.position() { continue }
    kilometers = (world.butterflies[k].position().place() - one.position().place()).length()
    lines[one.id] = "You carried her {kilometers.to_fixed(0)} km on 21 May."
  }

  for day in may_21..may_21 + 60 by 4 {
    world.run_until(day)
    for one in world.butterflies {
      expect Story.of(Trace(one, day), world.meadow).carried == lines.get(one.id)
      if lines.has(one.id) { _ = stages.add(life.stage(one)) }
      if one.mother_id is some(mother) and lines.has(mother) { daughters += 1 }
    }
  }

  expect stages.size == 4 and daughters > 0
}
