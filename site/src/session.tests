import shading { Rgb, vec2 }
import ./draw/camera { Camera }
import ./draw/grove
import ./draw/leaves
import ./helpers { play_until, tap, trace_at }
import ./inks
import ./rules/fixtures { everywhere, her_milkweed, hungry_caterpillar, may_21, painter }
import ./rules/patch { Brush }
import ./story { Story }

// ## Touching

const bare_ground = vec2(2400, 3380)

test "a touch traces a butterfly, or puts the relay out, or paints, and only ever one of those" {
  var visit = Session()
  edition = visit.world.meadow.edition
  tap(edit visit, grove.inset)
  expect visit.trace?.subject.is_perched() == true
  tap(edit visit, bare_ground)
  expect visit.trace is none and visit.world.meadow.edition == edition
  tap(edit visit, bare_ground)
  expect visit.trace is none and visit.world.meadow.edition == edition + 1
}

// ## The clock

test "winter hurries by, unless a relay is being watched" {
  var visit = Session()
  while visit.latest.phase() != :winter { visit.advance(0.25, 1.0) }
  var watched = copy visit
  watched.obey(:trace_an_arrival)
  day = visit.world.day()
  visit.advance(2.0, 1.0)
  watched.advance(2.0, 1.0)
  expect (visit.world.day() - day, watched.world.day() - day) == (24, 6)
}

// How many days pass in the next second.
fn days_in_a_second(before: Session, speed: F64) -> Int {
  var visit = copy before
  for _ in 0..4 { visit.advance(0.25, speed) }
  visit.world.day() - before.world.day()
}

test "from New Year, Faster makes 12 days a second 24, or with a relay lit makes 3 days 9" {
  var visit = Session()
  while visit.world.day() < 365 { visit.step() }
  visit.advance(0.01, 1.0)
  expect (days_in_a_second(visit, 1.0), days_in_a_second(visit, 3.0)) == (12, 24)
  visit.obey(:trace_an_arrival)
  expect (days_in_a_second(visit, 1.0), days_in_a_second(visit, 3.0)) == (3, 9)
}

test "on 1 December of year 3, with 314 of 364 asleep, it's winter, and a second is 12 days" {
  set_time_limit(2m)
  var visit = Session()
  play_until(edit visit, 2 * 365 + calendar.day_of(:december, 1))
  expect (visit.latest.wintering(), visit.world.butterflies.size) == (314, 364)
  expect visit.latest.phase() == :winter and days_in_a_second(visit, 1.0) == 12
}

// The time that passes in a short frame, in days.
fn time_in_a_frame(before: Session, speed: F64) -> F32 {
  var visit = copy before
  visit.advance(0.1, speed)
  visit.time() - before.time()
}

test "in every phase, lit or not, Faster at least doubles the speed, and Pause stops time" {
  set_time_limit(2m)
  var visit = Session(), phases = Set<census.Phase>()
  while not phases.has(:empty) {
    _ = phases.add(visit.latest.phase())
    var watched = copy visit
    watched.obey(:trace_an_arrival)
    for shown in [visit, watched] {
      expect time_in_a_frame(shown, 3.0) > time_in_a_frame(shown, 1.0) * 1.99
      expect time_in_a_frame(shown, 0.0) == 0
    }

    // After a year, mowing ends the line.
    if visit.world.day() > opening_day + 365 { visit.obey(:paint(everywhere(:mow))) }
    for _ in 0..5 * ticks_per_day { visit.step() }
  }

  expect phases.size == census.Phase.all.size
}

// ## The ink

test "for a year, each tick leaves one dash for each hop that was flown, and no other" {
  set_time_limit(2m)
  var visit = Session(), generations = Set<Int>()
  while visit.world.day() < opening_day + 365 {
    before = Map.of(visit.world.butterflies, one => (one.id, one.position()))
    visit.step()
    var hops = List<(Vec2, Vec2, Rgb)>()
    for one in visit.world.butterflies {
      was_at = before.get(one.id) else continue
      if was_at == one.position() { continue }
      hops.push((was_at.place(), one.position().place(), inks.color_of(one.lineage.generation)))
      _ = generations.add(one.lineage.generation)
    }

    newest = visit.tracks.batches.last() else panic("no ink")
    fresh = newest.dashes.filter(dash => dash.time == visit.world.time())
    expect fresh.map(dash => (dash.from, dash.to, dash.color)) == hops
  }

  expect [5, 6, 7, 8, 9].all(generation => generations.has(generation))
}

// ## The migration, and the wild one

// These figures only change if the way that the butterflies live does.
test "left unpainted until April of year 4, the migration is the one that it always was" {
  set_time_limit(5m)
  var visit = Session()
  while visit.world.day() < 3 * 365 + calendar.day_of(:april, 1) { visit.step() }
  expect visit.winters.values() == [360, 352, 319]
  places = visit.world.butterflies.map(one => one.position())
  expect (places.size, places.sum(point => point.x), places.sum(point => point.y))
    == (537, 1_032_461, 1_261_406)
}

fn paint_now_and_then(edit visit: Session) {
  if painter.stroke_at(visit.world.tick) is some(stroke) { visit.obey(:paint(stroke)) }
}

test "painted with every brush until April of year 4, the migration is the one that it always was" {
  set_time_limit(5m)
  var visit = Session()
  while visit.world.day() < 3 * 365 + calendar.day_of(:april, 1) {
    paint_now_and_then(edit visit)
    visit.step()
  }

  living = visit.world.butterflies
  expect visit.winters.values() == [354, 462, 335] and living.size == 287
  expect living.sum(one => one.position().x + one.position().y) == 1_377_670
  expect living.sum(one => one.id + one.body.fat) == 13_919_726
}

fn are_alike(one: World, other: World) -> Bool {
  one.tick == other.tick and one.meadow == other.meadow and one.butterflies == other.butterflies
}

test "whatever she paints, and whenever she starts, the wild is an unpainted visit's" {
  set_time_limit(5m)
  first_stroke = each(0, 45 * 9)
  var visit = Session(), unpainted = Session()
  for tick in 0..500 * ticks_per_day {
    if tick >= first_stroke { paint_now_and_then(edit visit) }
    visit.step()
    unpainted.step()
    expect visit.wild_world().ledger == unpainted.world.ledger
    shown = visit.latest_winters().filter(winter => winter.wild > 0).map(winter => winter.wild)
    expect shown == unpainted.winters.values()
  }

  expect are_alike(visit.wild_world(), unpainted.world)
    and not are_alike(visit.world, unpainted.world)
}

test "a dab is a first stroke, and tracing isn't" {
  var visit = Session()
  untouched = copy visit.world
  tap(edit visit, grove.inset)
  tap(edit visit, bare_ground)
  expect not visit.has_painted
  tap(edit visit, bare_ground)
  expect visit.has_painted
    and are_alike(visit.wild_world(), untouched)
    and not are_alike(visit.world, untouched)
}

test "sowing or mowing the whole map changes her winters, and not the wild's" {
  set_time_limit(5m)
  (day, brush, until, winters) = each(
    (365, Brush.milkweed, 2 * 365, [(360, 360), (797, 352)].list()),
    (
      365 + calendar.day_of(:may, 11),
      Brush.mow,
      3 * 365 + calendar.day_of(:april, 1),
      [(360, 360), (0, 352), (343, 319)].list(),
    ),
  )
  var visit = Session()
  play_until(edit visit, day)
  visit.obey(:paint(everywhere(brush)))
  play_until(edit visit, until)
  expect visit.latest_winters().map(winter => (winter.yours, winter.wild)) == winters
}

// ## Carrying

test "a carry needs no tick: she's still traced, on a leaf, and is touched in her new place" {
  set_time_limit(2m)
  var visit = Session()
  play_until(edit visit, may_21)
  (id, tick) = (trace_at(edit visit, hungry_caterpillar), visit.world.tick)
  visit.obey(:carry(id))
  expect visit.world.tick == tick and visit.trace?.subject.position().place() == her_milkweed
  expect leaves.under_the_young(visit.world).any(leaf => leaf.id == id and leaf.at == her_milkweed)

  visit.obey(:let_go)
  expect visit.under(Touch { at: hungry_caterpillar, slack: 0, camera: Camera { zoom: 6 } })?.id
    != id
  expect trace_at(edit visit, her_milkweed) == id
}

test "a press that comes twice, or after she's let go or another is traced, moves nobody else" {
  set_time_limit(2m)
  var visit = Session()
  play_until(edit visit, may_21)
  (id, untouched) = (trace_at(edit visit, hungry_caterpillar), copy visit.world)
  visit.obey(:let_go)
  visit.obey(:carry(id))
  _ = trace_at(edit visit, vec2(2767, 2040))
  visit.obey(:carry(id))
  expect are_alike(visit.world, untouched)

  visit.obey(:carry(trace_at(edit visit, hungry_caterpillar)))
  once = copy visit.world
  visit.obey(:carry(id))
  expect are_alike(visit.world, once) and not are_alike(once, untouched)
}

test "nobody is carried in the wild, and a carry isn't a stroke" {
  set_time_limit(2m)
  var visit = Session()
  play_until(edit visit, may_21)
  var unhelped = copy visit
  visit.obey(:carry(trace_at(edit visit, hungry_caterpillar)))
  for _ in 0..30 * ticks_per_day {
    visit.step()
    unhelped.step()
  }

  expect not visit.has_painted and visit.world.ledger != unhelped.world.ledger
  visit.obey(:paint(everywhere(:mow)))
  expect visit.has_painted and are_alike(visit.wild_world(), unhelped.world)
  expect visit.wild_world().ledger == unhelped.world.ledger
}

test "with the whole map mown, there's no milkweed within reach, and she stays where she is" {
  set_time_limit(2m)
  var visit = Session()
  play_until(edit visit, may_21)
  visit.obey(:paint(everywhere(:mow)))
  (id, mown) = (trace_at(edit visit, hungry_caterpillar), copy visit.world)
  visit.obey(:carry(id))
  expect visit.trace is some(trace) and Story.of(trace, mown.meadow).offer == :out_of_reach
  expect are_alike(visit.world, mown)
}

test "when several are carried to one patch, touch after touch there finds each of them" {
  set_time_limit(2m)
  var visit = Session()
  play_until(edit visit, may_21)
  for one in copy visit.world.butterflies {
    visit.trace = Trace(one, may_21)
    visit.obey(:carry(one.id))
  }

  places = visit.world.butterflies.map(one => one.position())
  spot = places.max_by(place => places.count(other => other == place)) else panic("nobody is left")
  heap = visit.world.butterflies.filter(one => one.position() == spot)
  expect heap.size >= 3

  // A finger may land just beside them.
  touch = Touch {
    at: spot.place() + vec2(0, each(F32(0), 7)),
    slack: 10,
    camera: Camera { zoom: 6 },
  }

  visit.obey(:let_go)
  var found = List<Int>()
  for _ in heap {
    visit.obey(:touch(touch, none))
    found.push(visit.trace?.subject.id else panic("nobody is there"))
  }

  expect found.sorted() == heap.map(one => one.id)
}
