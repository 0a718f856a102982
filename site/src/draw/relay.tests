import shading { vec2 }
import test_tabs { BrowserTab, TestColor, becomes_true, css, wait }
import ../helpers {
  brightness, color_in, color_of, figures_of, hurry_to, is_clear, is_in_plain_view, is_orange,
  left_wing, nearest_hue, open_paused, pixel_under, touch, whole_map,
}
import ../rules/butterfly { Butterfly }
import ../rules/calendar { date_text, day_of }
import ../rules/continent
import ../rules/fixtures { length_of, may_21, world_on }
import ../rules/lineage { Leg }
import ../rules/map { Point }
import ../session { Session }

test "a relay's lines are its routes, hop for hop, with the eldest's own journey south dimmed" {
  set_time_limit(2m)
  world = world_on(365 + day_of(:november, 1))
  arrival = world.butterflies.last_where(one => one.is_wintering()) else panic("no arrival")
  lines = beams(Trace(arrival, world.day())).filter(beam => beam.width < 9)

  routes = arrival.lineage.ancestors.map(leg => leg.route) + [arrival.lineage.route]
  expect lines.map(beam => beam.from)
    == routes.flat_map(route => route[..route.size - 1].map(point => point.place()))
  expect lines.map(beam => beam.to)
    == routes.flat_map(route => route[1..].map(point => point.place()))
  expect lines.find_where(beam => beam.width > 2) == arrival.lineage.ancestors[0].roost
  expect lines[0].width < 2
}

test "in her daughter's relay, a carry isn't lit, and her line starts where she took wing" {
  set_time_limit(2m)
  var world = world_on(may_21)
  for one in copy world.butterflies { world.carry(one.id) }
  world.run_until(may_21 + 40)
  daughter = world.butterflies.first_where(one => {
    one.lineage.ancestors.last() is some(mother) and (mother.carry?.kilometers else 0) > 80
  }) else panic("none of them has a daughter")

  mother = daughter.lineage.ancestors[daughter.lineage.ancestors.size - 1]
  lit = beams(Trace(daughter, world.day()))
  expect lit.all(beam => (beam.to - beam.from).length() < 30)
  hers = lit.filter(beam => beam.color == inks.light_of(mother.generation))
  expect hers[0].from == map.middle_place(mother.route[0].cell())

  // Her dot is still at her egg, where the leg before ends.
  laid_at = daughter.lineage.ancestors[daughter.lineage.ancestors.size - 2].end().place()
  expect hers.filter(beam => beam.width == 9).map(beam => beam.from) == [laid_at]
}

// ## What's lit in the picture

// The runner may be in the way for a moment.
fn is_lit(tab: BrowserTab, place: Vec2) -> Bool {
  becomes_true(400ms, () => brightness(color_of(tab, place)) > 190)
}

fn distance_to_route(place: Vec2, route: [Point]) -> F32 {
  route.map(point => (point.place() - place).length()).min() else panic("an empty route")
}

// The places on one leg that no other leg runs beside. The eldest's journey south is dim, and the
// traced butterfly sits on the last place of all, so those are left out.
fn lone_stretch(legs: [Leg], k: Int) -> List<Vec2> {
  others = (legs[..k] + legs[k + 1..]).flat_map(other => other.route)
  lit = legs[k].route[(if k == 0 { legs[k].roost else 0 } else { 0 })..]
  lit[min(20, lit.size)..]
    .filter(point => point != legs[legs.size - 1].end())
    .map(point => point.place())
    .filter(place => distance_to_route(place, others) > 90)
}

// A sleeper who isn't hidden behind another, with a relay of five legs that can be told apart.
fn long_traveler(visit: Session) -> Butterfly {
  sleepers = visit.world.butterflies.filter(one => one.is_perched() and one.body.ticks_at_rest > 20)
  shown = figures_of(visit, 1)
  sleepers.sorted_by(one => one.lineage.route[0].y).first_where(one => {
    legs = one.lineage.relay(visit.world.day())
    legs.size == 5
      and is_in_plain_view(grove.sleeper(one, 0), shown)
      and [0, 1, 2, 3, 4].all(k => not lone_stretch(legs, k).is_empty())
  }) else panic("nobody has arrived")
}

test "touching a winter arrival lights each ancestor's own route in her ink, and nothing else"
    with test_tabs {
  set_time_limit(20m)
  (tab, visit) = (open_paused(), Session())
  arrival = long_traveler(visit)
  touch(tab, grove.perch_of(arrival.id))
  wait(400ms)

  routes = arrival.lineage.ancestors.map(leg => leg.route) + [arrival.lineage.route]
  for k in 0..routes.size {
    apart = lone_stretch(arrival.lineage.relay(visit.world.day()), k)
    expect apart.all(place => Point.nearest(place).x % 3 != 0 or is_lit(tab, place))
    color = color_of(tab, apart[apart.size / 2])
    expect nearest_hue(color, [1, 2, 3, 4, 5]) == k + 1
  }

  whole_relay = routes.flat_map(route => route)
  for x in 700..3200 by 300 {
    for y in 500..3000 by 400 {
      place = vec2(F32(x), F32(y))
      if distance_to_route(place, whole_relay) > 130 {
        expect brightness(color_of(tab, place)) < 120
      }
    }
  }

  expect tab.texts(css(".story h2")) == ["A butterfly of generation {arrival.lineage.generation}"]
  expect tab.texts(css(".story .generations small"))[0]
    == "{length_of(routes[0]).with_commas()} km, then laid on {date_text(arrival.lineage.ancestors[1].first_day)}"

  // She's ringed, and her own wings are as bright as by day.
  asleep = grove.sleeper(arrival, 0)
  ring = asleep.size + 7 * whole_map(tab).km_per_pixel()
  expect [-3, 0, 3].any(slack => is_lit(tab, asleep.at + vec2(ring + F32(slack), 0)))
  expect is_orange(color_of(tab, left_wing(asleep)))

  // Each generation's number is pinned beside the place where her egg was laid.
  laid_at = whole_map(tab).pixel_of(arrival.lineage.route[0].place())
  expect (pixel_under(tab, css(".pinned:last-child")) - laid_at).length() < 2
  expect tab.texts(css(".milestone")).last() == "{arrival.lineage.generation}"

  // A touch on nothing puts it out.
  open_sea = vec2(4650, 1400)
  expect is_clear(visit, open_sea)
  touch(tab, open_sea)
  wait(400ms)
  expect brightness(color_of(tab, vec2(700, 3300))) > 200
}

test "a second year's relay is lit and numbered in the inks of its own generations" with test_tabs {
  set_time_limit(20m)
  tab = open_paused()
  visit = hurry_to(tab, day_of(:november, 1) + 365)
  arrival = long_traveler(visit)
  touch(tab, grove.perch_of(arrival.id))
  wait(400ms)

  legs = arrival.lineage.relay(visit.world.day())
  generations = legs.map(leg => leg.generation)
  expect generations == [5, 6, 7, 8, 9]
  expect tab.texts(css(".story .blot")) == ["5", "6", "7", "8", "9"]
  for k, leg in legs {
    apart = lone_stretch(legs, k)
    place = apart[apart.size / 2]
    expect is_lit(tab, place) and nearest_hue(color_of(tab, place), generations) == leg.generation

    ink = inks.ink_of(leg.generation)
    expect tab.attribute(css(".story li:nth-child({k + 1}) .blot"), "style") is some(style)
      and style.replace(",", "").contains("{ink.r} {ink.g} {ink.b}")
  }
}

// ## Telling its legs apart

// Presses the button on this day, and waits until the runner is resting and out of the way.
fn light_a_relay(tab: BrowserTab, day: Int) -> Trace {
  var visit = hurry_to(tab, day)
  visit.obey(:trace_an_arrival)
  tab.set_gpu_drawing(false)
  tab.click("Trace a winter arrival")
  wait(600ms)
  while tab.count(css(".running")) > 0 { wait(200ms) }
  tab.set_gpu_drawing(true)
  wait(200ms)
  lit = visit.trace else panic("nobody has arrived")
  expect tab.texts(css(".story .blot")) == lit.legs.map(leg => "{leg.generation}")
  lit
}

// Where a color lies on the color wheel, in degrees.
fn hue_seen(color: TestColor) -> F32 {
  (r, g, b) = (F32(color.r), F32(color.g), F32(color.b))
  ((g - b) * 1.732).atan2(2 * r - g - b).to_degrees()
}

fn degrees_between(one: F32, other: F32) -> F32 { ((one - other + 540).floor_mod(360) - 180).abs() }

fn hue_of_badge(generation: Int) -> F32 {
  ink = inks.ink_of(generation)
  hue_seen(TestColor { r: ink.r, g: ink.g, b: ink.b })
}

// What a viewer sees of a line: its hue, and how many pixels its motifs stand out from its middle.
// That's 0 for a plain line, 2 for beads and 4 for barbs.
data Look { hue: F32, reach: Int }

// This is README.md's measure.
fn Look.is_apart_from(self, other: Look) -> Bool {
  @reach != other.reach or degrees_between(@hue, other.hue) >= 55
}

// Ten hops of one part of a route, as near to the grove as they're 60 km from any other line. If
// none are, it's those with the most room.
fn stretch_of(lit: Trace, part: [Point]) -> List<Vec2> {
  others =
    lit.legs.flat_map(leg => leg.route).filter(point => not part[1..part.size - 1].has(point))
  room =
    part.map(point => others.map(other => (other.place() - point.place()).length()).min() else 0)
  best = List.filled_by(part.size - 10, first => first).min_by(first => {
    crowding = max(60 - (room[first..first + 11].min() else 0), 0)
    (crowding.to_int_clamped(), (part[first].place() - continent.grove).length().to_int_clamped())
  }) else panic("too short a route")

  part[best..best + 11].map(Point.place)
}

fn look_along(tab: BrowserTab, stretch: [Vec2]) -> Look {
  lens = whole_map(tab)
  middles = stretch.map(at => color_in(tab, lens, at)).sorted_by(brightness)
  (dimmest, usual) = (middles[0], middles[middles.size / 2])

  // No part of it is unlit.
  expect brightness(dimmest) > 120
  var reach = 0
  for hop in 1..stretch.size {
    (from, to) = (stretch[hop - 1], stretch[hop])
    aside = (to - from).normalize_or_zero().perpendicular() * lens.km_per_pixel()
    for (share, pixels) in [(F32(0), 2), (0.5, 2), (0, 4), (0.5, 4)] {
      color = color_in(tab, lens, from.mix(to, share) + aside * (F32(pixels) + 0.4))
      if brightness(color) > brightness(usual) * 4 / 5 { reach = max(reach, pixels) }
    }
  }

  Look { hue: hue_seen(usual), reach }
}

fn look_of_leg(tab: BrowserTab, lit: Trace, generation: Int) -> Look {
  k = generation - lit.legs[0].generation
  look_along(tab, stretch_of(lit, lit.legs[k].route[lit.first_hop(k)..]))
}

fn look_of_the_journey_south(tab: BrowserTab, lit: Trace) -> Look {
  look_along(tab, stretch_of(lit, lit.legs[0].route[..lit.first_hop(0)]))
}

test "in the first November, generations 1 and 5 are apart just north of the grove" with test_tabs {
  set_time_limit(20m)
  tab = open_paused(1280, 800)
  lit = light_a_relay(tab, day_of(:november, 1))
  expect look_of_leg(tab, lit, 1).is_apart_from(look_of_leg(tab, lit, 5))
}

test "in year 3, 11 and 13 are apart, and 9's dimmed journey south has the hue of her badge"
    with test_tabs {
  set_time_limit(20m)
  tab = open_paused(1280, 800)
  lit = light_a_relay(tab, 2 * 365 + day_of(:december, 1))
  expect lit.legs[0].generation == 9
  expect degrees_between(look_of_the_journey_south(tab, lit).hue, hue_of_badge(9)) < 8
  expect look_of_leg(tab, lit, 11).is_apart_from(look_of_leg(tab, lit, 13))
}

// Between them, these relays have all twelve pigments.
test "each year, every leg is apart from the rest, and keeps its hue when dimmed or crossed"
    with test_tabs {
  set_time_limit(20m)
  tab = open_paused(1280, 800)
  lit = light_a_relay(tab, each(0, 1, 2) * 365 + day_of(:december, 1))
  var looks = lit.legs.map(leg => (leg.generation, look_of_leg(tab, lit, leg.generation)))
  if lit.first_hop(0) > 0 {
    looks.push((lit.legs[0].generation, look_of_the_journey_south(tab, lit)))
  }

  for (generation, look) in looks {
    expect degrees_between(look.hue, hue_of_badge(generation)) < 8
    for (other, other_look) in looks {
      expect look.is_apart_from(other_look) == (other != generation)
    }
  }

  // Where two legs meet, one of them is seen, and not a third color. She's ringed in the grove.
  var meetings = 0, blends = 0
  for leg in lit.legs {
    for point in leg.route {
      at = point.place()
      near = lit.legs.filter(other => other.route.any(its => (its.place() - at).length() < 30))
      if near.size < 2 or (at - lit.subject.position().place()).length() < 120 { continue }
      color = color_in(tab, whole_map(tab), at)
      expect brightness(color) > 120
      is_own_hue =
        near.any(one => degrees_between(hue_seen(color), hue_of_badge(one.generation)) < 15)
      meetings += 1
      if not is_own_hue { blends += 1 }
    }
  }

  // A pixel on the edge of a line is shared with what's under it.
  expect meetings > 20 and blends < meetings / 5
}
