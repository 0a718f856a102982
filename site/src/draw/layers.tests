import shading { direction, random, vec2 }
import ../helpers { figures_of, is_in_plain_view, play_until, tap, trace_at }
import ../rules/butterfly { Cause }
import ../rules/calendar
import ../rules/calendar
import ../rules/fixtures { dab, may_21 }
import ../rules/map { Point }
import ../session { Order, Session, Touch }
import ./camera { Camera }

// ## The order

fn names_of(sight: Sight) -> Text {
  names = sight.layers().map(layer => match layer {
    :ground => "ground"
    :ink => "ink"
    :grove => "grove"
    :leaves => "leaves"
    :butterflies(:everyone) => "everyone"
    :marks(_) => "marks"
    :night => "night"
    :lit_leaf(_) => "her leaf"
    :butterflies(:young_on(_)) => "those on it"
    :beams(_) => "beams"
    :butterflies(:the_traced_one) => "her"
    :runner(_) => "runner"
  })

  names.join(", ")
}

test "marks are over everyone, and a traced egg is lit above the night, with her leaf and her relay" {
  set_time_limit(2m)
  var visit = Session()
  play_until(edit visit, may_21)
  (lookup, by_day) = (Lookup { year: 2, cause: :no_leaves }, "ground, ink, grove, leaves, everyone")
  expect names_of(visit.sight(Camera {}, none, 1)) == by_day
  expect names_of(visit.sight(Camera {}, lookup, 1)) == "{by_day}, marks"

  _ = trace_at(edit visit, vec2(1852, 1745))
  visit.advance(0.1, 0.0)
  expect names_of(visit.sight(Camera {}, lookup, 1))
    == "{by_day}, night, her leaf, those on it, beams, her, runner"

  // The marks are back at once, under the last of the night.
  visit.obey(:let_go)
  expect names_of(visit.sight(Camera {}, lookup, 1)) == "{by_day}, marks, night"
}

// ## Touching a butterfly

test "a flier can be touched where she's drawn" {
  var visit = Session()
  visit.advance(0.04, 1.0)
  shown = figures_of(visit, 1)
  fliers = shown.filter(figure => figure.stage == :adult and is_in_plain_view(figure, shown))
  for figure in fliers[..40] {
    tap(edit visit, figure.at)
    expect visit.trace?.subject.id == figure.id and figures_of(visit, 1).last()?.id == figure.id
    visit.obey(:let_go)
  }
}

test "a touch on the wing of the sleeper in front traces her, and not one who's behind her" {
  var visit = Session()
  while visit.latest.phase() != :winter { visit.advance(0.25, 1.0) }
  in_front = figures_of(visit, 1).last() else panic("nobody is left")
  tap(
    edit visit,
    in_front.at + direction(in_front.heading + each(F32(-0.8), 0.8)) * (in_front.size * 0.35),
  )
  expect visit.trace?.subject.id == in_front.id
}

test "wherever a figure's paint is solid, a touch finds her or someone who's drawn over her" {
  set_time_limit(2m)
  (day, zoom) = each((session.opening_day, F32(1)), (340, F32(6)), (365 + 200, F32(2)))
  var visit = Session(), tried = 0
  while visit.world.day() < day { visit.advance(0.07, 1.0) }
  shown = figures_of(visit, zoom)
  sheet = Sheet { time: 0, seconds: F32(visit.seconds), pixel: 1, point: 1, zoom, dusk: 0 }
  for k, figure in shown {
    uv = vec2(random(k), random(k + shown.size)) * 0.6 + 0.2
    if figure.color_at(uv, sheet).a < 0.99 { continue }
    quad = figure.quad()
    at = quad.center + quad.across * (uv.x * 2 - 1) + quad.down * (uv.y * 2 - 1)
    found = visit.under(Touch { at, slack: 10, camera: Camera { zoom } })?.id
    expect shown[k..].any(over => over.id == found and (over.at - at).length() < over.size * 1.2)
    tried += 1
  }

  expect tried > 100
}

// ## The traced one's leaf

test "a touch on one who shares the traced one's leaf traces her, and not an adult in the dark" {
  set_time_limit(2m)
  var visit = Session()
  play_until(edit visit, may_21)
  _ = trace_at(edit visit, vec2(1940, 1719))
  _ = trace_at(edit visit, vec2(1927, 1719))
  expect visit.trace?.subject.position().place() == vec2(1927, 1719)
}

test "whoever is traced, a touch on her lit leaf finds only those who are on it" {
  set_time_limit(2m)
  zoom = each(F32(1), 6)
  var visit = Session(), found = 0
  play_until(edit visit, may_21)
  shown = figures_of(visit, zoom)
  for leaf in leaves.under_the_young(visit.world) {
    owner = visit.world.butterflies.first_where(one => one.id == leaf.id) else panic("no owner")
    trace = Trace(owner, may_21)
    sight = Sight { ..visit.sight(Camera { zoom }, none, 1), trace }
    on_it = shown.filter(one => {
      one.id == leaf.id or (one.stage != :adult and leaf.distance_to(one.at) < 0)
    })

    for at in on_it.map(one => one.at) + [leaf.at + pen.scatter(leaf.id) * 12] {
      if leaf.distance_to(at) >= 0 { continue }
      id = sight.touched(at, 10)
      in_front = on_it.filter(one => one.covers(at, F32(visit.seconds)))
      candidates = if in_front.is_empty() { on_it } else { in_front }
      expect candidates.any(one => one.id == id)
      found += 1
    }
  }

  expect found > 300
}

// ## Marks

fn marks_in(sight: Sight) -> List<Mark> {
  sight.layers().flat_map(layer => if layer is :marks(marked) { marked } else { [] })
}

test "a mark's rim is part of it, and a touch that just misses it doesn't find whom it hides" {
  set_time_limit(2m)
  var visit = Session()
  play_until(edit visit, 365 + calendar.day_of(:april, 5))
  (camera, lookup) = (Camera {}, Lookup { year: 2, cause: :no_leaves })
  sight = visit.sight(camera, lookup, 1)
  mark = marks_in(sight).first_where(one => one.at == vec2(2490, 2850)) else panic("no mark")
  (on_the_rim, beside) = (mark.at + vec2(mark.size + 5, 0), mark.at + vec2(mark.size + 10, 0))
  expect mark.covers(on_the_rim, sight.sheet) and not mark.covers(beside, sight.sheet)
  for at in [on_the_rim, beside] {
    expect visit.under(Touch { at, slack: 48, camera }) is not none
    expect visit.under(Touch { at, slack: 48, camera, lookup }) is none
  }
}

test "a click on a mark sows its patch, but with a relay lit there are no marks to stop a touch" {
  set_time_limit(2m)
  var visit = Session()
  play_until(edit visit, 365 + calendar.day_of(:april, 5))
  (at, lookup) = (each(vec2(2490, 2850), vec2(1710, 2370)), Lookup { year: 2, cause: :no_leaves })
  sowing = dab(:milkweed, at, 144, pressure: 0.9)
  click = Order.touch(Touch { at, slack: 10, camera: Camera {}, lookup }, sowing)
  var watched = copy visit
  visit.obey(click)
  expect visit.trace is none and visit.world.meadow.at(Point.nearest(at)).leaves >= 900

  elsewhere = trace_at(edit watched, vec2(1888, 2360))
  watched.obey(click)
  expect watched.trace is some(trace) and trace.subject.id != elsewhere and not watched.has_painted
}

// The night would hide them from a test of the picture.
test "while a relay is lit there are no marks of deaths, and then they add up to the toll again" {
  var visit = Session()
  cause = each(Cause.no_leaves, Cause.predators, Cause.hunger, Cause.old_age)
  lookup = Lookup { year: 1, cause }
  visit.obey(:trace_an_arrival)
  expect marks_in(visit.sight(Camera {}, lookup, 1)).is_empty()
  visit.obey(:let_go)
  expect 0
    < marks_in(visit.sight(Camera {}, lookup, 1)).sum(mark => mark.deaths)
    == visit.world.ledger.this_year.toll(cause).total
}
