import shading { Vec2, direction, vec2 }
import test_tabs { BrowserTab, TestColor, css, wait }
import ../helpers {
  color_in, drag, figures_of, hurry_to, is_in_plain_view, open_paused, touch, zoom_in, zoom_in_on,
}
import ../rules/calendar { day_of }
import ../rules/map { Point }

with test_tabs

fn Camera.shows(self, place: Vec2) -> Bool {
  room = @size / 2 - (@pixel_of(place) - @size / 2).map(shading.abs)
  min(room.x, room.y) > 20
}

fn young_in_view(visit: Session, lens: Camera) -> List<Figure> {
  figures_of(visit, lens.zoom)
    .filter(one => one.stage is :egg | :caterpillar and lens.shows(one.at))
}

fn is_in_leaf(visit: Session, one: Figure) -> Bool {
  visit.world.meadow.at(Point.nearest(one.at)).has_milkweed()
}

// Milkweed's leaves go from green to olive, and have a dark green edge. No ground or flower does.
fn is_leaf(color: TestColor) -> Bool { color.r < 175 and color.b < 100 and color.g > color.b + 20 }

// What's seen just beside her, on each side that nobody else hides, even with a wing's pale rim.
fn colors_beside(tab: BrowserTab, visit: Session, lens: Camera, one: Figure) -> List<TestColor> {
  gap = direction(one.heading).perpendicular()
    * (one.size * (if one.stage == :egg { 0.9 } else { 0.6 }))
  others = figures_of(visit, lens.zoom).filter(other => other.id != one.id)
  [one.at + gap, one.at - gap]
    .filter(place => others.all(other => (other.at - place).length() > other.size * 1.45))
    .map(place => color_in(tab, lens, place))
}

test "close up on 24 May of year 2, the young are on leaves, and an egg is traced where she's seen" {
  set_time_limit(20m)
  tab = open_paused(1280, 800)
  visit = hurry_to(tab, 365 + day_of(:may, 24))
  expect tab.texts(css(".date")) == ["24 May year 2"]
  lens = zoom_in(tab)
  fed = young_in_view(visit, lens).filter(one => is_in_leaf(visit, one))
  beside = fed.flat_map(one => colors_beside(tab, visit, lens, one))
  expect beside.size > 30 and beside.count(color => not is_leaf(color)) == 0

  shown = figures_of(visit, lens.zoom)
  egg = fed.first_where(one => one.stage == :egg and is_in_plain_view(one, shown))
    else panic("no egg is in view")
  touch(tab, egg.at, lens)
  wait(400ms)
  expect tab.texts(css(".doing")) == ["She's an egg on a milkweed leaf."]

  // Her mother's leg runs right up to her, and by night she's still on her leaf.
  traced = visit.world.butterflies.first_where(one => one.id == egg.id) else panic("she's gone")
  mother = traced.lineage.ancestors.last() else panic("no mother")
  expect mother.end().place() == egg.at
  expect tab.texts(css(".story .generations small")).size == traced.lineage.ancestors.size + 1
  way_in = (mother.route[mother.route.size - 2].place() - egg.at).normalize_or_zero()
  lit = color_in(tab, lens, egg.at + way_in * (egg.size * 1.1))
  expect mother.generation == 6 and lit.b > 200 and lit.b > lit.r + 80
  expect color_in(tab, lens, egg.at).r > 240
  expect colors_beside(tab, visit, lens, egg).any(is_leaf)
}

test "in spring, summer and autumn, the young are seen on a leaf if their patch has any, and else not" {
  set_time_limit(20m)
  tab = open_paused(1280, 800)
  visit = hurry_to(tab, 365 + each(day_of(:april, 1), day_of(:july, 10), day_of(:august, 22)))
  young =
    figures_of(visit, 1).filter(one => one.stage is :egg | :caterpillar and is_in_leaf(visit, one))
  crowded = young.max_by(one => young.count(other => (other.at - one.at).length() < 300))
    else panic("there are no young")
  lens = zoom_in_on(tab, crowded.at)
  fed = young_in_view(visit, lens).filter(one => is_in_leaf(visit, one))
  beside = fed.flat_map(one => colors_beside(tab, visit, lens, one))
  expect beside.size > 20 and beside.count(color => not is_leaf(color)) == 0

  // Mowing takes every leaf around her.
  mown = fed.first_where(one => {
    (one.at - lens.center).length() < 200 and colors_beside(tab, visit, lens, one).size == 2
  }) else panic("nobody is alone")

  tab.click("Mow")
  for y in [-60, 0, 60, -60, 0, 60] {
    drag(tab, mown.at + vec2(-120, F32(y)), mown.at + vec2(120, F32(y)), lens)
  }

  expect not colors_beside(tab, visit, lens, mown).any(is_leaf)

  // Her card says so.
  tab.set_gpu_drawing(false)
  touch(tab, mown.at, lens)
  expect tab.has_text(css(".doing"), "her patch is down to stalks")
}
