import shading { Vec2, direction, vec2 }
import test_tabs { TestColor, open_tab, wait }
import ./draw/plants
import ./draw/wings
import ./helpers { color_of, open_paused }
import ./inks { Ink }
import ./rules/life { Stage }
import ./rules/map { Point }
import ./session { Session }

with test_tabs

test "without a GPU, the page says what it needs" {
  tab = open_tab("/")
  wait(100ms)
  expect tab.is_visible("This page needs a browser that has WebGPU.")
}

test "the map has sea, lakes, green country, desert and snowy peaks where the rules have them" {
  set_time_limit(3m)
  tab = open_paused()
  (sea, lake) = (color_of(tab, vec2(700, 3300)), color_of(tab, vec2(2840, 1040)))
  expect sea.b > sea.r and lake.b > lake.r + 15
  (country, desert) = (color_of(tab, vec2(2420, 3360)), color_of(tab, vec2(1400, 2620)))
  expect country.g > country.r and country.g > country.b + 25
  expect desert.r > desert.g > desert.b + 15
  expect color_of(tab, vec2(880, 620)).b > 200
}

test "milkweed is drawn where it's in leaf" {
  set_time_limit(3m)
  (tab, world) = (open_paused(), Session().world)
  in_leaf = plants.sprigs(world.meadow).filter(sprig => sprig.kind == :milkweed)
  expect in_leaf.all(sprig => world.meadow.at(Point.nearest(sprig.at)).has_milkweed())
  tallest = in_leaf.sorted_by(sprig => -sprig.size)[..12]
  expect tallest.count(sprig => color_of(tab, sprig.at).b < 130) >= 10
}

fn is_orange(color: TestColor) -> Bool {
  color.r > 170 and color.r > color.g + 40 and color.b < 110
}

fn crowd_around(visit: Session, place: Vec2) -> Int {
  visit.world.butterflies.count(one => (one.position().place() - place).length() < 70)
}

// The places of the ten at this stage who have the most room around them.
fn loners(visit: Session, stage: Stage) -> List<wings.Figure> {
  figures = visit.world.butterflies.map(one => wings.figure_of(one, F32(visit.progress), 1))
  figures.filter(one => one.stage == stage).sorted_by(one => crowd_around(visit, one.at))[..10]
}

fn left_wing(figure: wings.Figure) -> Vec2 {
  figure.at + direction(figure.heading - 1.1) * (figure.size * 0.27)
}

test "butterflies are orange and chrysalises are jade, each in its own place" {
  set_time_limit(3m)
  (tab, visit) = (open_paused(), Session())
  expect loners(visit, :adult).count(one => is_orange(color_of(tab, left_wing(one)))) >= 8
  shells = loners(visit, :chrysalis).map(one => color_of(tab, one.at + vec2(0, 3)))
  expect shells.count(color => color.g > color.r + 30) >= 8
  expect loners(visit, :caterpillar).count(one => color_of(tab, one.at).b < 140) >= 7
}

fn nearest_ink(color: TestColor, among: [Ink]) -> Ink? {
  among.min_by(ink => {
    hex = Int(ink.hex)
    (color.r - (hex >> 16)).abs()
      + (color.g - ((hex >> 8) & 255)).abs()
      + (color.b - (hex & 255)).abs()
  })
}

test "each generation leaves its own ink behind it" {
  set_time_limit(3m)
  (tab, visit) = (open_paused(pixel_ratio: 1.5), Session())
  for (generation, ink) in [(4, Ink.magenta), (5, Ink.vermilion)] {
    wakes = visit.world.butterflies
      .filter(one => one.lineage.generation == generation and one.body.is_flying)
      .filter_map(one => one.lineage.route.reversed().get(6))
      .sorted_by(wake => crowd_around(visit, wake.place()))
    colors = wakes[..8].map(wake => color_of(tab, wake.place()))
    expect colors.count(
      color => color.g < 150 and nearest_ink(color, [:indigo, :magenta, :vermilion]) == ink
    ) >= 6
  }
}
