import test_tabs
import ../helpers { color_of, is_clear, open_paused }
import ../rules/continent
import ../rules/fixtures { everywhere }
import ../rules/map { Point }
import ../rules/meadow
import ../rules/patch { Brush }
import ../session { Session }

// Where a drawing meets the ground, from its middle and in its own size.
fn feet_of(sprig: Sprig) -> List<Vec2> {
  match sprig.kind {
    :milkweed => [vec2(0, 0.95)]
    :stalks => [vec2(0, 0.8)]
    :flowers => List.filled_by(3, k => direction(F32(k) * tau / 3 + sprig.seed * 40) * 0.46)
    :seeds => [vec2(-0.2, -0.2), vec2(0.2, 0.2)]
  }
}

fn is_rooted_ashore(sprig: Sprig) -> Bool {
  feet_of(sprig).all(foot => continent.inland(sprig.at + foot * sprig.size) > 0)
}

test "with the whole map sown, no plant is rooted in the sea or a lake" {
  var meadow = Meadow(143)
  for brush in [Brush.milkweed, Brush.flowers] { meadow.paint(everywhere(brush)) }
  expect sprigs(meadow).size == meadow.patches.count(ground => ground.is_land) * 2
  expect sprigs(meadow).count(sprig => not is_rooted_ashore(sprig)) == 0
}

// The wind may have bent it a little to either side.
fn is_painted_near(sprig: Sprig, foot: Vec2) -> Bool {
  sheet = Sheet { time: 0, seconds: 0, pixel: 0.1, point: 1, zoom: 1, dusk: 0 }
  [F32(0), -0.1, 0.1].any(bend => sprig.color_at((foot + vec2(bend, 0) + 1) / 2, sheet).a > 0.3)
}

test "every kind of plant is rooted ashore at every size, and its feet are where it's painted" {
  set_time_limit(2m)
  var kinds = Set<Kind>()
  for day in [20, 190] {
    var meadow = Meadow(day)
    for _ in 0..20 {
      for brush in [Brush.milkweed, Brush.flowers] { meadow.paint(everywhere(brush, 0.05)) }
      for sprig in sprigs(meadow) {
        expect is_rooted_ashore(sprig)
        expect feet_of(sprig).all(foot => is_painted_near(sprig, foot))
        _ = kinds.add(sprig.kind)
      }
    }
  }

  expect kinds.size == Kind.all.size
}

// ## The picture

test "milkweed is drawn where it's in leaf, and flowers where they're in bloom" with test_tabs {
  set_time_limit(20m)
  (tab, visit) = (open_paused(), Session())
  meadow = visit.world.meadow
  in_leaf = sprigs(meadow).filter(sprig => sprig.kind == :milkweed)
  expect in_leaf.all(sprig => meadow.at(Point.nearest(sprig.at)).has_milkweed())
  tallest = in_leaf.filter(sprig => is_clear(visit, sprig.at)).sorted_by(sprig => -sprig.size)[..12]
  expect tallest.count(sprig => color_of(tab, sprig.at).b < 130) >= 10

  // The first of a goldenrod's three blossoms is a little way from the middle of its drawing.
  goldenrods = sprigs(meadow).filter(sprig => sprig.kind == :flowers and 0.45 < sprig.seed < 0.75)
  blossoms = goldenrods
    .sorted_by(sprig => -sprig.size)
    .map(sprig => sprig.at + direction(sprig.seed * 40) * (sprig.size * 0.46))
    .filter(place => is_clear(visit, place))
  expect blossoms[..10].map(place => color_of(tab, place)).count(color => color.r > color.b + 90)
    >= 8
}
