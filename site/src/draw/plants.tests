import ../rules/continent
import ../rules/fixtures { everywhere }
import ../rules/meadow { Stroke }
import ../rules/patch { Brush }

// Where a drawing meets the ground, from its middle and in its own size.
fn feet_of(sprig: Sprig) -> List<Vec2> {
  match sprig.kind {
    :milkweed => [vec2(0, 0.95)]
    :stalks => [vec2(0, 0.8)]
    :flowers => List.filled_by(3, k => direction(F32(k) * tau / 3 + sprig.seed * 40) * 0.46)
    :seeds => [vec2(-0.2, -0.2), vec2(0.2, 0.2)]
  }
}

fn is_rooted_ashore(sprig: Sprig) -> Bool {
  feet_of(sprig).all(foot => continent.inland(sprig.at + foot * sprig.size) > 0)
}

test "with the whole map sown, no plant is rooted in the sea or a lake" {
  var meadow = Meadow(143)
  for brush in [Brush.milkweed, Brush.flowers] { meadow.paint(everywhere(brush)) }
  expect sprigs(meadow).size == meadow.patches.count(ground => ground.is_land) * 2
  expect sprigs(meadow).count(sprig => not is_rooted_ashore(sprig)) == 0
}

// The wind may have bent it a little to either side.
fn is_painted_near(sprig: Sprig, foot: Vec2) -> Bool {
  sheet = Sheet { time: 0, seconds: 0, pixel: 0.1, point: 1, zoom: 1, dusk: 0 }
  [F32(0), -0.1, 0.1].any(bend => sprig.color_at((foot + vec2(bend, 0) + 1) / 2, sheet).a > 0.3)
}

test "every kind of plant is rooted ashore at every size, and its feet are where it's painted" {
  set_time_limit(2m)
  var kinds = Set<Kind>()
  for day in [20, 190] {
    var meadow = Meadow(day)
    for _ in 0..20 {
      for brush in [Brush.milkweed, Brush.flowers] { meadow.paint(everywhere(brush, 0.05)) }
      for sprig in sprigs(meadow) {
        expect is_rooted_ashore(sprig)
        expect feet_of(sprig).all(foot => is_painted_near(sprig, foot))
        _ = kinds.add(sprig.kind)
      }
    }
  }

  expect kinds.size == Kind.all.size
}
