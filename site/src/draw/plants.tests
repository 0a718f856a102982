import ../rules/continent
import ../rules/meadow { Stroke }
import ../rules/patch { Brush }

fn sow_everywhere(edit meadow: Meadow, pressure: F32) {
  middle = vec2(2400, 1900)
  for brush in [Brush.milkweed, Brush.flowers] {
    meadow.paint(Stroke { brush, from: middle, to: middle, radius: 9000, pressure })
  }
}

// Where a drawing meets the ground, from its middle and in its own size.
fn feet_of(sprig: Sprig) -> List<Vec2> {
  match sprig.kind {
    :milkweed => [vec2(0, 0.95)]
    :stalks => [vec2(0, 0.8)]
    :flowers => List.filled_by(3, k => direction(F32(k) * tau / 3 + sprig.seed * 40) * 0.46)
    :seeds => [vec2(-0.2, -0.2), vec2(0.2, 0.2)]
  }
}

fn is_rooted_ashore(sprig: Sprig) -> Bool {
  feet_of(sprig).all(foot => continent.inland(sprig.at + foot * sprig.size) > 0)
}

test "with the whole map sown, no plant is rooted in the sea or a lake" {
  var meadow = Meadow(143)
  sow_everywhere(edit meadow, 1)
  expect sprigs(meadow).size == meadow.patches.count(ground => ground.is_land) * 2
  expect sprigs(meadow).count(sprig => not is_rooted_ashore(sprig)) == 0
}
