import test_tabs { BrowserTab, TestColor }
import ../helpers { color_of, crowd_around, nearest_hue, open_paused }
import ../session { Session }

with test_tabs

// A line is about a pixel wide, so this takes the darkest of the pixels that it may have fallen on.
fn color_of_line(tab: BrowserTab, place: Vec2) -> TestColor {
  nearby = [vec2(-3, 0), vec2(0, 0), vec2(3, 0)].map(offset => color_of(tab, place + offset))
  nearby.sorted_by(color => color.g)[0]
}

test "each generation leaves its own ink behind it" {
  set_time_limit(20m)
  (tab, visit) = (open_paused(pixel_ratio: 1.5), Session())
  for generation in [4, 5] {
    wakes = visit.world.butterflies
      .filter(one => one.lineage.generation == generation and one.is_flying())
      .filter_map(one => one.lineage.route.reversed().get(6))
      .sorted_by(wake => crowd_around(visit, wake.place()))
    colors = wakes[..8].map(wake => color_of_line(tab, wake.place()))
    expect colors.count(color => color.g < 150 and nearest_hue(color, [3, 4, 5]) == generation) >= 6
  }
}
