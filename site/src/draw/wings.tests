import test_tabs { css }
import ../helpers { color_of, hurry_to, is_orange, left_wing, loners, open_paused }
import ../rules/calendar { day_of }
import ../rules/world { World }
import ../session { Session }
import ./grove

test "a flier is shown partway along her latest hop, and anyone else just where she is" {
  var world = World(1)
  world.run_until(world.day() + 4)
  before = Map.of(world.butterflies, one => (one.id, one.position().place()))
  world.step()
  expect world.butterflies.any(one => one.is_flying())
    and world.butterflies.any(one => one.is_perched())
  for one in world.butterflies {
    (from, to) = (before.get(one.id) else panic("a newcomer"), one.position().place())
    expect (figure_of(one, 0.25, 1).at - (from * 0.75 + to * 0.25)).length() < 0.01
  }
}

// ## The picture

test "fliers, sleepers and the young are each drawn in their own place and color" with test_tabs {
  set_time_limit(20m)
  (tab, visit) = (open_paused(), Session())
  expect loners(visit, :adult).count(one => is_orange(color_of(tab, left_wing(one)))) >= 8
  sleepers = visit.world.butterflies.filter(one => one.is_perched() and one.body.ticks_at_rest > 20)
  on_the_fir = sleepers.map(one => color_of(tab, left_wing(grove.sleeper(one, 0))))
  expect sleepers.size > 10 and on_the_fir.count(is_orange) > sleepers.size / 2
  asleep = visit.world.butterflies.count(one => one.is_perched())
  expect tab.texts(css(".caption")) == ["The Winter Grove {asleep} asleep · touch one"]
  tip_of_the_fir = color_of(tab, grove.inset - vec2(0, grove.inset_radius * 0.78))
  expect tip_of_the_fir.r < 90 and tip_of_the_fir.g > tip_of_the_fir.r

  shells = loners(visit, :chrysalis).map(one => color_of(tab, one.at + vec2(0, 3)))
  expect shells.count(color => color.g > color.r + 30) >= 8
}

test "in spring there's snow in the north, and eggs and caterpillars on the southern milkweed"
    with test_tabs {
  set_time_limit(20m)
  tab = open_paused(pixel_ratio: 1.5)
  visit = hurry_to(tab, day_of(:april, 1) + 365)
  expect color_of(tab, vec2(900, 900)).b > 200 and color_of(tab, vec2(2420, 3360)).b < 200
  expect loners(visit, :egg).count(one => color_of(tab, one.at).b > 200) >= 7
  expect loners(visit, :caterpillar).count(one => color_of(tab, one.at).b < 140) >= 7
}
