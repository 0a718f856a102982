import test_tabs { wait }
import ./helpers { color_around, color_of, drag, open_paused, touch }

with test_tabs

// ## Painting

test "each brush changes the ground under it, and leaves the rest" {
  set_time_limit(20m)
  tab = open_paused()
  (plot, elsewhere) = (vec2(2400, 3350), vec2(1950, 3500))
  (north, south) = (plot - vec2(0, 130), plot + vec2(0, 100))
  (bare, untouched) = (color_around(tab, plot), color_around(tab, elsewhere))

  drag(tab, north, south)
  sown = color_around(tab, plot)
  expect sown.r < bare.r - 40 and sown.g > sown.r + 25

  tab.click("Mow")
  drag(tab, north, south)
  expect (color_around(tab, plot).r - bare.r).abs() < 10

  tab.click("Flowers")
  touch(tab, plot)
  flowered = color_around(tab, plot)
  expect flowered.r > flowered.g + 8 and bare.g > bare.r

  tab.click("Chill")
  drag(tab, north, south)
  chilled = color_around(tab, plot)
  expect chilled.b - chilled.r > flowered.b - flowered.r + 25

  tab.click("Warm")
  for _ in 0..2 { drag(tab, north, south) }
  expect color_around(tab, plot).b < flowered.b - 10
  expect color_around(tab, elsewhere) == untouched
}

// ## Moving the map

test "zooming in and dragging moves the map, and paints nothing" {
  set_time_limit(20m)
  tab = open_paused()
  (corner, desert) = (vec2(1500, 3500), vec2(1400, 2620))
  (sea, sand) = (color_of(tab, corner), color_around(tab, desert))
  tab.click("Zoom in")
  wait(200ms)
  expect color_of(tab, corner).r > color_of(tab, corner).b + 20 and sea.b > sea.r

  tab.click("Move")
  drag(tab, vec2(1900, 3000), vec2(2900, 1400))
  expect color_of(tab, corner).b > color_of(tab, corner).r
  tab.click("Show all")
  wait(200ms)
  expect color_of(tab, corner) == sea and color_around(tab, desert) == sand
}
