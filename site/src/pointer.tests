import test_tabs { BrowserTab, css, wait }
import ./helpers {
  click_and_wait, color_around, color_of, drag, drag_between_pixels, open_paused, pixel_under,
  touch,
}

with test_tabs

// ## Painting

test "each brush changes the ground under it, and leaves the rest" {
  set_time_limit(20m)
  tab = open_paused()
  (plot, elsewhere) = (vec2(2400, 3350), vec2(1950, 3500))
  (north, south) = (plot - vec2(0, 130), plot + vec2(0, 100))
  (bare, untouched) = (color_around(tab, plot), color_around(tab, elsewhere))

  drag(tab, north, south)
  sown = color_around(tab, plot)
  expect sown.r < bare.r - 40 and sown.g > sown.r + 25

  tab.click("Mow")
  drag(tab, north, south)
  expect (color_around(tab, plot).r - bare.r).abs() < 10

  tab.click("Flowers")
  touch(tab, plot)
  flowered = color_around(tab, plot)
  expect flowered.r > flowered.g + 8 and bare.g > bare.r

  tab.click("Chill")
  drag(tab, north, south)
  chilled = color_around(tab, plot)
  expect chilled.b - chilled.r > flowered.b - flowered.r + 25

  tab.click("Warm")
  for _ in 0..2 { drag(tab, north, south) }
  expect color_around(tab, plot).b < flowered.b - 10
  expect color_around(tab, elsewhere) == untouched
}

// ## Moving the map

test "zooming in and dragging moves the map, and paints nothing" {
  set_time_limit(20m)
  tab = open_paused()
  (corner, desert) = (vec2(1500, 3500), vec2(1400, 2620))
  (sea, sand) = (color_of(tab, corner), color_around(tab, desert))
  tab.click("Zoom in")
  wait(200ms)
  expect color_of(tab, corner).r > color_of(tab, corner).b + 20 and sea.b > sea.r

  tab.click("Move")
  drag(tab, vec2(1900, 3000), vec2(2900, 1400))
  expect color_of(tab, corner).b > color_of(tab, corner).r
  tab.click("Show all")
  wait(200ms)
  expect color_of(tab, corner) == sea and color_around(tab, desert) == sand
}

// The pixels at which two of the map's names are pinned, which say where the map is.
fn landmarks(tab: BrowserTab) -> (Vec2, Vec2) {
  (pixel_under(tab, css(".pinned:nth-child(2)")), pixel_under(tab, css(".pinned:nth-child(5)")))
}

fn zoom_since(tab: BrowserTab, before: (Vec2, Vec2)) -> F32 {
  now = landmarks(tab)
  (now.0 - now.1).length() / (before.0 - before.1).length()
}

fn has_moved_by(tab: BrowserTab, before: (Vec2, Vec2), pixels: Vec2) -> Bool {
  now = landmarks(tab)
  (now.0 - before.0 - pixels).length() < 0.1 and (now.1 - before.1 - pixels).length() < 0.1
}

test "the wheel zooms and Shift drags the map, and neither is a stroke, as a click in the sea is" {
  set_time_limit(20m)
  tab = open_paused()
  tab.set_gpu_drawing(false)
  whole = landmarks(tab)
  expect tab.is_disabled("Zoom out")
  tab.scroll_by(css("canvas"), 0.0, -200.0)
  expect zoom_since(tab, whole) > 1.1 and not tab.is_disabled("Zoom out")
  tab.scroll_by(css("canvas"), 0.0, 200.0)
  expect has_moved_by(tab, whole, Vec2.zero()) and tab.is_disabled("Zoom out")

  click_and_wait(tab, "Zoom in")
  zoomed = landmarks(tab)
  tab.key_down("shift")
  drag_between_pixels(tab, vec2(500, 400), vec2(600, 400))
  tab.key_up("shift")
  expect has_moved_by(tab, zoomed, vec2(100, 0))

  click_and_wait(tab, "Show all")
  expect tab.texts(css(".winters p")) == ["Sleepers each winter: 63"]
  touch(tab, vec2(4650, 1400))
  expect tab.texts(css(".winters p, .gardened-sleepers button")) == [
    "Sleepers each winter: 63",
    "Left wild: 63",
    "0 of 63 sleepers have your garden in their relay",
  ]
}

test "a pinch zooms, the finger that's left moves the map, and neither paints or traces" {
  set_time_limit(20m)
  tab = open_paused(390, 800)
  tab.set_gpu_drawing(false)
  whole = landmarks(tab)
  tab.finger_down(css("canvas"), 175.0, 160.0, finger: 1)
  tab.finger_down(css("canvas"), 215.0, 160.0, finger: 2)
  tab.finger_move(css("canvas"), 155.0, 160.0, finger: 1)
  tab.finger_move(css("canvas"), 235.0, 160.0, finger: 2)
  expect zoom_since(tab, whole).is_near(2, 0.01)

  pinched = landmarks(tab)
  tab.finger_up(finger: 2)
  tab.finger_move(css("canvas"), 155.0, 200.0, finger: 1)
  tab.finger_up(finger: 1)
  wait(200ms)
  expect has_moved_by(tab, pinched, vec2(0, 40))
  expect tab.texts(css(".winters p")) == ["Sleepers each winter: 63"]
  expect tab.count(css(".story")) == 0
}
