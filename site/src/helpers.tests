// Ways to open the page, to work it, and to look at its picture. Helpers that need no page are in
// rules/fixtures.tests.
import shading { Vec2, direction, vec2 }
import test_tabs { BrowserTab, TestColor, css, open_blank_tab, wait }
import ./draw/camera { Camera }
import ./draw/wings { Figure }
import ./inks
import ./rules/calendar { date_text, year_of }
import ./rules/continent { distance_to_line }
import ./rules/fixtures { dab }
import ./rules/life { Stage }
import ./session { Session, Touch }

// ## Opening and playing

// A viewer who asks for less motion finds the page paused. So it shows a new Session, and a test
// can make one of its own to learn where things ought to be.
pub fn open_paused(width: Int = 1320, height: Int = 800, pixel_ratio: F64 = 1.0) -> BrowserTab {
  tab = open_blank_tab()
  tab.add_gpu()
  tab.resize(width, height, pixel_ratio: pixel_ratio)
  tab.set_frame_rate(5)
  tab.set_reduced_motion(true)
  tab.visit("/")

  // This ends on a frame, so that each later wait of 200ms is just one frame.
  wait(600ms)
  tab
}

// Plays a paused page on to a day, and pauses it again. `visit` gets the very same frames. A frame
// is over two days in winter, so they may stop a little late.
pub fn play_both_until(tab: BrowserTab, edit visit: Session, day: Int) {
  for (speed, until) in [(3.0, day - 5), (1.0, day)] {
    var frames = 0
    while visit.world.day() < until {
      visit.advance(0.2, speed)
      frames += 1
    }

    tab.click("Faster")
    wait(200ms * frames)
  }

  tab.click("Pause")
  today = visit.world.day()
  expect tab.texts(css(".date")) == ["{date_text(today)} year {year_of(today)}"]
}

// The same for a page that has just been opened, which draws only the last frame. This returns the
// test's own session.
pub fn hurry_to(tab: BrowserTab, day: Int) -> Session {
  var visit = Session()
  tab.set_gpu_drawing(false)
  play_both_until(tab, edit visit, day)

  // A paused picture is only drawn again when something changes.
  click_and_wait(tab, "Zoom in")
  tab.set_gpu_drawing(true)
  click_and_wait(tab, "Show all")
  visit
}

// ## A session with no page

// It stops just after that day's dawn.
pub fn play_until(edit visit: Session, day: Int) {
  while visit.world.day() < day { visit.advance(0.01, 1.0) }
}

// A click with the whole map in view, and Milkweed in hand.
pub fn tap(edit visit: Session, at: Vec2) {
  visit.obey(:touch(Touch { at, slack: 10, camera: Camera { zoom: 1 } }, dab(:milkweed, at, 100)))
}

// Touches a place close up, and returns the id of whoever is then traced.
pub fn trace_at(edit visit: Session, at: Vec2) -> Int {
  visit.obey(:touch(Touch { at, slack: 0, camera: Camera { zoom: 6 } }, none))
  visit.trace?.subject.id else panic("nobody is there")
}

// Every butterfly's figure at this zoom, from back to front.
pub fn figures_of(visit: Session, zoom: F32) -> List<Figure> {
  visit.sight(Camera { zoom }, none, 1).figures(:everyone)
}

// Whether there's no ink or butterfly to hide what's under this place.
pub fn is_clear(visit: Session, place: Vec2) -> Bool {
  visit.world.butterflies.all(one => (one.position().place() - place).length() > 55)
    and visit.tracks.batches.all(batch => {
      batch.dashes.all(dash => distance_to_line(place, dash.from, dash.to) > 11)
    })
}

// Whether no figure that's drawn after this one reaches its middle.
pub fn is_in_plain_view(figure: Figure, shown: [Figure]) -> Bool {
  k = shown.find(figure) else panic("not shown")
  shown[k + 1..].all(over => (over.at - figure.at).length() > over.size * 1.2)
}

pub fn crowd_around(visit: Session, place: Vec2) -> Int {
  visit.world.butterflies.count(one => (one.position().place() - place).length() < 70)
}

// The ten at this stage who are in plain view, and have the most room around them.
pub fn loners(visit: Session, stage: Stage) -> List<Figure> {
  figures = visit.world.butterflies.map(one => wings.figure_of(one, F32(visit.progress), 1))
  shown = figures_of(visit, 1)
  in_view = figures.filter(one => one.stage == stage and is_in_plain_view(one, shown))
  in_view.sorted_by(one => crowd_around(visit, one.at))[..10]
}

pub fn left_wing(figure: Figure) -> Vec2 {
  figure.at + direction(figure.heading - 1.1) * (figure.size * 0.27)
}

// ## The mouse, a finger and the keys

pub fn click_and_wait(tab: BrowserTab, label: Str) {
  tab.click(label)
  wait(200ms)
}

pub fn press_and_wait(tab: BrowserTab, key: Str) {
  tab.press(key)
  wait(200ms)
}

pub fn drag_between_pixels(tab: BrowserTab, from: Vec2, to: Vec2) {
  tab.point_at(css("canvas"), F64(from.x), F64(from.y))
  tab.pointer_down()
  if to != from { tab.point_at(css("canvas"), F64(to.x), F64(to.y)) }
  tab.pointer_up()
}

// Presses at one place and lets go at another, and waits for the next frame. `lens` says what's in
// view, if that isn't the whole map.
pub fn drag(tab: BrowserTab, from: Vec2, to: Vec2, lens: Camera? = none) {
  in_view = lens else whole_map(tab)
  drag_between_pixels(tab, in_view.pixel_of(from), in_view.pixel_of(to))
  wait(200ms)
}

pub fn touch(tab: BrowserTab, place: Vec2, lens: Camera? = none) { drag(tab, place, place, lens) }

pub fn touch_by_finger(tab: BrowserTab, place: Vec2) {
  pixel = whole_map(tab).pixel_of(place)
  tab.finger_down(css("canvas"), F64(pixel.x), F64(pixel.y))
  tab.finger_up()
  wait(200ms)
}

// With Move in hand, this drags the map by whole pixels, and `lens` with it. It waits for no frame.
pub fn pan(tab: BrowserTab, edit lens: Camera, pixels: Vec2) {
  (from, to) = (lens.size / 2, lens.size / 2 + pixels.map(shading.round))
  drag_between_pixels(tab, from, to)
  lens.follow(from, to, 1)
}

// Zooms all the way in on the middle of the map.
pub fn zoom_in(tab: BrowserTab) -> Camera {
  for _ in 0..3 { tab.click("Zoom in") }
  wait(200ms)
  Camera { ..whole_map(tab), zoom: camera.closest_zoom }
}

// Zooms all the way in, and drags the map until this place is near the middle.
pub fn zoom_in_on(tab: BrowserTab, place: Vec2) -> Camera {
  var lens = zoom_in(tab)
  tab.click("Move")
  while (lens.center - place).length() > 120 {
    pan(tab, edit lens, (lens.center - place).normalize_or_zero() * lens.size.y / 4)
  }

  wait(200ms)
  lens
}

// The keys' aim starts in the middle of the map. This takes it as near as it goes to a place, and
// returns where that is.
pub fn aim_by_keys(tab: BrowserTab, place: Vec2) -> Vec2 {
  camera = whole_map(tab)
  steps = ((camera.pixel_of(place) - camera.size / 2) / 16).map(count => count.round())
  for (count, back, on) in [(steps.x, "left", "right"), (steps.y, "up", "down")] {
    for _ in 0..count.abs().to_int_clamped() {
      tab.press("shift+{if count < 0 { back } else { on }}")
    }
  }

  camera.place_under(camera.size / 2 + steps * 16)
}

// Sows the middle of the map by the keys, in the page and in the test's own session.
pub fn sow_the_middle(tab: BrowserTab, edit visit: Session) {
  press_and_wait(tab, "b")
  (at, radius) = (whole_map(tab).center, whole_map(tab).km_per_pixel() * 30)
  visit.obey(:paint(dab(:milkweed, at, radius, pressure: 0.9)))
}

// ## Reading the page

pub fn whole_map(tab: BrowserTab) -> Camera {
  box = tab.bounding_box(css("canvas"))
  Camera { size: vec2(F32(box.width), F32(box.height)) }
}

// The pixel of the canvas that's under the middle of something, such as a label.
pub fn pixel_under(tab: BrowserTab, target: Str) -> Vec2 {
  (box, canvas) = (tab.bounding_box(target), tab.bounding_box(css("canvas")))
  vec2(F32(box.x + box.width / 2.0 - canvas.x), F32(box.y + box.height / 2.0 - canvas.y))
}

// The heading over a card's relay, such as "A relay of 5,604 km".
pub fn relay_heading(tab: BrowserTab) -> Text { tab.texts(css(".story h3"))[0] }

// One column of the account, such as "340; 0; 5,498; …". Hers is column 2, and the wild's is 3.
pub fn account_column(tab: BrowserTab, number: Int) -> Text {
  tab.texts(css(".account tbody td:nth-child({number})")).join("; ")
}

pub fn color_of(tab: BrowserTab, place: Vec2) -> TestColor { color_in(tab, whole_map(tab), place) }

pub fn color_in(tab: BrowserTab, camera: Camera, place: Vec2) -> TestColor {
  pixel = camera.pixel_of(place)
  tab.color_at(css("canvas"), F64(pixel.x), F64(pixel.y))
}

// The average color along a short line through a place, which evens out the drawings of plants.
pub fn color_around(tab: BrowserTab, place: Vec2) -> TestColor {
  samples = List.filled_by(8, k => color_of(tab, place + vec2(F32(k) * 9 - 31, F32(k) * 7 - 24)))
  TestColor {
    r: samples.sum(color => color.r) / 8,
    g: samples.sum(color => color.g) / 8,
    b: samples.sum(color => color.b) / 8,
  }
}

pub fn brightness(color: TestColor) -> Int { max(color.r, max(color.g, color.b)) }

pub fn is_orange(color: TestColor) -> Bool {
  color.r > 170 and color.r > color.g + 40 and color.b < 110
}

// Where a color lies on the color wheel, however pale or dark it is.
fn hue(r: Int, g: Int, b: Int) -> Vec2 {
  vec2(F32(2 * r - g - b), F32(g - b) * 1.73).normalize_or_zero()
}

// The generation whose ink this color is most like.
pub fn nearest_hue(color: TestColor, generations: [Int]) -> Int? {
  generations.min_by(generation => {
    ink = inks.ink_of(generation)
    (hue(color.r, color.g, color.b) - hue(ink.r, ink.g, ink.b)).length()
  })
}
