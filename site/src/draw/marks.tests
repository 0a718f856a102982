import shading { vec2 }
import test_tabs { BrowserTab, css, wait }
import ../helpers {
  account_column, aim_by_keys, click_and_wait, color_around, color_in, drag, figures_of, hurry_to,
  open_paused, play_until, press_and_wait, touch, touch_by_finger, whole_map,
}
import ../rules/calendar { day_of }
import ../rules/continent
import ../rules/fixtures { everywhere }
import ../session { Session }
import ./camera { Camera }
import ./grove

fn sheet_at(zoom: F32, point: F32) -> Sheet {
  Sheet { time: 0, seconds: 0, pixel: point, point, zoom, dusk: 0 }
}

test "a mark is larger for each death, at any zoom, on a desk or a phone" {
  (zoom, point) = (each(F32(1), 6), each(F32(4.8), 12.3))
  sheet = sheet_at(zoom, point / zoom)
  expect size_for(1, sheet) / sheet.point >= 2
  for deaths in 1..3000 { expect size_for(deaths + 1, sheet) > size_for(deaths, sheet) }
}

// A butterfly's soot is browner than this, and the night is bluer.
fn is_jet(tab: BrowserTab, lens: Camera, place: Vec2) -> Bool {
  color = color_in(tab, lens, place)
  color.r < 20 and color.g < 20 and color.r <= color.b < 24
}

// How many of these patches have a mark. The rim of a larger one next door may touch its middle.
fn count_marked(tab: BrowserTab, cells: [Cell]) -> Int {
  lens = whole_map(tab)
  pixels = [vec2(0, 0), vec2(-1, 0), vec2(1, 0), vec2(0, -1), vec2(0, 1)]
  cells.count(
    cell => pixels.any(
      offset => is_jet(tab, lens, map.middle_place(cell) + offset * lens.km_per_pixel())
    )
  )
}

// The worst patches come first.
fn cells_of(toll: Toll) -> List<Cell> {
  toll.by_patch.keys().sorted_by(cell => -(toll.by_patch.get(cell) else 0))
}

// By keys, Tab has to reach the control.
fn operate(tab: BrowserTab, label: Str, by_keys: Bool) {
  if not by_keys { return click_and_wait(tab, label) }
  for _ in 0..60 {
    if not tab.is_focused(label) { tab.press("tab") }
  }

  expect tab.is_focused(label)
  press_and_wait(tab, "enter")
}

test "year 1's marks stay through painting, make way for a relay, and come back" with test_tabs {
  set_time_limit(20m)
  (width, by_keys) = each((1320, false), (390, false), (1320, true))
  tab = open_paused(width, 800)
  visit = hurry_to(tab, 365 + day_of(:february, 10))
  starved = cells_of(visit.world.ledger.account_of(1).toll(:no_leaves))
  (worst, year_1) = (starved[..10], "0; 140; 5,231; 0; 0; 2,142; 1,942; 92; 855; 340")
  expect count_marked(tab, worst) == 0

  for label in ["The year's account", "Earlier year", "No leaves"] { operate(tab, label, by_keys) }
  expect tab.has_text(css(".note"), "282 patches are marked, and the worst has 54.")
  expect count_marked(tab, worst) == 10 and not tab.overflows_horizontally(css("aside"))
  (panel, note) = (tab.bounding_box(css("aside")), tab.bounding_box(css(".note")))
  expect note.y + 36.0 <= panel.y + panel.height

  place = map.middle_place(worst[0])
  if by_keys {
    _ = aim_by_keys(tab, place)
    press_and_wait(tab, "b")
  } else {
    drag(tab, place - vec2(300, 0), place + vec2(300, 0))
  }

  expect tab.count(css(".winters p")) == 2
  expect count_marked(tab, worst) == 10 and account_column(tab, 2) == year_1

  if by_keys { tab.press("t") } else { touch(tab, grove.inset) }
  wait(200ms)
  expect tab.has_text(css(".doing"), "She's wintering") and tab.count(css(".account")) == 0
  expect count_marked(tab, worst) == 0

  operate(tab, "Let her go", by_keys)
  wait(400ms)
  expect count_marked(tab, worst) == 10 and account_column(tab, 2) == year_1
  expect tab.texts(css(".account [aria-pressed=true]")) == ["No leaves"]

  operate(tab, "Frost", by_keys)
  expect tab.has_text(css(".note"), "Nothing is marked") and count_marked(tab, worst) == 0
}

test "marks are on just the patches where they died, follow the zoom, and can be cleared"
    with test_tabs {
  set_time_limit(20m)
  tab = open_paused()
  toll = Session().world.ledger.this_year.toll(:no_leaves)
  starved = cells_of(toll)
  spared = starved.map(cell => Cell(cell + 1)).filter(cell => not toll.by_patch.has(cell))
  for label in ["The year's account", "No leaves"] { click_and_wait(tab, label) }
  expect count_marked(tab, starved) == starved.size and count_marked(tab, spared) == 0

  // The worst reaches further than one death does.
  (worst, least) = (map.middle_place(starved[0]), map.middle_place(starved[starved.size - 1]))
  expect is_jet(tab, whole_map(tab), worst + vec2(0, 30))
  expect not is_jet(tab, whole_map(tab), least + vec2(0, 30))

  click_and_wait(tab, "Zoom in")
  lens = Camera { ..whole_map(tab), zoom: 2 }
  near = starved.map(map.middle_place).filter(at => (at - lens.center).length() < 850)
  expect near.size > 40 and near.all(at => is_jet(tab, lens, at))
  click_and_wait(tab, "Show all")

  for label in ["No leaves", "No leaves", "The year's account", "The year's account"] {
    was_cleared = count_marked(tab, starved[..10]) == 0
    click_and_wait(tab, label)
    is_chosen = was_cleared and label == "No leaves"
    expect count_marked(tab, starved[..10]) == if is_chosen { 10 } else { 0 }
  }
}

test "marks keep up with the deaths, and are hers and not the wild's" with test_tabs {
  set_time_limit(20m)
  tab = open_paused()
  var visit = hurry_to(tab, 365 + day_of(:january, 16))
  for label in ["The year's account", "Frost", "Chill"] { click_and_wait(tab, label) }
  for y in -120..=120 by 60 {
    drag(tab, continent.grove + vec2(-300, F32(y)), continent.grove + vec2(300, F32(y)))
  }

  visit.obey(:paint(everywhere(:chill)))
  play_until(edit visit, visit.world.day() + 1)
  frozen = cells_of(visit.world.ledger.this_year.toll(:frost))
  expect frozen.size == 7 and count_marked(tab, frozen) == 0

  click_and_wait(tab, "Play")
  expect tab.has_text(css(".note"), "7 patches are marked, and the worst has 75.")
  expect count_marked(tab, frozen) == 7
}

// ## Touching a mark

// Someone is wholly hidden behind each of these.
const lone_mark = vec2(2490, 2850)
const worst_mark = vec2(1710, 2370)

fn open_the_marks_of_5_april(tab: BrowserTab) -> Session {
  visit = hurry_to(tab, 365 + day_of(:april, 5))
  for label in ["The year's account", "No leaves"] { click_and_wait(tab, label) }
  visit
}

fn has_the_account_and_no_card(tab: BrowserTab) -> Bool {
  tab.count(css(".story")) == 0 and tab.texts(css(".account [aria-pressed=true]")) == ["No leaves"]
}

test "a click or a finger on a mark sows there, traces nobody, and leaves the marks"
    with test_tabs {
  set_time_limit(20m)
  (place, is_finger) = each((lone_mark, false), (worst_mark, true))
  tab = open_paused()
  _ = open_the_marks_of_5_april(tab)
  beside = place + vec2(0, 85)
  unsown = color_around(tab, beside)
  if is_finger {
    touch_by_finger(tab, place)
  } else {
    touch(tab, place)
    expect tab.count(css(".brush-ring")) == 1 and tab.count(css("canvas.touchable")) == 0
  }

  expect has_the_account_and_no_card(tab) and tab.has_text(css(".winters"), "Left wild")
  expect is_jet(tab, whole_map(tab), place) and color_around(tab, beside) != unsown
}

test "with Move or E, a mark does nothing, and with no cause chosen, the chrysalis is traced"
    with test_tabs {
  set_time_limit(20m)
  tab = open_paused()
  _ = open_the_marks_of_5_april(tab)
  tab.set_gpu_drawing(false)
  _ = aim_by_keys(tab, lone_mark)
  press_and_wait(tab, "e")
  expect has_the_account_and_no_card(tab)

  tab.click("Move")
  touch(tab, lone_mark)
  expect has_the_account_and_no_card(tab) and not tab.has_text(css(".winters"), "Left wild")

  for label in ["Milkweed", "No leaves"] { click_and_wait(tab, label) }
  touch(tab, lone_mark)
  expect tab.texts(css(".doing")) == ["She's in her chrysalis."]
}

// Each of these is the middle of a pixel that's in or near one of the crowded marks.
fn places_around_the_marks(visit: Session, lens: Camera) -> List<Vec2> {
  marked = cells_of(visit.world.ledger.this_year.toll(:no_leaves)).map(map.middle_place)
  crowded = marked.filter(at => {
    visit.world.butterflies.any(one => (one.position().place() - at).length() < 40)
  })

  List.filled_by(150, k => {
    pixel = lens.pixel_of(crowded[k % crowded.size] + pen.scatter(k) * 36)
    lens.place_under(pixel.map(shading.floor) + 0.5)
  })
}

test "wherever the picture has a mark, a touch traces nobody, and on one who's seen beside it, her"
    with test_tabs {
  set_time_limit(20m)
  tab = open_paused(each(1320, 700), 800)
  visit = open_the_marks_of_5_april(tab)
  (lens, places) = (whole_map(tab), places_around_the_marks(visit, whole_map(tab)))
  on_marks = places.filter(place => is_jet(tab, lens, place))

  // She's seen if the picture is the same there without the marks.
  shown = figures_of(visit, 1)
  on_someone = places.filter(place => shown.any(one => one.covers(place, F32(visit.seconds))))
  colors = on_someone.map(place => (place, color_in(tab, lens, place)))
  click_and_wait(tab, "No leaves")
  in_view = colors.filter(((place, color)) => color_in(tab, lens, place) == color)
  expect on_marks.size >= 20 and in_view.size >= 2

  tab.set_gpu_drawing(false)
  for label in ["No leaves", "Move"] { click_and_wait(tab, label) }
  for place in on_marks {
    touch(tab, place)
    expect has_the_account_and_no_card(tab)
  }

  for (place, _) in in_view {
    touch(tab, place)
    expect tab.count(css(".story")) == 1
    click_and_wait(tab, "Let her go")
  }
}
