import shading { Vec2, vec2 }
import test_tabs { BrowserTab, css, wait }
import ./draw/camera { Camera }
import ./helpers {
  click_and_wait, color_in, drag, hurry_to, open_paused, pan, pixel_under, play_both_until, touch,
  whole_map, zoom_in_on,
}
import ./rules/calendar { day_of }
import ./rules/fixtures { dab, her_milkweed, hungry_caterpillar, may_21 }
import ./session { Session }

with test_tabs

// Sows the middle of the map by the keys, in the page and in the test's own session.
fn sow_the_middle(tab: BrowserTab, edit visit: Session) {
  tab.press("b")
  wait(200ms)
  (at, radius) = (whole_map(tab).center, whole_map(tab).km_per_pixel() * 30)
  visit.obey(:paint(dab(:milkweed, at, radius, pressure: 0.9)))
}

const garden_line = ".gardened-sleepers button"

test "on a phone, the panel counts the gardened sleepers, and each press shows one's garden" {
  set_time_limit(20m)
  tab = open_paused(390, 800)
  var visit = hurry_to(tab, 365 + day_of(:february, 1))
  tab.set_gpu_drawing(false)
  expect tab.count(css(garden_line)) == 0
  sow_the_middle(tab, edit visit)
  expect tab.texts(css(garden_line))
    == ["0 of {visit.latest.wintering()} sleepers have your garden in their relay"]
  expect tab.is_disabled(css(garden_line))

  play_both_until(tab, edit visit, 365 + day_of(:june, 1))
  expect tab.count(css(garden_line)) == 0
  play_both_until(tab, edit visit, 365 + day_of(:december, 15))
  asleep = visit.world.butterflies.filter(one => one.is_wintering())
  gardened = asleep.count(one => one.lineage.relay(0).any(leg => leg.is_from_garden))
  expect 1 < gardened < asleep.size
  expect tab.texts(css(garden_line))
    == ["{gardened} of {asleep.size} sleepers have your garden in their relay"]

  // It keeps the focus, so Enter can be pressed again.
  tab.focus(css(garden_line))
  for _ in 0..3 {
    tab.press("enter")
    wait(200ms)
    visit.obey(:trace_a_gardened_sleeper)
    legs = visit.trace?.legs else panic("nobody is traced")
    expect tab.texts(css(".story li"))
        .filter(row => row.contains(" km, "))
        .map(row => row.ends_with("from your garden"))
      == legs.map(leg => leg.is_from_garden)

    laid_at = legs.filter(leg => leg.is_from_garden).map(leg => leg.route[0].place())
    expect tab.count(css(".garden-ring")) == laid_at.size
    ring = pixel_under(tab, css(".pinned:nth-child(9) .garden-ring"))
    expect (ring - whole_map(tab).pixel_of(laid_at[0])).length() < 2
  }

  // The card holds still as the sleepers wake, and their line goes.
  play_both_until(tab, edit visit, 2 * 365 + day_of(:february, 10))
  click_and_wait(tab, "Faster")
  tab.scroll_by(css("aside"), 0.0, 2000.0)
  wait(200ms)
  was_at = tab.bounding_box(css(".story")).y
  while tab.count(css(garden_line)) > 0 { wait(400ms) }
  expect tab.bounding_box(css(".story")).y.is_near(was_at, 1.0)
}

// ## Her choice

test "the card says that her milkweed was old and the memory has faded, in the room that an age has" {
  set_time_limit(20m)
  tab = open_paused(each(1320, 390), 800)
  tab.set_gpu_drawing(false)
  touch(tab, vec2(1240, 1130))
  expect tab.texts(css(".decision, .cues li")) == [
    "On 10 September she chose to breed. She had felt:",
    "Days 12 h 24, shrinking",
    "Warmth 23.8 °C",
    "Milkweed was old, and the memory has faded",
    "Signs of autumn 44 She'd save at 50 or more",
  ]

  room = tab.bounding_box(css(".cues")).height
  click_and_wait(tab, "Trace another arrival")
  expect tab.has_text(css(".cues"), "days old")
  expect tab.bounding_box(css(".cues")).height.is_near(room, 0.5)
}

test "when the caterpillar starves, her card says that she died before she could choose" {
  set_time_limit(20m)
  tab = open_paused()
  _ = hurry_to(tab, may_21)
  tab.set_gpu_drawing(false)
  _ = touch_the_caterpillar(tab)
  expect tab.texts(css(".decision")) == ["She hasn't chosen yet. So far, she has felt:"]

  tab.click("Play")
  while tab.texts(css(".date")) == ["21 May year 2"] { wait(200ms) }
  expect tab.texts(css(".doing, .decision")) == [
    "She has died, and has no living daughter.",
    "She died before she could choose. She had felt:",
  ]
}

// ## Carrying

const carry_button = "Carry her to milkweed"

// From far out, an adult's wing is over her.
fn touch_the_caterpillar(tab: BrowserTab) -> Camera {
  lens = zoom_in_on(tab, hungry_caterpillar)
  touch(tab, hungry_caterpillar, lens)
  lens
}

test "the caterpillar on stalks is carried at a press, by mouse, finger or keys, and her card says so" {
  set_time_limit(20m)
  (width, means) = each((1320, "mouse"), (390, "finger"), (390, "keys"))
  tab = open_paused(width, 800)
  _ = hurry_to(tab, may_21)
  tab.set_gpu_drawing(false)
  _ = touch_the_caterpillar(tab)
  expect tab.texts(css(".doing")) == ["She's a caterpillar, and her patch is down to stalks."]
  expect tab.count(css(".carried, .out-of-reach")) == 0
  (button, choice) = (tab.bounding_box(carry_button), tab.bounding_box(css(".decision")))
  expect button.y + button.height < 800.0 and not tab.overflows_horizontally(css("aside"))

  match means {
    "mouse" => tab.click(carry_button)
    "finger" => tab.tap(carry_button)
    else => {
      tab.focus("Let her go")
      tab.press("tab")
      expect tab.is_focused(carry_button)
      tab.press("enter")
    }
  }

  wait(200ms)
  expect tab.texts(css(".date")) == ["21 May year 2"]
  expect tab.texts(css(".doing, .carried"))
    == ["She's a caterpillar, eating milkweed.", "You carried her 117 km on 21 May."]
  expect not tab.is_visible(carry_button)
  if means == "keys" { expect tab.is_focused(css(".story")) }
  if width == 390 {
    expect tab.bounding_box(css(".decision")).y.is_near(choice.y, 1.0)
  }

  tab.click("Play")
  while tab.texts(css(".date")) != ["26 May year 2"] { wait(200ms) }
  expect tab.texts(css(".doing, .carried"))
    == ["She's in her chrysalis.", "You carried her 117 km on 21 May."]
}

test "a carry shows her on a leaf, leaves the card where it's scrolled to, and adds no wild row" {
  set_time_limit(20m)
  tab = open_paused(390, 800)
  _ = hurry_to(tab, may_21)
  tab.set_gpu_drawing(false)
  lens = touch_the_caterpillar(tab)
  tab.scroll_by(css("aside"), 0.0, 120.0)
  wait(200ms)
  was_at = tab.bounding_box(css(".story")).y
  click_and_wait(tab, carry_button)
  expect tab.count(css(".carried")) == 1 and tab.bounding_box(css(".story")).y == was_at

  tab.set_gpu_drawing(true)
  wait(200ms)
  leaf = color_in(tab, lens, her_milkweed + vec2(0, 5.5))
  expect leaf.g > 110 and leaf.g > leaf.b + 40 and leaf.g > leaf.r + 20

  tab.set_gpu_drawing(false)
  click_and_wait(tab, "Let her go")
  expect tab.count(css(".winters p")) == 1
}

test "with everything around her mown, the card says so, and the button can't be pressed" {
  set_time_limit(20m)
  tab = open_paused()
  _ = hurry_to(tab, may_21)
  tab.set_gpu_drawing(false)
  tab.click("Mow")
  for south in [-120, -60, 0, 60, 120] {
    middle = hungry_caterpillar + vec2(0, F32(south))
    drag(tab, middle - vec2(300, 0), middle + vec2(300, 0))
  }

  _ = touch_the_caterpillar(tab)
  expect tab.texts(css(".story p"))[..2]
    == ["She's a caterpillar, and her patch is down to stalks.", "No milkweed within 120 km."]
  expect tab.is_disabled(carry_button)
}

test "the sheet tells of carrying" {
  set_time_limit(5m)
  tab = open_paused(700, 400)
  tab.click("How it works")
  expect tab.has_text(css("dialog"), "you can carry her to milkweed up to 120 km away.")
}

test "the map moves only if she'd be off it or behind the brushes, and she can be touched there" {
  set_time_limit(20m)
  (width, wanted, moves) = each(
    (1320, vec2(985, 400), false),
    (1320, vec2(1010, 400), true),
    (1320, vec2(130, 720), true),
    (390, vec2(200, 310), false),
    (390, vec2(200, 340), true),
  )
  tab = open_paused(width, 800)
  _ = hurry_to(tab, may_21)
  tab.set_gpu_drawing(false)
  var lens = touch_the_caterpillar(tab)

  // The map is dragged until her milkweed is at the wanted pixel.
  pan(tab, edit lens, wanted - lens.pixel_of(her_milkweed))
  click_and_wait(tab, carry_button)
  if moves { lens.center = her_milkweed }

  // Her own number is pinned where she was laid.
  her_number = pixel_under(tab, css(".pinned:last-child"))
  expect (her_number - lens.pixel_of(hungry_caterpillar)).length() < 1

  click_and_wait(tab, "Let her go")
  touch(tab, her_milkweed, lens)
  expect tab.texts(css(".carried")) == ["You carried her 117 km on 21 May."]
}
