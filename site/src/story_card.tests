import shading { vec2 }
import test_tabs { BrowserTab, css, wait }
import ./draw/camera { Camera }
import ./draw/grove
import ./helpers {
  aim_by_keys, click_and_wait, color_in, drag, hurry_to, open_paused, pan, pixel_under,
  play_both_until, relay_heading, sow_the_middle, touch, zoom_in, zoom_in_on,
}
import ./rules/calendar { day_of }
import ./rules/fixtures { her_milkweed, hungry_caterpillar, may_21 }
import ./session { Session, Touch }

with test_tabs

// ## Her relay

test "the button traces one arrival after another, and the card tells her story" {
  set_time_limit(20m)
  tab = open_paused(900, 800)
  tab.set_gpu_drawing(false)
  tab.click("Trace a winter arrival")
  wait(200ms)
  expect tab.texts(css(".story .generations b"))
    == ["Great-great-grandmother", "Great-grandmother", "Grandmother", "Mother", "Herself"]
  expect tab.texts(css(".story .blot")) == ["1", "2", "3", "4", "5"]
  expect tab.texts(css(".running b")) == ["Great-great-grandmother"]
  expect tab.has_text(css(".doing"), "She's wintering in the grove")
  expect tab.has_text(css(".decision"), "August she chose to save herself")
  expect tab.texts(css(".cues b")) == ["Days", "Warmth", "Milkweed", "Signs of autumn"]

  first = tab.texts(css(".story h3"))
  tab.click("Trace another arrival")
  wait(200ms)
  expect tab.texts(css(".story h3")) != first
  tab.click("Let her go")
  wait(200ms)
  expect tab.count(css(".story")) == 0 and tab.count(css(".headline")) == 1
}

// ## Her choice

test "the card says that her milkweed was old and the memory has faded, in the room that an age has" {
  set_time_limit(20m)
  tab = open_paused(each(1320, 390), 800)
  tab.set_gpu_drawing(false)
  touch(tab, vec2(1240, 1130))
  expect tab.texts(css(".decision, .cues li")) == [
    "On 10 September she chose to breed. She had felt:",
    "Days 12 h 24, shrinking",
    "Warmth 23.8 °C",
    "Milkweed was old, and the memory has faded",
    "Signs of autumn 44 She'd save at 50 or more",
  ]

  room = tab.bounding_box(css(".cues")).height
  click_and_wait(tab, "Trace another arrival")
  expect tab.has_text(css(".cues"), "days old")
  expect tab.bounding_box(css(".cues")).height.is_near(room, 0.5)
}

test "when a traced sleeper wakes, her card says when she stopped saving, and why" {
  set_time_limit(20m)
  tab = open_paused()
  var visit = hurry_to(tab, 365 + day_of(:february, 11))
  tab.set_gpu_drawing(false)
  click_and_wait(tab, "Trace a winter arrival")
  visit.obey(:trace_an_arrival)
  expect relay_heading(tab) == "A relay of 7,051 km"

  play_both_until(tab, edit visit, 365 + day_of(:march, 15))
  expect tab.texts(css(".date, .doing, .decision, .total")) == [
    "15 March year 2",
    "She's breeding, and has laid 0 eggs.",
    "On 2 March she stopped saving, to breed. She had felt:",
    "Signs of autumn 17 She'd save at 18 or more",
  ]
}

test "when the caterpillar starves, her card says that she died before she could choose" {
  set_time_limit(20m)
  tab = open_paused()
  _ = hurry_to(tab, may_21)
  tab.set_gpu_drawing(false)
  _ = touch_the_caterpillar(tab)
  expect tab.texts(css(".decision")) == ["She hasn't chosen yet. So far, she has felt:"]

  tab.click("Play")
  while tab.texts(css(".date")) == ["21 May year 2"] { wait(200ms) }
  expect tab.texts(css(".doing, .decision")) == [
    "She has died, and has no living daughter.",
    "She died before she could choose. She had felt:",
  ]
}

// ## Carrying

const carry_button = "Carry her to milkweed"

// From far out, an adult's wing is over her.
fn touch_the_caterpillar(tab: BrowserTab) -> Camera {
  lens = zoom_in_on(tab, hungry_caterpillar)
  touch(tab, hungry_caterpillar, lens)
  lens
}

test "the caterpillar on stalks is carried at a press, by mouse, finger or keys, and her card says so" {
  set_time_limit(20m)
  (width, means) = each((1320, "mouse"), (390, "finger"), (390, "keys"))
  tab = open_paused(width, 800)
  _ = hurry_to(tab, may_21)
  tab.set_gpu_drawing(false)
  _ = touch_the_caterpillar(tab)
  expect tab.texts(css(".doing")) == ["She's a caterpillar, and her patch is down to stalks."]
  expect tab.count(css(".carried, .out-of-reach")) == 0
  (button, choice) = (tab.bounding_box(carry_button), tab.bounding_box(css(".decision")))
  expect button.y + button.height < 800.0 and not tab.overflows_horizontally(css("aside"))

  match means {
    "mouse" => tab.click(carry_button)
    "finger" => tab.tap(carry_button)
    else => {
      tab.focus("Let her go")
      tab.press("tab")
      expect tab.is_focused(carry_button)
      tab.press("enter")
    }
  }

  wait(200ms)
  expect tab.texts(css(".date")) == ["21 May year 2"]
  expect tab.texts(css(".doing, .carried"))
    == ["She's a caterpillar, eating milkweed.", "You carried her 117 km on 21 May."]
  expect not tab.is_visible(carry_button)
  if means == "keys" { expect tab.is_focused(css(".story")) }
  if width == 390 {
    expect tab.bounding_box(css(".decision")).y.is_near(choice.y, 1.0)
  }

  tab.click("Play")
  while tab.texts(css(".date")) != ["26 May year 2"] { wait(200ms) }
  expect tab.texts(css(".doing, .carried"))
    == ["She's in her chrysalis.", "You carried her 117 km on 21 May."]
}

test "a carry shows her on a leaf, leaves the card where it's scrolled to, and adds no wild row" {
  set_time_limit(20m)
  tab = open_paused(390, 800)
  _ = hurry_to(tab, may_21)
  tab.set_gpu_drawing(false)
  lens = touch_the_caterpillar(tab)
  tab.scroll_by(css("aside"), 0.0, 120.0)
  wait(200ms)
  was_at = tab.bounding_box(css(".story")).y
  click_and_wait(tab, carry_button)
  expect tab.count(css(".carried")) == 1 and tab.bounding_box(css(".story")).y == was_at

  tab.set_gpu_drawing(true)
  wait(200ms)
  leaf = color_in(tab, lens, her_milkweed + vec2(0, 5.5))
  expect leaf.g > 110 and leaf.g > leaf.b + 40 and leaf.g > leaf.r + 20

  tab.set_gpu_drawing(false)
  click_and_wait(tab, "Let her go")
  expect tab.count(css(".winters p")) == 1
}

test "with everything around her mown, the card says so, and the button can't be pressed" {
  set_time_limit(20m)
  tab = open_paused()
  _ = hurry_to(tab, may_21)
  tab.set_gpu_drawing(false)
  tab.click("Mow")
  for south in [-120, -60, 0, 60, 120] {
    middle = hungry_caterpillar + vec2(0, F32(south))
    drag(tab, middle - vec2(300, 0), middle + vec2(300, 0))
  }

  _ = touch_the_caterpillar(tab)
  expect tab.texts(css(".story p"))[..2]
    == ["She's a caterpillar, and her patch is down to stalks.", "No milkweed within 120 km."]
  expect tab.is_disabled(carry_button)
}

test "the map moves only if she'd be off it or behind the brushes, and she can be touched there" {
  set_time_limit(20m)
  (width, wanted, moves) = each(
    (1320, vec2(985, 400), false),
    (1320, vec2(1010, 400), true),
    (1320, vec2(130, 720), true),
    (390, vec2(200, 310), false),
    (390, vec2(200, 340), true),
  )
  tab = open_paused(width, 800)
  _ = hurry_to(tab, may_21)
  tab.set_gpu_drawing(false)
  var lens = touch_the_caterpillar(tab)

  // The map is dragged until her milkweed is at the wanted pixel.
  pan(tab, edit lens, wanted - lens.pixel_of(her_milkweed))
  click_and_wait(tab, carry_button)
  if moves { lens.center = her_milkweed }

  // Her own number is pinned where she was laid.
  her_number = pixel_under(tab, css(".pinned:last-child"))
  expect (her_number - lens.pixel_of(hungry_caterpillar)).length() < 1

  click_and_wait(tab, "Let her go")
  touch(tab, her_milkweed, lens)
  expect tab.texts(css(".carried")) == ["You carried her 117 km on 21 May."]
}

// ## Scrolling

fn is_in_the_panel(tab: BrowserTab, target: Str) -> Bool {
  (panel, box) = (tab.bounding_box(css("aside")), tab.bounding_box(target))
  panel.y <= box.y and box.y + box.height <= panel.y + panel.height
}

fn is_card_at_its_top(tab: BrowserTab) -> Bool {
  is_in_the_panel(tab, css(".story h2")) and is_in_the_panel(tab, "Let her go")
}

fn scroll_to_the_end(tab: BrowserTab) {
  tab.scroll_by(css("aside"), 0.0, 2000.0)
  wait(200ms)
}

test "on a phone, an arrival's card opens at its top, and stays where it's scrolled to" {
  set_time_limit(20m)
  tab = open_paused(390, 800)
  _ = hurry_to(tab, day_of(:november, 1))
  tab.set_gpu_drawing(false)
  tab.click("Play")
  scroll_to_the_end(tab)
  tab.click("Trace a winter arrival")
  wait(200ms)
  expect is_card_at_its_top(tab)

  scroll_to_the_end(tab)
  choice = tab.bounding_box(css(".decision"))
  expect is_in_the_panel(tab, css(".decision")) and not is_card_at_its_top(tab)
  wait(2s)
  expect tab.bounding_box(css(".decision")) == choice

  tab.click("Trace another arrival")
  wait(200ms)
  expect is_card_at_its_top(tab)
}

test "however she's traced, and even if she was already, her card opens at its top" {
  set_time_limit(20m)
  (width, height) = each((390, 800), (667, 320))
  tab = open_paused(width, height)
  tab.set_gpu_drawing(false)
  fir = aim_by_keys(tab, grove.inset)
  for trace in ["e", "e", "t", "touch", "touch", "Trace another arrival"] {
    scroll_to_the_end(tab)
    expect tab.count(css(".story")) == 0 or not is_card_at_its_top(tab)
    match trace {
      "e" | "t" => tab.press(trace)
      "touch" => touch(tab, fir)
      else => tab.click(trace)
    }

    wait(200ms)
    expect is_card_at_its_top(tab)
  }
}

// Whether a relay that's lit now will be handed on at least twice.
fn has_a_granddaughter(before: Session) -> Bool {
  var visit = copy before
  while visit.world.day() < before.world.day() + 110 { visit.advance(0.2, 3.0) }
  visit.trace?.subject.lineage.generation == before.trace.map(t => t.subject.lineage.generation + 2)
}

test "the card stays put while it's read, as a sleeper's relay passes to her daughter and on again" {
  set_time_limit(20m)
  tab = open_paused(390, 800)
  var visit = hurry_to(tab, 365 + day_of(:february, 20))
  tab.set_gpu_drawing(false)
  while visit.trace is none or not has_a_granddaughter(visit) {
    visit.obey(:trace_an_arrival)
    tab.click(css("footer .primary"))
    wait(200ms)
  }

  tab.click("Faster")
  scroll_to_the_end(tab)
  expect not is_card_at_its_top(tab)
  was_at = [".story", ".decision"].map(part => tab.bounding_box(css(part)).y)
  var lengths = Set<Int>()
  for _ in 0..30 {
    wait(400ms)
    _ = lengths.add(tab.count(css(".story .generations li")))
    for k, part in [".story", ".decision"] {
      expect tab.bounding_box(css(part)).y.is_near(was_at[k], 1.0)
    }
  }

  expect lengths == Set.of([5, 2, 3])
}

// ## The room that the card keeps

fn rems_high(tab: BrowserTab, selector: Str) -> F64 {
  tab.bounding_box(css(selector)).height / 16.0
}

test "a row of the relay is as high as the card counts on, with a garden and without" {
  set_time_limit(20m)
  tab = open_paused()
  var visit = hurry_to(tab, may_21)
  tab.set_gpu_drawing(false)
  sow_the_middle(tab, edit visit)
  play_both_until(tab, edit visit, may_21 + 8)
  lens = zoom_in(tab)
  gardened = visit.world.butterflies.filter(one => one.lineage.is_from_garden)
  at = gardened.map(one => one.position().place()).first_where(place => {
    visit.under(Touch { at: place, slack: 0, camera: lens })?.lineage.is_from_garden == true
  }) else panic("no egg is in view in the garden")

  touch(tab, at, lens)
  expect rems_high(tab, ".story .generations li:first-child").is_near(plain_row_height, 0.02)
  expect rems_high(tab, ".story .generations li:last-child")
    .is_near(plain_row_height + garden_line_height, 0.02)
}

test "the button that carries her, and the line about it, are as high as the card counts on" {
  set_time_limit(20m)
  tab = open_paused()
  _ = hurry_to(tab, may_21)
  tab.set_gpu_drawing(false)
  _ = touch_the_caterpillar(tab)
  (doing, button) = (tab.bounding_box(css(".doing")), tab.bounding_box(carry_button))
  expect ((button.y - doing.y - doing.height) / 16.0).is_near(gap, 0.01)
  expect rems_high(tab, ".carry") == carry_button_height
  click_and_wait(tab, carry_button)
  expect rems_high(tab, ".carried") == carry_line_height
}
