import shading { vec2 }
import test_tabs { css, open_tab, wait }
import ./draw/grove
import ./helpers { click_and_wait, drag, open_paused, press_and_wait, touch_by_finger }

with test_tabs

test "without a GPU, the page says what it needs" {
  tab = open_tab("/")
  wait(100ms)
  expect tab.is_visible("This page needs a browser that has WebGPU.")
}

test "on a phone the map, the brushes and the panel don't overlap, and a finger traces a sleeper" {
  set_time_limit(20m)
  tab = open_paused(390, 800)
  (canvas, tools) = (tab.bounding_box(css("canvas")), tab.bounding_box(css(".tools")))
  panel = tab.bounding_box(css("aside"))
  expect canvas.width == 390.0 and canvas.y + canvas.height <= tools.y + 1.0
  expect tools.y + tools.height <= panel.y + 1.0 and panel.height > 300.0
  expect not tab.overflows_horizontally(css("aside"))

  touch_by_finger(tab, grove.inset)
  expect tab.has_text(css(".doing"), "She's wintering in the grove")
}

test "README.md's first visit goes as it says, even for one who's slow to pause" {
  set_time_limit(20m)
  (dawdling, month) = each((0s, "October"), (10s, "November"))
  tab = open_paused()
  tab.set_gpu_drawing(false)
  expect tab.texts(css(".date")) == ["27 September year 1"]
  tab.click("Play")
  wait(dawdling)
  tab.click("Pause")

  click_and_wait(tab, "Trace a winter arrival")
  expect tab.has_text(css(".doing"), "She's wintering in the grove")
  expect tab.has_text(css(".decision"), "she chose to save herself. She had felt:")

  press_and_wait(tab, "escape")
  expect not tab.has_text(css(".winters"), "Left wild")
  drag(tab, vec2(1400, 2350), vec2(2400, 2350))
  expect tab.has_text(css(".winters"), "Left wild")

  tab.press("f")
  while not tab.has_text(css(".date"), "{month} year 2") { wait(400ms) }
  tab.press("p")
  expect tab.has_text(css(".gardened-sleepers"), "sleepers have your garden in their relay")
  click_and_wait(tab, css(".gardened-sleepers button"))
  expect tab.has_text(css(".story .generations"), "from your garden")

  press_and_wait(tab, "escape")
  for label in ["The year's account", "No leaves"] { click_and_wait(tab, label) }
  expect tab.has_text(css(".note"), "patches are marked")
}
