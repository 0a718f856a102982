import test_tabs { css, open_tab, wait }
import ./draw/grove
import ./helpers { open_paused, touch_by_finger }

with test_tabs

test "without a GPU, the page says what it needs" {
  tab = open_tab("/")
  wait(100ms)
  expect tab.is_visible("This page needs a browser that has WebGPU.")
}

test "on a phone the map, the brushes and the panel don't overlap, and a finger traces a sleeper" {
  set_time_limit(20m)
  tab = open_paused(390, 800)
  (canvas, tools) = (tab.bounding_box(css("canvas")), tab.bounding_box(css(".tools")))
  panel = tab.bounding_box(css("aside"))
  expect canvas.width == 390.0 and canvas.y + canvas.height <= tools.y + 1.0
  expect tools.y + tools.height <= panel.y + 1.0 and panel.height > 300.0
  expect not tab.overflows_horizontally(css("aside"))

  touch_by_finger(tab, grove.inset)
  expect tab.has_text(css(".doing"), "She's wintering in the grove")
}
