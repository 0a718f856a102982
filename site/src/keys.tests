import test_tabs { css, open_tab, role, wait }
import ./helpers {
  aim_by_keys, color_around, loners, open_paused, press_and_wait, relay_heading, touch,
}
import ./rules/life { Stage }
import ./session { Session }

with test_tabs

// ## The keys

test "keys choose a brush and pause, and a sheet lists them" {
  set_time_limit(5m)
  tab = open_tab("/")
  expect tab.texts(css(".tools [aria-pressed=true]")) == ["Milkweed"]
  tab.press("4")
  expect tab.texts(css(".tools [aria-pressed=true]")) == ["Chill"]
  tab.press("p")
  expect tab.is_visible("Play")

  tab.click("How it works")
  expect tab.has_text(css("dialog"), "Trace a winter arrival")
  tab.click("Back to the map")
  expect tab.count(css("dialog")) == 0
}

test "T traces the arrivals in turn, Escape lets her go, F hurries, and ? explains" {
  set_time_limit(20m)
  tab = open_paused()
  tab.set_gpu_drawing(false)
  press_and_wait(tab, "t")
  expect tab.texts(css(".doing")) == ["She's wintering in the grove, 43% full of fat."]
  expect relay_heading(tab) == "A relay of 5,604 km"
  press_and_wait(tab, "t")
  expect relay_heading(tab) == "A relay of 5,300 km"
  press_and_wait(tab, "escape")
  expect tab.count(css(".story")) == 0
  press_and_wait(tab, "t")
  expect relay_heading(tab) == "A relay of 5,570 km"

  tab.press("escape")
  tab.press("f")
  wait(1s)
  expect tab.texts(css(".date")) == ["6 October year 1"]
  tab.press("?")
  expect tab.texts(css("dialog h2")) == ["How it works"]
}

test "milkweed can be sown with the keyboard alone" {
  set_time_limit(20m)
  (tab, middle) = (open_paused(700, 400), vec2(2400, 1920))
  bare = color_around(tab, middle)
  press_and_wait(tab, "b")
  expect color_around(tab, middle).r < bare.r - 20
}

test "each brush paints the same by the keys as by the mouse" {
  set_time_limit(20m)
  (by_keys, by_mouse) = (open_paused(), open_paused())
  by_keys.focus(css("canvas"))
  plot = aim_by_keys(by_keys, vec2(2400, 3380))
  for brush in ["1", "2", "4", "5", "3"] {
    before = color_around(by_mouse, plot)
    by_mouse.press(brush)
    touch(by_mouse, plot)
    by_keys.press(brush)
    press_and_wait(by_keys, "b")
    painted = color_around(by_mouse, plot)
    expect painted != before and color_around(by_keys, plot) == painted
  }
}

test "a butterfly at any stage can be traced by the keys" {
  set_time_limit(20m)
  (stage, doing) = each((Stage.adult, "She's flying south"), (Stage.chrysalis, "in her chrysalis"))
  tab = open_paused()
  tab.set_gpu_drawing(false)
  _ = aim_by_keys(tab, loners(Session(), stage)[0].at)
  press_and_wait(tab, "e")
  expect tab.has_text(css(".doing"), doing)
}

// ## How it works

test "Chill's hint and the sheet each tell of both harms of a frost" {
  set_time_limit(5m)
  tab = open_tab("/")
  tab.hover("Chill")
  wait(2s)
  hint = tab.texts(role(:tooltip))[0]
  tab.click("How it works")
  for warning in [hint, tab.texts(css("dialog"))[0]] {
    expect warning.contains("A frost takes the milkweed's leaves")
    expect warning.contains("a hard frost kills butterflies")
  }
}

test "the sheet says that warmth or young milkweed can turn a saver, even in the grove" {
  set_time_limit(5m)
  tab = open_tab("/")
  tab.click("How it works")
  expect tab.has_text(
    css("dialog"),
    "Warmth or young milkweed can turn a saver to breeding, even one who's asleep in the grove.",
  )
}

test "the sheet tells of carrying" {
  set_time_limit(5m)
  tab = open_paused(700, 400)
  tab.click("How it works")
  expect tab.has_text(css("dialog"), "you can carry her to milkweed up to 120 km away.")
}

test "in a short window, the sheet opens at its beginning" {
  set_time_limit(5m)
  tab = open_tab("/")
  tab.resize(667, 320)
  tab.click("How it works")
  expect tab.bounding_box(css("dialog h2")).y > tab.bounding_box(css("dialog")).y
}
