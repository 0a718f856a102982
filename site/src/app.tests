import shading { Vec2, vec2 }
import test_tabs { BrowserTab, TestColor, css, open_blank_tab, open_tab, wait }
import ./draw/camera { Camera }

with test_tabs

const canvas = "canvas"

fn open_map() -> BrowserTab {
  tab = open_blank_tab()
  tab.add_gpu()
  tab.resize(1000, 800)
  tab.set_frame_rate(5)
  tab.visit("/")
  wait(500ms)
  tab
}

fn whole_map(tab: BrowserTab) -> Camera {
  box = tab.bounding_box(css(canvas))
  Camera { size: vec2(F32(box.width), F32(box.height)) }
}

fn color_of(tab: BrowserTab, place: Vec2) -> TestColor {
  pixel = whole_map(tab).pixel_of(place)
  tab.color_at(css(canvas), F64(pixel.x), F64(pixel.y))
}

test "without a GPU, the page says what it needs" {
  tab = open_tab("/")
  wait(100ms)
  expect tab.is_visible("This page needs a browser that has WebGPU.")
}

test "the map has sea, lakes, green country, desert and snowy peaks where the rules have them" {
  set_time_limit(3m)
  tab = open_map()
  (sea, lake) = (color_of(tab, vec2(700, 3300)), color_of(tab, vec2(2840, 1040)))
  expect sea.b > sea.r and lake.b > lake.r + 15
  (country, desert) = (color_of(tab, vec2(1850, 3380)), color_of(tab, vec2(1400, 2620)))
  expect country.g > country.r and country.g > country.b + 25
  expect desert.r > desert.g > desert.b + 15
  expect color_of(tab, vec2(880, 620)).b > 200
}
