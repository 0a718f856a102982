import shading { Vec2, direction, vec2 }
import test_tabs { BrowserTab, TestColor, becomes_true, css, open_tab, role, wait }
import ./draw/grove
import ./helpers {
  account_column, aim_by_keys, click_and_wait, color_around, color_of, drag, hurry_to, loners,
  open_paused, touch, touch_by_finger,
}
import ./rules/calendar { date_text, day_of, year_of }
import ./rules/instinct { Plan }
import ./rules/life { Stage }
import ./session { Session }

with test_tabs

test "without a GPU, the page says what it needs" {
  tab = open_tab("/")
  wait(100ms)
  expect tab.is_visible("This page needs a browser that has WebGPU.")
}

// Brings the test's own session to the dawn of the date that the page shows.
fn catch_up(edit visit: Session, tab: BrowserTab) {
  shown = tab.texts(css(".date"))[0]
  while "{date_text(visit.world.day())} year {year_of(visit.world.day())}" != shown {
    visit.advance(0.02, 1.0)
  }
}

test "each brush changes the ground under it, and leaves the rest" {
  set_time_limit(20m)
  tab = open_paused()
  (plot, elsewhere) = (vec2(2400, 3350), vec2(1950, 3500))
  (north, south) = (plot - vec2(0, 130), plot + vec2(0, 100))
  (bare, untouched) = (color_around(tab, plot), color_around(tab, elsewhere))

  drag(tab, north, south)
  sown = color_around(tab, plot)
  expect sown.r < bare.r - 40 and sown.g > sown.r + 25

  tab.click("Mow")
  drag(tab, north, south)
  expect (color_around(tab, plot).r - bare.r).abs() < 10

  tab.click("Flowers")
  touch(tab, plot)
  flowered = color_around(tab, plot)
  expect flowered.r > flowered.g + 8 and bare.g > bare.r

  tab.click("Chill")
  drag(tab, north, south)
  chilled = color_around(tab, plot)
  expect chilled.b - chilled.r > flowered.b - flowered.r + 25

  tab.click("Warm")
  for _ in 0..2 { drag(tab, north, south) }
  expect color_around(tab, plot).b < flowered.b - 10
  expect color_around(tab, elsewhere) == untouched
}

test "zooming in and dragging moves the map, and paints nothing" {
  set_time_limit(20m)
  tab = open_paused()
  (corner, desert) = (vec2(1500, 3500), vec2(1400, 2620))
  (sea, sand) = (color_of(tab, corner), color_around(tab, desert))
  tab.click("Zoom in")
  wait(200ms)
  expect color_of(tab, corner).r > color_of(tab, corner).b + 20 and sea.b > sea.r

  tab.click("Move")
  drag(tab, vec2(1900, 3000), vec2(2900, 1400))
  expect color_of(tab, corner).b > color_of(tab, corner).r
  tab.click("Show all")
  wait(200ms)
  expect color_of(tab, corner) == sea and color_around(tab, desert) == sand
}

test "the panel has the date, and each living generation with its ink" {
  set_time_limit(5m)
  (tab, world) = (open_tab("/"), Session().world)
  wait(100ms)
  expect tab.texts(css(".date")) == ["27 September year 1"]
  expect tab.has_text(css(".headline"), "a grove that none of them has seen")
  living =
    [1, 2, 3, 4, 5, 6, 7].filter(n => world.butterflies.any(one => one.lineage.generation == n))
  expect living[..2] == [4, 5]
  expect tab.texts(css(".generations b")) == living.map(n => "Generation {n}")

  fifth = world.butterflies.filter(one => one.lineage.generation == 5)
  (young, asleep) = (fifth.count(one => one.choice is none), fifth.count(one => one.is_perched()))
  breeding = fifth.count(one => one.plan() == Plan.breed)
  flying = fifth.size - young - breeding - asleep
  expect tab.texts(css(".generations small"))[1]
    == "{young} young, {breeding} breeding, {flying} flying south, {asleep} wintering"
  expect tab.attribute(css(".generations li:nth-child(2) .blot"), "style") is some(style)
    and style.replace(",", "").contains("232 98 12")
  expect tab.texts(css(".winters"))
    == ["Sleepers each winter: {world.butterflies.count(one => one.is_perched())}"]
  expect tab.count(css(".year-chart polygon")) == living.last()
}

test "the grove isn't called empty on the day that its sleepers wake" {
  set_time_limit(20m)
  tab = open_paused(700, 400)
  tab.set_gpu_drawing(false)
  tab.click("Faster")
  expect becomes_true(60s, () => not tab.has_text(css(".caption"), "asleep"))
  expect tab.has_text(css(".caption"), "awake · touch one")
}

test "all year, the grove's caption counts those who are on the fir" {
  set_time_limit(20m)
  tab = open_paused(700, 400)
  tab.set_gpu_drawing(false)
  tab.click("Faster")
  var visit = Session(), endings = Set<Text>()
  while visit.world.day() < session.opening_day + 365 {
    wait(400ms)
    catch_up(edit visit, tab)
    on_the_fir = visit.world.butterflies.filter(one => one.is_perched())
    asleep = on_the_fir.count(one => one.plan() == Plan.save)
    (count, ending) = if asleep > 0 {
      ("{asleep} ", "asleep · touch one")
    } else if not on_the_fir.is_empty() {
      ("{on_the_fir.size} ", "awake · touch one")
    } else {
      ("", "empty for now")
    }

    expect tab.texts(css(".caption i")) == [count + ending]
    _ = endings.add(ending)
  }

  expect endings.size == 3
}

test "time runs at three days a second, can be hurried or stopped, and outlasts a lost GPU" {
  set_time_limit(20m)
  tab = open_paused(700, 400)
  tab.set_gpu_drawing(false)
  tab.click("Play")
  wait(2s)
  expect tab.texts(css(".date")) == ["3 October year 1"]
  tab.click("Faster")
  wait(2s)
  tab.click("Pause")
  wait(1s)
  expect tab.texts(css(".date")) == ["21 October year 1"]

  tab.set_gpu_drawing(true)
  tab.lose_gpu(1s)
  wait(5s)
  expect tab.texts(css(".date")) == ["21 October year 1"]
  country = color_of(tab, vec2(2420, 3360))
  expect country.g > country.b + 25
}

test "from New Year, a second is 12 days or 24 with Faster, and 3 or 9 with a relay lit" {
  set_time_limit(20m)
  tab = open_paused(700, 400)
  _ = hurry_to(tab, 365)
  tab.set_gpu_drawing(false)
  var dates = tab.texts(css(".date"))
  for button in ["Play", "Faster", "Trace a winter arrival", "Faster"] {
    tab.click(button)
    wait(1s)
    dates += tab.texts(css(".date"))
  }

  expect dates == [0, 12, 36, 45, 48].map(days => "{date_text(365 + days)} year 2")
}

test "in year 3, the panel tells of the journey until the last has arrived, and then of winter" {
  set_time_limit(20m)
  tab = open_paused(700, 400)
  _ = hurry_to(tab, 2 * 365 + day_of(:november, 27))
  tab.set_gpu_drawing(false)
  expect tab.has_text(css(".headline"), "They're flying to a grove that none of them has seen.")

  tab.click("Play")
  while tab.has_text(css(".date"), "27 November") { wait(200ms) }
  expect tab.texts(css(".date, .headline p")) == [
    "28 November year 3",
    "They hang in the firs, living on their fat, until the days grow longer.",
    "Sow milkweed just north of the desert, for the first eggs.",
  ]

  wait(1s)
  expect tab.texts(css(".date")) == ["10 December year 3"]
}

test "left unpainted until April of year 4, the panel has the same three winters as ever" {
  set_time_limit(20m)
  tab = open_paused(700, 400)
  _ = hurry_to(tab, 3 * 365 + day_of(:april, 1))
  expect tab.texts(css(".winters")) == ["Sleepers each winter: 360 → 352 → 319"]

  // Both columns of the account are the same.
  for button in ["The year's account", "Earlier year", "Earlier year"] {
    click_and_wait(tab, button)
  }

  expect account_column(tab, 2) == "340; 0; 5,498; 0; 3; 2,444; 1,912; 252; 903; 324"
  expect account_column(tab, 3) == account_column(tab, 2)
  click_and_wait(tab, "Earlier year")
  expect account_column(tab, 2) == "0; 140; 5,231; 0; 0; 2,142; 1,942; 92; 855; 340"
  expect account_column(tab, 3) == account_column(tab, 2)
}

test "the first stroke adds a row for the wild, and the sheet says what may be chance" {
  set_time_limit(20m)
  tab = open_paused(700, 400)
  tab.set_gpu_drawing(false)
  asleep = Session().latest.wintering()
  expect tab.texts(css(".winters p")) == ["Sleepers each winter: {asleep}"]
  tab.press("b")
  wait(200ms)
  expect tab.texts(css(".winters p")) == ["Sleepers each winter: {asleep}", "Left wild: {asleep}"]

  tab.click("How it works")
  expect tab.has_text(
    css("dialog"),
    "Any stroke reshuffles luck, so a difference of up to about 80 may be chance.",
  )
}

test "the page goes on when its GPU was lost and came back while the tab was hidden" {
  set_time_limit(20m)
  tab = open_paused(700, 400)
  tab.hide()
  tab.lose_gpu(1s)
  wait(5s)
  tab.show()
  tab.click("Play")
  wait(1s)
  expect tab.texts(css(".date")) == ["30 September year 1"]
}

type Event = hide | show | lose_gpu | regain_gpu

// Every order of leaving and coming back, and of the GPU doing the same.
const absences: List<List<Event>> = [
  [:hide, :show, :lose_gpu, :regain_gpu],
  [:hide, :lose_gpu, :show, :regain_gpu],
  [:hide, :lose_gpu, :regain_gpu, :show],
  [:lose_gpu, :hide, :show, :regain_gpu],
  [:lose_gpu, :hide, :regain_gpu, :show],
  [:lose_gpu, :regain_gpu, :hide, :show],
]

test "however a hidden tab and a lost GPU overlap, the garden is drawn again as it was" {
  set_time_limit(20m)
  (tab, plot) = (open_paused(700, 400), vec2(2400, 3350))
  bare = color_around(tab, plot)
  touch(tab, plot)
  garden = color_around(tab, plot)
  expect garden != bare
  for events in absences {
    for event in events {
      match event {
        :hide => tab.hide()
        :show => tab.show()
        :lose_gpu => tab.lose_gpu(3s)
        :regain_gpu => wait(6s)
      }

      wait(400ms)
    }

    expect color_around(tab, plot) == garden
  }
}

test "the button traces one arrival after another, and the card tells her story" {
  set_time_limit(20m)
  tab = open_paused(900, 800)
  tab.set_gpu_drawing(false)
  tab.click("Trace a winter arrival")
  wait(200ms)
  expect tab.texts(css(".story .generations b"))
    == ["Great-great-grandmother", "Great-grandmother", "Grandmother", "Mother", "Herself"]
  expect tab.texts(css(".story .blot")) == ["1", "2", "3", "4", "5"]
  expect tab.texts(css(".running b")) == ["Great-great-grandmother"]
  expect tab.has_text(css(".doing"), "She's wintering in the grove")
  expect tab.has_text(css(".decision"), "August she chose to save herself")
  expect tab.texts(css(".cues b")) == ["Days", "Warmth", "Milkweed", "Signs of autumn"]

  first = tab.texts(css(".story h3"))
  tab.click("Trace another arrival")
  wait(200ms)
  expect tab.texts(css(".story h3")) != first
  tab.click("Let her go")
  wait(200ms)
  expect tab.count(css(".story")) == 0 and tab.count(css(".headline")) == 1
}

test "keys choose a brush and pause, and a sheet lists them" {
  set_time_limit(5m)
  tab = open_tab("/")
  expect tab.texts(css(".tools [aria-pressed=true]")) == ["Milkweed"]
  tab.press("4")
  expect tab.texts(css(".tools [aria-pressed=true]")) == ["Chill"]
  tab.press("p")
  expect tab.is_visible("Play")

  tab.click("How it works")
  expect tab.has_text(css("dialog"), "Trace a winter arrival")
  tab.click("Back to the map")
  expect tab.count(css("dialog")) == 0
}

test "Chill's hint and the sheet each tell of both harms of a frost" {
  set_time_limit(5m)
  tab = open_tab("/")
  tab.hover("Chill")
  wait(2s)
  hint = tab.texts(role(:tooltip))[0]
  tab.click("How it works")
  for warning in [hint, tab.texts(css("dialog"))[0]] {
    expect warning.contains("A frost takes the milkweed's leaves")
    expect warning.contains("a hard frost kills butterflies")
  }
}

test "the sheet says that warmth or young milkweed can turn a saver, even in the grove" {
  set_time_limit(5m)
  tab = open_tab("/")
  tab.click("How it works")
  expect tab.has_text(
    css("dialog"),
    "Warmth or young milkweed can turn a saver to breeding, even one who's asleep in the grove.",
  )
}

test "in a short window, the sheet opens at its beginning" {
  set_time_limit(5m)
  tab = open_tab("/")
  tab.resize(667, 320)
  tab.click("How it works")
  expect tab.bounding_box(css("dialog h2")).y > tab.bounding_box(css("dialog")).y
}

test "milkweed can be sown with the keyboard alone" {
  set_time_limit(20m)
  (tab, middle) = (open_paused(700, 400), vec2(2400, 1920))
  bare = color_around(tab, middle)
  tab.press("b")
  wait(200ms)
  expect color_around(tab, middle).r < bare.r - 20
}

test "each brush leaves the same mark by the keys as by the mouse" {
  set_time_limit(20m)
  (by_keys, by_mouse) = (open_paused(), open_paused())
  by_keys.focus(css("canvas"))
  plot = aim_by_keys(by_keys, vec2(2400, 3380))
  for brush in ["1", "2", "4", "5", "3"] {
    before = color_around(by_mouse, plot)
    by_mouse.press(brush)
    touch(by_mouse, plot)
    by_keys.press(brush)
    by_keys.press("b")
    wait(200ms)
    painted = color_around(by_mouse, plot)
    expect painted != before and color_around(by_keys, plot) == painted
  }
}

test "a butterfly at any stage can be traced by the keys" {
  set_time_limit(20m)
  (stage, doing) = each((Stage.adult, "She's flying south"), (Stage.chrysalis, "in her chrysalis"))
  tab = open_paused()
  tab.set_gpu_drawing(false)
  _ = aim_by_keys(tab, loners(Session(), stage)[0].at)
  tab.press("e")
  wait(200ms)
  expect tab.has_text(css(".doing"), doing)
}

test "on a phone the map, the brushes and the panel don't overlap, and a finger traces a sleeper" {
  set_time_limit(20m)
  tab = open_paused(390, 800)
  (chart, tools) = (tab.bounding_box(css("canvas")), tab.bounding_box(css(".tools")))
  panel = tab.bounding_box(css("aside"))
  expect chart.width == 390.0 and chart.y + chart.height <= tools.y + 1.0
  expect tools.y + tools.height <= panel.y + 1.0 and panel.height > 300.0
  expect not tab.overflows_horizontally(css("aside"))

  touch_by_finger(tab, grove.inset)
  expect tab.has_text(css(".doing"), "She's wintering in the grove")
}

fn is_in_the_panel(tab: BrowserTab, target: Str) -> Bool {
  (panel, box) = (tab.bounding_box(css("aside")), tab.bounding_box(target))
  panel.y <= box.y and box.y + box.height <= panel.y + panel.height
}

fn is_card_at_its_top(tab: BrowserTab) -> Bool {
  is_in_the_panel(tab, css(".story h2")) and is_in_the_panel(tab, "Let her go")
}

fn scroll_to_the_end(tab: BrowserTab) {
  tab.scroll_by(css("aside"), 0.0, 2000.0)
  wait(200ms)
}

test "on a phone, an arrival's card opens at its top, and stays where it's scrolled to" {
  set_time_limit(20m)
  tab = open_paused(390, 800)
  _ = hurry_to(tab, day_of(:november, 1))
  tab.set_gpu_drawing(false)
  tab.click("Play")
  scroll_to_the_end(tab)
  tab.click("Trace a winter arrival")
  wait(200ms)
  expect is_card_at_its_top(tab)

  scroll_to_the_end(tab)
  choice = tab.bounding_box(css(".decision"))
  expect is_in_the_panel(tab, css(".decision")) and not is_card_at_its_top(tab)
  wait(2s)
  expect tab.bounding_box(css(".decision")) == choice

  tab.click("Trace another arrival")
  wait(200ms)
  expect is_card_at_its_top(tab)
}

test "however she's traced, and even if she was already, her card opens at its top" {
  set_time_limit(20m)
  (width, height) = each((390, 800), (667, 320))
  tab = open_paused(width, height)
  tab.set_gpu_drawing(false)
  fir = aim_by_keys(tab, grove.inset)
  for trace in ["e", "e", "t", "touch", "touch", "Trace another arrival"] {
    scroll_to_the_end(tab)
    expect tab.count(css(".story")) == 0 or not is_card_at_its_top(tab)
    match trace {
      "e" | "t" => tab.press(trace)
      "touch" => touch(tab, fir)
      else => tab.click(trace)
    }

    wait(200ms)
    expect is_card_at_its_top(tab)
  }
}

// Whether a relay that's lit now will be handed on at least twice.
fn has_a_granddaughter(before: Session) -> Bool {
  var visit = copy before
  while visit.world.day() < before.world.day() + 110 { visit.advance(0.2, 3.0) }
  visit.trace?.subject.lineage.generation == before.trace.map(t => t.subject.lineage.generation + 2)
}

test "the card stays put while it's read, as a sleeper's relay passes to her daughter and on again" {
  set_time_limit(20m)
  tab = open_paused(390, 800)
  var visit = hurry_to(tab, 365 + day_of(:february, 20))
  tab.set_gpu_drawing(false)
  while visit.trace is none or not has_a_granddaughter(visit) {
    visit.obey(:trace_an_arrival)
    tab.click(css("footer .primary"))
    wait(200ms)
  }

  tab.click("Faster")
  scroll_to_the_end(tab)
  expect not is_card_at_its_top(tab)
  was_at = [".story", ".decision"].map(part => tab.bounding_box(css(part)).y)
  var lengths = Set<Int>()
  for _ in 0..30 {
    wait(400ms)
    _ = lengths.add(tab.count(css(".story .generations li")))
    for k, part in [".story", ".decision"] {
      expect tab.bounding_box(css(part)).y.is_near(was_at[k], 1.0)
    }
  }

  expect lengths == Set.of([5, 2, 3])
}
