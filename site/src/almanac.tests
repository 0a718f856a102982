import test_tabs { css, open_tab, wait }
import ./helpers {
  account_column, click_and_wait, hurry_to, open_paused, pixel_under, play_both_until, play_until,
  press_and_wait, sow_the_middle, whole_map,
}
import ./rules/calendar { date_text, day_of }
import ./rules/fixtures { everywhere }
import ./rules/instinct { Plan }
import ./session { Session }

test "the bands of two generations meet, and together fill the chart on the busiest day" {
  history = [
    Census { day: 0, tallies: [Tally { generation: 1, wintering: 10, young: 99 }] },
    Census {
      day: 4,
      tallies: [Tally { generation: 1, breeding: 10 }, Tally { generation: 2, traveling: 20 }],
    },
  ]
  expect band(history, 1, 30) == "90,10.00 91,0.00 91,10.00 90,20.00"
  expect band(history, 2, 30) == "90,20.00 91,10.00 91,30.00 90,20.00"
}

test "a generation's line leaves out what nobody is doing" {
  expect doings(Tally { generation: 3, young: 4, wintering: 12 }) == "4 young, 12 wintering"
}

// ## The date, the headline and the generations

test "the panel has the date, and each living generation with its ink" with test_tabs {
  set_time_limit(5m)
  (tab, world) = (open_tab("/"), Session().world)
  wait(100ms)
  expect tab.texts(css(".date")) == ["27 September year 1"]
  expect tab.has_text(css(".headline"), "a grove that none of them has seen")
  living =
    [1, 2, 3, 4, 5, 6, 7].filter(n => world.butterflies.any(one => one.lineage.generation == n))
  expect living[..2] == [4, 5]
  expect tab.texts(css(".generations b")) == living.map(n => "Generation {n}")

  fifth = world.butterflies.filter(one => one.lineage.generation == 5)
  (young, asleep) = (fifth.count(one => one.choice is none), fifth.count(one => one.is_perched()))
  breeding = fifth.count(one => one.plan() == Plan.breed)
  flying = fifth.size - young - breeding - asleep
  expect tab.texts(css(".generations small"))[1]
    == "{young} young, {breeding} breeding, {flying} flying south, {asleep} wintering"
  expect tab.attribute(css(".generations li:nth-child(2) .blot"), "style") is some(style)
    and style.replace(",", "").contains("232 98 12")
  expect tab.texts(css(".winters"))
    == ["Sleepers each winter: {world.butterflies.count(one => one.is_perched())}"]
  expect tab.count(css(".year-chart polygon")) == living.last()
}

test "in year 3, the panel tells of the journey until the last has arrived, and then of winter"
    with test_tabs {
  set_time_limit(20m)
  tab = open_paused(700, 400)
  _ = hurry_to(tab, 2 * 365 + day_of(:november, 27))
  tab.set_gpu_drawing(false)
  expect tab.has_text(css(".headline"), "They're flying to a grove that none of them has seen.")

  tab.click("Play")
  while tab.has_text(css(".date"), "27 November") { wait(200ms) }
  expect tab.texts(css(".date, .headline p")) == [
    "28 November year 3",
    "They hang in the firs, living on their fat, until the days grow longer.",
    "Sow milkweed just north of the desert, for the first eggs.",
  ]

  wait(1s)
  expect tab.texts(css(".date")) == ["10 December year 3"]
}

test "through year 2, the headline and the tip tell of each season in turn" with test_tabs {
  set_time_limit(20m)
  tab = open_paused(700, 400)
  tab.set_gpu_drawing(false)
  var visit = Session()
  for (day, news, tip) in [
    (day_of(:march, 12), "The sleepers are awake", "Sow milkweed just north of the desert"),
    (day_of(:april, 10), "The next generation is on the milkweed", "From mid-July"),
    (day_of(:may, 1), "These butterflies will lay and die", "From mid-July"),
    (day_of(:august, 20), "The days are drawing in", "Sow fresh milkweed"),
  ] {
    play_both_until(tab, edit visit, 365 + day)
    lines = tab.texts(css(".headline p"))
    expect visit.world.day() == 365 + day
    expect lines[0].starts_with(news) and lines[1].starts_with(tip)
  }
}

test "mown on 11 May, nobody is left from 17 June, and time hurries until the founders come" {
  set_time_limit(2m)
  var visit = Session()
  play_until(edit visit, 365 + day_of(:may, 11))
  visit.obey(:paint(everywhere(:mow)))
  play_until(edit visit, 365 + day_of(:june, 16))
  expect visit.latest.phase() != :empty
  play_until(edit visit, 365 + day_of(:june, 17))
  expect headline(visit.latest.phase())
    == "There are no butterflies left. Strays will come in March."
  visit.advance(1.0, 1.0)
  expect date_text(visit.latest.day) == "29 June"

  play_until(edit visit, 2 * 365 + day_of(:march, 5))
  expect visit.latest.tallies.map(tally => (tally.generation, doings(tally)))
    == [(1, "140 breeding")]
}

// ## The winters

test "left unpainted until April of year 4, the panel has the same three winters as ever"
    with test_tabs {
  set_time_limit(20m)
  tab = open_paused(700, 400)
  _ = hurry_to(tab, 3 * 365 + day_of(:april, 1))
  expect tab.texts(css(".winters")) == ["Sleepers each winter: 360 → 352 → 319"]

  // Both columns of the account are the same.
  for button in ["The year's account", "Earlier year", "Earlier year"] {
    click_and_wait(tab, button)
  }

  expect account_column(tab, 2) == "340; 0; 5,498; 0; 3; 2,444; 1,912; 252; 903; 324"
  expect account_column(tab, 3) == account_column(tab, 2)
  click_and_wait(tab, "Earlier year")
  expect account_column(tab, 2) == "0; 140; 5,231; 0; 0; 2,142; 1,942; 92; 855; 340"
  expect account_column(tab, 3) == account_column(tab, 2)
}

test "the first stroke adds a row for the wild, and the sheet says what may be chance"
    with test_tabs {
  set_time_limit(20m)
  tab = open_paused(700, 400)
  tab.set_gpu_drawing(false)
  asleep = Session().latest.wintering()
  expect tab.texts(css(".winters p")) == ["Sleepers each winter: {asleep}"]
  press_and_wait(tab, "b")
  expect tab.texts(css(".winters p")) == ["Sleepers each winter: {asleep}", "Left wild: {asleep}"]

  tab.click("How it works")
  expect tab.has_text(
    css("dialog"),
    "Any stroke reshuffles luck, so a difference of up to about 80 may be chance.",
  )
}

// ## The line about gardens

const garden_line = ".gardened-sleepers button"

test "on a phone, the panel counts the gardened sleepers, and each press shows one's garden"
    with test_tabs {
  set_time_limit(20m)
  tab = open_paused(390, 800)
  var visit = hurry_to(tab, 365 + day_of(:february, 1))
  tab.set_gpu_drawing(false)
  expect tab.count(css(garden_line)) == 0
  sow_the_middle(tab, edit visit)
  expect tab.texts(css(garden_line))
    == ["0 of {visit.latest.wintering()} sleepers have your garden in their relay"]
  expect tab.is_disabled(css(garden_line))

  play_both_until(tab, edit visit, 365 + day_of(:june, 1))
  expect tab.count(css(garden_line)) == 0
  play_both_until(tab, edit visit, 365 + day_of(:december, 15))
  asleep = visit.world.butterflies.filter(one => one.is_wintering())
  gardened = asleep.count(one => one.lineage.relay(0).any(leg => leg.is_from_garden))
  expect 1 < gardened < asleep.size
  expect tab.texts(css(garden_line))
    == ["{gardened} of {asleep.size} sleepers have your garden in their relay"]

  // It keeps the focus, so Enter can be pressed again.
  tab.focus(css(garden_line))
  for _ in 0..3 {
    press_and_wait(tab, "enter")
    visit.obey(:trace_a_gardened_sleeper)
    legs = visit.trace?.legs else panic("nobody is traced")
    expect tab.texts(css(".story li"))
        .filter(row => row.contains(" km, "))
        .map(row => row.ends_with("from your garden"))
      == legs.map(leg => leg.is_from_garden)

    laid_at = legs.filter(leg => leg.is_from_garden).map(leg => leg.route[0].place())
    expect tab.count(css(".garden-ring")) == laid_at.size
    ring = pixel_under(tab, css(".pinned:nth-child(9) .garden-ring"))
    expect (ring - whole_map(tab).pixel_of(laid_at[0])).length() < 2
  }

  // The card holds still as the sleepers wake, and their line goes.
  play_both_until(tab, edit visit, 2 * 365 + day_of(:february, 10))
  click_and_wait(tab, "Faster")
  tab.scroll_by(css("aside"), 0.0, 2000.0)
  wait(200ms)
  was_at = tab.bounding_box(css(".story")).y
  while tab.count(css(garden_line)) > 0 { wait(400ms) }
  expect tab.bounding_box(css(".story")).y.is_near(was_at, 1.0)
}
