import shading { vec2 }
import test_tabs { BrowserTab, css, open_tab, wait }
import ./helpers { account_column, click_and_wait, drag, hurry_to, open_paused }
import ./rules/calendar { day_of }
import ./rules/continent { grove }
import ./session { Session }

with test_tabs

fn year_shown(tab: BrowserTab) -> Text { tab.texts(css(".account h2")).join("") }

test "the account opens on this year, even with no GPU, and its button closes it" {
  set_time_limit(5m)
  tab = open_tab("/")
  click_and_wait(tab, "The year's account")
  expect year_shown(tab) == "Year 1" and tab.count(css(".headline")) == 0
  expect tab.is_disabled("Earlier year") and tab.is_disabled("Later year")
  expect tab.texts(css(".account th")) == ["Every stage", "Yours", "Wild"]
  expect tab.texts(css(".account td:first-child")) == [
    "Alive at the start", "Founders", "Eggs laid", "of those, in gardens", "Died of Frost",
    "Died of No leaves", "Died of Predators", "Died of Hunger", "Died of Old age", "Alive now",
  ]
  expect account_column(tab, 2).ends_with("; {Session().world.butterflies.size.with_commas()}")

  click_and_wait(tab, "The year's account")
  expect year_shown(tab) == "" and tab.count(css(".headline")) == 1
}

test "time and painting go on while it's open, and a frost is in her column and not the wild's" {
  set_time_limit(20m)
  tab = open_paused(900, 700)
  _ = hurry_to(tab, 365 + day_of(:january, 16))
  tab.set_gpu_drawing(false)
  expect tab.texts(css(".date")) == ["16 January year 2"]
  click_and_wait(tab, "The year's account")
  tab.click("Chill")
  for _ in 0..3 { drag(tab, grove - vec2(300, 0), grove + vec2(300, 0)) }

  expect account_column(tab, 2) == account_column(tab, 3)

  click_and_wait(tab, "Play")
  tab.click("Pause")
  expect account_column(tab, 2) == "340; 0; 0; 0; 270; 0; 0; 9; 0; 61"
  expect account_column(tab, 3) == "340; 0; 0; 0; 0; 0; 0; 9; 0; 331"
}

// report.tests goes on to the year in which it's too old.
test "the chosen year stays at New Year, and the account opens again on the new one" {
  set_time_limit(20m)
  tab = open_paused(700, 400)
  _ = hurry_to(tab, day_of(:december, 20))
  tab.set_gpu_drawing(false)
  click_and_wait(tab, "The year's account")
  expect year_shown(tab) == "Year 1" and tab.is_disabled("Later year")

  tab.click("Play")
  while not tab.has_text(css(".date"), "year 2") { wait(200ms) }
  expect year_shown(tab) == "Year 1" and tab.is_visible("Alive at the end")
  expect account_column(tab, 2) == "0; 140; 5,231; 0; 0; 2,142; 1,942; 92; 855; 340"
  expect tab.is_disabled("Earlier year") and not tab.is_disabled("Later year")
  for (button, year) in [
    ("Earlier year", 1), ("Later year", 2), ("Later year", 2), ("Earlier year", 1),
  ] {
    tab.press_in(button, "enter")
    wait(200ms)
    expect year_shown(tab) == "Year {year}" and tab.is_focused(button)
  }

  for _ in 0..2 { click_and_wait(tab, "The year's account") }
  expect year_shown(tab) == "Year 2" and tab.is_visible("Alive now")
}
