import test_tabs { BrowserTab, becomes_true, css, wait }
import ./helpers { open_paused }
import ./rules/calendar { date_text, year_of }
import ./rules/instinct { Plan }
import ./session { Session }

with test_tabs

test "the grove isn't called empty on the day that its sleepers wake" {
  set_time_limit(20m)
  tab = open_paused(700, 400)
  tab.set_gpu_drawing(false)
  tab.click("Faster")
  expect becomes_true(60s, () => not tab.has_text(css(".caption"), "asleep"))
  expect tab.has_text(css(".caption"), "awake · touch one")
}

// Brings the test's own session to the dawn of the date that the page shows.
fn catch_up(edit visit: Session, tab: BrowserTab) {
  shown = tab.texts(css(".date"))[0]
  while "{date_text(visit.world.day())} year {year_of(visit.world.day())}" != shown {
    visit.advance(0.02, 1.0)
  }
}

test "all year, the grove's caption counts those who are on the fir" {
  set_time_limit(20m)
  tab = open_paused(700, 400)
  tab.set_gpu_drawing(false)
  tab.click("Faster")
  var visit = Session(), endings = Set<Text>()
  while visit.world.day() < session.opening_day + 365 {
    wait(400ms)
    catch_up(edit visit, tab)
    on_the_fir = visit.world.butterflies.filter(one => one.is_perched())
    asleep = on_the_fir.count(one => one.plan() == Plan.save)
    (count, ending) = if asleep > 0 {
      ("{asleep} ", "asleep · touch one")
    } else if not on_the_fir.is_empty() {
      ("{on_the_fir.size} ", "awake · touch one")
    } else {
      ("", "empty for now")
    }

    expect tab.texts(css(".caption i")) == [count + ending]
    _ = endings.add(ending)
  }

  expect endings.size == 3
}
