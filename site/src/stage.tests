import test_tabs { css, wait }
import ./helpers { color_around, color_of, hurry_to, open_paused, touch }
import ./rules/calendar { date_text }

with test_tabs

// ## The clock

test "time runs at three days a second, can be hurried or stopped, and outlasts a lost GPU" {
  set_time_limit(20m)
  tab = open_paused(700, 400)
  tab.set_gpu_drawing(false)
  tab.click("Play")
  wait(2s)
  expect tab.texts(css(".date")) == ["3 October year 1"]
  tab.click("Faster")
  wait(2s)
  tab.click("Pause")
  wait(1s)
  expect tab.texts(css(".date")) == ["21 October year 1"]

  tab.set_gpu_drawing(true)
  tab.lose_gpu(1s)
  wait(5s)
  expect tab.texts(css(".date")) == ["21 October year 1"]
  country = color_of(tab, vec2(2420, 3360))
  expect country.g > country.b + 25
}

test "from New Year, a second is 12 days or 24 with Faster, and 3 or 9 with a relay lit" {
  set_time_limit(20m)
  tab = open_paused(700, 400)
  _ = hurry_to(tab, 365)
  tab.set_gpu_drawing(false)
  var dates = tab.texts(css(".date"))
  for button in ["Play", "Faster", "Trace a winter arrival", "Faster"] {
    tab.click(button)
    wait(1s)
    dates += tab.texts(css(".date"))
  }

  expect dates == [0, 12, 36, 45, 48].map(days => "{date_text(365 + days)} year 2")
}

// ## A lost GPU

test "the page goes on when its GPU was lost and came back while the tab was hidden" {
  set_time_limit(20m)
  tab = open_paused(700, 400)
  tab.hide()
  tab.lose_gpu(1s)
  wait(5s)
  tab.show()
  tab.click("Play")
  wait(1s)
  expect tab.texts(css(".date")) == ["30 September year 1"]
}

type Event = hide | show | lose_gpu | regain_gpu

// Every order of leaving and coming back, and of the GPU doing the same.
const absences: List<List<Event>> = [
  [:hide, :show, :lose_gpu, :regain_gpu],
  [:hide, :lose_gpu, :show, :regain_gpu],
  [:hide, :lose_gpu, :regain_gpu, :show],
  [:lose_gpu, :hide, :show, :regain_gpu],
  [:lose_gpu, :hide, :regain_gpu, :show],
  [:lose_gpu, :regain_gpu, :hide, :show],
]

test "however a hidden tab and a lost GPU overlap, the garden is drawn again as it was" {
  set_time_limit(20m)
  (tab, plot) = (open_paused(700, 400), vec2(2400, 3350))
  bare = color_around(tab, plot)
  touch(tab, plot)
  garden = color_around(tab, plot)
  expect garden != bare
  for events in absences {
    for event in events {
      match event {
        :hide => tab.hide()
        :show => tab.show()
        :lose_gpu => tab.lose_gpu(3s)
        :regain_gpu => wait(6s)
      }

      wait(400ms)
    }

    expect color_around(tab, plot) == garden
  }
}
