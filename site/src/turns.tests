import shading { vec2 }
import ./census { Census }
import ./draw/camera { Camera }
import ./helpers { play_until }
import ./rules/calendar
import ./rules/calendar
import ./rules/fixtures { dab, everywhere, sweep }
import ./session { Session, Touch }
import ./story { Story }

test "while they're still coming in, each request for another arrival finds a new one" {
  var visit = Session(), seen = Set<Int>()
  for _ in 0..30 {
    visit.obey(:trace_an_arrival)
    expect visit.trace is some(trace) and seen.add(trace.subject.id)
    visit.advance(0.5, 1.0)
  }
}

fn press_for_a_gardened_sleeper(edit visit: Session) -> Trace {
  visit.obey(:trace_a_gardened_sleeper)
  visit.trace else panic("nobody is traced")
}

test "a year after the map is sown, all 690 sleepers have a garden in their relay, even if it's mown" {
  set_time_limit(5m)
  var visit = Session()
  play_until(edit visit, 365)
  visit.obey(:paint(everywhere(:milkweed)))
  play_until(edit visit, 365 + calendar.day_of(:december, 15))
  expect (visit.latest.gardened, visit.latest.wintering()) == (690, 690)

  first = press_for_a_gardened_sleeper(edit visit)
  expect first.subject.is_wintering() and first.legs.count(leg => leg.first_day < 365) == 1
  expect first.legs.all(leg => leg.is_from_garden == (leg.first_day >= 365))

  visit.obey(:paint(everywhere(:mow)))
  expect Census.of(visit.world).gardened == 690
  again = visit.world.butterflies.first_where(one => one.id == first.subject.id) else panic("gone")
  expect Trace(again, visit.world.day()).legs == first.legs
}

test "each press traces another gardened sleeper until all have had a turn, and leaves the arrivals' turns" {
  set_time_limit(2m)
  var visit = Session()
  visit.obey(:paint(sweep(:milkweed, vec2(1500, 2300), vec2(1600, 2300), 150)))
  visit.obey(:trace_a_gardened_sleeper)
  expect visit.latest.gardened == 0 and visit.trace is none

  play_until(edit visit, 365 + calendar.day_of(:december, 15))
  expect 1 < visit.latest.gardened < visit.latest.wintering()
  visit.obey(:trace_an_arrival)
  var unpressed = copy visit, seen = Set<Int>()
  for _ in 0..visit.latest.gardened {
    visit.obey(:let_go)
    traced = press_for_a_gardened_sleeper(edit visit)
    expect traced.subject.is_wintering() and traced.legs.any(leg => leg.is_from_garden)
    expect seen.add(traced.subject.id)
  }

  expect seen.has(press_for_a_gardened_sleeper(edit visit).subject.id)
  visit.obey(:let_go)
  visit.obey(:trace_an_arrival)
  unpressed.obey(:trace_an_arrival)
  expect visit.trace?.subject.id == unpressed.trace?.subject.id
}

test "a click on 1 February is in 76 of 339 sleepers' relays, which are traced in a fixed order" {
  set_time_limit(2m)
  var visit = Session(), kilometers = List<Int>()
  play_until(edit visit, 365 + calendar.day_of(:february, 1))
  at = vec2(2400, 1920)
  sowing = dab(:milkweed, at, 144, pressure: 0.9)
  visit.obey(:touch(Touch { at, slack: 9.6, camera: Camera {} }, sowing))
  play_until(edit visit, 365 + calendar.day_of(:december, 15))
  expect (visit.latest.gardened, visit.latest.wintering()) == (76, 339)
  for _ in 0..3 {
    kilometers.push(
      Story.of(press_for_a_gardened_sleeper(edit visit), visit.world.meadow).kilometers
    )
  }

  expect kilometers == [9323, 9638, 9107]
}
