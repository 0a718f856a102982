import shading
import ./climate
import ./fixtures { dab, world_on }
import ./map { Point, Southing }

fn pass_days(edit patch: Patch, from: Int, to: Int, degrees: Int) {
  for day in from..to { patch.pass_day(day, 12 * 3600, degrees * 10) }
}

test "milkweed sprouts in a warm spring, ages, withers, and comes back the next year" {
  var patch = Patch.land(480, 0)
  pass_days(edit patch, 0, 100, 8)
  expect patch.reading().plant_age is none

  pass_days(edit patch, 100, 131, 18)
  expect patch.reading().plant_age == 30 and patch.leaves == 480

  pass_days(edit patch, 131, 365, 18)
  expect patch.shoots == :dormant and not patch.has_milkweed()

  pass_days(edit patch, 365, 365 + 60, 18)
  expect patch.reading().plant_age == 9
}

test "a frost takes the leaves and the nectar, and spares the roots" {
  var patch = Patch.land(480, 300)
  pass_days(edit patch, 100, 130, 18)
  expect patch.nectar == 300
  pass_days(edit patch, 130, 136, 0)
  expect (patch.leaves, patch.nectar, patch.roots, patch.flowers) == (0, 0, 480, 300)
}

test "sowing makes an old patch younger" {
  var patch = Patch.land(240, 0)
  pass_days(edit patch, 100, 201, 18)
  patch.paint(:milkweed, 720)
  expect patch.reading().plant_age == 25 and patch.leaves == 960
}

test "milkweed that's sown on frozen ground waits for spring" {
  var patch = Patch.land(0, 0)
  pass_days(edit patch, 0, 10, -5)
  patch.paint(:milkweed, full)
  expect not patch.has_milkweed()
  pass_days(edit patch, 100, 110, 18)
  expect patch.has_milkweed()
}

test "what's sown after a summer frost comes up if it's warm by 1 August, and otherwise next spring" {
  (first_warm_day, comes_up) = each((212, true), (213, false))
  var patch = Patch.land(480, 0)
  pass_days(edit patch, 100, 200, 18)
  pass_days(edit patch, 200, 201, 0)
  patch.paint(:milkweed, full)
  pass_days(edit patch, 201, first_warm_day, 10)
  expect patch.leaves == 0
  pass_days(edit patch, first_warm_day, 240, 18)
  expect patch.has_milkweed() == comes_up
  pass_days(edit patch, 240, 365 + 60, 18)
  expect patch.reading().plant_age == 9
}

test "what's sown in the cold after a frost comes up with the warmth, and otherwise waits for April" {
  set_time_limit(2m)

  // These are the dabs of a click, with the whole map in view at 1320 by 800.
  (is_sown_again, plot) = (each(true, false), Point { x: 2250, y: 1410 })
  var world = world_on(365 + calendar.day_of(:may, 1)), in_leaf = List<Bool>()
  world.paint(dab(:milkweed, plot.place(), 144, pressure: 0.9))
  world.paint(dab(:chill, plot.place(), 144, pressure: 0.9))
  world.run_until(365 + calendar.day_of(:may, 4))
  expect world.meadow.at(plot).leaves == 0
  if is_sown_again {
    world.paint(dab(:milkweed, plot.place(), 144, pressure: 0.9))
  }

  for day in [
    365 + calendar.day_of(:may, 11),
    365 + calendar.day_of(:june, 1),
    365 + calendar.day_of(:july, 15),
    2 * 365 + calendar.day_of(:april, 1),
    2 * 365 + calendar.day_of(:april, 30),
  ] {
    world.run_until(day)
    in_leaf.push(world.meadow.at(plot).has_milkweed())
  }

  expect in_leaf == [false, is_sown_again, is_sown_again, false, true]
}

type Date = Int where 0 <= it < 365

test "whenever and wherever it's sown, a patch never has fewer leaves than if it were left alone" (
  sowings: List<(Date, Amount)>,
  y: Southing,
  wild_roots: Amount,
) {
  var wild = Patch.land(wild_roots, 0), sown = Patch.land(wild_roots, 0)
  for day in 0..2 * 365 {
    warmth =
      (climate.warmth(shading.vec2(2000, F32(y)), 0, F32(day)) * 10).to_int_clamped(-900, 900)
    wild.pass_day(day, 12 * 3600, warmth)
    sown.pass_day(day, 12 * 3600, warmth)
    for (date, amount) in sowings {
      if date == day { sown.paint(:milkweed, amount) }
    }

    expect sown.leaves >= wild.leaves
  }
}

type Degrees = Int where -5 <= it <= 25
type Days = Int where 1 <= it <= 40
type Happening = weather(Degrees, Days) | sow(Amount) | mow(Amount) | graze(Amount)

test "whatever a patch has been through, a sowing in the cold comes up on the first warm day of a spring" (
  first_day: Date,
  wild_roots: Amount,
  happenings: List<Happening>,
) {
  var patch = Patch.land(wild_roots, 0), unsown = Patch.land(wild_roots, 0)
  var day: Int = first_day, is_waiting = false

  // Few lists would have the sowing in them by chance.
  around_a_sowing = [
    Happening.weather(18, 3),
    :mow(each(0, full)),
    :weather(each(0, 5), 1),
    :sow(1),
  ]
  for happening in around_a_sowing.list() + happenings + [Happening.weather(11, 2)] {
    match happening {
      :sow(amount) => {
        if amount > 0 and patch.warmth < 70 and not patch.has_milkweed() { is_waiting = true }
        patch.paint(:milkweed, amount)
      }
      :mow(amount) => {
        patch.paint(:mow, amount)
        unsown.paint(:mow, amount)
      }
      :graze(amount) => _ = (patch.graze(amount), unsown.graze(amount))
      :weather(degrees, days) => for _ in 0..days {
        day += 1
        was_dormant = patch.shoots == :dormant
        pass_days(edit patch, day, day + 1, degrees)
        pass_days(edit unsown, day, day + 1, degrees)
        is_spring = calendar.day_of(:february, 20) <= day % 365 <= calendar.day_of(:august, 1)
        if is_spring and degrees >= 11 {
          if is_waiting { expect patch.shoots == :growing and patch.age == 0 }
          is_waiting = false
        } else if was_dormant {
          expect patch.shoots == :dormant
        }
      }
    }

    expect patch.leaves >= unsown.leaves
  }
}

test "a garden and a mown field both go wild again" {
  var patch = Patch.land(300, 200)
  patch.paint(each(Brush.milkweed, Brush.flowers, Brush.mow), full)
  expect (patch.roots, patch.flowers) != (300, 200)
  pass_days(edit patch, 0, 3 * 365, 18)
  expect (patch.roots, patch.flowers) == (300, 200)
}

test "a spell changes the warmth, and wears off" {
  (brush, change) = each((Brush.chill, -118), (Brush.warm, 118))
  var patch = Patch.land(0, 0)
  patch.paint(brush, full)
  pass_days(edit patch, 0, 1, 20)
  expect patch.warmth == 200 + change
  pass_days(edit patch, 1, 60, 20)
  expect patch.warmth == 200
}

test "a patch that's mown, and then sown back to just what it has in the wild, is no garden" {
  var patch = Patch.land(300, 200)
  expect not patch.is_garden()
  patch.paint(:mow, full)
  patch.paint(:milkweed, 300)
  expect patch.roots == 300 and not patch.is_garden()

  patch.paint(:milkweed, 1)
  expect patch.is_garden()
  pass_days(edit patch, 0, 1, 18)
  expect not patch.is_garden()
}
