// Three weeks in one place, with days that end at `hours` and change by `minutes_a_day`.
fn raised_in(hours: Int, minutes_a_day: Int, degrees: Int, plant_age: PlantAge) -> Memory {
  first_light = hours * 3600 - 21 * minutes_a_day * 60
  var memory = Memory.first(Reading { daylight: first_light, warmth: degrees * 10, plant_age })
  for day in 1..=21 {
    daylight = first_light + day * minutes_a_day * 60
    memory = memory.after(Reading { daylight, warmth: degrees * 10, plant_age })
  }

  memory
}

test "each cue can change the choice by itself" {
  expect choose(raised_in(14, -3, 19, 80), none) == :save
  expect choose(raised_in(15, -3, 19, 80), none) == :breed
  expect choose(raised_in(14, -3, 24, 80), none) == :breed
  expect choose(raised_in(14, -3, 19, 30), none) == :breed
}

test "she can tell spring from autumn when the days are the same length" {
  expect choose(raised_in(13, 3, 18, 60), none) == :breed
  expect choose(raised_in(13, -3, 18, 60), none) == :save
}

test "weak signs keep a saver saving, but wouldn't start her" {
  memory = raised_in(11, 0, 20, 60)
  expect choose(memory, Plan.save) == :save and choose(memory, none) == :breed
}

test "one cold day counts for less than a cold week" {
  cold = Reading { daylight: 14 * 3600, warmth: 80, plant_age: none }
  var memory = raised_in(14, 0, 20, 60).after(cold)
  expect memory.warmth == 170
  for _ in 0..6 { memory = memory.after(cold) }
  expect 80 < memory.warmth < 100
}

test "without milkweed, the memory of old or young plants fades to nothing" {
  (age, first, next_day) = each((150, 45, 34), (0, -30, -22))
  bare = Reading { daylight: 14 * 3600, warmth: 200, plant_age: none }
  var memory = raised_in(14, 0, 20, age)
  expect memory.signs().old_plants == first
  memory = memory.after(bare)
  expect memory.signs().old_plants == next_day
  for _ in 0..20 { memory = memory.after(bare) }
  expect memory.signs().old_plants.abs() == 1
}
