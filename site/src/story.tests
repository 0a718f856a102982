import ./rules/world { World }

test "the cues are told in hours, degrees and days, with their weights" {
  memory = Memory { daylight: 49_000, last_daylight: 47_160, warmth: 164, plant_age: 110 }
  expect cues(memory) == [
    Cue { name: "Days", felt: "13 h 06, shrinking", weight: 171 },
    Cue { name: "Warmth", felt: "16.4 °C", weight: 9 },
    Cue { name: "Milkweed", felt: "110 days old", weight: 25 },
  ]
}

test "at every season, the weights that are shown explain the choice that was made" {
  var world = World(1), kinds = Set<Text>()
  for day in 100..480 by 20 {
    world.run_until(day)
    for one in world.butterflies {
      story = Story.of(Trace(one, day))
      plan = one.plan() else continue
      expect (story.cues.sum(cue => cue.weight) >= story.needed) == (plan == :save)
      _ = kinds.add(story.decision.cut_text(" she ").1 else "")
    }
  }

  expect kinds.size == 3
}
