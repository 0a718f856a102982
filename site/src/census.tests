import ./rules/calendar { day_of }

test "every butterfly is counted once, and the year goes through its phases in order" {
  var world = World(1), phases = List<Phase>(), history = List<Census>()
  while world.day() < 365 + day_of(:march, 15) {
    world.run_until(world.day() + 1)
    census = Census.of(world)
    add_to_history(edit history, census)
    expect census.tallies.sum(tally => tally.young + tally.adults()) == world.butterflies.size
    expect census.wintering() == world.butterflies.count(one => one.is_wintering())
    if not phases.has(census.phase()) { phases.push(census.phase()) }
  }

  expect phases == [:leaving, :breeding, :nursery, :turning, :journey, :winter]
  expect Census.of(world).phase() == :leaving and Census {}.phase() == :empty
  expect history.size == entries_in_a_year and world.day() - history[0].day >= 364
}

test "a grove that's half awake isn't taken for the journey south" {
  tallies = [Tally { generation: 5, breeding: 99, wintering: 155 }]
  expect Census { day: 365 + day_of(:march, 4), tallies }.phase() == :winter
}

fn on_2_december(wintering: Size, young: Size, breeding: Size, traveling: Size) -> Phase {
  tallies = [
    Tally { generation: 5, wintering, traveling },
    Tally { generation: 6, young, breeding },
  ]
  Census { day: day_of(:december, 2), tallies }.phase()
}

test on_2_december {
  852, 0, 225, 0 => :winter
  300, 40, 0, 0  => :winter
  201, 0, 200, 0 => :winter
  200, 0, 200, 0 => :breeding
  200, 1, 199, 0 => :breeding
  200, 200, 0, 0 => :nursery
  852, 0, 225, 1 => :journey
}

test "the phase turns just at each of its thresholds" {
  expect on_2_december(81, 0, 0, 10) == :winter and on_2_december(80, 0, 0, 10) == :journey
  expect on_2_december(0, 0, 199, 10) == :turning and on_2_december(0, 0, 200, 10) == :breeding
  expect on_2_december(0, 31, 10, 0) == :nursery and on_2_december(0, 30, 10, 0) == :breeding
  tallies = [Tally { generation: 5, breeding: 10 }]
  expect Census { day: day_of(:april, 10), tallies }.phase() == :leaving
  expect Census { day: day_of(:april, 11), tallies }.phase() == :breeding
}

test "a winter's record is its fullest day, on either side of the new year" {
  var winters = Map<Int, Int>()
  for (day, wintering) in [
    (70, 9),
    (300, 40),
    (380, 55),
    (420, 30),
    (365 + 300, 20),
    (730 + 340, 0),
    (1095 + 200, 0),
  ] {
    add_to_winters(edit winters, Census { day, tallies: [Tally { generation: 1, wintering }] })
  }

  expect winters.keys() == [1, 2, 3] and winters.values() == [55, 20, 0]
}

fn winters_of(counts: [Int]) -> Map<Int, Int> {
  Map.of(List.filled_by(counts.size, k => k + 1), year => (year, counts[year - 1]))
}

test "the latest three winters line up, with 0 where only the other has begun" {
  (ahead, behind) = (winters_of([360, 352, 319, 4]), winters_of([360, 797, 500]))
  expect line_up(behind, ahead).map(winter => (winter.yours, winter.wild))
    == [(797, 352), (500, 319), (0, 4)]
  expect line_up(ahead, behind).map(winter => (winter.yours, winter.wild))
    == [(352, 797), (319, 500), (4, 0)]
  expect line_up(winters_of([9]), Map()) == [Winter { year: 1, yours: 9, wild: 0 }]
  expect line_up(Map(), Map()).is_empty()
}
