fn point(x: Int, y: Int) -> Point { Point { x, y } }

test "a relay has each ancestor's flight up to the egg, and not what she flew afterward" {
  var grandmother = Lineage.founder(point(100, 900), 0)
  grandmother.fly_to(point(130, 860))
  var mother = grandmother.daughter(10)
  grandmother.fly_to(point(500, 500))
  mother.fly_to(point(130, 800))
  mother.fly_to(point(140, 800))

  relay = mother.daughter(50).relay(55)
  expect relay.map(leg => leg.generation) == [1, 2, 3]
  expect relay.map(leg => leg.kilometers()) == [50, 70, 0]
  expect relay.map(leg => (leg.first_day, leg.last_day)) == [(0, 10), (10, 50), (50, 55)]
  expect relay[0].route == [point(100, 900), point(130, 860)]
}

test "a relay begins with the last ancestor who wintered" {
  var traveler = Lineage.founder(point(0, 0), 0).daughter(1).daughter(2)
  traveler.fly_to(point(0, 30))
  traveler.settle()
  expect traveler.relay(9).map(leg => leg.generation) == [1, 2, 3]

  relay = traveler.daughter(10).daughter(11).relay(12)
  expect relay.map(leg => leg.generation) == [3, 4, 5] and relay[0].roost == 1
}

test "a line that never winters keeps only its latest ancestors" {
  var line = Lineage.founder(point(0, 0), 0)
  for day in 0..19 { line = line.daughter(day) }
  expect line.relay(20).map(leg => leg.generation) == [12, 13, 14, 15, 16, 17, 18, 19, 20]
}

test "a garden isn't inherited, and is in a relay only for as long as that ancestor is" {
  var gardener = Lineage.founder(point(0, 0), 0).daughter(1, is_from_garden: true)
  gardener.settle()
  var sleeper = gardener.daughter(2).daughter(3)
  sleeper.settle()
  expect sleeper.relay(4).map(leg => leg.is_from_garden) == [true, false, false]
  expect gardener.has_a_garden_in_her_relay() and sleeper.has_a_garden_in_her_relay()
  expect not sleeper.daughter(5).has_a_garden_in_her_relay()
}

test "a carry isn't flown, and however often she's carried, she was laid where her mother's leg ends" {
  var young = Lineage.founder(point(100, 900), 0).daughter(1, is_from_garden: true)
  young.carry_to(point(150, 810), 2)
  young.carry_to(point(210, 870), 5)
  expect young.carry == Carry { kilometers: 85, day: 5, laid_at: point(100, 900) }

  young.fly_to(point(210, 860))
  relay = young.daughter(40).relay(41)
  expect relay[1].route == [point(210, 870), point(210, 860)] and relay[1].kilometers() == 10
  expect relay.map(leg => leg.laid_at()) == [point(100, 900), point(100, 900), point(210, 860)]
  expect relay[1].is_from_garden and relay[2].carry is none
}
