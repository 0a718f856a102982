import ./map { Point }

const prairie = Point { x: 2190, y: 1470 }
const today = 150

// The prairie in full leaf, at the dawn of a day that's this warm.
fn sown_meadow(warmth: instinct.Warmth) -> Meadow {
  var meadow = Meadow(today)
  edit ground = meadow.at(prairie)
  ground.paint(:milkweed, patch.full)
  ground.pass_day(today, 50_000, warmth)
  meadow
}

fn one_at(wanted: Stage) -> Butterfly {
  meadow = sown_meadow(200)
  var mother = Butterfly.founder(1, prairie, meadow, today)
  mother.decide(today)
  mother.body.fat = 300
  if wanted == :adult { return mother }
  var young = mother.lay_egg(2, meadow, today) else panic("no egg")
  while stage(young) != wanted { young.body.growth += 1 }
  young
}

// There are no predators.
fn lives_through_dawn(take one: Butterfly, take meadow: Meadow) -> Bool {
  var rng = random.new(1)
  pass_day(edit one, edit meadow, today, 0.0, edit rng)
  one.body.is_alive
}

test "a chrysalis dies at -2.1 °C, and lives at -2.0 °C" {
  expect not lives_through_dawn(one_at(:chrysalis), sown_meadow(-21))
  expect lives_through_dawn(one_at(:chrysalis), sown_meadow(-20))
}

test "a frost below -2 °C kills at every stage" {
  expect not lives_through_dawn(one_at(each(Stage.all)), sown_meadow(-21))
}

test "at 20 °C, an egg dies in a patch that has no leaves at all, and lives if it has any" {
  (leaves, lives) = each((0, false), (1, true), (patch.full, true))
  var meadow = sown_meadow(200)
  edit ground = meadow.at(prairie)
  ground.paint(:milkweed, patch.full)
  _ = ground.graze(patch.full - leaves)
  expect (ground.leaves, ground.warmth) == (leaves, 200)
  expect lives_through_dawn(one_at(:egg), meadow) == lives
}
