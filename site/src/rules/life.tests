import ./map { Point }

const prairie = Point { x: 2190, y: 1470 }
const today = 150

// The prairie in full leaf, at the dawn of a day that's this warm.
fn sown_meadow(warmth: instinct.Warmth) -> Meadow {
  var meadow = Meadow(today)
  edit ground = meadow.at(prairie)
  ground.paint(:milkweed, patch.full)
  ground.pass_day(today, 50_000, warmth)
  meadow
}

fn one_at(wanted: Stage) -> Butterfly {
  meadow = sown_meadow(200)
  var mother = Butterfly.founder(1, prairie, meadow, today)
  mother.decide(today)
  mother.body.fat = 300
  if wanted == :adult { return mother }
  var young = mother.lay_egg(2, meadow, today) else panic("no egg")
  while stage(young) != wanted { young.body.growth += 1 }
  young
}

fn fate_at_dawn(take one: Butterfly, take meadow: Meadow, danger: F64, seed: Int = 1) -> Cause? {
  var rng = random.new(seed)
  pass_day(edit one, edit meadow, today, danger, edit rng)
  one.body.died_of
}

// There are no predators.
fn lives_through_dawn(one: Butterfly, meadow: Meadow) -> Bool {
  fate_at_dawn(one, meadow, 0.0) is none
}

test "a chrysalis dies at -2.1 °C, and lives at -2.0 °C" {
  expect not lives_through_dawn(one_at(:chrysalis), sown_meadow(-21))
  expect lives_through_dawn(one_at(:chrysalis), sown_meadow(-20))
}

test "a frost below -2 °C kills at every stage" {
  expect not lives_through_dawn(one_at(each(Stage.all)), sown_meadow(-21))
}

test "at 20 °C, an egg dies in a patch that has no leaves at all, and lives if it has any" {
  (leaves, lives) = each((0, false), (1, true), (patch.full, true))
  var meadow = sown_meadow(200)
  edit ground = meadow.at(prairie)
  ground.paint(:milkweed, patch.full)
  _ = ground.graze(patch.full - leaves)
  expect (ground.leaves, ground.warmth) == (leaves, 200)
  expect lives_through_dawn(one_at(:egg), meadow) == lives
}

fn mown_meadow(warmth: instinct.Warmth) -> Meadow {
  var meadow = sown_meadow(warmth)
  meadow.at(prairie).paint(:mow, patch.full)
  meadow
}

test "among the young, frost counts before no leaves, and no leaves before predators" {
  (young, danger) = (one_at(each(Stage.egg, Stage.caterpillar)), each(0.0, 1.0))
  expect fate_at_dawn(young, mown_meadow(-21), danger) == Cause.frost
  expect fate_at_dawn(young, mown_meadow(-20), danger) == Cause.no_leaves
}

test "a chrysalis needs no leaves, so what takes her is predators, or before them frost" {
  expect fate_at_dawn(one_at(:chrysalis), mown_meadow(-20), 1.0) == Cause.predators
  expect fate_at_dawn(one_at(:chrysalis), mown_meadow(-21), 1.0) == Cause.frost
}

test "at the dawn when a breeder is worn out, hunger counts before old age, and frost before both" {
  var breeder = one_at(:adult)
  (breeder.body.wear, breeder.body.fat) = (40, 0)
  (mild, frozen) = (sown_meadow(200), sown_meadow(-21))
  fates = List.filled_by(20, seed => fate_at_dawn(breeder, mild, 1.0, seed))
  expect fates.all(fate => fate is none or fate == Cause.old_age)
  unlucky = fates.find(Cause.old_age) else panic("she's never worn out")

  breeder.body.fat = -1
  expect fate_at_dawn(breeder, mild, 1.0, unlucky) == Cause.hunger
  expect fate_at_dawn(breeder, frozen, 1.0, unlucky) == Cause.frost
}
