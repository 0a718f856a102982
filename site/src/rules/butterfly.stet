// One butterfly, from her egg onward. Other modules can't write her lineage, memory or choice. They
// could still put another butterfly in her place, so whatever edits one claims what became of her,
// in the words at the end of this file.
import ./continent
import ./instinct { Memory, Plan, Reading }
import ./lineage { Lineage }
import ./map { Point }
import ./meadow { Meadow }

// What she has settled on, and what she remembered at that moment.
pub data Choice { plan: Plan, because: Memory, day: Int, was_saving: Bool }

// If several strike at one dawn, the first of these counts.
pub type Cause = frost | no_leaves | predators | hunger | old_age

pub type Ticks = Int where it >= 0

// The parts of her that the rules leave free. `growth` is in degree-days, `wear` counts her days of
// breeding, and `heading` is in radians.
pub data Body {
  growth: Int = 0,
  fat: Int = 0,
  wear: Int = 0,
  eggs_laid: Int = 0,
  heading: F32 = 0,
  ticks_at_rest: Ticks = 100,
  died_of: Cause? = none,
}

// She has no `choice` until she leaves her chrysalis.
pub type Butterfly {
  pub readonly id: Int,
  pub readonly mother_id: Int? = none,
  pub readonly lineage: Lineage,
  pub readonly memory: Memory,
  pub readonly choice: Choice? = none,
  pub body: Body = Body {},
}
  claim if @choice is some(choice) and choice.plan == :save {
    choice.because.signs().total() >= instinct.signs_to_save
  }
  claim (@mother_id is none) == (@lineage.generation == 1)
  claim every method except [carry_to] { lineage.keeps_the_past(old @lineage, @lineage) }
  claim every method except [fly_to, carry_to] { @lineage.route == old @lineage.route }
  claim every method except [feel] { @memory == old @memory }
  claim every method except [decide] { @choice == old @choice }

// A founder's mother is unknown. Like anyone else, she knows only the place where she finds
// herself.
pub fn Butterfly.founder(id: Int, at: Point, meadow: Meadow, day: Int) -> Butterfly {
  claim result.lineage.generation == 1 and result.choice is none
  claim result.memory == Memory.first(meadow.at(at).reading())

  Butterfly { id, lineage: Lineage.founder(at, day), memory: Memory.first(meadow.at(at).reading()) }
}

pub fn Butterfly.position(self) -> Point { @lineage.position() }

pub fn Butterfly.plan(self) -> Plan? { @choice?.plan }

pub fn Butterfly.is_alive(self) -> Bool { @body.died_of is none }

// Whether she moved in the latest tick.
pub fn Butterfly.is_flying(self) -> Bool { @body.ticks_at_rest == 0 }

// Whether she's still where she settled in the grove.
pub fn Butterfly.is_perched(self) -> Bool { @lineage.roost == @lineage.route.size - 1 }

// Whether she has come to the grove for the winter, and hasn't yet been woken by the spring.
pub fn Butterfly.is_wintering(self) -> Bool { @lineage.roost is not none and @plan() == Plan.save }

pub fn Butterfly.is_a_gardened_sleeper(self) -> Bool {
  @is_wintering() and @lineage.has_a_garden_in_her_relay()
}

pub fn Butterfly.fly_to(edit self, to: Point) {
  claim @lineage.route == old @lineage.route + [to]

  @lineage.fly_to(to)
}

pub fn Butterfly.carry_to(edit self, to: Point, day: Int) {
  proved require @lineage.route.size == 1
  claim @was_carried(old self, to, day)

  @lineage.carry_to(to, day)
}

pub fn Butterfly.settle(edit self) {
  claim @is_perched()

  @lineage.settle()
}

pub fn Butterfly.die_of(edit self, cause: Cause) {
  if @body.died_of is some(other) and Int(other) < Int(cause) { return }
  @body.died_of = cause
}

// She adds one day to her memory, as it is where she is.
pub fn Butterfly.feel(edit self, meadow: Meadow) {
  claim @memory == (old @memory).after(meadow.patches[@position().cell()].reading())

  @memory = @memory.after(meadow.at(@position()).reading())
}

// She's given nothing to choose by. `day` only dates the record.
pub fn Butterfly.decide(edit self, day: Int) {
  claim @plan() == instinct.choose(@memory, old @plan())
  claim @plan() == old @plan() or @choice?.because == @memory

  plan = instinct.choose(@memory, @plan())
  if plan != @plan() {
    @choice = Choice { plan, because: @memory, day, was_saving: @plan() == Plan.save }
  }
}

// What's true of every new egg: it's on milkweed and dry land, under a breeding mother, and of the
// next generation. It inherits her ancestors and her route, but neither her memory nor her choice.
// Whether it's from a garden goes by its own patch alone.
pub spec fn was_just_laid(egg: Butterfly, mother: Butterfly, meadow: Meadow) -> Bool {
  ground = meadow.patches[egg.position().cell()]
  ground.has_milkweed()
    and continent.is_ashore(egg.position())
    and mother.plan() == Plan.breed
    and egg.mother_id == mother.id
    and egg.position() == mother.position()
    and egg.lineage.generation == mother.lineage.generation + 1
    and egg.lineage.ancestors.last()?.route == mother.lineage.route
    and lineage.descends_from(egg.lineage, mother.lineage)
    and egg.lineage.is_from_garden == ground.is_garden()
    and egg.memory == Memory.first(ground.reading())
    and egg.choice is none
    and not egg.is_flying()
    and egg.is_alive()
}

// Apart from the founders, this is the only way that a butterfly comes to be.
pub fn Butterfly.lay_egg(self, id: Int, meadow: Meadow, day: Int) -> Butterfly? {
  spec here = meadow.patches[@position().cell()]
  claim (result is not none)
    == (@plan() == Plan.breed and here.has_milkweed() and continent.is_ashore(@position()))
  claim if result is some(egg) { egg.id == id and was_just_laid(egg, self, meadow) }

  // No caterpillar is started on water or with nothing to eat, and no saver spends her fat on one.
  claim if result is not none { here.is_land and here.leaves > 0 and @plan() != Plan.save }

  patch = meadow.at(@position())
  if @plan() != Plan.breed or not patch.has_milkweed() { return none }
  if not continent.is_ashore(@position()) { return none }
  Butterfly {
    id,
    mother_id: @id,
    lineage: @lineage.daughter(day, is_from_garden: patch.is_garden()),
    memory: Memory.first(patch.reading()),
  }
}

// ## What can become of her

pub spec fn Butterfly.is_still(self, before: Butterfly) -> Bool {
  @id == before.id
    and @mother_id == before.mother_id
    and lineage.keeps_the_past(before.lineage, @lineage)
}

pub spec fn Butterfly.thinks_as(self, before: Butterfly) -> Bool {
  @memory == before.memory and @choice == before.choice
}

pub spec fn Butterfly.differs_only_in_eggs(self, before: Butterfly) -> Bool {
  @is_still(before)
    and @thinks_as(before)
    and @lineage == before.lineage
    and @is_flying() == before.is_flying()
    and @is_alive() == before.is_alive()
}

// She's in a new place, and is otherwise just as she was.
pub spec fn Butterfly.was_carried(self, before: Butterfly, to: Point, day: Int) -> Bool {
  (@id, @mother_id) == (before.id, before.mother_id)
    and @thinks_as(before)
    and identical(@body, before.body)
    and lineage.was_carried(before.lineage, @lineage, to, day)
}

// Her route has one new hop if she's shown flying, and otherwise none. Only an adult flies, and
// only a saver settles, once, in the grove. She stays there until she wakes.
pub spec fn Butterfly.hopped_or_stayed(self, before: Butterfly) -> Bool {
  @lineage.route.size == before.lineage.route.size + (if @is_flying() { 1 } else { 0 })
    and (@choice is not none or not @is_flying())
    and (@lineage.roost == before.lineage.roost
      or (before.lineage.roost is none
        and @is_perched()
        and @plan() == Plan.save
        and continent.is_in_the_grove(@position())))
    and not (before.lineage.roost is not none and @is_wintering() and @is_flying())
}

// She has taken in one day, in the patch where she was. `meadow` is as it was left afterward, by
// when caterpillars may have eaten the milkweed that she tasted.
pub spec fn Butterfly.felt_one_day(self, before: Butterfly, meadow: Meadow) -> Bool {
  ground = meadow.patches[before.position().cell()]
  uneaten = Reading { daylight: ground.daylight, warmth: ground.warmth, plant_age: ground.age }
  @memory == before.memory.after(ground.reading())
    or (ground.roots > 0 and ground.shoots == :growing and @memory == before.memory.after(uneaten))
}

// An adult chooses again each day, by her own memory. One of the young may not have chosen yet.
pub spec fn Butterfly.chose_by_her_memory(self, before: Butterfly, day: Int) -> Bool {
  choice = @choice else return before.choice is none
  choice.plan == instinct.choose(@memory, before.plan())
    and if choice.plan == before.plan() {
      @choice == before.choice
    } else {
      choice.because == @memory
        and choice.day == day
        and choice.was_saving == (before.plan() == Plan.save)
    }
}

// She has no mother and no past, and has chosen by the place where her route begins.
pub spec fn Butterfly.has_just_flown_in(self, meadow: Meadow) -> Bool {
  @mother_id is none
    and @is_alive()
    and @lineage.route.size == 1 + (if @is_flying() { 1 } else { 0 })
    and @memory == Memory.first(meadow.patches[@lineage.route[0].cell()].reading())
    and @plan() == instinct.choose(@memory, none)
    and @choice?.because == @memory
}
