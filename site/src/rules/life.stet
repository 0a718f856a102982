// What a butterfly does with her days: growing, feeding, laying, wintering and dying.
import math { tau }
import random { Rng }
import shading
import ./butterfly { Butterfly, Cause }
import ./continent
import ./flight { Wants }
import ./instinct { Plan }
import ./meadow { Meadow }
import ./patch

pub type Stage = egg | caterpillar | chrysalis | adult

// Growth is counted in degree-days, so the young take longer in the cold.
const growth_to_hatch = 55
const growth_to_pupate = 205
const growth_to_emerge = 310
const appetite = 12

// The thickest milkweed hides the young from this share of their predators.
const best_shelter = 0.7

pub const most_fat = 1000
const breeder_fat = 400
const fat_at_emergence = 260
const fat_per_hop = 2
const fat_per_winter_day = 3
const fat_per_egg = 25
const nectar_per_sip = 16

const days_to_mature = 15
const breeding_days = 27
const most_eggs = 10
const killing_cold = -20

pub fn stage(one: Butterfly) -> Stage {
  if one.choice is not none { return :adult }
  if one.body.growth < growth_to_hatch { return :egg }
  if one.body.growth < growth_to_pupate { :caterpillar } else { :chrysalis }
}

// ## Each day
// The spec functions have bare numbers on purpose. They say again what the constants above should
// come to, so a slip in a constant fails a proof. To change a rule, change both: 3 is
// `fat_per_winter_day`, 6 is half of `appetite`, 27 is `breeding_days`, and -20 is `killing_cold`.

// An adult dies only of hunger, of a hard frost, or after four weeks of breeding. This says that
// none of those is near, in the weather that `meadow` has.
pub spec fn is_out_of_danger(one: Butterfly, meadow: Meadow) -> Bool {
  one.choice is not none
    and one.body.fat >= 3
    and one.body.wear < 27
    and meadow.patches[one.position().cell()].warmth >= -20
}

// A frost below -2 °C kills at every stage, and an egg dies in a patch with no leaves at all.
pub spec fn cannot_live_in(one: Butterfly, meadow: Meadow) -> Bool {
  ground = meadow.patches[one.position().cell()]
  ground.warmth < -20 or (stage(one) == :egg and ground.leaves == 0)
}

// What kills her at this dawn whatever her luck, with the first cause that counts. A sleeper burns
// 3 of her fat in the night, and `after` says whether she's still one.
spec fn certain_death(one: Butterfly, after: Butterfly, meadow: Meadow) -> Cause? {
  ground = meadow.patches[one.position().cell()]
  if ground.warmth < -20 { return Cause.frost }
  match stage(one) {
    :egg if ground.leaves == 0 => Cause.no_leaves
    :caterpillar if ground.leaves < 6 => Cause.no_leaves
    :adult if one.body.fat < (if after.is_wintering() { 3 } else { 0 }) => Cause.hunger
    else => none
  }
}

// Any other death is down to luck. Predators take only the young, and old age only a worn breeder.
spec fn has_the_right_cause(one: Butterfly, after: Butterfly, meadow: Meadow) -> Bool {
  if certain_death(one, after, meadow) is some(cause) { return after.body.died_of == cause }
  match after.body.died_of {
    none => true
    some(:predators) => stage(one) != :adult
    some(:old_age) => stage(one) == :adult and after.body.wear > 27
    else => false
  }
}

// `danger` is the chance that one of the young is taken by a predator today, out in the open.
pub fn pass_day(edit one: Butterfly, edit meadow: Meadow, day: Int, danger: F64, edit rng: Rng) {
  claim one.is_still(old one) and one.lineage == old one.lineage
  claim one.memory == (old one.memory).after(old meadow.patches[one.position().cell()].reading())
  claim one.chose_by_her_memory(old one, day)
  claim meadow.is_left_from(old meadow)
  claim if is_out_of_danger(old one, meadow) { one.is_alive() == old one.is_alive() }
  claim if cannot_live_in(old one, old meadow) { not one.is_alive() }

  // Nothing else but a predator kills an egg or a chrysalis.
  claim if stage(old one) is :egg | :chrysalis and danger == 0.0 {
    one.is_alive() == (old one.is_alive() and not cannot_live_in(old one, old meadow))
  }

  claim if old one.is_alive() { has_the_right_cause(old one, one, old meadow) }

  one.feel(meadow)
  if stage(one) == :adult {
    one.decide(day)
    grow_old(edit one, edit rng)
  } else {
    grow_up(edit one, edit meadow, day)
    shelter = F64(meadow.at(one.position()).roots) / F64(patch.full) * best_shelter
    if rng.chance(danger * (1.0 - shelter)) { one.die_of(:predators) }
  }

  if meadow.at(one.position()).warmth < killing_cold { one.die_of(:frost) }
}

fn grow_up(edit one: Butterfly, edit meadow: Meadow, day: Int) {
  edit ground = meadow.at(one.position())
  is_starving = match stage(one) {
    :egg => ground.leaves == 0
    :caterpillar => ground.graze(appetite) < appetite / 2
    else => false
  }

  if is_starving { one.die_of(:no_leaves) }

  one.body.growth += (ground.warmth / 10 - 7).clamp(9, 14)
  if one.body.growth >= growth_to_emerge {
    one.body.fat = fat_at_emergence
    one.body.heading = shading.random(one.id + 1) * tau
    one.decide(day)
  }
}

// Only breeding wears her out, which is how a saver outlives her mother several times over.
fn grow_old(edit one: Butterfly, edit rng: Rng) {
  if one.plan() == Plan.breed { one.body.wear += 1 }
  if one.is_wintering() { one.body.fat -= fat_per_winter_day }
  is_worn_out = one.body.wear > breeding_days and rng.chance(0.25)
  if is_worn_out { one.die_of(:old_age) }
  if one.body.fat < 0 { one.die_of(:hunger) }
}

// ## Each tick

pub fn forage(edit one: Butterfly, edit meadow: Meadow, time: F32, edit rng: Rng) {
  claim one.is_still(old one) and one.thinks_as(old one) and one.hopped_or_stayed(old one)
  claim meadow.is_left_from(old meadow) and meadow.has_the_leaves_of(old meadow)
  claim one.is_alive() == old one.is_alive()

  one.body.ticks_at_rest += 1
  if stage(one) != :adult or is_resting(one, edit rng) { return }

  capacity = if one.plan() == Plan.save { most_fat } else { breeder_fat }
  hunger = max(capacity - one.body.fat, 0)
  drunk = meadow.at(one.position()).sip(min(hunger, nectar_per_sip))
  one.body.fat += drunk

  // A lean saver stays on good flowers for a while, before she goes on.
  if drunk == nectar_per_sip and hunger > breeder_fat and rng.chance(0.5) { return }
  wants = Wants {
    milkweed: if is_ready_to_lay(one) { 1 } else { 0 },
    nectar: F32(hunger) / F32(capacity),
  }

  hop = flight.next_hop(one, wants, meadow, time, F32(rng.float()) * 2 - 1)
  one.fly_to(hop.to)
  (one.body.heading, one.body.ticks_at_rest) = (hop.heading, 0)
  one.body.fat -= fat_per_hop
  if one.plan() == Plan.save and has_found_a_perch(one, edit rng) { one.settle() }
}

// Those who have woken leave the grove a few at a time.
fn is_resting(one: Butterfly, edit rng: Rng) -> Bool {
  one.is_wintering() or (one.is_perched() and not rng.chance(0.07))
}

// Some go deeper into the grove than others.
fn has_found_a_perch(one: Butterfly, edit rng: Rng) -> Bool {
  continent.is_in_the_grove(one.position()) and rng.chance(0.15)
}

fn is_ready_to_lay(one: Butterfly) -> Bool {
  one.plan() == Plan.breed
    and one.body.wear >= days_to_mature
    and one.body.eggs_laid < most_eggs
    and one.body.fat > 2 * fat_per_egg
}

// She's likelier to lay where there are plenty of young leaves.
pub fn try_to_lay(
  edit one: Butterfly,
  id: Int,
  meadow: Meadow,
  day: Int,
  edit rng: Rng,
) -> Butterfly? {
  claim one.differs_only_in_eggs(old one)
  claim if result is some(egg) { egg.id == id and butterfly.was_just_laid(egg, one, meadow) }

  if not is_ready_to_lay(one) { return none }
  if not rng.chance(F64(flight.tender_leaves(meadow.at(one.position()))) / 800) { return none }
  egg = try one.lay_egg(id, meadow, day)
  one.body.eggs_laid += 1
  one.body.fat -= fat_per_egg
  egg
}
