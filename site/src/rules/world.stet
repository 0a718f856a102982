// The continent and everything that lives on it, one tick at a time.
import math { tau }
import random { Rng }
import shading { direction }
import ./butterfly { Butterfly }
import ./calendar { ticks_per_day }
import ./continent
import ./ledger { Ledger }
import ./life
import ./map { Point }
import ./meadow { Meadow, Stroke }
import ./rescue

// Founders fly in on this day of the first year, and of any year that finds no butterflies left.
pub const founding_day = calendar.day_of(:march, 5)
pub const founder_count = 140

// No more eggs are laid while there are this many. Predators usually keep the number far lower.
pub const most_butterflies = 3000

// `butterflies` has those of every stage, in the order that their eggs were laid.
pub type World {
  pub readonly meadow: Meadow,
  pub readonly butterflies: List<Butterfly> = [],
  pub readonly tick: Int,
  pub readonly ledger: Ledger = Ledger(),
  next_id: Int = 0,
  rng: Rng,
}
  // No two share an id, and none is given out twice.
  claim every later in 0..@butterflies.size {
    every earlier in 0..later { @butterflies[earlier].id < @butterflies[later].id }
  }
  claim every one in @butterflies { one.id < @next_id }
  // A daughter comes after her mother.
  claim every one in @butterflies {
    if one.mother_id is some(mother_id) { mother_id < one.id }
  }
  // The young have never flown.
  claim every one in @butterflies {
    if one.choice is none { one.lineage.route.size == 1 }
  }
  // There are never more than the limit.
  claim @butterflies.size <= 3000
  // Everyone is accounted for, in the year that it is.
  claim @ledger.this_year.alive == @butterflies.size
  claim @tick >= 0 and @ledger.this_year.year == calendar.year_of(@day())
  claim every method { @next_id >= old @next_id }
  // Only the passing of time, or a carry, changes a butterfly.
  claim every pub method except [step, run_until, carry] {
    identical((@butterflies, @ledger), old (@butterflies, @ledger)) and @tick == old @tick
  }

pub fn World.new(seed: Int) -> World {
  claim every one in result.butterflies { one.has_just_flown_in(result.meadow) }

  var world = World {
    meadow: Meadow(founding_day),
    tick: founding_day * ticks_per_day,
    rng: random.new(seed),
  }

  world.add_founders()
  world
}

pub fn World.day(self) -> Int { @tick / ticks_per_day }

// The same with its fraction.
pub fn World.time(self) -> F32 { F32(@tick) / F32(ticks_per_day) }

pub fn World.paint(edit self, stroke: Stroke) { @meadow.paint(stroke) }

// If she's on stalks and there's milkweed within reach, she's set down on the best of it.
pub fn World.carry(edit self, id: Int) {
  claim @is_after_carrying(old self, id)

  // Whoever has moved is on dry land, on milkweed that's in leaf, and no more than 120 km away.
  claim every k, one in @butterflies {
    was_at = (old @butterflies)[k].position()
    if one.position() != was_at {
      continent.is_ashore(one.position())
        and @meadow.patches[one.position().cell()].has_milkweed()
        and was_at.squared_distance_to(one.position()) <= 120 * 120
    }
  }

  k = @butterflies.find_where(one => one.id == id) else return
  to = rescue.destination(@butterflies[k], @meadow) else return
  @butterflies[k].carry_to(to, @day())
}

// She has moved if she could. Nobody else has, and nothing else has changed, not even luck.
pub spec fn World.is_after_carrying(self, before: World, id: Int) -> Bool {
  identical((@meadow, @ledger, @rng), (before.meadow, before.ledger, before.rng))
    and (@tick, @next_id) == (before.tick, before.next_id)
    and @butterflies.size == before.butterflies.size
    and every k, one in before.butterflies {
      if one.id == id and rescue.destination(one, @meadow) is some(to) {
        @butterflies[k].was_carried(one, to, @day())
      } else {
        identical(@butterflies[k], one)
      }
    }
}

spec fn World.is_dawn(self) -> Bool { @tick % ticks_per_day == 0 }

spec fn World.is_founding_dawn(self) -> Bool {
  @is_dawn() and @day() % calendar.days_per_year == founding_day
}

// The dawn brought a hard frost, or she was an egg whose milkweed had died back or been mown away.
// Caterpillars may eat a patch bare just after an egg's turn, so that can't be told from here.
spec fn World.was_deadly_to(self, before: Butterfly) -> Bool {
  ground = @meadow.patches[before.position().cell()]
  is_bare = ground.shoots == :dormant or ground.roots == 0
  ground.warmth < -20 or (life.stage(before) == :egg and is_bare)
}

// She keeps her past and flies one hop at most. Her mind changes only at dawn, by what's under her.
spec fn World.has_carried_on(self, before: Butterfly, one: Butterfly) -> Bool {
  one.is_still(before)
    and one.hopped_or_stayed(before)
    and if @is_dawn() {
      one.felt_one_day(before, @meadow)
        and one.chose_by_her_memory(before, @day())
        and not @was_deadly_to(before)
    } else {
      one.thinks_as(before)
    }
}

pub fn World.step(edit self) {
  spec first_new_id = old @next_id
  claim @tick == old @tick + 1

  // Anyone who was here before is still herself.
  claim every one in @butterflies {
    if one.id < first_new_id {
      any before in old @butterflies { @has_carried_on(before, one) }
    }
  }

  // A newcomer with a mother has just been laid, by someone who's here.
  claim every one in @butterflies {
    if one.id >= first_new_id and one.mother_id is not none {
      any mother in @butterflies { butterfly.was_just_laid(one, mother, @meadow) }
    }
  }

  // A newcomer with none is a founder, who came on the founding day and found nobody left.
  claim every one in @butterflies {
    if one.id >= first_new_id and one.mother_id is none {
      one.has_just_flown_in(@meadow)
        and @is_founding_dawn()
        and every other in @butterflies { other.id >= first_new_id }
    }
  }

  // No adult dies without a cause, and only the living are kept.
  claim if (old @butterflies).all(one => one.is_alive()) { @butterflies.all(one => one.is_alive()) }

  claim every before in old @butterflies {
    if before.is_alive() and life.is_out_of_danger(before, @meadow) {
      any one in @butterflies { one.id == before.id }
    }
  }

  // Founders do come if they're needed. Between dawns nobody vanishes, and nothing grows.
  claim if @is_founding_dawn() { not @butterflies.is_empty() }
  claim if not @is_dawn() {
    @meadow.is_left_from(old @meadow)
      and @butterflies.size >= old @butterflies.size
      and every k, before in old @butterflies { @butterflies[k].id == before.id }
  }

  @move_the_clock_on()
  if @tick % ticks_per_day == 0 { @pass_day() }
  @forage()
  @lay_eggs()
}

// This is for tests. The page has to see every tick, so app.stet rules it out.
pub fn World.run_until(edit self, day: Int) {
  while @day() < day { @step() }
}

// The year turns before the dawn of 1 January does anything.
fn World.move_the_clock_on(edit self) {
  claim @tick == old @tick + 1 and @next_id == old @next_id
  claim identical(@butterflies, old @butterflies) and identical(@meadow, old @meadow)

  @tick += 1
  if @tick % (calendar.days_per_year * ticks_per_day) == 0 { @ledger.turn_the_year() }
}

fn World.pass_day(edit self) {
  spec first_new_id = old @next_id
  spec is_founding_day = old @day() % calendar.days_per_year == founding_day
  claim @tick == old @tick and @butterflies.all(one => one.is_alive())
  claim if is_founding_day { not @butterflies.is_empty() }
  claim every one in @butterflies {
    if one.id < first_new_id {
      any before in old @butterflies {
        one.is_still(before)
          and one.lineage == before.lineage
          and one.felt_one_day(before, @meadow)
          and one.chose_by_her_memory(before, @day())
          and not @was_deadly_to(before)
      }
    }
  }

  claim every one in @butterflies {
    if one.id >= first_new_id {
      is_founding_day
        and one.has_just_flown_in(@meadow)
        and not one.is_flying()
        and every other in @butterflies { other.id >= first_new_id }
    }
  }

  claim every before in old @butterflies {
    if before.is_alive() and life.is_out_of_danger(before, @meadow) {
      any one in @butterflies { one.id == before.id }
    }
  }

  day = @day()
  @meadow.pass_day(day)
  @live_through_the_day()
  @remove_the_dead()
  if @butterflies.is_empty() and day % calendar.days_per_year == founding_day { @add_founders() }
}

fn World.live_through_the_day(edit self) {
  claim (@tick, @next_id, @butterflies.size) == old (@tick, @next_id, @butterflies.size)
  claim @meadow.is_left_from(old @meadow)
  claim every k, one in @butterflies {
    before = (old @butterflies)[k]
    one.is_still(before)
      and one.lineage == before.lineage
      and one.felt_one_day(before, @meadow)
      and one.chose_by_her_memory(before, @day())
      and if life.is_out_of_danger(before, @meadow) { one.is_alive() == before.is_alive() }
  }

  claim every k, before in old @butterflies {
    if life.cannot_live_in(before, old @meadow) { not @butterflies[k].is_alive() }
  }

  day = @day()

  // Wasps and flies multiply along with the caterpillars that they feed on.
  danger = 0.036 + (F64(@butterflies.size) / F64(most_butterflies)).powi(4) * 0.4
  for edit one in @butterflies {
    life.pass_day(edit one, edit @meadow, day, danger, edit @rng)
  }
}

fn World.remove_the_dead(edit self) {
  claim (@tick, @next_id) == old (@tick, @next_id) and identical(@meadow, old @meadow)
  claim identical(@butterflies, (old @butterflies).filter(one => one.is_alive()))

  @ledger.add_the_dead(@butterflies)
  @butterflies.retain(one => one.is_alive())
}

fn World.forage(edit self) {
  claim (@tick, @next_id, @butterflies.size) == old (@tick, @next_id, @butterflies.size)
  claim @meadow.is_left_from(old @meadow) and @meadow.has_the_leaves_of(old @meadow)
  claim every k, one in @butterflies {
    before = (old @butterflies)[k]
    one.is_still(before)
      and one.thinks_as(before)
      and one.hopped_or_stayed(before)
      and one.is_alive() == before.is_alive()
  }

  time = @time()
  for edit one in @butterflies { life.forage(edit one, edit @meadow, time, edit @rng) }
}

fn World.lay_eggs(edit self) {
  // Each newcomer was laid on this world's milkweed, by one who was already here.
  spec mothers = old @butterflies.size
  claim identical(@meadow, old @meadow) and @tick == old @tick and @butterflies.size >= mothers
  claim every k in mothers..@butterflies.size {
    @butterflies[k].id >= old @next_id and any m in 0..mothers {
      butterfly.was_just_laid(@butterflies[k], @butterflies[m], @meadow)
    }
  }

  claim every k, before in old @butterflies { @butterflies[k].differs_only_in_eggs(before) }

  // Each is written down as an egg.
  spec account = old @ledger.this_year
  claim @ledger.this_year.eggs == account.eggs + @butterflies.size - mothers
  claim @ledger.this_year.founders == account.founders

  day = @day()
  for k in 0..@butterflies.size {
    if @butterflies.size >= most_butterflies { return }
    egg = life.try_to_lay(edit @butterflies[k], @next_id, @meadow, day, edit @rng) else continue
    @ledger.add_newcomer(egg)
    @butterflies.push(egg)
    @next_id += 1
  }
}

fn World.add_founders(edit self) {
  proved require @butterflies.is_empty()
  claim identical(@meadow, old @meadow) and @tick == old @tick
  claim @butterflies.size == founder_count
  claim @ledger.this_year.founders == old @ledger.this_year.founders + founder_count
  claim @ledger.this_year.eggs == old @ledger.this_year.eggs
  claim every one in @butterflies {
    one.id >= old @next_id and one.has_just_flown_in(@meadow) and not one.is_flying()
  }

  for _ in 0..founder_count {
    (angle, depth) = @rng.float32_pair()
    perch = continent.grove + direction(angle * tau) * (depth * continent.grove_radius)
    var founder = Butterfly.founder(@next_id, Point.nearest(perch), @meadow, @day())
    founder.settle()
    founder.decide(@day())
    (founder.body.fat, founder.body.heading) = (life.most_fat / 3, angle * tau)
    @ledger.add_newcomer(founder)
    @butterflies.push(founder)
    @next_id += 1
  }
}
