// The continent and everything that lives on it, one tick at a time.
import math { tau }
import random { Rng }
import shading { direction }
import ./butterfly { Butterfly }
import ./calendar { ticks_per_day }
import ./continent
import ./life
import ./map { Point }
import ./meadow { Meadow, Stroke }

// Founders fly in on this day of the first year, and of any year that finds no butterflies left.
pub const founding_day = calendar.day_of(:march, 5)
pub const founder_count = 140

// No more eggs are laid while there are this many. Predators usually keep the number far lower.
pub const most_butterflies = 3000

// `butterflies` has those of every stage, in the order that their eggs were laid.
pub type World {
  pub readonly meadow: Meadow,
  pub readonly butterflies: List<Butterfly> = [],
  pub readonly tick: Int,
  next_id: Int = 0,
  rng: Rng,
}

pub fn World.new(seed: Int) -> World {
  var world = World {
    meadow: Meadow(founding_day),
    tick: founding_day * ticks_per_day,
    rng: random.new(seed),
  }

  world.add_founders()
  world
}

pub fn World.day(self) -> Int { @tick / ticks_per_day }

// The same with its fraction.
pub fn World.time(self) -> F32 { F32(@tick) / F32(ticks_per_day) }

pub fn World.paint(edit self, stroke: Stroke) { @meadow.paint(stroke) }

pub fn World.step(edit self) {
  @tick += 1
  if @tick % ticks_per_day == 0 { @pass_day() }
  time = @time()
  for edit one in @butterflies { life.forage(edit one, edit @meadow, time, edit @rng) }
  @lay_eggs()
}

pub fn World.run_until(edit self, day: Int) {
  while @day() < day { @step() }
}

fn World.pass_day(edit self) {
  day = @day()
  @meadow.pass_day(day)

  // Wasps and flies multiply along with the caterpillars that they feed on.
  danger = 0.036 + (F64(@butterflies.size) / F64(most_butterflies)).powi(4) * 0.4
  for edit one in @butterflies {
    life.pass_day(edit one, edit @meadow, day, danger, edit @rng)
  }

  @butterflies.retain(one => one.body.is_alive)
  if @butterflies.is_empty() and day % calendar.days_per_year == founding_day { @add_founders() }
}

fn World.lay_eggs(edit self) {
  // Each newcomer was laid on this world's milkweed, by one who was already here.
  spec mothers = old @butterflies.size
  claim identical(@meadow, old @meadow)
  claim every k in mothers..@butterflies.size {
    any m in 0..mothers {
      butterfly.was_just_laid(@butterflies[k], @butterflies[m], @meadow)
    }
  }

  day = @day()
  for k in 0..@butterflies.size {
    if @butterflies.size >= most_butterflies { return }
    egg = life.try_to_lay(edit @butterflies[k], @next_id, @meadow, day, edit @rng) else continue
    @butterflies.push(egg)
    @next_id += 1
  }
}

fn World.add_founders(edit self) {
  for _ in 0..founder_count {
    (angle, depth) = @rng.float32_pair()
    perch = continent.grove + direction(angle * tau) * (depth * continent.grove_radius)
    var founder = Butterfly.founder(@next_id, Point.nearest(perch), @meadow, @day())
    founder.settle()
    founder.decide(@day())
    (founder.body.fat, founder.body.heading) = (life.most_fat / 3, angle * tau)
    @butterflies.push(founder)
    @next_id += 1
  }
}
