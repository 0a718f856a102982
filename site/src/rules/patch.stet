// One cell of the map, with its plants and the air above it.
import ./calendar
import ./instinct { PlantAge, Reading, Seconds, Warmth }

pub const full = 1000
pub type Amount = Int where 0 <= it <= full

// A spell is warmth that the viewer has added or taken away, in tenths of a degree.
pub const strongest_spell = 120
pub type Spell = Int where -strongest_spell <= it <= strongest_spell

pub type Shoots = dormant | growing

pub const milkweed_lifetime = 155
const sprouting_warmth = 110
const blooming_warmth = 70
const killing_frost = 20
const first_sprouting = calendar.day_of(:february, 20)
const last_sprouting = calendar.day_of(:august, 1)

// `roots` and `flowers` are what's planted, and last through the winter. `leaves` and `nectar` are
// what there is to eat today. It `has_seed` from a sowing in the cold until that comes up.
pub type Patch {
  pub readonly is_land: Bool,
  wild_roots: Amount,
  wild_flowers: Amount,
  pub readonly roots: Amount,
  pub readonly flowers: Amount,
  pub readonly leaves: Amount = 0,
  pub readonly nectar: Amount = 0,
  pub readonly shoots: Shoots = :dormant,
  has_come_up_this_year: Bool = false,
  has_seed: Bool = false,
  pub readonly age: PlantAge = 0,
  pub readonly daylight: Seconds = 0,
  pub readonly warmth: Warmth = 0,
  pub readonly spell: Spell = 0,
}
  // Nothing grows on water, and there's nothing to eat where nothing is planted.
  claim @is_land or (@roots == 0 and @flowers == 0)
  claim @leaves <= @roots and @nectar <= @flowers
  claim @leaves == 0 or @shoots == :growing
  claim every method { @wild_roots == old @wild_roots }
  // No brush and no caterpillar takes the seed away.
  claim every pub method except [pass_day] {
    if old @has_seed { @has_seed }
  }

pub fn Patch.land(roots: Amount, flowers: Amount) -> Patch {
  Patch { is_land: true, wild_roots: roots, wild_flowers: flowers, roots, flowers }
}

pub fn Patch.water() -> Patch {
  Patch { is_land: false, wild_roots: 0, wild_flowers: 0, roots: 0, flowers: 0 }
}

// Fewer leaves than this are only stubble, which the viewer would take for bare ground.
pub const least_stand = 50

pub fn Patch.has_milkweed(self) -> Bool {
  claim result == (@is_land and @roots > 0 and @shoots == :growing and @leaves >= least_stand)

  @leaves >= least_stand
}

// It goes by what's planted, so a garden is still one when it's out of leaf.
pub fn Patch.is_garden(self) -> Bool { @roots > @wild_roots }

pub fn Patch.reading(self) -> Reading {
  claim result.daylight == @daylight and result.warmth == @warmth
  claim if @has_milkweed() { result.plant_age == @age } else { result.plant_age is none }

  Reading {
    daylight: @daylight,
    warmth: @warmth,
    plant_age: if @has_milkweed() { @age } else { none },
  }
}

// ## The days

pub fn Patch.pass_day(edit self, day: Int, daylight: Seconds, warmth: Warmth) {
  // No garden makes itself.
  claim if @is_garden() { old @is_garden() }

  @spell -= @spell.clamp(-2, 2)
  @daylight = daylight
  @warmth = (warmth + @spell).clamp(-900, 900)
  if not @is_land { return }

  @go_wild()
  @grow_milkweed(day % calendar.days_per_year)
  @nectar = if @warmth >= blooming_warmth {
    min(@nectar + @flowers.ceil_div(12), @flowers)
  } else {
    max(@nectar - 60, 0)
  }
}

// Left alone, a garden or a mown field goes back to what it was within three years.
fn Patch.go_wild(edit self) {
  if not @is_land { return }
  @roots += (@wild_roots - @roots).clamp(-1, 1)
  @flowers += (@wild_flowers - @flowers).clamp(-1, 1)
  @leaves = min(@leaves, @roots)
  @nectar = min(@nectar, @flowers)
}

// Milkweed comes up from its roots once each year, whether or not what was sown is still standing.
// Seed comes up even if the roots already have.
fn Patch.grow_milkweed(edit self, day_of_year: Int) {
  if day_of_year < first_sprouting { @has_come_up_this_year = false }
  is_spring = first_sprouting <= day_of_year <= last_sprouting
  if is_spring and @warmth >= sprouting_warmth and (@has_seed or not @has_come_up_this_year) {
    // This year's shoots don't lose a day's growth to the seed.
    if @has_come_up_this_year and @shoots == :growing { @put_out_leaves() }
    (@shoots, @age, @has_come_up_this_year, @has_seed) = (:growing, 0, true, false)
    return
  }

  if @shoots == :dormant { return }
  if @warmth <= killing_frost or @age >= milkweed_lifetime {
    (@shoots, @leaves) = (:dormant, 0)
  } else {
    @age += 1
    @put_out_leaves()
  }
}

fn Patch.put_out_leaves(edit self) {
  proved require @shoots == :growing

  @leaves = min(@leaves + @roots.ceil_div(24), @roots)
}

// ## Feeding

// A butterfly can eat from a patch, but she can't plant it or change its weather.
pub spec fn was_only_eaten(before: Patch, after: Patch) -> Bool {
  after.leaves <= before.leaves
    and (after.is_land, after.roots, after.shoots) == (before.is_land, before.roots, before.shoots)
    and (after.daylight, after.warmth, after.age) == (before.daylight, before.warmth, before.age)
}

// Each of these returns how much there was to take.
pub fn Patch.graze(edit self, appetite: Amount) -> Amount {
  claim result == min(appetite, old @leaves) and @leaves == old @leaves - result

  eaten = min(appetite, @leaves)
  @leaves -= eaten
  eaten
}

pub fn Patch.sip(edit self, thirst: Amount) -> Amount {
  claim result == min(thirst, old @nectar) and @nectar == old @nectar - result

  drunk = min(thirst, @nectar)
  @nectar -= drunk
  drunk
}

// ## The viewer's brushes

pub type Brush = milkweed | flowers | mow | chill | warm

pub fn Patch.paint(edit self, brush: Brush, amount: Amount) {
  claim if @is_garden() and brush != :milkweed { old @is_garden() }

  if not @is_land or amount == 0 { return }
  match brush {
    :milkweed => @sow_milkweed(amount)
    :flowers => {
      @flowers = min(@flowers + amount, full)
      if @warmth >= blooming_warmth { @nectar = min(@nectar + amount, @flowers) }
    }
    :mow => {
      (@roots, @leaves) = (max(@roots - amount, 0), max(@leaves - amount, 0))
      (@flowers, @nectar) = (max(@flowers - amount, 0), max(@nectar - amount, 0))
    }
    :chill => @spell = max(@spell - amount.ceil_div(8), -strongest_spell)
    :warm => @spell = min(@spell + amount.ceil_div(8), strongest_spell)
  }
}

// In mild weather it comes up at once, and makes the patch younger. In the cold it adds roots, and
// on leafless ground it leaves seed, which waits for a warm day in spring.
fn Patch.sow_milkweed(edit self, amount: Amount) {
  require @is_land and amount > 0

  @roots = min(@roots + amount, full)
  if @warmth < blooming_warmth {
    if not @has_milkweed() { @has_seed = true }
    return
  }

  @shoots = :growing
  @age = @age * @leaves / (@leaves + amount)
  @leaves = min(@leaves + amount, @roots)
}

// ## What becomes of a sowing in the cold

// From 20 February to 1 August, and 11 °C or more.
spec fn Patch.is_right_for_shoots(self, day: Int) -> Bool {
  50 <= day % 365 <= 212 and @warmth >= 110
}

spec data Weather { day: Size, warmth: Warmth }

spec fn after_days(patch: Patch, days: [Weather]) -> Patch {
  last = days.last() else return patch
  var later = after_days(patch, days[..days.size - 1])
  later.pass_day(last.day, 0, last.warmth)
  later
}

spec fn after_sowing(patch: Patch, amount: Amount) -> Patch {
  var sown = patch
  sown.paint(:milkweed, amount)
  sown
}

// Whatever the patch has been through, what's sown on leafless ground in the cold comes up on the
// first day that's right for shoots.
pub proof fn a_cold_sowing_comes_up(patch: Patch, amount: Amount, days: [Weather]) {
  require patch.is_land and not patch.has_milkweed() and patch.warmth < 70 and amount > 0

  spec sown = after_sowing(patch, amount)

  require days.size > 0 and every k in 0..days.size {
    after_days(sown, days[..k + 1]).is_right_for_shoots(days[k].day) == (k == days.size - 1)
  }

  claim after_days(sown, days).shoots == :growing and after_days(sown, days).age == 0

  seed_keeps(sown, days, days.size - 1)
}

proof fn seed_keeps(sown: Patch, days: [Weather], count: Int) {
  require sown.is_land and sown.has_seed and 0 <= count <= days.size
  require every k in 0..count {
    not after_days(sown, days[..k + 1]).is_right_for_shoots(days[k].day)
  }

  claim after_days(sown, days[..count]).is_land and after_days(sown, days[..count]).has_seed

  if count > 0 { seed_keeps(sown, days, count - 1) }
}
