// Where a butterfly has been, and where her mothers went before her. She has no position apart from
// the end of her route, so there's no way to move her that isn't written down.
import ./map { Point }

pub type Generation = Int where it >= 1

// It's only what she flew. It begins where her egg was laid, or where she was last set down.
pub type Route = List<Point> where it.size >= 1

// The latest time that the viewer carried her. `laid_at` is where she was before the first.
pub data Carry { kilometers: Int, day: Int, laid_at: Point }

// One butterfly's part in a relay. `roost` is the place in her route at which she settled in the
// grove, if she did. An ancestor's leg ends where and when she laid the next one's egg.
pub data Leg {
  generation: Generation,
  route: Route,
  roost: Size?,
  first_day: Int,
  last_day: Int,
  is_from_garden: Bool,
  carry: Carry? = none,
}

pub fn Leg.laid_at(self) -> Point { @carry?.laid_at else @route[0] }

pub fn Leg.end(self) -> Point { @route[@route.size - 1] }

pub fn Leg.kilometers(self) -> Int {
  var flown: F32 = 0
  for k in 1..@route.size {
    flown += (@route[k].place() - @route[k - 1].place()).length()
  }

  flown.to_int_clamped()
}

// A line that never goes back to the grove would otherwise grow without end.
pub const most_ancestors = 8

// `ancestors` runs from the oldest to her mother. It goes back to the last one who wintered.
pub type Lineage {
  pub readonly generation: Generation,
  pub readonly route: Route,
  pub readonly roost: Size? = none,
  pub readonly first_day: Int,
  pub readonly is_from_garden: Bool = false,
  pub readonly carry: Carry? = none,
  pub readonly ancestors: List<Frozen<Leg>>,
}
  // Only a founder has no mother, and each generation is one more than the one before it.
  claim @ancestors.is_empty() == (@generation == 1) and @ancestors.size <= most_ancestors
  claim every k, leg in @ancestors { leg.generation == @generation - @ancestors.size + k }
  // Each of them was laid where the one before her left off.
  claim every k in 1..@ancestors.size { @ancestors[k].laid_at() == @ancestors[k - 1].end() }
  claim if @ancestors.last() is some(mother) { @laid_at() == mother.end() }
  // A roost is a place on the route.
  claim if @roost is some(place) { place < @route.size }
  claim every leg in @ancestors {
    if leg.roost is some(place) { place < leg.route.size }
  }
  // No founder is from a garden.
  claim not (@generation == 1 and @is_from_garden)
  // The past is never rewritten. `carry_to` says what little it changes.
  claim every method except [carry_to] { keeps_the_past(old self, self) }

pub spec fn keeps_the_past(before: Lineage, after: Lineage) -> Bool {
  after.generation == before.generation
    and after.first_day == before.first_day
    and after.is_from_garden == before.is_from_garden
    and after.carry == before.carry
    and after.ancestors == before.ancestors
    and after.route.size >= before.route.size
    and after.route[..before.route.size] == before.route
}

// The daughter's ancestors are her mother, with the route that she has flown so far, and then her
// mother's own, as they were. They stop at one who wintered, or when there are too many.
pub spec fn descends_from(daughter: Lineage, mother: Lineage) -> Bool {
  count = daughter.ancestors.size
  daughter.generation == mother.generation + 1
    and daughter.route == [mother.position()]
    and daughter.roost is none
    and daughter.carry is none
    and count
      == (if mother.roost is none { min(mother.ancestors.size + 1, most_ancestors) } else { 1 })
    and daughter.ancestors[count - 1].value == mother.leg_until(daughter.first_day)
    and every back in 1..count {
      daughter.ancestors[count - 1 - back] == mother.ancestors[mother.ancestors.size - back]
    }
}

pub fn Lineage.founder(at: Point, day: Int) -> Lineage {
  Lineage { generation: 1, route: [at], first_day: day, ancestors: [] }
}

pub fn Lineage.position(self) -> Point { @route[@route.size - 1] }

pub fn Lineage.laid_at(self) -> Point { @carry?.laid_at else @route[0] }

// She has yet to fly, so her route starts again, and nothing that she flew is lost.
pub fn Lineage.carry_to(edit self, to: Point, day: Int) {
  proved require @route.size == 1
  claim was_carried(old self, self, to, day)

  @carry = Carry { kilometers: @position().kilometers_to(to), day, laid_at: @laid_at() }
  @route = [to]
}

pub spec fn was_carried(before: Lineage, after: Lineage, to: Point, day: Int) -> Bool {
  before.route.size == 1
    and after.route == [to]
    and after.laid_at() == before.laid_at()
    and after.carry is some(carry)
    and (carry.kilometers, carry.day) == (before.position().kilometers_to(to), day)
    and (after.generation, after.first_day) == (before.generation, before.first_day)
    and (after.roost, after.is_from_garden) == (before.roost, before.is_from_garden)
    and after.ancestors == before.ancestors
}

pub fn Lineage.fly_to(edit self, to: Point) {
  claim @route == old @route + [to]

  @route.push(to)
}

pub fn Lineage.settle(edit self) {
  claim @route == old @route

  @roost = @route.size - 1
}

fn Lineage.leg_until(self, day: Int) -> Leg {
  claim (result.generation, result.route, result.roost) == (@generation, @route, @roost)
  claim (result.first_day, result.last_day) == (@first_day, day)
  claim (result.is_from_garden, result.carry) == (@is_from_garden, @carry)

  Leg {
    generation: @generation,
    route: @route,
    roost: @roost,
    first_day: @first_day,
    last_day: day,
    is_from_garden: @is_from_garden,
    carry: @carry,
  }
}

pub fn Lineage.daughter(self, day: Int, is_from_garden: Bool = false) -> Lineage {
  claim descends_from(result, self) and result.first_day == day
  claim result.is_from_garden == is_from_garden

  kept = if @roost is none { min(@ancestors.size, most_ancestors - 1) } else { 0 }
  Lineage {
    generation: @generation + 1,
    route: [@position()],
    first_day: day,
    is_from_garden,
    ancestors: @ancestors[@ancestors.size - kept..] + [Frozen.of(@leg_until(day))],
  }
}

// What the page shows when she's touched: her ancestors' legs, and then her own so far.
pub fn Lineage.relay(self, today: Int) -> List<Leg> {
  claim result.size == @ancestors.size + 1 and result[@ancestors.size].route == @route
  claim every k, leg in @ancestors { result[k] == leg.value }
  claim result[@ancestors.size].roost == @roost and result[@ancestors.size].carry == @carry
  claim result[@ancestors.size].is_from_garden == @is_from_garden
  claim every k, leg in result { leg.generation == @generation - @ancestors.size + k }
  claim every k in 1..result.size { result[k].laid_at() == result[k - 1].end() }

  @ancestors.map(leg => leg.value) + [@leg_until(today)]
}

pub fn Lineage.has_a_garden_in_her_relay(self) -> Bool {
  claim result == any leg in @relay(0) { leg.is_from_garden }

  @is_from_garden or @ancestors.any(leg => leg.is_from_garden)
}
