// The leaf under each egg and caterpillar. She may be anywhere in her patch, and a relay has to
// find her there, so the patch's milkweed puts out a leaf to where she is.
import shading { Quad, Rgba, Vec2, direction, sin, transparent, vec2 }
import ../rules/butterfly { Butterfly }
import ../rules/continent { distance_to_line }
import ../rules/life
import ../rules/map { Point }
import ../rules/world { World }
import ./pen { Sheet, cover, ellipse, line, over }
import ./plants
import ./plots

// `id` is hers, and `at` is the middle of the leaf. Its stalk starts at `stem`, on the plant. It's
// nibbled away beyond the box from `low` to `high`, which are measured from its middle.
pub data Leaf {
  id: Int,
  at: Vec2,
  stem: Vec2,
  heading: F32,
  ripeness: F32,
  low: Vec2 = vec2(-99, -99),
  high: Vec2 = vec2(99, 99),
}

// Half of its length and of its width, in kilometers. Close up, the largest caterpillar fits on it.
const radii = vec2(17, 9)

// Even the smallest plant's stem passes through here.
fn stem_near(point: Point) -> Vec2 { plots.of_milkweed(point.cell()) + vec2(0, 10) }

// A leaf points away from its plant, and she lies along it.
pub fn heading_at(point: Point) -> F32 {
  outward = point.place() - stem_near(point)
  outward.y.atan2(outward.x)
}

spec fn needs_a_leaf(one: Butterfly, world: World) -> Bool {
  life.stage(one) is :egg | :caterpillar
    and world.meadow.patches[one.position().cell()].has_milkweed()
}

spec fn Leaf.is_under(self, one: Butterfly) -> Bool {
  @id == one.id and identical(@at, one.position().place())
}

// Making every leaf takes a while, so with `only`, it makes just the one for that id.
pub fn under_the_young(world: World, only: Int? = none) -> List<Leaf> {
  claim every one in world.butterflies {
    if needs_a_leaf(one, world) and (only is none or only == one.id) {
      any leaf in result { leaf.is_under(one) }
    }
  }

  // No leaf is drawn for one whose patch has none.
  claim every leaf in result {
    any one in world.butterflies { needs_a_leaf(one, world) and leaf.is_under(one) }
  }

  var found = List<Leaf>(), hungry = List<Vec2>()
  for one in world.butterflies {
    if life.stage(one) is :chrysalis | :adult { continue }
    point = one.position()
    ground = world.meadow.at(point)
    if not ground.has_milkweed() {
      hungry.push(point.place())
      continue
    }

    if only is some(id) and one.id != id { continue }
    found.push(Leaf {
      id: one.id,
      at: point.place(),
      stem: stem_near(point),
      heading: heading_at(point),
      ripeness: plants.ripeness(ground),
    })
  }

  for edit leaf in found { leaf.stop_short_of(hungry) }
  found
}

pub fn under(one: Butterfly, world: World) -> Leaf? {
  if life.stage(one) is :chrysalis | :adult { return none }
  under_the_young(world, only: one.id).first()
}

// A leaf can reach into the next patch, where there may be young who have none. It leaves them this
// much room, or half of the gap if that's less.
const elbow_room: F32 = 7

fn Leaf.stop_short_of(edit self, hungry: [Vec2]) {
  claim @id == old @id and identical(@at, old @at)

  for place in hungry {
    gap = place - @at
    apart = max(gap.x.abs(), gap.y.abs())
    if apart > radii.x + elbow_room { continue }
    edge = max(apart - elbow_room, apart / 2)
    if gap.x == apart { @high.x = min(@high.x, edge) }
    if gap.y == apart { @high.y = min(@high.y, edge) }
    if gap.x == -apart { @low.x = max(@low.x, -edge) }
    if gap.y == -apart { @low.y = max(@low.y, -edge) }
  }
}

// About how far it is to the leaf's edge, which is negative inside. It narrows toward its tip.
pub fn Leaf.distance_to(self, place: Vec2) -> F32 {
  offset = place - @at
  along = offset.rotate(direction(-@heading))
  whole = ellipse(along, vec2(radii.x, radii.y - min(along.x, radii.x) * 0.1))
  beyond = (@low - offset).max(offset - @high)
  bites = sin((offset.x + offset.y) * 0.7).abs() * 1.3
  max(whole, max(beyond.x, beyond.y) + bites)
}

// Its stalk runs on as a midrib, to here.
fn Leaf.rib_end(self) -> Vec2 { @at + direction(@heading) * 12 }

pub fn Leaf.quad(self) -> Quad { Quad.stroke(@stem, @rib_end(), radii.x * 1.3) }

pub fn Leaf.color_at(self, place: Vec2, sheet: Sheet) -> Rgba {
  blade = @distance_to(place)
  stalk = line(distance_to_line(place, @stem, @rib_end()), 0.9, sheet.pixel)
  leafy = over(transparent, plants.green_of(@ripeness), cover(blade, sheet.pixel))
  over(leafy, plants.leaf_ink, max(stalk * 0.8, line(blade, 1, sheet.pixel) * 0.7))
}
