// Milkweed and flowers. Each patch gets a small drawing, and tints the ground under it.
import math { tau }
import shading {
  Quad, Rgb, Rgba, Vec2, cos, direction, random, sin, smoothstep, srgb, transparent, vec2, white,
}
import ../rules/continent { distance_to_line }
import ../rules/meadow { Meadow }
import ../rules/patch { Amount, Patch }
import ./pen { Sheet, cover, ellipse, line, over, sepia }
import ./plots
import ./terrain { Spot }

const young_leaf = srgb(0x3f9440)
const old_leaf = srgb(0x9c8a35)
pub const leaf_ink = srgb(0x23452a)
const umbel = srgb(0xe08aa8)
const aster = srgb(0x9a6cc8)
const goldenrod = srgb(0xf2b81e)
const clover = srgb(0xe8709a)

// ## The wash

// Each of these runs from 0 to 1, except that a cold `spell` is negative. `old_leaves` is the part
// of `leaves` that has yellowed.
pub data Tint { leaves: F32, old_leaves: F32, nectar: F32, spell: F32 }
pub Tint is vector

const young_wash = srgb(0xb4e0a8)
const old_wash = srgb(0xeadfa4)
const flower_wash = srgb(0xf0d6e6)
const cold_wash = srgb(0x8fb8ee)
const warm_wash = srgb(0xf8a878)

fn share(amount: Amount) -> F32 { F32(amount) / F32(patch.full) }

pub fn ripeness(ground: Patch) -> F32 { F32(ground.age) / F32(patch.milkweed_lifetime) }

pub fn tint_of(ground: Patch) -> Tint {
  Tint {
    leaves: share(ground.leaves),
    old_leaves: share(ground.leaves) * smoothstep(0.35, 0.9, ripeness(ground)),
    nectar: share(ground.nectar),
    spell: F32(ground.spell) / F32(patch.strongest_spell),
  }
}

pub fn Tint.over(self, ground: Rgb, at: Vec2, spot: Spot, sheet: Sheet) -> Rgb {
  on_land = cover(-spot.to_coast, sheet.pixel)
  green = young_wash.mix(old_wash, @old_leaves / max(@leaves, 0.01))
  planted = ground.mix(flower_wash, pigment(@nectar, -spot.grain) * on_land * 0.85)
    * white.mix(green, pigment(@leaves, spot.grain) * on_land)

  // Spells are hatched, the cold one way and the warm the other.
  is_cold = @spell < 0
  slant = if is_cold { at.x + at.y } else { at.x - at.y }
  hatching = 0.5 + 0.3 * smoothstep(0.2, 0.9, sin(slant / (sheet.point * 1.5)))
  planted.mix(if is_cold { cold_wash } else { warm_wash }, @spell.abs() * hatching * on_land)
}

// A wash has a ragged edge, and is a little darker just inside it.
fn pigment(amount: F32, grain: F32) -> F32 {
  wet = amount * (1 + grain * 1.2)
  smoothstep(0.08, 0.11, wet) * (0.15 + amount * 0.75 + smoothstep(0.22, 0.11, wet) * 0.14)
}

// ## The drawings

// Milkweed that isn't in leaf is drawn as bare stalks, and flowers that aren't in bloom as seeds.
pub type Kind = milkweed | stalks | flowers | seeds

// `at` is the middle of the drawing, and `size` is half of its height.
pub data Sprig { kind: Kind, at: Vec2, size: F32, ripeness: F32 = 0, seed: F32 }

pub fn sprigs(meadow: Meadow) -> List<Sprig> {
  var found = List<Sprig>()
  for cell, ground in meadow.patches {
    seed = random(cell)
    if ground.flowers >= patch.least_stand {
      (kind, amount) = if ground.nectar > 0 {
        (Kind.flowers, ground.nectar)
      } else {
        (Kind.seeds, ground.flowers)
      }

      at = plots.of_flowers(cell)
      found.push(Sprig { kind, at, size: 12 + share(amount).sqrt() * 25, seed })
    }

    if ground.roots >= patch.least_stand {
      (kind, amount) = if ground.has_milkweed() {
        (Kind.milkweed, ground.leaves)
      } else {
        (Kind.stalks, ground.roots / 2)
      }

      at = plots.of_milkweed(cell)
      size = 10 + share(amount).sqrt() * 27
      found.push(Sprig { kind, at, size, ripeness: ripeness(ground), seed })
    }
  }

  found
}

pub fn Sprig.quad(self) -> Quad { Quad.square(@at, @size) }

pub fn Sprig.color_at(self, uv: Vec2, sheet: Sheet) -> Rgba {
  // Gusts run across the map from the west, and bend the top of each plant.
  upright = uv * 2 - 1
  gust = sin(sheet.seconds * 1.7 - @at.x / 160 + @seed * 2) * 0.035 + (@seed - 0.5) * 0.08
  at = vec2(upright.x - gust * (1 - upright.y).powi(2), upright.y)
  pixel = sheet.pixel / @size
  match @kind {
    :milkweed => milkweed(at, @ripeness, pixel)
    :stalks => stalks(at, pixel)
    :flowers => flowers(at, @seed, pixel)
    :seeds => over(
      transparent,
      sepia,
      cover(min((at - 0.2).length(), (at + 0.2).length()) - 0.09, pixel) * 0.4,
    )
  }
}

pub fn green_of(ripe: F32) -> Rgb { young_leaf.mix(old_leaf, smoothstep(0.35, 0.9, ripe)) }

// Three pairs of leaves, with a head of pink flowers in the middle of its life.
fn milkweed(at: Vec2, ripe: F32, pixel: F32) -> Rgba {
  var leaves: F32 = 9
  for pair in 0..3 {
    from_stem = vec2(at.x.abs(), at.y - 0.62 + F32(pair) * 0.46)
    length = 0.36 - F32(pair) * 0.055
    along_leaf = from_stem.rotate(direction(0.45 + F32(pair) * 0.22 - ripe * 0.12))
    leaves = min(leaves, ellipse(along_leaf - vec2(length, 0), vec2(length, 0.145)))
  }

  stem = line(distance_to_line(at, vec2(0, 0.95), vec2(0, -0.6)), 0.07, pixel)
  bloom = smoothstep(0.12, 0.25, ripe) * smoothstep(0.8, 0.65, ripe)
  head = (at - vec2(0, -0.68)).length() - 0.2 * bloom - cos(at.x * 40) * cos(at.y * 40) * 0.02
  leafy = over(transparent, green_of(ripe), cover(leaves, pixel) * 0.9)
  inked = over(leafy, leaf_ink, max(stem * 0.9, line(leaves, 0.03, pixel) * 0.7))
  over(inked, umbel, cover(head, pixel) * bloom)
}

fn stalks(at: Vec2, pixel: F32) -> Rgba {
  distance = min(
    distance_to_line(at, vec2(0, 0.8), vec2(0, -0.5)),
    distance_to_line(vec2(at.x.abs(), at.y), vec2(0, 0.3), vec2(0.36, -0.2)),
  )
  over(transparent, sepia, line(distance, 0.11, pixel) * 0.6)
}

// Three blossoms, all of one color.
fn flowers(at: Vec2, seed: F32, pixel: F32) -> Rgba {
  petal = if seed < 0.42 { aster } else if seed < 0.78 { goldenrod } else { clover }
  var color = transparent
  for k in 0..3 {
    offset = at - direction(F32(k) * tau / 3 + seed * 40) * 0.46
    radius = (0.34 - F32(k) * 0.045) * (0.84 + cos(offset.y.atan2(offset.x) * 5) * 0.16)
    color = over(color, petal, cover(offset.length() - radius, pixel) * 0.95)
    color = over(color, sepia, cover(offset.length() - 0.07, pixel) * 0.7)
  }

  color
}
