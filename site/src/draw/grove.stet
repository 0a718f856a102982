// The winter grove, and the round inset in the sea that shows its tallest fir from close by.
import shading {
  Quad, Rgb, Rgba, Vec2, cos, direction, mix, noise, random, saturate, sin, smoothstep, srgb,
  transparent, vec2,
}
import ../rules/butterfly { Butterfly }
import ../rules/continent { distance_to_line, grove, grove_radius }
import ./pen { Sheet, cover, line, over, paper, scatter, sepia }
import ./wings { Figure }

pub const inset = vec2(3830, 3080)
pub const inset_radius: F32 = 590

const high_sky = srgb(0xb9d0d8)
const low_sky = srgb(0xfbe9c4)
const far_fir = srgb(0x9db8ac)
const dark_fir = srgb(0x16382f)
const lit_fir = srgb(0x4b7d58)
const bark = srgb(0x55402f)

// ## A fir
// It's measured from its middle, and is about 1.6 high. Its boughs hang in tiers.

const tiers = 8

fn hem_height(tier: F32) -> F32 { -0.66 + tier * 0.172 }

fn tier_width(tier: F32) -> F32 { 0.1 + tier * 0.076 }

// The boughs sag toward their tips. `outward` is 0 at the trunk and 1 at a tip.
fn sag(outward: F32) -> F32 { outward * outward * 0.06 }

fn distance_to_tier(at: Vec2, tier: F32) -> F32 {
  outward = at.x.abs() / tier_width(tier)
  needles = noise(vec2(at.x * 46 - at.x.sign() * at.y * 30, tier * 7)) * 0.05
    + cos(at.x * 21 + tier * 2) * 0.012
  hem = hem_height(tier) + sag(outward)
  top = hem - 0.27 * (1 - outward.pow(0.7))
  max(at.y - hem - needles, top - at.y + needles * 0.3)
}

// `haze` fades it into the distance.
fn paint_fir(under: Rgba, at: Vec2, haze: F32, pixel: F32) -> Rgba {
  if at.x.abs() > 0.7 { return under }
  trunk = max(at.x.abs() - 0.018 - at.y * 0.022, max(-at.y, at.y - 1))
  var color = over(under, bark.mix(far_fir, haze), cover(trunk, pixel))
  for k in 0..tiers {
    tier = F32(tiers - 1 - k)
    light = saturate((at.y - hem_height(tier)) * 4.5 + 0.75 - at.x * 0.5)
    green = dark_fir.mix(lit_fir, light * light).mix(far_fir, haze)
    color = over(color, green, cover(distance_to_tier(at, tier), pixel))
  }

  color
}

// ## The sleepers

// The lower tiers are wider, so they take more of them.
pub fn perch_of(id: Int) -> Vec2 {
  tier = (random(id + 5).pow(0.62) * F32(tiers)).floor()
  spread = scatter(id + 6)
  at = vec2(
    spread.x * tier_width(tier) * 0.94,
    hem_height(tier) + sag(spread.x.abs()) + spread.y * 0.045,
  )
  inset + at * inset_radius
}

// A new arrival flutters in from the side that faces the grove.
pub fn sleeper(one: Butterfly, progress: F32) -> Figure {
  (perch, seed) = (perch_of(one.id), random(one.id))
  door = inset + direction(3.3 + seed * 0.9) * (inset_radius * 0.93)
  landed = smoothstep(0, 16, F32(one.body.ticks_at_rest) + progress)
  flutter = direction(landed * 9 + seed * 20) * (sin(landed * 3.14) * 35)
  Figure {
    id: one.id,
    stage: :adult,
    at: door.mix(perch, landed) + flutter,
    heading: mix(0.3, -1.57 + (seed - 0.5) * 1.6, landed * landed),
    size: 38 * saturate(landed * 12),
    pace: if landed == 1 and one.is_wintering() { 0.12 } else { 1 },
    seed,
  }
}

// ## The drawing

// One quad covers the grove, the inset and the lines that join them.
pub fn quad() -> Quad {
  (west, east) = (grove.x - grove_radius * 2, inset.x + inset_radius * 1.1)
  Quad.rectangle(vec2((west + east) / 2, inset.y), vec2(east - west, inset_radius * 2.2), 0)
}

pub fn color_at(at: Vec2, sheet: Sheet) -> Rgba {
  (from_grove, from_inset) = ((at - grove).length(), (at - inset).length() - inset_radius)
  if from_inset < 34 { return framed_inset(at, from_inset, sheet) }

  ring = from_grove - grove_radius * 1.45
  rule = min(ring.abs(), min(leader(at, -1), leader(at, 1)))
  dashes = smoothstep(
    -0.6,
    -0.2,
    sin(if ring < 9 { (at - grove).y.atan2((at - grove).x) * 26 } else { at.x / 7 }),
  )
  stand = if ring < 0 { small_firs(at, sheet) } else { transparent }
  over(stand, sepia, line(rule, sheet.point * 1.1, sheet.pixel) * dashes * 0.8)
}

// The distance to one of the two lines from the ring around the grove to the inset.
fn leader(at: Vec2, side: F32) -> F32 {
  outward = (inset - grove).normalize_or_zero().rotate(direction(side * 1.84))
  distance_to_line(
    at,
    grove + outward * (grove_radius * 1.45),
    inset + outward * (inset_radius + 26),
  )
}

fn small_firs(at: Vec2, sheet: Sheet) -> Rgba {
  var color = transparent
  for k in 0..11 {
    down = F32(k) / 5 - 1
    place =
      grove + vec2(sin(F32(k) * 2.3) * (1.25 - down * down * 0.7), down) * (grove_radius * 0.85)
    color = paint_fir(color, (at - place) / 58, 0.1, sheet.pixel / 58)
  }

  color
}

fn framed_inset(at: Vec2, from_edge: F32, sheet: Sheet) -> Rgba {
  mount = over(transparent, paper, cover(from_edge - 26, sheet.pixel))
  picture = hillside((at - inset) / inset_radius, sheet)
  rules = max(line(from_edge, 6, sheet.pixel), line(from_edge - 26, 4, sheet.pixel))
  over(over(mount, picture, cover(from_edge, sheet.pixel)), sepia, rules)
}

fn hillside(at: Vec2, sheet: Sheet) -> Rgb {
  pixel = sheet.pixel / inset_radius
  cloud = smoothstep(0.5, 0.9, noise(vec2(at.x * 1.6 - sheet.seconds * 0.04, at.y * 7)))
  var color = low_sky.mix(high_sky, smoothstep(0.4, -1, at.y)).mix(paper, cloud * 0.7).opaque()
  for k in 0..4 {
    (side, is_near) = (F32(k % 2) * 2 - 1, k >= 2)
    place = if is_near { vec2(side * 0.8, 0.34) } else { vec2(side * 0.5, 0.16) }
    size: F32 = if is_near { 0.52 } else { 0.44 }
    color = paint_fir(color, (at - place) / size, if is_near { 0.62 } else { 1 }, pixel / size)
  }

  misty = over(color, paper, smoothstep(0.3, 0.8, at.y) * 0.85)
  slope = 0.8 + at.x * 0.06 + noise(at * 9) * 0.03 - at.y
  over(paint_fir(misty, at, 0, pixel), lit_fir.mix(far_fir, 0.45), cover(slope, pixel)).rgb()
}
