// The sea and the land, as washes of watercolor that change with the seasons.
import shading { Rgb, Vec2, exp, fract, mix, noise, saturate, smoothstep, srgb, white }
import ../rules/climate
import ../rules/map
import ./pen { Sheet, cover, line, paper, sepia }
import ./terrain { Spot }

const shallows = srgb(0x9fc6c4)
const open_sea = srgb(0xcfdfd6)
const sea_ink = srgb(0x3f7280)
const river = srgb(0x6fa9b8)
const ice = srgb(0xe6f0f2)
const straw = srgb(0xe6d9b8)
const spring_green = srgb(0xdbe6b0)
const summer_green = srgb(0xcfdaa8)
const autumn_gold = srgb(0xecd8a8)
const sand = srgb(0xf3e0bb)
const rock = srgb(0xd6c6b4)
const snow = srgb(0xfbfaf6)
const hill_shadow = srgb(0x8d84a0)

pub fn color_at(at: Vec2, spot: Spot, sheet: Sheet) -> Rgb {
  warmth = climate.warmth(at, spot.altitude, sheet.time)
  wash = land(at, spot, warmth, sheet)
    .mix(sea(at, spot, warmth, sheet), cover(spot.to_coast, sheet.pixel))
  coast = line(spot.to_coast, sheet.point * 1.4, sheet.pixel)
  tooth = noise(at / (sheet.point * 1.7)) - 0.5
  wash.mix(sepia, max(coast * 0.85, graticule(at, sheet) * 0.22)) * (1 + tooth * 0.045)
}

fn sea(at: Vec2, spot: Spot, warmth: F32, sheet: Sheet) -> Rgb {
  offshore = max(-spot.inland, 0)
  wash = open_sea.mix(shallows, saturate(exp(offshore / -130) * (1 + spot.blotch * 0.9)))

  // An engraver's ripples follow the shore, and creep slowly toward it.
  rings = (offshore + 12).sqrt() * 0.62 + sheet.seconds * 0.07
  spacing = (offshore + 12).sqrt() * 3.2
  ripple = line((fract(rings) - 0.5) * spacing, sheet.point * 0.7, sheet.pixel)
  rippled = wash.mix(sea_ink, ripple * smoothstep(230, 0, offshore) * 0.75)
  frozen = smoothstep(0, 1.5, -6 - warmth - offshore * 0.09 + spot.grain * 5)
  rippled.mix(ice, frozen * 0.85) * (1 + spot.blotch * 0.07 + noise(at / 900) * 0.04)
}

fn land(at: Vec2, spot: Spot, warmth: F32, sheet: Sheet) -> Rgb {
  dryness = smoothstep(0.46, 0.06, spot.moisture + spot.grain * 0.2 + spot.blotch * 0.3)
  soil = foliage(at, spot, sheet.time)
    .mix(paper, saturate(0.25 - spot.blotch * 1.1 - (spot.moisture - 0.7)))
    .mix(sand * (1 - dunes(at, spot, sheet) * 0.35), dryness)
    .mix(rock, smoothstep(0.35, 0.8, spot.altitude))

  // Paint gathers at the edge of a wash as it dries.
  pooled = soil * soil.mix(white, 1 - exp(max(spot.inland, 0) / -22) * 0.55)
  covered =
    pooled.mix(snow, smoothstep(1.2, -1.2, warmth + spot.blotch * 7 + spot.grain * 3) * 0.93)
  shaded = covered * white.mix(hill_shadow, saturate(-spot.slope * 7.5) * 0.8)
    * (1 + saturate(spot.slope * 7) * 0.16)
  shaded.mix(river, cover(spot.to_river - 3.6, max(sheet.pixel, 1.5)) * 0.85)
}

// Leaves come out as a place warms, and turn as it cools.
fn foliage(at: Vec2, spot: Spot, time: F32) -> Rgb {
  warmth = climate.usual_warmth(at.y, spot.altitude, time) + spot.blotch * 5
  cooling = climate.usual_warmth(at.y, 0, time - 15) - climate.usual_warmth(at.y, 0, time + 15)
  green = spring_green.mix(summer_green, smoothstep(14, 22, warmth))
  turned = smoothstep(0, 2.5, cooling) * smoothstep(19, 13, warmth)
  straw.mix(
    green.mix(autumn_gold, turned),
    smoothstep(mix(5, 1, turned), mix(12, 8, turned), warmth),
  )
}

// Broken, wavy lines.
fn dunes(at: Vec2, spot: Spot, sheet: Sheet) -> F32 {
  crest = (fract((at.y + at.x * 0.25) / 34 + noise(at / 60) * 1.2) - 0.5) * 34
  line(crest, sheet.point, sheet.pixel) * smoothstep(-0.05, 0.1, spot.grain)
}

// A line for every five degrees.
fn graticule(at: Vec2, sheet: Sheet) -> F32 {
  across = (fract(map.latitude(at.y) / 5 + 0.5) - 0.5) * 555
  along = (fract((at.x - 2400) / (555 + at.y * 0.03) + 0.5) - 0.5) * 555
  line(min(across.abs(), along.abs()), sheet.point * 0.7, sheet.pixel)
}
