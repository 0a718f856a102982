// The butterflies themselves, and their eggs, caterpillars and chrysalises.
import shading {
  Quad, Rgb, Rgba, Vec2, cos, direction, fract, mix, random, sin, smoothstep, srgb, transparent,
  vec2,
}
import ../rules/butterfly { Butterfly }
import ../rules/continent { distance_to_line }
import ../rules/instinct { Plan }
import ../rules/life { Stage }
import ./leaves
import ./pen { Sheet, cover, ellipse, line, over, sepia }

const orange = srgb(0xf2730f)
const amber = srgb(0xffab2e)
const soot = srgb(0x1c1210)
const cream = srgb(0xfffbe8)
const yellow = srgb(0xf7d417)
const jade = srgb(0x3fc79a)

// `size` is half of the drawing's width. `pace` is how fast the wings beat, and is low at rest.
pub data Figure {
  id: Int,
  stage: Stage,
  at: Vec2,
  heading: F32,
  size: F32,
  pace: F32,
  seed: F32,
  rim: F32 = 0,
}

// Where she's shown, when `progress` of her latest hop has been played.
pub fn place_of(one: Butterfly, progress: F32) -> Vec2 {
  route = one.lineage.route
  if not one.is_flying() { return one.position().place() }
  route[route.size - 2].place().mix(one.position().place(), progress)
}

// Far out, the figures are larger than they'd be to scale, so that they can still be seen.
pub fn figure_of(one: Butterfly, progress: F32, zoom: F32) -> Figure {
  (stage, seed) = (life.stage(one), random(one.id))
  size: F32 = match stage {
    :egg => 12
    :caterpillar => 12 + F32(one.body.growth) * 0.05
    :chrysalis => 15
    :adult => if one.is_perched() { 17 } else if one.plan() == Plan.save { 41 } else { 37 }
  }

  Figure {
    id: one.id,
    stage,
    at: place_of(one, progress),
    heading: if stage == :adult { one.body.heading } else { leaves.heading_at(one.position()) },
    size: size / zoom.pow(0.35),
    pace: if one.is_wintering() { 0.12 } else { 1 },
    seed,
    rim: if one.is_perched() { 0 } else { 0.8 },
  }
}

// The quad leaves room for the pale rim that lifts a flier off the ink behind her.
const margin: F32 = 1.2

pub fn Figure.quad(self) -> Quad {
  forward = if @stage == :chrysalis { vec2(0, -1) } else { direction(@heading) }
  reach = forward * (@size * margin)
  Quad { center: @at, across: reach.perpendicular(), down: reach * -1 }
}

pub fn Figure.color_at(self, uv: Vec2, sheet: Sheet) -> Rgba {
  @paint((uv * 2 - 1) * margin, sheet.seconds, sheet.pixel / @size)
}

// Whether she hides this place on the map, as her wings are just now.
pub fn Figure.covers(self, place: Vec2, seconds: F32) -> Bool {
  (offset, quad, reach) = (place - @at, @quad(), @size * margin)
  if offset.length() >= reach { return false }
  at = vec2(offset.dot(quad.across), offset.dot(quad.down)) / (reach * @size)
  @paint(at, seconds, 0.01).a > 0.5
}

// `at` is measured from her middle, in her own size.
fn Figure.paint(self, at: Vec2, seconds: F32, pixel: F32) -> Rgba {
  match @stage {
    :egg => outlined(ellipse(at, vec2(0.55, 0.7)), cream, pixel)
    :caterpillar => caterpillar(at, seconds * 3 + @seed * 50, pixel)
    :chrysalis => chrysalis(at, pixel)
    :adult => adult(at, @spread(seconds), @rim, pixel)
  }
}

// How far open the wings are. She beats them for a while, and then glides.
fn Figure.spread(self, seconds: F32) -> F32 {
  phase = seconds * @pace * (17 + @seed * 6) + @seed * 90
  effort = smoothstep(-0.6, 0.1, sin(phase * 0.11))
  1 - effort * (0.5 + 0.5 * cos(phase)) * 0.62
}

fn outlined(distance: F32, color: Rgb, pixel: F32) -> Rgba {
  over(over(transparent, color, cover(distance, pixel)), sepia, line(distance, 0.13, pixel))
}

fn caterpillar(at: Vec2, phase: F32, pixel: F32) -> Rgba {
  bent = vec2(at.x + sin(at.y * 2.6 + phase) * 0.16, at.y)
  distance = distance_to_line(bent, vec2(0, -0.66), vec2(0, 0.66)) - 0.23
  stripe = smoothstep(-0.2, 0.2, cos(at.y * 15) - 0.25)
  skin = yellow.mix(cream, smoothstep(0.3, 0.7, cos(at.y * 7.5 + 1.5))).mix(soot, stripe)
  outlined(distance, skin, pixel)
}

fn chrysalis(at: Vec2, pixel: F32) -> Rgba {
  distance = ellipse(at - vec2(0, 0.08), vec2(0.46 - at.y * 0.08, 0.74))
  outlined(distance, jade.mix(yellow, line(at.y + 0.2, 0.14, pixel)), pixel)
}

// Her head is at the top. The drawing is of one side, and is mirrored for the other.
fn adult(at: Vec2, spread: F32, rim: F32, pixel: F32) -> Rgba {
  side = vec2(at.x.abs() / spread, at.y)
  fore = ellipse((side - vec2(0.5, -0.27)).rotate(direction(0.52)), vec2(0.53, 0.26))
  hind = ellipse((side - vec2(0.3, 0.24)).rotate(direction(-0.8)), vec2(0.37, 0.29))
  body = ellipse(at - vec2(0, 0.02), vec2(0.065, 0.42))
  feeler = distance_to_line(vec2(at.x.abs(), at.y), vec2(0.02, -0.38), vec2(0.15, -0.68))
  backing = over(transparent, cream, smoothstep(0.15, 0.05, min(fore, hind)) * rim)
  wings = over(backing, wing_color(side, fore, hind, pixel), cover(min(fore, hind), pixel))
  over(wings, soot, max(cover(body, pixel), line(feeler, 0.022, pixel)))
}

// Orange panes between black veins, inside a black border with white spots.
fn wing_color(side: Vec2, fore: F32, hind: F32, pixel: F32) -> Rgb {
  (reach, angle) = (side.length(), side.y.atan2(side.x))
  depth = if fore < 0 { -fore } else { -hind }
  border = 0.03
    + pixel * 0.25
    + smoothstep(0.3, 0.75, reach) * 0.045
    + smoothstep(0.72, 0.98, reach) * 0.12
  vein = line((fract(angle * 3.1 + reach * 0.35) - 0.5) * reach / 3.1, 0.017, pixel)
  pane = amber.mix(orange, mix(0.2, 1, smoothstep(0.3, -0.1, side.y))).mix(soot, vein * 0.85)
  spot = vec2((fract(angle * 6) - 0.5) * reach / 6, depth - border * 0.5).length() - 0.021
  edge = soot.mix(cream, cover(spot, pixel) * smoothstep(0.4, 0.5, reach) * min(0.03 / pixel, 1))
  edge.mix(pane, cover(border - depth, pixel))
}
