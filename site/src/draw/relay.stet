// A traced butterfly's relay. Night falls on the map, and her ancestors' routes light up.
import gpu
import graphics as g
import shading { Quad, Rgb, Vec2, clamp, exp, rgb, sin, smoothstep, vec2 }
import ../inks { Pattern }
import ../rules/continent { distance_to_line }
import ../trace { Runner, Trace }
import ./grove
import ./pen { Sheet, cover, line }
import ./terrain { Terrain }
import ./wings { Figure }

const moonlit_land = rgb(0.022, 0.045, 0.13)
const night_sea = rgb(0.006, 0.012, 0.04)
const twilight = rgb(0.24, 0.24, 0.36)

// Night tints the map blue, and lifts its blacks so that the other butterflies don't compete with
// the relay. The inset is left in twilight, so that another sleeper can be picked.
pub fn draw_night(edit pass: g.RenderPass, terrain: Terrain, sheet: Sheet) {
  pass.fill_with_alpha(:multiply, pixel => {
    at = pixel.position_2d()
    night = moonlit_land.mix(night_sea, cover(terrain.at(at).to_coast, sheet.pixel))
    in_inset = cover((at - grove.inset).length() - grove.inset_radius - 28, sheet.pixel)
    night.mix(twilight, in_inset).map(level => level.pow(sheet.dusk)).opaque()
  })

  pass.fill_with_alpha(:add, _ => rgb(0.004, 0.008, 0.024).with_alpha(sheet.dusk))
}

// A stretch of glowing line, or a dot if its ends are the same. `width` is in CSS pixels, and with
// a `ring` it's a circle of that radius. `flown` is how many kilometers of its leg came before it,
// which keeps the pattern's beads or barbs evenly spaced.
pub data Beam {
  from: Vec2,
  to: Vec2,
  color: Rgb,
  width: F32,
  ring: F32 = 0,
  pattern: Pattern = :plain,
  flown: F32 = 0,
}

// It's that hop of leg `k`, in her generation's light and pattern. Only the eldest's journey south
// is dimmed.
spec fn Beam.shows_hop(self, trace: Trace, k: Int, hop: Int) -> Bool {
  require 0 <= k < trace.legs.size and 1 <= hop < trace.legs[k].route.size

  (route, generation) = (trace.legs[k].route, trace.legs[k].generation)
  light = if hop <= trace.first_hop(k) {
    inks.dim_light_of(generation)
  } else {
    inks.light_of(generation)
  }

  identical((@from, @to), (route[hop - 1].place(), route[hop].place()))
    and identical(@color, light)
    and @pattern == inks.pattern_of(generation)
}

spec fn Beam.shows_the_start(self, trace: Trace, k: Int) -> Bool {
  require 0 <= k < trace.legs.size

  leg = trace.legs[k]
  start =
    (if trace.first_hop(k) > 0 { leg.route[trace.first_hop(k)] } else { leg.laid_at() }).place()
  identical((@from, @to, @color), (start, start, inks.light_of(leg.generation)))
}

// One beam for each hop that was flown, and a dot for each egg.
pub fn beams(trace: Trace) -> List<Beam> {
  claim every k, leg in trace.legs {
    every hop in 1..leg.route.size {
      any beam in result { beam.shows_hop(trace, k, hop) }
    }
  }

  // Nothing is lit that wasn't flown.
  claim every beam in result {
    any k, leg in trace.legs {
      beam.shows_the_start(trace, k)
        or any hop in 1..leg.route.size { beam.shows_hop(trace, k, hop) }
    }
  }

  var found = List<Beam>()
  runner = trace.runner()
  for k, leg in trace.legs {
    (color, pattern) = (inks.light_of(leg.generation), inks.pattern_of(leg.generation))
    var flown: F32 = 0
    for hop in 1..leg.route.size {
      (from, to) = (leg.route[hop - 1].place(), leg.route[hop].place())
      found.push(
        if hop <= trace.first_hop(k) {
          Beam { from, to, color: inks.dim_light_of(leg.generation), width: 1.8, pattern, flown }
        } else {
          Beam { from, to, color, width: 2.6 + flare(runner, k, hop) * 2.2, pattern, flown }
        }
      )
      flown += (to - from).length()
    }

    start = trace.start_of(k).place()
    found.push(Beam { from: start, to: start, color, width: 9 })
  }

  found
}

// The line flares up as the runner passes, and dies down behind her.
fn flare(runner: Runner?, leg: Int, hop: Int) -> F32 {
  passing = runner else return 0
  behind = passing.hop - F32(hop)
  if passing.leg == leg and behind > -0.5 { exp(behind / -14) } else { 0 }
}

pub fn ring_around(figure: Figure, sheet: Sheet) -> Beam {
  ring = figure.size / sheet.point + 7 + sin(sheet.seconds * 4) * 1.2
  Beam { from: figure.at, to: figure.at, color: rgb(1, 0.8, 0.45), width: 1.4, ring }
}

pub fn runner_figure(runner: Runner, sheet: Sheet) -> Figure {
  Figure {
    id: 0,
    stage: :adult,
    at: runner.at,
    heading: runner.toward.y.atan2(runner.toward.x),
    size: sheet.point * 13,
    pace: 1,
    seed: 0,
  }
}

// The lines are opaque and go over all the glows, so that neither the night nor another leg changes
// their hue. Where two cross, the later one passes over.
pub fn draw_beams(edit pass: g.RenderPass, lit: [Beam], dusk: F32, sheet: Sheet) {
  all = gpu.Buffer.of(lit)
  pass.draw_quads(
    all,
    :alpha,
    beam => beam.quad(sheet),
    (pixel, beam) => beam.color.with_alpha(beam.glow_at(pixel.position_2d(), sheet) * dusk),
  )
  pass.draw_quads(
    all,
    :alpha,
    beam => beam.quad(sheet),
    (pixel, beam) => beam.color.with_alpha(beam.cover_at(pixel.position_2d(), sheet) * dusk),
  )
}

// This and the distances below are in CSS pixels.
fn Beam.halo(self) -> F32 { 6 + @width * 2.4 }

fn Beam.quad(self, sheet: Sheet) -> Quad {
  reach = (@ring + @halo()) * sheet.point
  Quad.square(@from.mix(@to, 0.5), (@to - @from).length() / 2 + reach)
}

fn Beam.distance_to(self, at: Vec2, sheet: Sheet) -> F32 {
  (distance_to_line(at, @from, @to) / sheet.point - @ring).abs()
}

// The glows of short hops pile up, so each is fainter.
fn Beam.glow_at(self, at: Vec2, sheet: Sheet) -> F32 {
  length = (@to - @from).length() / sheet.point
  share = if length == 0 { 1 } else { length / (length + @halo() * 0.6) }
  smoothstep(@halo(), 0, @distance_to(at, sheet)).powi(3) * 0.16 * share
}

// A beaded or barbed line is thinner, so a plain one still shows from under it.
fn Beam.cover_at(self, at: Vec2, sheet: Sheet) -> F32 {
  pixel = sheet.pixel / sheet.point
  width = if @pattern == :plain { @width } else { @width * 0.72 }
  max(line(@distance_to(at, sheet), width, pixel), cover(@distance_to_motif(at, sheet), pixel))
}

// A motif is one bead or one barb.
const motif_spacing: F32 = 11

// Each motif is drawn by the hop that its middle falls on. A barb points the way that she flew.
fn Beam.distance_to_motif(self, at: Vec2, sheet: Sheet) -> F32 {
  (start, end) = (@flown / sheet.point, (@flown + (@to - @from).length()) / sheet.point)
  (first, last) = ((start / motif_spacing).ceil(), (end / motif_spacing).floor())
  if first > last { return 99 }

  (offset, forward) = ((at - @from) / sheet.point, (@to - @from).normalize_or_zero())
  ahead = start + offset.dot(forward)
  nearest = clamp((ahead / motif_spacing).round(), first, last) * motif_spacing
  from_motif = vec2(ahead - nearest, offset.cross(forward).abs())
  match @pattern {
    :plain => 99
    :beaded => from_motif.length() - @width / 2 - 1.9
    :barbed => distance_to_line(from_motif, vec2(2, 0), vec2(-2.5, @width / 2 + 3.5)) - 0.85
  }
}
