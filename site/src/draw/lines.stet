// The ink on the map.
import gpu
import graphics as g
import shading { Rgba, Vec2, exp, mix, saturate, smoothstep, vec2 }
import ../rules/calendar { ticks_per_day }
import ../tracks { Dash, Tracks }
import ./pen { Sheet, line }

// The GPU's copy of each batch of the tracks, by its first day.
pub type Lines { batches: Map<Int, gpu.Buffer<Dash>> = Map() }

pub fn Lines.new() -> Lines { Lines {} }

// A batch only grows and then shrinks, so its size says whether the copy is out of date.
pub fn Lines.copy(edit self, tracks: Tracks) {
  @batches.retain((day, _) => tracks.batches.any(batch => batch.first_day == day))
  for batch in tracks.batches {
    if @batches.get(batch.first_day)?.size != batch.dashes.size {
      @batches[batch.first_day] = gpu.Buffer.of(batch.dashes)
    }
  }
}

// Each dash is two triangles. These are their corners, along the dash and across it.
const corners: [Vec2; 6] = [
  vec2(-1, -1), vec2(1, -1), vec2(-1, 1), vec2(-1, 1), vec2(1, -1), vec2(1, 1),
]

// In a small window, lines that are a pixel wide would cover the whole map. This is in kilometers.
const thickest_nib: F32 = 4.8

// What a dash's corners hand on to its pixels. `across` and `width` are in kilometers.
data Nib { across: F32, width: F32, color: Rgba }

// There are tens of thousands of dashes, and one long list of triangles is quicker than that many
// quads on a weak GPU.
pub fn Lines.draw(self, edit pass: g.RenderPass, sheet: Sheet) {
  camera = pass.camera
  for _, dashes in @batches {
    pass.draw(
      :triangles,
      dashes.size * 6,
      1,
      :alpha,
      (vertex, _) => {
        (at, nib) = corner_of(try dashes.items().get(vertex / 6), corners[vertex % 6], sheet)
        (camera.project(at), nib)
      },
      (_, nib, _) => color_at(nib, sheet),
    )
  }
}

// Fresh ink is bold, and dries to a hairline. The newest dash stops at the butterfly who's drawing
// it. The ends are square, since round ones would overlap and leave a bead at each joint.
fn corner_of(dash: Dash, corner: Vec2, sheet: Sheet) -> (Vec2, Nib) {
  age = sheet.time - dash.time
  wetness = exp(max(age, 0) / -4)
  width = mix(0.9, 1.7, wetness) * min(sheet.point * sheet.zoom.pow(0.3), thickest_nib)
  strength =
    smoothstep(dash.life, dash.life * 0.45, age) * mix(0.6, 0.95, wetness) * (1 - sheet.dusk * 0.85)

  half = (dash.to - dash.from) * (saturate(age * F32(ticks_per_day) + 1) / 2)
  across = corner.y * (width / 2 + sheet.pixel)
  at = dash.from + half * (corner.x + 1) + half.normalize_or_zero().perpendicular() * across
  (at, Nib { across, width, color: dash.color.with_alpha(strength) })
}

// Light is blended linearly, which would make a thin dark line look paler than it should.
fn color_at(nib: Nib, sheet: Sheet) -> Rgba {
  coverage = line(nib.across, nib.width, sheet.pixel) * nib.color.a
  nib.color.rgb().with_alpha(1 - (1 - coverage).powi(2))
}
