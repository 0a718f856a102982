// The ink on the map.
import gpu
import graphics as g
import shading { Quad, Rgba, exp, mix, saturate, smoothstep }
import ../rules/calendar { ticks_per_day }
import ../tracks { Dash, Tracks }
import ./pen { Sheet, line }

// The GPU's copy of each batch of the tracks, by its first day.
pub type Lines { batches: Map<Int, gpu.Buffer<Dash>> = Map() }

pub fn Lines.new() -> Lines { Lines {} }

// A batch only grows and then shrinks, so its size says whether the copy is out of date.
pub fn Lines.copy(edit self, tracks: Tracks) {
  @batches.retain((day, _) => tracks.batches.any(batch => batch.first_day == day))
  for batch in tracks.batches {
    if @batches.get(batch.first_day)?.size != batch.dashes.size {
      @batches[batch.first_day] = gpu.Buffer.of(batch.dashes)
    }
  }
}

pub fn Lines.draw(self, edit pass: g.RenderPass, sheet: Sheet) {
  for _, dashes in @batches {
    pass.draw_quads(
      dashes,
      :alpha,
      dash => quad(dash, sheet),
      (pixel, dash) => color_at(dash, pixel.uv.y * 2 - 1, sheet),
    )
  }
}

// Fresh ink is bold, and dries to a hairline.
fn wetness(dash: Dash, sheet: Sheet) -> F32 { exp(max(sheet.time - dash.time, 0) / -4) }

fn width(dash: Dash, sheet: Sheet) -> F32 {
  mix(0.9, 1.9, wetness(dash, sheet)) * sheet.point * sheet.zoom.pow(0.3)
}

fn reach(dash: Dash, sheet: Sheet) -> F32 { width(dash, sheet) / 2 + sheet.pixel }

// The newest dash stops at the butterfly who's drawing it. The ends are square, since round ones
// would overlap and leave a bead at each joint.
fn quad(dash: Dash, sheet: Sheet) -> Quad {
  drawn = saturate((sheet.time - dash.time) * F32(ticks_per_day) + 1)
  half = (dash.to - dash.from) * (drawn / 2)
  down = half.normalize_or_zero().perpendicular() * reach(dash, sheet)
  Quad { center: dash.from + half, across: half, down }
}

fn color_at(dash: Dash, across: F32, sheet: Sheet) -> Rgba {
  strength = smoothstep(dash.life, dash.life * 0.45, sheet.time - dash.time)
    * mix(0.6, 0.95, wetness(dash, sheet))
  dash.color.with_alpha(
    line(across * reach(dash, sheet), width(dash, sheet), sheet.pixel) * strength
  )
}
