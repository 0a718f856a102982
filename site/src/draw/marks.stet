// Where they died. Each patch gets a black diamond with a white rim, since nothing else on the map
// has straight edges or is without color.
import shading { Quad, Rgba, Vec2, srgb, transparent, white }
import ../rules/ledger { Toll }
import ../rules/map { Cell }
import ./pen { Sheet, cover, over }

const jet = srgb(0x0c0c10)

// On a phone a patch is five pixels wide, and a rim of a whole pixel would cover the next mark.
fn rim(sheet: Sheet) -> F32 { min(sheet.point * 1.1, 5.5) }

// `size` is from its middle to a corner, in kilometers.
pub data Mark { cell: Cell, deaths: Int, at: Vec2, size: F32 }

// The worst come last, so they're drawn on top.
pub fn of(toll: Toll, sheet: Sheet) -> List<Mark> {
  claim result.sum(mark => mark.deaths) == toll.total and result.size == toll.by_patch.size
  claim every cell, _ in toll.by_patch {
    any mark in result { mark.cell == cell }
  }

  claim every mark in result {
    toll.by_patch.get(mark.cell) == mark.deaths and identical(mark.at, map.middle_place(mark.cell))
  }

  var found = toll.by_patch.map((cell, deaths) => {
    Mark { cell, deaths, at: map.middle_place(cell), size: size_for(deaths, sheet) }
  })

  found.sort_by(mark => mark.deaths)
  found
}

// However many died, a mark is never much wider than two patches. Like the butterflies, it grows
// more slowly than the map as that's zoomed, and even on a phone it's a few pixels wide.
fn size_for(deaths: Int, sheet: Sheet) -> F32 {
  (8 + 48 * F32(deaths) / F32(deaths + 24)) / sheet.zoom.pow(0.35) + sheet.point * 1.2
}

pub fn Mark.quad(self, sheet: Sheet) -> Quad {
  Quad.square(@at, @size + rim(sheet) * 2 + sheet.pixel)
}

// Its rim counts too.
pub fn Mark.covers(self, place: Vec2, sheet: Sheet) -> Bool { @color_at(place, sheet).a > 0.5 }

pub fn Mark.color_at(self, place: Vec2, sheet: Sheet) -> Rgba {
  offset = place - @at
  edge = (offset.x.abs() + offset.y.abs() - @size) * 0.707
  rimmed = over(transparent, white, cover(edge - rim(sheet), sheet.pixel))
  over(rimmed, jet, cover(edge, sheet.pixel))
}
