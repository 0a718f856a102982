// All of the map's patches.
import shading { Vec2, noise, random, saturate, smoothstep }
import ./climate
import ./continent
import ./map { Cell, Point }
import ./patch { Amount, Brush, Patch }

// `edition` goes up with each day and each stroke, so that the plants are only redrawn then.
pub type Meadow { pub patches: List<Patch>, altitudes: List<F32>, pub readonly edition: Int = 0 }
  where patches.size == map.cell_count and altitudes.size == map.cell_count

// The wild continent, as it is on the morning of `day` in the first year.
pub fn Meadow.new(day: Int) -> Meadow {
  var meadow = Meadow {
    patches: List.filled_by(map.cell_count, cell => wild_patch(cell)),
    altitudes: List.filled_by(map.cell_count, cell => continent.altitude(map.middle_place(cell))),
  }

  // A fortnight is long enough for the first plants to come up.
  for earlier in max(day - 14, 0)..=day { meadow.pass_day(earlier) }
  meadow
}

// A patch is land if its middle is this far from the water, in kilometers.
pub const least_inland: F32 = 20

// Wild plants grow in scattered drifts, and not in the desert or the mountains. Milkweed is
// thickest just north of the desert, and south of it there are only flowers.
fn wild_patch(cell: Cell) -> Patch {
  at = map.middle_place(cell)
  if continent.inland(at) < least_inland { return Patch.water() }
  soil = saturate(continent.moisture(at) * 1.7) * smoothstep(0.45, 0.25, continent.altitude(at))
  region = smoothstep(3100, 2700, at.y) * (0.97 + smoothstep(1600, 2200, at.y) * 0.33)
  milkweed = (noise(at / 190 + 3) * 0.7 + random(cell) * 0.3) * region
  flowers = noise(at / 170 + 57) * 0.65 + random(cell + map.cell_count) * 0.35
  Patch.land(drift_of(milkweed * soil, 0.57), drift_of(flowers * soil, 0.58))
}

fn drift_of(richness: F32, needed: F32) -> Amount {
  if richness < needed { 0 } else { (220 + (richness - needed) * 1100).to_int_clamped(0, 600) }
}

pub fn Meadow.at(self, point: Point) -> edit Patch { @patches[point.cell()] }

pub spec fn Meadow.is_left_from(self, before: Meadow) -> Bool {
  every cell in 0..map.cell_count { patch.was_only_eaten(before.patches[cell], @patches[cell]) }
}

pub spec fn Meadow.has_the_leaves_of(self, before: Meadow) -> Bool {
  every cell in 0..map.cell_count { @patches[cell].leaves == before.patches[cell].leaves }
}

pub fn Meadow.pass_day(edit self, day: Int) {
  @edition += 1
  for row in 0..map.rows {
    hours = climate.daylight(map.middle_place(row * map.columns).y, F32(day))
    daylight = (hours * 3600).to_int_clamped(0, 86_400)
    for cell in row * map.columns..(row + 1) * map.columns {
      degrees = climate.warmth(map.middle_place(cell), @altitudes[cell], F32(day))
      @patches[cell].pass_day(day, daylight, (degrees * 10).to_int_clamped(-900, 900))
    }
  }
}

// One sweep of a round brush with a soft edge. A `pressure` of 1 fills the patches along its
// middle.
pub data Stroke { brush: Brush, from: Vec2, to: Vec2, radius: F32, pressure: F32 }

pub fn Meadow.paint(edit self, stroke: Stroke) {
  @edition += 1
  for cell in 0..map.cell_count {
    distance = continent.distance_to_line(map.middle_place(cell), stroke.from, stroke.to)
    cover = smoothstep(stroke.radius, stroke.radius * 0.45, distance) * stroke.pressure
    @patches[cell].paint(stroke.brush, (cover * F32(patch.full)).to_int_clamped(0, patch.full))
  }
}
