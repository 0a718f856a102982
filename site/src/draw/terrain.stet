// The parts of the land that never change. They're slow to work out, so that's done once, into
// two textures.
import graphics as g
import shading { Vec2, noise, rgba, smoothstep, vec2 }
import ../rules/continent { distance_to_line, roughness }
import ./camera { map_size }

// The textures reach past the map's edges, to leave room for the ripples around the coast.
const margin: F32 = 400
const extent = map_size + margin * 2
const km_per_texel = 4
const columns = 1400
const rows = 1160

pub type Terrain { shape: g.Texture, detail: g.Texture }

// `inland`, `to_coast` and `to_river` are in kilometers. `slope` is positive where a hillside faces
// the light. `blotch` and `grain` are how unevenly the paint took, and are about -0.5 to 0.5.
pub data Spot {
  inland: F32,
  to_coast: F32,
  altitude: F32,
  moisture: F32,
  slope: F32,
  to_river: F32,
  blotch: F32,
  grain: F32,
}

pub fn Terrain.new() -> Terrain {
  shape = g.create_writable_texture(columns, rows)
  shape.fill((column, row) => {
    at = place_of(column, row)
    slope = relief(at + vec2(5, 5)) - relief(at - vec2(5, 5))
    rgba(continent.inland(at), continent.altitude(at), continent.moisture(at), slope)
  })

  detail = g.create_writable_texture(columns, rows)
  detail.fill((column, row) => {
    at = place_of(column, row)
    to_coast = shape.load(column, row).r / max(steepness(shape, column, row), 0.1)
    rgba(distance_to_river(at), roughness(at / 240 + 90), roughness(at / 34), to_coast)
  })

  Terrain { shape, detail }
}

// How fast `inland` changes. Dividing by this gives the coast a line of even width.
fn steepness(shape: g.Texture, column: Int, row: Int) -> F32 {
  across = shape.load(column + 1, row).r - shape.load(column - 1, row).r
  down = shape.load(column, row + 1).r - shape.load(column, row - 1).r
  vec2(across, down).length() / F32(2 * km_per_texel)
}

fn place_of(column: Int, row: Int) -> Vec2 {
  (vec2(F32(column), F32(row)) + 0.5) * F32(km_per_texel) - margin
}

pub fn Terrain.at(self, place: Vec2) -> Spot {
  uv = (place + margin) / extent
  (shape, detail) = (@shape.sample(uv), @detail.sample(uv))

  // Beyond the textures there's only open sea.
  is_charted = smoothstep(0.5, 0.47, max((uv.x - 0.5).abs(), (uv.y - 0.5).abs()))
  Spot {
    inland: shape.r,
    to_coast: detail.a,
    altitude: shape.g,
    moisture: shape.b,
    slope: shape.a,
    to_river: detail.r,
    blotch: detail.g * is_charted,
    grain: detail.b * is_charted,
  }
}

// The height with ridges and gullies cut into it, which are only for the eye.
fn relief(at: Vec2) -> F32 {
  bent = at + vec2(roughness(at / 150), roughness(at / 150 + 9)) * 90
  ridges = 1
    - (noise(bent / 120) * 2 - 1).abs() * 0.7
    - (noise(bent.rotate(vec2(0.8, 0.6)) / 47) * 2 - 1).abs() * 0.3
  (continent.altitude(at) + 0.035) * (0.3 + ridges)
}

// Each river runs from its source, round one bend, to its mouth.
const rivers: [[Vec2; 3]; 7] = [
  [vec2(2050, 950), vec2(2420, 1650), vec2(2850, 2330)],
  [vec2(1250, 1250), vec2(1850, 1500), vec2(2420, 1650)],
  [vec2(3430, 1560), vec2(2950, 1720), vec2(2600, 1935)],
  [vec2(1400, 2050), vec2(2050, 2250), vec2(2700, 2560)],
  [vec2(3130, 1150), vec2(3500, 760), vec2(3750, 220)],
  [vec2(1700, 780), vec2(2050, 620), vec2(2420, 520)],
  [vec2(920, 1300), vec2(720, 1150), vec2(400, 1280)],
]

// This grows toward a river's source, so that its line thins out there.
fn distance_to_river(at: Vec2) -> F32 {
  place = continent.wander(at) + vec2(noise(at / 45), noise(at / 45 + 20)) * 44
  var nearest: F32 = 99
  for river in rivers {
    distance =
      min(distance_to_line(place, river[0], river[1]), distance_to_line(place, river[1], river[2]))
    nearest = min(nearest, distance + smoothstep(700, 0, (place - river[0]).length()) * 4)
  }

  nearest
}
