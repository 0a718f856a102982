// The shape of the invented continent. The meadow samples these functions once for each cell, and
// the map's shader once for each pixel, so the land that's drawn is the land that can be planted.
import shading { Vec2, exp, noise, saturate, smoothstep, vec2 }
import ./map { Point }

// The stand of firs, high in the south, where the butterflies pass the winter.
pub const grove = vec2(2090, 3270)
pub const grove_radius: F32 = 120

pub fn is_in_the_grove(point: Point) -> Bool { (point.place() - grove).length() < grove_radius }

const outline: [Vec2; 31] = [
  vec2(400, 640), vec2(760, 310), vec2(1330, 400), vec2(1750, 190), vec2(2260, 270),
  vec2(2440, 660), vec2(2790, 620), vec2(2900, 260), vec2(3500, 210), vec2(4080, 420),
  vec2(4480, 780), vec2(4150, 1060), vec2(4300, 1450), vec2(3930, 1700), vec2(3880, 2100),
  vec2(3620, 2340), vec2(3380, 2060), vec2(2980, 2130), vec2(2660, 2400), vec2(2540, 2790),
  vec2(2700, 3150), vec2(2570, 3520), vec2(2150, 3680), vec2(1740, 3500), vec2(1560, 3080),
  vec2(1330, 2780), vec2(1020, 2640), vec2(900, 2220), vec2(600, 1880), vec2(690, 1450),
  vec2(360, 1120),
]

// Noise at three scales, from about -0.5 to 0.5.
pub fn roughness(at: Vec2) -> F32 {
  noise(at) * 0.58
    + noise(at.rotate(vec2(1.9, 1.3))) * 0.28
    + noise(at.rotate(vec2(2.4, -4.9))) * 0.14
    - 0.5
}

pub fn distance_to_line(at: Vec2, from: Vec2, to: Vec2) -> F32 {
  along = saturate((at - from).dot(to - from) / max((to - from).length_squared(), 0.001))
  (at - from.mix(to, along)).length()
}

// Bends straight lines into coasts, ridges and rivers.
pub fn wander(at: Vec2) -> Vec2 {
  at + vec2(roughness(at / 330), roughness(at / 330 + 31)) * 250
}

fn depth_in_outline(at: Vec2) -> F32 {
  var nearest: F32 = 9999, side: F32 = -1
  for k in 0..outline.size {
    (from, to) = (outline[k], outline[(k + 1) % outline.size])
    nearest = min(nearest, distance_to_line(at, from, to))

    // A point is inside if the line that runs east from it crosses an odd number of edges.
    is_level = (from.y > at.y) != (to.y > at.y)
    if is_level and ((to - from).cross(at - from) > 0) == (to.y > from.y) { side = -side }
  }

  nearest * side
}

// About how many kilometers it is to the nearest shore. It's negative in the sea or a lake.
pub fn inland(at: Vec2) -> F32 {
  place = wander(at)
  lakes = min(
    min(
      distance_to_line(place, vec2(2720, 1080), vec2(2960, 1010)) - 75,
      distance_to_line(place, vec2(3150, 1150), vec2(3120, 1380)) - 60,
    ),
    distance_to_line(place, vec2(1640, 720), vec2(1790, 900)) - 50,
  )
  islands = max(
    70 - distance_to_line(place, vec2(330, 2150), vec2(560, 2560)),
    60 - distance_to_line(place, vec2(4280, 1950), vec2(4450, 1800)),
  )
  max(min(depth_in_outline(place), lakes), islands) + roughness(at / 85) * 60
}

// A patch of land may have water in its corners, so this asks about the very place.
pub fn is_ashore(point: Point) -> Bool { inland(point.place()) > 0 }

fn hump(distance: F32, width: F32) -> F32 { exp(-(distance / width).powi(2)) }

// From 0 on the plain to about 1 on the highest ridge.
pub fn altitude(at: Vec2) -> F32 {
  place = wander(at)
  west = min(
    distance_to_line(place, vec2(850, 680), vec2(1080, 1450)),
    distance_to_line(place, vec2(1080, 1450), vec2(1280, 2230)),
  )
  east = distance_to_line(place, vec2(3900, 820), vec2(3560, 1720))
  hump(west, 210) * 0.9 + hump(east, 150) * 0.45 + hump((at - grove).length(), 270) * 0.48
}

// From 0 in the desert, which lies across the way south, to 1 in the lushest country.
pub fn moisture(at: Vec2) -> F32 {
  desert = smoothstep(400, 120, distance_to_line(wander(at), vec2(1380, 2640), vec2(2250, 2850)))
  saturate(0.7 + roughness(at / 600 + 7) * 0.9) * (1 - desert)
}
