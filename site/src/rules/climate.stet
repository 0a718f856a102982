// Daylight, warmth and wind. `time` is in days, and may fall between two of them. The map's shader
// calls `warmth` too, so its snow lies where the butterflies feel the cold.
import math { tau }
import shading { Vec2, cos, fract, noise, vec2 }
import ./calendar
import ./map

const longest_day: F32 = 171
const hottest_day: F32 = 202

// This is 1 on the given day of each year, and -1 half a year away.
fn season(time: F32, peak: F32) -> F32 {
  cos(fract((time - peak) / F32(calendar.days_per_year)) * tau)
}

// The hours from sunrise to sunset.
pub fn daylight(y: F32, time: F32) -> F32 {
  sun_tilt = (season(time, longest_day) * 23.4).to_radians()
  (-map.latitude(y).to_radians().tan() * sun_tilt.tan()).acos() * 48 / tau
}

// The season's usual warmth in degrees Celsius. `altitude` is 0 at the shore, and 1 on a summit.
pub fn usual_warmth(y: F32, altitude: F32, time: F32) -> F32 {
  north = map.latitude(y) - 20
  26.5 - north * 0.74 + (4.5 + north * 0.42) * season(time, hottest_day) - altitude * 17
}

// The same with the weather, which is warm and cold spells that drift in from the west.
pub fn warmth(at: Vec2, altitude: F32, time: F32) -> F32 {
  spell = noise(vec2(at.x / 1100 - time * 0.06, at.y / 800 + time * 0.013))
  usual_warmth(at.y, altitude, time) + (spell - 0.5) * 7
}

// The wind follows the contours of a slowly changing field, so it swirls without piling the
// butterflies up anywhere. Its strength is about 1.
pub fn wind(at: Vec2, time: F32) -> Vec2 {
  place = at / 430 + vec2(time * -0.006, 40)
  here = noise(place)
  vec2(noise(place + vec2(0, 0.1)) - here, here - noise(place + vec2(0.1, 0))) * 14
}
