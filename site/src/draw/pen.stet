// What every shader needs to know about the frame, and a few strokes that they all use.
import shading { Rgb, Rgba, Vec2, random, saturate, srgb, vec2 }

pub const paper = srgb(0xf3ead3)
pub const sepia = srgb(0x4a3a2c)

// `time` is the world's, in days. `seconds` is the viewer's, for wingbeats. `dusk` goes from 0 to 1
// when a relay is lit. `pixel` is the width of one of the canvas's own pixels, and `point` of a CSS
// pixel, in kilometers.
pub data Sheet { time: F32, seconds: F32, pixel: F32, point: F32, zoom: F32, dusk: F32 }

// How much of a pixel a shape covers, from the distance to its edge, which is negative inside.
pub fn cover(distance: F32, pixel: F32) -> F32 { saturate(0.5 - distance / pixel) }

// The same for a line. One that's thinner than a pixel gets fainter instead of breaking up.
pub fn line(distance: F32, width: F32, pixel: F32) -> F32 {
  cover(distance.abs() - max(width, pixel) / 2, pixel) * min(width / pixel, 1)
}

// Lays a color over a premultiplied one.
pub fn over(under: Rgba, color: Rgb, alpha: F32) -> Rgba { under.mix(color.opaque(), alpha) }

// Two numbers from -1 to 1, which are always the same for the same seed.
pub fn scatter(seed: Int) -> Vec2 { vec2(random(seed *% 2), random(seed *% 2 +% 1)) * 2 - 1 }

// About the distance to the edge of an ellipse around the origin.
pub fn ellipse(at: Vec2, radii: Vec2) -> F32 { ((at / radii).length() - 1) * min(radii.x, radii.y) }
