// Which part of the map the canvas shows. Pixels here are CSS pixels, from its top left corner.
import shading { Camera2d, Vec2, clamp, vec2 }
import ../rules/map

pub const map_size = vec2(F32(map.width), F32(map.height))

// At a `zoom` of 1, the whole map just fits.
pub data Camera { size: Vec2 = vec2(1000, 800), center: Vec2 = map_size / 2, zoom: F32 = 1 }

pub fn Camera.km_per_pixel(self) -> F32 {
  max(map_size.x / max(@size.x, 1), map_size.y / max(@size.y, 1)) / @zoom
}

pub fn Camera.place_under(self, pixel: Vec2) -> Vec2 {
  @center + (pixel - @size / 2) * @km_per_pixel()
}

pub fn Camera.pixel_of(self, place: Vec2) -> Vec2 {
  (place - @center) / @km_per_pixel() + @size / 2
}

pub fn Camera.bounds(self) -> Camera2d {
  Camera2d { top_left: @place_under(Vec2.zero()), size: @size * @km_per_pixel() }
}

pub const closest_zoom: F32 = 6

// Zooms by `scale`, and brings what was under one pixel to another. The map can't be lost, since
// the center may only stray further from the middle as the zoom grows.
pub fn Camera.follow(edit self, from: Vec2, to: Vec2, scale: F32) {
  held = @place_under(from)
  @zoom = clamp(@zoom * scale, 1, closest_zoom)
  wanted = @center + held - @place_under(to)
  room = map_size / 2 * (1 - 1 / @zoom)
  @center = vec2(
    clamp(wanted.x, map_size.x / 2 - room.x, map_size.x / 2 + room.x),
    clamp(wanted.y, map_size.y / 2 - room.y, map_size.y / 2 + room.y),
  )
}
