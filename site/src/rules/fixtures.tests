// Worlds, strokes and places that many tests share. Those that need the page are in helpers.tests.
import shading { Vec2, vec2 }
import ./calendar { day_of }
import ./map { Point }
import ./meadow { Stroke }
import ./patch { Brush }
import ./world { World }

// The world that the page shows, unpainted, just after that day's dawn.
pub fn world_on(day: Int) -> World {
  var world = World(1)
  world.run_until(day)
  world
}

// On this day of year 2, a caterpillar is here on bare stalks. She starves at the next dawn, unless
// she's carried to her milkweed.
pub const may_21 = 365 + day_of(:may, 21)
pub const hungry_caterpillar = vec2(1645, 2153)
pub const her_milkweed = vec2(1710, 2250)

// In kilometers. It's worked out apart from `Leg.kilometers`, which it checks.
pub fn length_of(route: [Point]) -> Int {
  hops = List.filled_by(route.size - 1, k => (route[k + 1].place() - route[k].place()).length())
  hops.sum().to_int_clamped()
}

// ## Strokes

pub fn sweep(brush: Brush, from: Vec2, to: Vec2, radius: F32, pressure: F32 = 1) -> Stroke {
  Stroke { brush, from, to, radius, pressure }
}

pub fn dab(brush: Brush, at: Vec2, radius: F32, pressure: F32 = 1) -> Stroke {
  sweep(brush, at, at, radius, pressure)
}

// It's so wide that its soft edge is off the map.
pub fn everywhere(brush: Brush, pressure: F32 = 1) -> Stroke {
  dab(brush, Vec2.zero(), 20_000, pressure)
}

// A restless viewer, who takes each brush in turn to another part of the land. The usual one paints
// about every eleven days, and as far south as the grove.
pub data Painter { ticks_apart: Int = 45, southmost: Int = 3400, radius: F32 = 500 }

// The 37 and the 53 only scatter her strokes.
pub fn Painter.stroke_at(self, tick: Int) -> Stroke? {
  if tick % @ticks_apart != 0 { return none }
  from = vec2(1200 + F32(tick * 37 % 2400), 600 + F32(tick * 53 % (@southmost - 600)))
  sweep(Brush.all[tick / @ticks_apart % 5], from, from + vec2(400, 100), @radius)
}

pub const painter = Painter {}
