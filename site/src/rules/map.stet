// Places on the map. They're in whole kilometers, with x running east and y running south.
import shading { Vec2, vec2 }

pub const width = 4800
pub const height = 3840

// Plants and weather are kept for square cells, which are numbered in rows from the north.
pub const cell_width = 60
pub const columns = width / cell_width
pub const rows = height / cell_width
pub const cell_count = columns * rows

pub type Cell = Int where 0 <= it < cell_count
pub type Easting = Int where 0 <= it < width
pub type Southing = Int where 0 <= it < height

pub data Point { x: Easting, y: Southing }

// The point of the map that's closest to a place, which may be off its edge.
pub fn Point.nearest(at: Vec2) -> Point {
  Point {
    x: (at.x + 0.5).to_int_clamped(0, width - 1),
    y: (at.y + 0.5).to_int_clamped(0, height - 1),
  }
}

pub fn Point.place(self) -> Vec2 { vec2(F32(@x), F32(@y)) }

// The square of the straight distance, which is exact.
pub fn Point.squared_distance_to(self, other: Point) -> Int {
  (@x - other.x) * (@x - other.x) + (@y - other.y) * (@y - other.y)
}

// In a straight line, to the nearest kilometer.
pub fn Point.kilometers_to(self, other: Point) -> Int {
  spec quadruple = 4 * @squared_distance_to(other)
  claim result >= 0 and quadruple < (2 * result + 1) * (2 * result + 1)
  claim result == 0 or (2 * result - 1) * (2 * result - 1) <= quadruple

  ((4 * @squared_distance_to(other)).isqrt() + 1) / 2
}

pub fn Point.cell(self) -> Cell {
  claim (result % columns) * cell_width <= @x < (result % columns + 1) * cell_width
  claim (result / columns) * cell_width <= @y < (result / columns + 1) * cell_width

  (@y / cell_width) * columns + @x / cell_width
}

// The middle of a cell, for drawing and for the weather.
pub fn middle_place(cell: Cell) -> Vec2 {
  vec2(F32(cell % columns) + 0.5, F32(cell / columns) + 0.5) * F32(cell_width)
}

// The same in whole kilometers, as a point that someone can be at.
pub fn middle_point(cell: Cell) -> Point {
  claim result.cell() == cell and result.x % 60 == 30 and result.y % 60 == 30

  Point {
    x: cell % columns * cell_width + cell_width / 2,
    y: cell / columns * cell_width + cell_width / 2,
  }
}

// Degrees north of the equator.
pub fn latitude(y: F32) -> F32 { 52 - y / 111 }
