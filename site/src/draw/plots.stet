// Where in its patch each plant is drawn. A patch of land may have water in its corners, so those
// on the shore are moved to dry ground.
import math { tau }
import shading { Vec2, direction, vec2 }
import ../rules/continent
import ../rules/map { Cell }
import ../rules/meadow
import ./pen { scatter }

// Each of these is the middle of the drawing.
pub fn of_milkweed(cell: Cell) -> Vec2 { moved_milkweed.get(cell) else usual_milkweed(cell) }

pub fn of_flowers(cell: Cell) -> Vec2 { moved_flowers.get(cell) else usual_flowers(cell) }

fn usual_milkweed(cell: Cell) -> Vec2 { map.middle_place(cell) + scatter(cell) * 13 }

fn usual_flowers(cell: Cell) -> Vec2 {
  map.middle_place(cell) + scatter(cell + map.cell_count) * 19
}

// Where a drawing may meet the ground as it grows, in kilometers from its middle. A stem reaches
// further down, and blossoms spread out all round.
const stem_feet: List<Vec2> = [vec2(0, 11), vec2(0, 23), vec2(0, 35)]
const blossom_feet = List.filled_by(6, k => direction(F32(k) * tau / 6) * 17) + [Vec2.zero()]

// This leaves room for the ink of the coastline.
const clearance: F32 = 6

// The patches of land from which a drawing could reach the water.
const shore: List<Cell> = List
  .filled_by(map.cell_count, cell => Cell(cell))
  .filter(cell => meadow.least_inland <= continent.inland(map.middle_place(cell)) < 95)

const moved_milkweed = moved_ashore(usual_milkweed, stem_feet)
const moved_flowers = moved_ashore(usual_flowers, blossom_feet)

// The nearest dry place in its own patch, for each drawing that needs one. The build works these
// out, and would stop if there were none.
fn moved_ashore(usual: fn(Cell) -> Vec2, feet: [Vec2]) -> Map<Cell, Vec2> {
  var moved = Map<Cell, Vec2>()
  for cell in shore {
    if is_dry(usual(cell), feet) { continue }
    middle = map.middle_place(cell)
    places = List.filled_by(25, k => middle + vec2(F32(k % 5 - 2), F32(k / 5 - 2)) * 11)
    nearest_first = places.sorted_by(at => (at - usual(cell)).length())
    moved[cell] = nearest_first.first_where(at => is_dry(at, feet)) else panic("no dry ground")
  }

  moved
}

fn is_dry(at: Vec2, feet: [Vec2]) -> Bool {
  feet.all(foot => continent.inland(at + foot) > clearance)
}
