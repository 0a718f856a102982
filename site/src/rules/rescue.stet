// Where the viewer can carry an egg or a caterpillar whose patch is down to stalks.
import ./butterfly { Butterfly }
import ./continent
import ./life
import ./map { Cell, Point }
import ./meadow { Meadow }

// This is in kilometers.
pub const reach = 120

pub fn is_on_stalks(one: Butterfly, meadow: Meadow) -> Bool {
  claim result
    == (one.choice is none
      and life.stage(one) != :chrysalis
      and meadow.patches[one.position().cell()].leaves < 50)

  life.stage(one) is :egg | :caterpillar and not meadow.at(one.position()).has_milkweed()
}

// Where a carry would take her. It's none if she needs none, or if there's nowhere to go.
pub fn destination(one: Butterfly, meadow: Meadow) -> Point? {
  if is_on_stalks(one, meadow) { best_milkweed(one.position(), meadow) } else { none }
}

spec fn is_within_reach(cell: Cell, from: Point, meadow: Meadow) -> Bool {
  meadow.patches[cell].has_milkweed()
    and from.squared_distance_to(map.middle_point(cell)) <= 120 * 120
    and continent.is_ashore(map.middle_point(cell))
}

// It has more leaves. In a tie it's nearer, or else further north, or else no further east.
spec fn is_as_good(one: Point, other: Point, from: Point, meadow: Meadow) -> Bool {
  (leaves, rival_leaves) = (meadow.patches[one.cell()].leaves, meadow.patches[other.cell()].leaves)
  (distance, rival_distance) = (from.squared_distance_to(one), from.squared_distance_to(other))
  if leaves != rival_leaves { return leaves > rival_leaves }
  if distance != rival_distance { return distance < rival_distance }
  if one.y != other.y { one.y < other.y } else { one.x <= other.x }
}

// The middle of the best patch in leaf that's within reach, if there's any.
fn best_milkweed(from: Point, meadow: Meadow) -> Point? {
  claim (result is none) == every cell: Cell { not is_within_reach(cell, from, meadow) }
  claim if result is some(to) {
    to == map.middle_point(to.cell())
      and is_within_reach(to.cell(), from, meadow)
      and every cell: Cell {
        if is_within_reach(cell, from, meadow) {
          is_as_good(to, map.middle_point(cell), from, meadow)
        }
      }
  }

  var in_reach = List<Point>()
  for cell in 0..map.cell_count {
    invariant every to in in_reach {
      to == map.middle_point(to.cell()) and is_within_reach(to.cell(), from, meadow)
    }

    invariant every earlier in 0..cell {
      if is_within_reach(earlier, from, meadow) { in_reach.has(map.middle_point(earlier)) }
    }

    middle = map.middle_point(cell)
    is_near = from.squared_distance_to(middle) <= reach * reach
    if is_near and meadow.patches[cell].has_milkweed() and continent.is_ashore(middle) {
      in_reach.push(middle)
    }
  }

  in_reach.min_by(to => (-meadow.at(to).leaves, from.squared_distance_to(to), to.y, to.x))
}
