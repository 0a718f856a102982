// Every figure that's on the screen, from back to front. Drawing and touching use the same list.
import shading { Vec2 }
import ../rules/world { World }
import ./grove
import ./wings { Figure }

// The list of butterflies has the eldest first, so reversing it puts the adults above the young.
pub fn all(world: World, progress: F32, zoom: F32) -> List<Figure> {
  var figures = List<Figure>()
  for _, one in reverse world.butterflies {
    figures.push(wings.figure_of(one, progress, zoom))
    if one.is_perched() { figures.push(grove.sleeper(one, progress)) }
  }

  figures
}

// The id of the butterfly who's seen at a place. If there's none, the nearest will do, give or take
// `slack`, and in the inset she can be much further off. `is_hidden` says whether something other
// than a butterfly is drawn over a figure at a place.
pub fn touched(
  figures: [Figure],
  place: Vec2,
  slack: F32,
  seconds: F32,
  is_hidden: fn(Figure, Vec2) -> Bool,
) -> Int? {
  seen = figures.last_where(one => one.covers(place, seconds) and not is_hidden(one, place))
  if seen is some(figure) { return figure.id }
  is_in_inset = (place - grove.inset).length() < grove.inset_radius
  in_reach = figures.filter(figure => {
    (figure.at - place).length()
      <= if is_in_inset { grove.inset_radius / 2 } else { figure.size + slack }
  })

  nearest_first = in_reach.sorted_by(figure => (figure.at - place).length())
  nearest_first.first_where(one => not is_hidden(one, place) and not is_hidden(one, one.at))?.id
}
