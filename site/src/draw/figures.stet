// Every figure that's on the screen, from back to front. Drawing and touching use the same list.
import shading { Vec2 }
import ../rules/world { World }
import ./grove
import ./wings { Figure }

// The list of butterflies has the eldest first, so reversing it puts the adults above the young.
pub fn all(world: World, progress: F32, zoom: F32) -> List<Figure> {
  var figures = List<Figure>()
  for _, one in reverse world.butterflies {
    figures.push(wings.figure_of(one, progress, zoom))
    if one.is_perched() { figures.push(grove.sleeper(one, progress)) }
  }

  figures
}

// The id of the butterfly who's seen at a place. If there's none, the nearest will do, give or take
// `slack`, and in the inset she can be much further off.
pub fn touched(figures: [Figure], place: Vec2, slack: F32, seconds: F32) -> Int? {
  if figures.last_where(figure => figure.covers(place, seconds)) is some(seen) { return seen.id }
  is_in_inset = (place - grove.inset).length() < grove.inset_radius
  in_reach = figures.filter(figure => {
    (figure.at - place).length()
      <= if is_in_inset { grove.inset_radius / 2 } else { figure.size + slack }
  })

  in_reach.min_by(figure => (figure.at - place).length())?.id
}
