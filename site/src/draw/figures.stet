// Every figure that's on the screen. Drawing and touching use the same list, so they can't
// disagree.
import shading { Vec2 }
import ../rules/world { World }
import ./grove
import ./wings { Figure }

// The list of butterflies has the eldest first, so reversing it puts the adults above the young.
pub fn all(world: World, progress: F32, zoom: F32) -> List<Figure> {
  var figures = List<Figure>()
  for _, one in reverse world.butterflies {
    figures.push(wings.figure_of(one, progress, zoom))
    if one.is_perched() { figures.push(grove.sleeper(one, progress)) }
  }

  figures
}

// The id of the butterfly at a place, give or take `slack`. Anywhere in the inset will do for the
// nearest sleeper.
pub fn touched(figures: [Figure], place: Vec2, slack: F32) -> Int? {
  is_in_inset = (place - grove.inset).length() < grove.inset_radius
  nearest = try figures.min_by(figure => (figure.at - place).length())
  reach = if is_in_inset { grove.inset_radius / 2 } else { nearest.size + slack }
  if (nearest.at - place).length() <= reach { nearest.id } else { none }
}
