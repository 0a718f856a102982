// Everything that lives on the GPU, and how each of layers.stet's layers is drawn. It can all be
// made again from the session, so nothing is lost if the browser takes the GPU away.
import browser
import gpu
import graphics as g
import ../report { Lookup }
import ../rules/map
import ../rules/meadow { Meadow }
import ../session { Session }
import ./camera { Camera, map_size }
import ./ground
import ./grove
import ./layers { Layer, Sight }
import ./leaves { Leaf }
import ./lines { Lines }
import ./marks { Mark }
import ./pen { Sheet }
import ./plants { Sprig, Tint }
import ./relay
import ./terrain { Terrain }
import ./wings { Figure }

// `meadow_edition` says which state of the meadow the tints and sprigs were made from.
pub type Scene {
  terrain: Terrain,
  lines: Lines,
  tints: g.Grid<Tint>,
  sprigs: gpu.Buffer<Sprig>,
  meadow_edition: Int? = none,
  last_drawn: (Sheet, Camera, Int, Lookup?)? = none,
}

pub fn Scene.new() -> Scene {
  bare = Tint { leaves: 0, old_leaves: 0, nectar: 0, spell: 0 }
  Scene {
    terrain: Terrain(),
    lines: Lines(),
    tints: g.Grid.filled(map.columns, map.rows, bare),
    sprigs: gpu.Buffer.of(List<Sprig>()),
  }
}

fn Scene.copy_meadow(edit self, meadow: Meadow) {
  if @meadow_edition == meadow.edition { return }
  @meadow_edition = meadow.edition
  @tints.cells = gpu.Buffer.of(meadow.patches.map(plants.tint_of))
  @sprigs = gpu.Buffer.of(plants.sprigs(meadow))
}

pub fn Scene.draw(
  edit self,
  canvas: HTMLCanvasElement,
  session: Session,
  camera: Camera,
  lookup: Lookup?,
) {
  sight = session.sight(camera, lookup, camera.bounds().size.y / F32(max(canvas.height, 1)))

  // While the world is paused, the same picture isn't drawn twice.
  wanted = (sight.sheet, camera, session.world.meadow.edition, lookup)
  if @last_drawn == wanted and session.trace is none { return }
  @last_drawn = if session.trace is none { wanted } else { none }

  @copy_meadow(session.world.meadow)
  @lines.copy(session.tracks)
  g.Frame.new(canvas).render_to_screen(pen.paper, (edit pass) => {
    pass.camera = camera.bounds()
    for layer in sight.layers() { @draw_layer(edit pass, layer, sight) }
  })
}

fn Scene.draw_layer(self, edit pass: g.RenderPass, layer: Layer, sight: Sight) {
  sheet = sight.sheet
  match layer {
    :ground => @draw_ground(edit pass, sheet)
    :ink => @lines.draw(edit pass, sheet)
    :grove => draw_grove(edit pass, sheet)
    :leaves => draw_leaves(edit pass, leaves.under_the_young(sight.world), sheet)
    :butterflies(crowd) => draw_figures(edit pass, sight.figures(crowd), sheet)
    :marks(marked) => draw_marks(edit pass, marked, sheet)
    :night => relay.draw_night(edit pass, @terrain, sheet)
    :lit_leaf(leaf) => draw_leaves(edit pass, [leaf], sheet)
    :beams(trace) => {
      rings = sight.figures(:the_traced_one).map(figure => relay.ring_around(figure, sheet))
      relay.draw_beams(edit pass, relay.beams(trace) + rings, sheet.dusk, sheet)
    }
    :runner(figure) => draw_figures(edit pass, [figure], sheet)
  }
}

fn Scene.draw_ground(self, edit pass: g.RenderPass, sheet: Sheet) {
  pass.fill(pixel => {
    at = pixel.position_2d()
    spot = @terrain.at(at)
    tint = @tints.sample(at / map_size, (a, b, t) => a + (b - a) * t)
    tint.over(ground.color_at(at, spot, sheet), at, spot, sheet)
  })

  pass.draw_quads(
    @sprigs,
    :premultiplied,
    sprig => sprig.quad(),
    (pixel, sprig) => sprig.color_at(pixel.uv, sheet),
  )
}

fn draw_grove(edit pass: g.RenderPass, sheet: Sheet) {
  pass.draw_quads(
    gpu.Buffer.of([grove.quad()]),
    :premultiplied,
    quad => quad,
    (pixel, _) => grove.color_at(pixel.position_2d(), sheet),
  )
}

fn draw_leaves(edit pass: g.RenderPass, in_use: [Leaf], sheet: Sheet) {
  pass.draw_quads(
    gpu.Buffer.of(in_use),
    :premultiplied,
    leaf => leaf.quad(),
    (pixel, leaf) => leaf.color_at(pixel.position_2d(), sheet),
  )
}

fn draw_figures(edit pass: g.RenderPass, figures: [Figure], sheet: Sheet) {
  pass.draw_quads(
    gpu.Buffer.of(figures),
    :premultiplied,
    figure => figure.quad(),
    (pixel, figure) => figure.color_at(pixel.uv, sheet),
  )
}

fn draw_marks(edit pass: g.RenderPass, marked: [Mark], sheet: Sheet) {
  if marked.is_empty() { return }
  pass.draw_quads(
    gpu.Buffer.of(marked),
    :premultiplied,
    mark => mark.quad(sheet),
    (pixel, mark) => mark.color_at(pixel.position_2d(), sheet),
  )
}
