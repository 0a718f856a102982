// The layers of the picture, from back to front, and what a touch finds in them. scene.stet draws
// this list and a touch looks through it, so the two can't disagree about what's in front.
import shading { Vec2 }
import ../report { Lookup }
import ../rules/butterfly { Butterfly }
import ../rules/world { World }
import ../trace { Trace }
import ./grove
import ./leaves { Leaf }
import ./marks { Mark }
import ./pen { Sheet }
import ./relay
import ./wings { Figure }

// All that decides what's seen at one moment. `progress` is how much of the latest tick has been
// shown, and `lookup` is what's chosen in the year's account.
pub data Sight {
  world: read World,
  trace: read Trace?,
  progress: F32,
  lookup: Lookup?,
  sheet: Sheet,
}

// The list is made again for a hovering mouse at each frame. So a layer holds only what's cheap to
// work out, and whoever needs the rest asks for it.
pub type Layer =
  | ground
  | ink
  | grove
  | leaves
  | butterflies(Crowd)
  | marks(List<Mark>)
  | night
  | lit_leaf(Leaf)
  | beams(read Trace)
  | runner(Figure)

// Whom a layer of butterflies shows.
pub type Crowd = everyone | young_on(Leaf) | the_traced_one

// ## The order

// Marks are shown only while no relay is. What's above the night is lit.
pub fn Sight.layers(self) -> List<Layer> {
  var layers: List<Layer> = [:ground, :ink, :grove, :leaves, :butterflies(:everyone)]
  if @trace is none and @lookup is some(chosen) and chosen.cause is some(cause) {
    layers.push(:marks(marks.of(@world.ledger.account_of(chosen.year).toll(cause), @sheet)))
  }

  if @sheet.dusk > 0 { layers.push(:night) }
  trace = @trace else return layers
  if leaves.under(trace.subject, @world) is some(leaf) {
    layers.push(:lit_leaf(leaf))
    layers.push(:butterflies(:young_on(leaf)))
  }

  layers.push(:beams(trace))
  layers.push(:butterflies(:the_traced_one))
  if trace.runner() is some(runner) { layers.push(:runner(relay.runner_figure(runner, @sheet))) }
  layers
}

// From back to front. The world has the eldest first, so reversing it puts the adults above the
// young. The traced one is above them all, and one who's perched is on the inset's fir as well.
pub fn Sight.figures(self, crowd: Crowd) -> List<Figure> {
  traced = @trace?.subject.id
  var others = List<Figure>(), hers = List<Figure>()
  for _, one in reverse @world.butterflies {
    is_shown = match crowd {
      :everyone => true
      :young_on(leaf) => one.choice is none and leaf.distance_to(one.position().place()) < 0
      :the_traced_one => one.id == traced
    }

    if not is_shown { continue }
    edit figures = if one.id == traced { hers } else { others }
    figures.push(wings.figure_of(one, @progress, @sheet.zoom))
    if one.is_perched() { figures.push(grove.sleeper(one, @progress)) }
  }

  others.append(hers)
  others
}

// ## What a touch finds

// Whether a touch here can't reach what's behind this layer. A butterfly hides others too, but a
// touch that lands on her has found someone.
fn Layer.stops_a_touch(self, place: Vec2, sheet: Sheet) -> Bool {
  match self {
    :ground => true
    :marks(marked) => marked.any(mark => mark.covers(place, sheet))
    :lit_leaf(leaf) => leaf.distance_to(place) < 0
    :ink | :grove | :leaves | :butterflies(_) | :night | :beams(_) | :runner(_) => false
  }
}

// A figure that a touch just missed. `depth` is her layer's place in the list.
data NearMiss { figure: Figure, depth: Size, distance: F32 }

// The id of the butterfly who's seen at a place. If there's none, the nearest within `slack` will
// do, unless her middle is behind something that stops a touch.
pub fn Sight.touched(self, place: Vec2, slack: F32) -> Int? {
  layers = @layers()
  var misses = List<NearMiss>()
  for depth, layer in reverse layers {
    if layer.stops_a_touch(place, @sheet) { break }
    :butterflies(crowd) = layer else continue
    figures = @figures(crowd)
    if figures.last_where(one => one.covers(place, @sheet.seconds)) is some(seen) {
      return @next_in_her_heap(seen)
    }

    for figure in figures {
      distance = (figure.at - place).length()
      if distance <= reach_of(figure, place, slack) {
        misses.push(NearMiss { figure, depth, distance })
      }
    }
  }

  misses.sort_by(miss => (miss.distance, miss.depth))
  nearest = try misses.first_where(miss => {
    not layers[miss.depth + 1..].any(layer => layer.stops_a_touch(miss.figure.at, @sheet))
  })

  @next_in_her_heap(nearest.figure)
}

// A touch almost anywhere in the inset is meant for a sleeper.
fn reach_of(figure: Figure, place: Vec2, slack: F32) -> F32 {
  is_in_inset = (place - grove.inset).length() < grove.inset_radius
  if is_in_inset { grove.inset_radius / 2 } else { figure.size + slack }
}

// Those who are carried to one patch lie in a heap on the very same spot, and hide each other. So
// while one of them is traced, a touch there takes the next. Anyone else is taken herself.
fn Sight.next_in_her_heap(self, seen: Figure) -> Int {
  traced = @trace?.subject else return seen.id
  if seen.stage == :adult or seen.at != traced.position().place() { return seen.id }
  heap =
    @world.butterflies.filter(one => one.choice is none and one.position() == traced.position())
  k = heap.find_where(one => one.id == traced.id) else return seen.id
  if heap.any(one => one.lineage.carry is not none) {
    heap[(k + 1) % heap.size].id
  } else {
    seen.id
  }
}
