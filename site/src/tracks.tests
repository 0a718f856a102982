import ./rules/calendar { day_of }

fn run_until(edit world: World, edit tracks: Tracks, day: Int) {
  while world.day() < day {
    world.step()
    tracks.record(world)
  }
}

test "each butterfly's latest hops are all there, in her generation's ink" {
  var world = World(1), tracks = Tracks()
  run_until(edit world, edit tracks, day_of(:june, 10))
  dashes = tracks.batches.flat_map(batch => batch.dashes)
  fliers = world.butterflies.filter(one => one.lineage.route.size > 20)
  expect Set.of(fliers.map(one => one.lineage.generation)).size > 1
  for one in fliers {
    (route, ink) = (one.lineage.route, inks.color_of(one.lineage.generation))
    for k in route.size - 10..route.size {
      (from, to) = (route[k - 1].place(), route[k].place())
      expect dashes.any(dash => dash.from == from and dash.to == to and dash.color == ink)
    }
  }
}

test "faded ink is forgotten, so the tracks don't grow from year to year" {
  var world = World(1), tracks = Tracks()
  run_until(edit world, edit tracks, 365 + day_of(:september, 1))
  for batch in tracks.batches {
    expect batch.dashes.all(dash => dash.time + dash.life > world.time() - 6)
  }

  expect tracks.batches.size < 62
}
