import ../rules/calendar { day_of }
import ../rules/world { World }

test "a relay's lines are its routes, hop for hop, with the eldest's own journey south dimmed" {
  set_time_limit(2m)
  var world = World(1)
  world.run_until(365 + day_of(:november, 1))
  arrival = world.butterflies.last_where(one => one.is_wintering()) else panic("no arrival")
  lines = beams(Trace(arrival, world.day())).filter(beam => beam.width < 9)

  routes = arrival.lineage.ancestors.map(leg => leg.route) + [arrival.lineage.route]
  expect lines.map(beam => beam.from)
    == routes.flat_map(route => route[..route.size - 1].map(point => point.place()))
  expect lines.map(beam => beam.to)
    == routes.flat_map(route => route[1..].map(point => point.place()))
  expect lines.find_where(beam => beam.width > 1) == arrival.lineage.ancestors[0].roost
  expect lines[0].width < 1
}
