import ./rules/calendar { day_of }
import ./rules/continent
import ./rules/fixtures { world_on }

test "the runner goes from the grove through every leg in order, and back to the grove" {
  world = world_on(day_of(:november, 1))
  arrival = world.butterflies.last_where(one => one.is_wintering()) else panic("no arrival")
  var trace = Trace(arrival, world.day()), visited = List<Int>(), last = continent.grove
  expect trace.runner() is some(first) and (first.at - last).length() < continent.grove_radius
  last = trace.legs[0].route[0].place()
  while trace.runner() is some(runner) {
    expect (runner.at - last).length() < 30
    if visited.last() != runner.leg { visited.push(runner.leg) }
    last = runner.at
    trace.play(1.0 / 60.0)
  }

  expect visited == [0, 1, 2, 3, 4]
  expect (last - arrival.position().place()).length() < 30
}

test "when she dies the trace goes on with her daughter, or else ends" {
  var world = world_on(day_of(:may, 10))
  var traces = world.butterflies.filter(one => one.choice is not none).map(one => Trace(one, 0))
  mothers = traces.map(trace => trace.subject)
  while world.day() < day_of(:june, 10) {
    world.step()
    for edit trace in traces { trace.keep_up(world) }
  }

  expect traces.any(trace => trace.has_died and trace.subject.lineage.generation == 2)
  expect traces.count(trace => trace.subject.lineage.generation == 3) > 20
  for k, trace in traces {
    if trace.subject.lineage.generation == 3 { expect trace.subject.mother_id == mothers[k].id }
  }
}
