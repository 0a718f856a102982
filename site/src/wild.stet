// The world as it would be without the viewer. There's no way to paint this one, or to carry in it.
import ./census { Census }
import ./rules/calendar { ticks_per_day }
import ./rules/world { World }

// This is for claims. It's no spec function, since those can't assume that a step returns.
pub fn a_tick_after(before: World) -> World {
  var after = copy before
  after.step()
  after
}

pub type Wild { pub readonly world: World, pub readonly winters: Map<Int, Int> }

pub fn Wild.new(world: World, winters: Map<Int, Int>) -> Wild { Wild { world, winters } }

pub fn Wild.step(edit self) {
  claim identical(@world, a_tick_after(old @world))

  @world.step()
  if @world.tick % ticks_per_day == 0 { census.add_to_winters(edit @winters, Census.of(@world)) }
}
