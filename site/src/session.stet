// One viewer's visit: the world, and the clock that turns real seconds into its ticks.
import ./rules/calendar { ticks_per_day }
import ./rules/meadow { Stroke }
import ./rules/world { World }
import ./tracks { Tracks }

const days_per_second = 3.0

// The visit opens with the summer's inks on the map, and the first arrivals in the grove.
pub const opening_day = calendar.day_of(:september, 23)

// `progress` is how much of the latest tick has been shown, from 0 to 1.
pub type Session {
  pub readonly world: World,
  pub readonly tracks: Tracks,
  pub readonly progress: F64 = 0.0,
  pub readonly seconds: F64 = 0.0,
}

pub fn Session.new() -> Session {
  var session = Session { world: World(1), tracks: Tracks() }
  while session.world.day() < opening_day { session.step() }
  session
}

// The time that's on the screen, in days.
pub fn Session.time(self) -> F32 { @world.time() + F32(@progress - 1.0) / F32(ticks_per_day) }

pub fn Session.advance(edit self, seconds: F64) {
  @seconds += seconds
  @progress += seconds * days_per_second * F64(ticks_per_day)
  while @progress > 1.0 {
    @step()
    @progress -= 1.0
  }
}

// What the viewer can ask for.
pub type Order = paint(Stroke)

pub fn Session.obey(edit self, order: Order) {
  match order {
    :paint(stroke) => @world.paint(stroke)
  }
}

fn Session.step(edit self) {
  @world.step()
  @tracks.record(@world)
}
