// One viewer's visit: her world, the clock that turns real seconds into its ticks, and her orders.
// draw/layers.stet says whom a touch finds, and turns.stet whom a button does.
import shading { Vec2, saturate }
import ./census { Census, Winter }
import ./draw/camera { Camera }
import ./draw/layers { Sight }
import ./draw/pen { Sheet }
import ./report { Lookup }
import ./rules/butterfly { Butterfly }
import ./rules/calendar { ticks_per_day }
import ./rules/meadow { Stroke }
import ./rules/world { World }
import ./trace { Trace }
import ./tracks { Tracks }
import ./turns { Turns }
import ./wild { Wild }

const days_per_second = 3.0

// Time hurries through the weeks in which nobody stirs, and twice as much with Faster on.
fn hurried(speed: F64) -> F64 {
  if speed > 1.0 { 8.0 } else { 4.0 }
}

const seconds_of_dusk = 0.4

// The visit opens with the summer's inks on the map, and the first arrivals in the grove.
pub const opening_day = calendar.day_of(:september, 27)

// `progress` is how much of the latest tick has been shown, from 0 to 1. There's no `wild` until
// the first stroke or carry, since until then it's the same as her own world.
pub type Session {
  pub readonly world: World,
  pub readonly tracks: Tracks,
  pub readonly latest: Census = Census {},
  pub readonly history: List<Census> = [],
  pub readonly winters: Map<Int, Int> = Map(),
  wild: Wild? = none,
  pub readonly has_painted: Bool = false,
  pub readonly trace: Trace? = none,
  pub readonly dusk: F32 = 0,
  turns: Turns = Turns(),
  pub readonly progress: F64 = 0.0,
  pub readonly seconds: F64 = 0.0,
}
  claim if @trace is some(trace) { trace.is_up_to_date(@world) }
  // The wild keeps time with her world, and nothing that she does touches it.
  claim @wild_world().tick == @world.tick
  claim every method except [advance, step] { identical(@wild_world(), old @wild_world()) }
  // Apart from a carry, nothing that the viewer does moves or changes a butterfly. `obey` says so
  // too.
  claim every method except [advance, step, obey, carry] {
    identical(@world.butterflies, old @world.butterflies)
  }

pub fn Session.new() -> Session {
  var session = Session { world: World(1), tracks: Tracks() }
  while session.world.day() < opening_day { session.step() }
  session
}

pub fn Session.wild_world(self) -> read World {
  if @wild is some(wild) { wild.world } else { @world }
}

pub fn Session.latest_winters(self) -> List<Winter> {
  census.line_up(@winters, @wild?.winters else @winters)
}

// The time that's on the screen, in days.
pub fn Session.time(self) -> F32 { @world.time() + F32(@progress - 1.0) / F32(ticks_per_day) }

// `pixel` is the width of one of the canvas's own pixels, in kilometers.
pub fn Session.sight(self, camera: Camera, lookup: Lookup?, pixel: F32) -> Sight {
  sheet = Sheet {
    time: @time(),
    seconds: F32(@seconds),
    pixel,
    point: camera.km_per_pixel(),
    zoom: camera.zoom,
    dusk: @dusk,
  }

  Sight { world: @world, trace: @trace, progress: F32(@progress), lookup, sheet }
}

// ## The clock

// `speed` is 0 while the world is paused. A relay plays on even then.
pub fn Session.advance(edit self, seconds: F64, speed: F64) {
  fading = F32(seconds / seconds_of_dusk)
  @dusk = saturate(@dusk + (if @trace is none { -fading } else { fading }))
  if edit @trace is some(trace) { trace.play(seconds) }
  if speed == 0.0 { return }

  @seconds += seconds
  is_quiet = @trace is none and @latest.phase() is :winter | :empty
  @progress += seconds * (if is_quiet { hurried(speed) } else { speed }) * days_per_second
    * F64(ticks_per_day)
  while @progress > 1.0 {
    @step()
    @progress -= 1.0
  }
}

fn Session.step(edit self) {
  claim identical(@world, wild.a_tick_after(old @world))
  claim identical(@wild_world(), wild.a_tick_after(old @wild_world()))

  @world.step()
  if edit @wild is some(wild) { wild.step() }
  @tracks.record(@world)
  if edit @trace is some(trace) { trace.keep_up(@world) }
  if @world.day() != @latest.day {
    @latest = Census.of(@world)
    census.add_to_history(edit @history, @latest)
    census.add_to_winters(edit @winters, @latest)
  }
}

// ## Orders

// What the viewer can ask for. A touch that misses every butterfly puts out the relay if one is
// lit, and otherwise makes its `dab` of paint. A carry names the one whose card was pressed, and
// does nothing if she's no longer traced.
pub type Order =
  | paint(Stroke)
  | touch(Touch, dab: Stroke?)
  | trace_an_arrival
  | trace_a_gardened_sleeper
  | carry(id: Int)
  | let_go

// `camera` and `lookup` say what the map was showing.
pub data Touch { at: Vec2, slack: F32, camera: Camera, lookup: Lookup? = none }

pub fn Session.obey(edit self, order: Order) {
  claim if order is :carry(id) and (old @trace)?.subject.id == id {
    @world.is_after_carrying(old @world, id) and @trace?.subject.id == id
  } else {
    identical(@world.butterflies, old @world.butterflies)
  }

  match order {
    :paint(stroke) => {
      @trace = none
      @paint(stroke)
    }
    :touch(touch, dab) => @answer(touch, dab)
    :trace_an_arrival => @turns.trace_an_arrival(edit @trace, @world)
    :trace_a_gardened_sleeper => @turns.trace_a_gardened_sleeper(edit @trace, @world)
    :carry(id) => @carry(id)
    :let_go => @trace = none
  }
}

fn Session.set_the_wild_aside(edit self) {
  if @wild is none { @wild = Wild(@world, @winters) }
}

fn Session.paint(edit self, stroke: Stroke) {
  @set_the_wild_aside()
  @has_painted = true
  @world.paint(stroke)
}

fn Session.carry(edit self, id: Int) {
  if @trace?.subject.id != id { return }
  @set_the_wild_aside()
  @world.carry(id)
  if edit @trace is some(trace) { trace.keep_up(@world) }
}

pub fn Session.under(self, touch: Touch) -> read Butterfly? {
  sight = @sight(touch.camera, touch.lookup, touch.camera.km_per_pixel())
  id = try sight.touched(touch.at, touch.slack)
  @world.butterflies.first_where(one => one.id == id)
}

fn Session.answer(edit self, touch: Touch, dab: Stroke?) {
  was_tracing = @trace is not none
  @trace = @under(touch).map(one => Trace(one, @world.day()))
  if not was_tracing and @trace is none and dab is some(stroke) { @paint(stroke) }
}
