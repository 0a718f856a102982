// The lines that the butterflies have drawn on the map, until they fade.
import shading { Rgb, Vec2, random }
import ./inks
import ./rules/butterfly { Butterfly }
import ./rules/calendar { ticks_per_day }
import ./rules/world { World }

// If every line lasted, the summer would be a blot. So most fade soon, and a share of them stay.
const brief_days = 9
const lasting_days = 230
const lasting_share: F32 = 0.2

// One hop. It ends at `time`, and has faded away `life` days later.
pub data Dash { from: Vec2, to: Vec2, color: Rgb, time: F32, life: F32 }

// The dashes are kept in batches, so that only the newest has to be sent to the GPU at each tick.
pub data Batch { first_day: Int, dashes: List<Dash> = [] }
const days_per_batch = 4

pub type Tracks { pub readonly batches: List<Batch> = [] }

pub fn Tracks.new() -> Tracks { Tracks {} }

spec fn Dash.shows_latest_hop(self, one: Butterfly) -> Bool {
  route = one.lineage.route
  route.size >= 2
    and identical((@from, @to), (route[route.size - 2].place(), route[route.size - 1].place()))
    and identical(@color, inks.color_of(one.lineage.generation))
}

// Call this once after each tick.
pub fn Tracks.record(edit self, world: World) {
  claim not @batches.is_empty() and every one in world.butterflies {
    if one.is_flying() {
      any dash in @batches[@batches.size - 1].dashes { dash.shows_latest_hop(one) }
    }
  }

  today = world.day()
  if @batches.last()?.first_day != today - today % days_per_batch { @start_batch(today) }
  edit newest = @batches[@batches.size - 1]
  for one in world.butterflies {
    if one.is_flying() { newest.dashes.push(latest_hop(one, world.tick)) }
  }
}

fn Tracks.start_batch(edit self, today: Int) {
  for edit batch in @batches {
    batch.dashes.retain(dash => dash.time + dash.life > F32(today - 1))
  }

  @batches.retain(batch => not batch.dashes.is_empty())
  @batches.push(Batch { first_day: today - today % days_per_batch })
}

fn latest_hop(one: Butterfly, tick: Int) -> Dash {
  claim result.shows_latest_hop(one)

  route = one.lineage.route
  Dash {
    from: route[route.size - 2].place(),
    to: one.position().place(),
    color: inks.color_of(one.lineage.generation),
    time: F32(tick) / F32(ticks_per_day),
    life: F32(if random(one.id + 3) < lasting_share { lasting_days } else { brief_days }),
  }
}
