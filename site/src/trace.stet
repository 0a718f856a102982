// The butterfly that the viewer has touched, and the relay that led to her.
import shading { Vec2 }
import ./rules/butterfly { Butterfly }
import ./rules/lineage { Leg }
import ./rules/map { Point }
import ./rules/world { World }

// The relay is played over and over by a runner, who rests for a moment at the end.
const hops_per_second = 60.0
const hops_of_rest = 90

// `subject` is a copy, so she can still be shown once she has died.
pub type Trace {
  pub readonly subject: Butterfly,
  pub readonly legs: List<Leg>,
  pub readonly has_died: Bool = false,
  played: F64 = 0.0,
}
  claim @legs.size == @subject.lineage.ancestors.size + 1
  claim @legs[@legs.size - 1].route == @subject.lineage.route
  claim @legs[@legs.size - 1].generation == @subject.lineage.generation
  claim @legs[@legs.size - 1].is_from_garden == @subject.lineage.is_from_garden
  claim @legs[@legs.size - 1].carry == @subject.lineage.carry
  claim every k, ancestor in @subject.lineage.ancestors { @legs[k] == ancestor.value }
  claim every method except [keep_up] {
    identical(@subject, old @subject) and @has_died == old @has_died
  }

// While she lives, the copy is of one of the world's butterflies, as she is now.
pub spec fn Trace.is_up_to_date(self, world: World) -> Bool {
  @has_died or any one in world.butterflies { identical(one, @subject) }
}

pub fn Trace.new(subject: Butterfly, today: Int) -> Trace {
  claim identical(result.subject, subject) and not result.has_died

  Trace { subject, legs: subject.lineage.relay(today) }
}

// Call this after each tick. When she dies, the relay is handed on to her eldest living daughter.
pub fn Trace.keep_up(edit self, world: World) {
  spec id_was = old @subject.id
  claim @is_up_to_date(world)
  claim @subject.id == id_was or @subject.mother_id == id_was
  claim if any one in world.butterflies { one.id == id_was } { @subject.id == id_was }
  claim @has_died
    == (old @has_died
      or every one in world.butterflies { one.id != id_was and one.mother_id != id_was })
  claim if @has_died { identical(@subject, old @subject) }

  if @has_died { return }
  id = @subject.id
  next = world.butterflies.first_where(one => one.id == id or one.mother_id == id) else {
    @has_died = true
    return
  }

  self = Trace { subject: next, legs: next.lineage.relay(world.day()), played: @played }
}

// The relay starts as the oldest ancestor leaves the grove. Her own journey there came before it.
pub fn Trace.first_hop(self, leg: Int) -> Int {
  claim result == 0 or (leg == 0 and result == @subject.lineage.ancestors.first()?.roost)

  if leg == 0 and @legs.size > 1 { @legs[0].roost else 0 } else { 0 }
}

// A leg has its dot where she was laid, even if she was carried from there, or else in the grove.
pub fn Trace.start_of(self, leg: Int) -> Point {
  if @first_hop(leg) > 0 { @legs[leg].route[@first_hop(leg)] } else { @legs[leg].laid_at() }
}

fn Trace.hops_in(self, leg: Int) -> Int { @legs[leg].route.size - 1 - @first_hop(leg) }

pub fn Trace.play(edit self, seconds: F64) {
  total = List.filled_by(@legs.size, leg => @hops_in(leg)).sum()
  @played += seconds * hops_per_second
  if @played > F64(total + hops_of_rest) { @played = 0.0 }
}

// `hop` counts along that leg's route.
pub data Runner { leg: Int, hop: F32, at: Vec2, toward: Vec2 }

// It's none while she rests.
pub fn Trace.runner(self) -> Runner? {
  var left = @played
  for k, leg in @legs {
    if left < F64(@hops_in(k)) {
      hop = @first_hop(k) + left.to_int_clamped(0, @hops_in(k) - 1)
      (from, to) = (leg.route[hop].place(), leg.route[hop + 1].place())
      share = F32(left - left.floor())
      return Runner { leg: k, hop: F32(hop) + share, at: from.mix(to, share), toward: to - from }
    }

    left -= F64(@hops_in(k))
  }

  none
}
