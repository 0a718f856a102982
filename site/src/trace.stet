// The butterfly that the viewer has touched, and the relay that led to her.
import shading { Vec2 }
import ./rules/butterfly { Butterfly }
import ./rules/lineage { Leg }
import ./rules/world { World }

// The relay is played over and over by a runner, who rests for a moment at the end.
const hops_per_second = 60.0
const hops_of_rest = 90

// `subject` is a copy, so she can still be shown once she has died.
pub type Trace {
  pub readonly subject: Butterfly,
  pub readonly legs: List<Leg>,
  pub readonly has_died: Bool = false,
  played: F64 = 0.0,
}
  claim @legs.size == @subject.lineage.ancestors.size + 1
  claim @legs[@legs.size - 1].route == @subject.lineage.route
  claim every k, ancestor in @subject.lineage.ancestors { @legs[k].route == ancestor.route }

pub fn Trace.new(subject: Butterfly, today: Int) -> Trace {
  Trace { subject, legs: subject.lineage.relay(today) }
}

// Call this after each tick. When she dies, the relay is handed on to her eldest living daughter.
pub fn Trace.keep_up(edit self, world: World) {
  if @has_died { return }
  id = @subject.id
  next = world.butterflies.first_where(one => one.id == id or one.mother_id == id) else {
    @has_died = true
    return
  }

  self = Trace { subject: next, legs: next.lineage.relay(world.day()), played: @played }
}

// The relay starts as the oldest ancestor leaves the grove. Her own journey there came before it.
pub fn Trace.first_hop(self, leg: Int) -> Int {
  if leg == 0 and @legs.size > 1 { @legs[0].roost else 0 } else { 0 }
}

fn Trace.hops_in(self, leg: Int) -> Int { @legs[leg].route.size - 1 - @first_hop(leg) }

pub fn Trace.play(edit self, seconds: F64) {
  total = List.filled_by(@legs.size, leg => @hops_in(leg)).sum()
  @played += seconds * hops_per_second
  if @played > F64(total + hops_of_rest) { @played = 0.0 }
}

// `hop` counts along that leg's route.
pub data Runner { leg: Int, hop: F32, at: Vec2, toward: Vec2 }

// It's none while she rests.
pub fn Trace.runner(self) -> Runner? {
  var left = @played
  for k, leg in @legs {
    if left < F64(@hops_in(k)) {
      hop = @first_hop(k) + left.to_int_clamped(0, @hops_in(k) - 1)
      (from, to) = (leg.route[hop].place(), leg.route[hop + 1].place())
      share = F32(left - left.floor())
      return Runner { leg: k, hop: F32(hop) + share, at: from.mix(to, share), toward: to - from }
    }

    left -= F64(@hops_in(k))
  }

  none
}
