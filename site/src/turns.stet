// Whose turn it is, when the viewer asks for a sleeper without touching one. Each press takes the
// next in turn, and after the last comes the first again.
import ./rules/butterfly { Butterfly }
import ./rules/lineage
import ./rules/map { Southing }
import ./rules/world { World }
import ./trace { Trace }

// A sleeper's place in the round, which doesn't change as others arrive. The longest relays come
// first, then those whose routes start furthest north, and then the eldest.
data Turn { missing_ancestors: Int, start_y: Southing, id: Int }
Turn is Ordered

fn turn_of(one: Butterfly) -> Turn {
  Turn {
    missing_ancestors: lineage.most_ancestors - one.lineage.ancestors.size,
    start_y: one.lineage.route[0].y,
    id: one.id,
  }
}

// Reasons for her to wait, with the strongest first. The least of these goes next.
data Wait { was_chosen_last: Bool, is_traced: Bool, has_had_her_turn: Bool, turn: Turn }
Wait is Ordered

fn next_of(sleepers: [Butterfly], latest: Turn?, traced: Int?) -> read Butterfly? {
  sleepers.min_by(one => {
    turn = turn_of(one)
    Wait {
      was_chosen_last: turn == latest,
      is_traced: one.id == traced,
      has_had_her_turn: latest is some(chosen) and turn < chosen,
      turn,
    }
  })
}

// The two buttons have a round each, so that either goes on from where it was. They differ only in
// who's in the round.
pub type Turns { latest_arrival: Turn? = none, latest_gardened: Turn? = none }

pub fn Turns.new() -> Turns { Turns {} }

// The button asks for another, so one who's traced already is left out.
pub fn Turns.trace_an_arrival(edit self, edit trace: Trace?, world: World) {
  spec traced = (old trace)?.subject.id
  claim if any one in world.butterflies { one.is_wintering() and one.id != traced } {
    trace is some(lit) and lit.subject.is_wintering() and lit.subject.id != traced
  }

  others = world.butterflies.filter(one => one.is_wintering() and one.id != trace?.subject.id)
  next = next_of(others, @latest_arrival, trace?.subject.id) else return
  trace = Trace(next, world.day())
  @latest_arrival = turn_of(next)
}

// There may be only one or two of these, so one who's traced already stays in the round.
pub fn Turns.trace_a_gardened_sleeper(edit self, edit trace: Trace?, world: World) {
  spec last_time = old @latest_gardened
  claim @latest_arrival == old @latest_arrival
  claim if any one in world.butterflies { one.is_a_gardened_sleeper() } {
    trace is some(lit)
      and lit.subject.is_a_gardened_sleeper()
      and @latest_gardened == turn_of(lit.subject)
  }

  claim if any one in world.butterflies {
    one.is_a_gardened_sleeper() and turn_of(one) != last_time
  } {
    @latest_gardened != last_time
  }

  gardened = world.butterflies.filter(one => one.is_a_gardened_sleeper())
  next = next_of(gardened, @latest_gardened, trace?.subject.id) else return
  trace = Trace(next, world.day())
  @latest_gardened = turn_of(next)
}
