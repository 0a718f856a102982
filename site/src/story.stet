// What the panel says about a traced butterfly, in words.
import shading { Vec2 }
import ./rules/butterfly { Butterfly }
import ./rules/calendar { date_text }
import ./rules/instinct { Memory, Plan }
import ./rules/life
import ./rules/lineage { Generation }
import ./rules/meadow { Meadow }
import ./rules/rescue
import ./trace { Trace }

// One line of the relay. It `is_running` if the runner is on this leg. If she's from a garden,
// `garden` is where she was laid.
pub data Chapter {
  key generation: Generation,
  who: Text,
  journey: Text,
  start: Vec2,
  garden: Vec2?,
  is_running: Bool,
}

// `weight` is positive if the cue argues for saving, and negative if it argues for breeding.
pub data Cue { key name: Text, felt: Text, weight: Int }

// Whether the card offers to carry her.
pub type CarryOffer = not_needed | within_reach | out_of_reach

// `carried` tells of her latest carry. `needed` is the total weight from which she'd save.
pub data Story {
  id: Int,
  generation: Generation,
  status: Text,
  offer: CarryOffer,
  carried: Text?,
  chapters: List<Chapter>,
  kilometers: Int,
  decision: Text,
  cues: List<Cue>,
  needed: Int,
}

pub fn Story.of(trace: Trace, meadow: Meadow) -> Story {
  subject = trace.subject
  has_stopped_saving = subject.choice?.was_saving == true
  Story {
    id: subject.id,
    generation: subject.lineage.generation,
    status: if trace.has_died {
      "She has died, and has no living daughter."
    } else {
      status(subject, meadow)
    },
    offer: offer_for(trace, meadow),
    carried: subject.lineage.carry.map(carry => {
      "You carried her {carry.kilometers} km on {date_text(carry.day)}."
    }),
    chapters: List.filled_by(trace.legs.size, k => chapter(trace, k)),
    kilometers: trace.legs.sum(leg => leg.kilometers()),
    decision: decision(trace),
    cues: cues(subject.choice?.because else subject.memory),
    needed: if has_stopped_saving { instinct.signs_to_stay } else { instinct.signs_to_save },
  }
}

fn status(one: Butterfly, meadow: Meadow) -> Text {
  is_in_leaf = meadow.at(one.position()).has_milkweed()
  fat = "{max(one.body.fat, 0) * 100 / life.most_fat}% full of fat"
  match life.stage(one) {
    :egg if is_in_leaf => "She's an egg on a milkweed leaf."
    :egg => "She's an egg, and her patch is down to stalks."
    :caterpillar if is_in_leaf => "She's a caterpillar, eating milkweed."
    :caterpillar => "She's a caterpillar, and her patch is down to stalks."
    :chrysalis => "She's in her chrysalis."
    :adult if one.is_wintering() => "She's wintering in the grove, {fat}."
    :adult if one.plan() == Plan.save => "She's flying south, {fat}."
    :adult => "She's breeding, and has laid {one.body.eggs_laid.with_noun("egg", "eggs")}."
  }
}

fn offer_for(trace: Trace, meadow: Meadow) -> CarryOffer {
  if trace.has_died or not rescue.is_on_stalks(trace.subject, meadow) { return :not_needed }
  if rescue.destination(trace.subject, meadow) is none { :out_of_reach } else { :within_reach }
}

fn chapter(trace: Trace, k: Int) -> Chapter {
  (leg, generations_back) = (trace.legs[k], trace.legs.size - 1 - k)
  ending = if generations_back == 0 {
    "since {date_text(leg.first_day)}"
  } else if trace.first_hop(k) > 0 {
    "south and back; laid {date_text(leg.last_day)}"
  } else {
    "then laid on {date_text(leg.last_day)}"
  }

  Chapter {
    generation: leg.generation,
    who: kinship(generations_back),
    journey: "{leg.kilometers().with_commas()} km, {ending}",
    start: trace.start_of(k).place(),
    garden: if leg.is_from_garden { leg.laid_at().place() } else { none },
    is_running: trace.runner()?.leg == k,
  }
}

fn kinship(generations_back: Int) -> Text {
  match generations_back {
    0 => "Herself"
    1 => "Mother"
    2 => "Grandmother"
    3 => "Great-grandmother"
    4 => "Great-great-grandmother"
    else => "{generations_back - 2}× great-grandmother"
  }
}

fn decision(trace: Trace) -> Text {
  choice = trace.subject.choice else {
    if trace.has_died { return "She died before she could choose. She had felt:" }
    return "She hasn't chosen yet. So far, she has felt:"
  }

  what = match choice.plan {
    :save => "chose to save herself"
    :breed if choice.was_saving => "stopped saving, to breed"
    :breed => "chose to breed"
  }

  "On {date_text(choice.day)} she {what}. She had felt:"
}

fn cues(memory: Memory) -> List<Cue> {
  (signs, minutes) = (memory.signs(), memory.last_daylight / 60)
  trend = match (memory.last_daylight - memory.daylight).clamp(-1, 1) {
    -1 => ", shrinking"
    1 => ", growing"
    else => ""
  }

  plants = match memory.recollection() {
    :no_sign => "no sign either way"
    :aged(days) => "{days} days old"
    :old_and_faded => "was old, and the memory has faded"
    :young_and_faded => "was young, and the memory has faded"
  }

  [
    Cue {
      name: "Days",
      felt: "{minutes / 60} h {(minutes % 60).zero_pad(2)}{trend}",
      weight: signs.light,
    },
    Cue {
      name: "Warmth",
      felt: "{(F64(memory.warmth) / 10.0).to_fixed(1)} °C",
      weight: signs.cold,
    },
    Cue { name: "Milkweed", felt: plants, weight: signs.old_plants },
  ]
}
