// How many butterflies there are in each generation, and what they're doing.
import ./rules/calendar { days_per_year }
import ./rules/lineage { Generation }
import ./rules/world { World }

pub data Tally {
  key generation: Generation,
  young: Size = 0,
  breeding: Size = 0,
  traveling: Size = 0,
  wintering: Size = 0,
}

pub fn Tally.adults(self) -> Int { @breeding + @traveling + @wintering }

// The tallies run from the oldest generation to the newest. Those who are `perched` are on the fir,
// asleep or awake. Those who are `gardened` are asleep, and have a garden in their relay.
pub data Census { day: Int = 0, tallies: List<Tally> = [], perched: Size = 0, gardened: Size = 0 }

pub fn Census.of(world: World) -> Census {
  var found = Map<Int, Tally>()
  for one in world.butterflies {
    edit tally =
      found.get_or_insert(one.lineage.generation, Tally { generation: one.lineage.generation })
    match one.plan() {
      none => tally.young += 1
      some(:breed) => tally.breeding += 1
      some(:save) if one.is_wintering() => tally.wintering += 1
      some(:save) => tally.traveling += 1
    }
  }

  Census {
    day: world.day(),
    tallies: found.values().sorted_by(tally => tally.generation),
    perched: world.butterflies.count(one => one.is_perched()),
    gardened: world.butterflies.count(one => one.is_a_gardened_sleeper()),
  }
}

fn Census.young(self) -> Int { @tallies.sum(tally => tally.young) }

fn Census.breeding(self) -> Int { @tallies.sum(tally => tally.breeding) }

fn Census.traveling(self) -> Int { @tallies.sum(tally => tally.traveling) }

pub fn Census.wintering(self) -> Int { @tallies.sum(tally => tally.wintering) }

// What most of the butterflies are busy with.
pub type Phase = empty | winter | leaving | nursery | breeding | turning | journey

// The four numbers below are matters of taste, which only choose the panel's words and the pace.

// Left alone, all the sleepers wake well before this day. Until it, those who breed are taken for
// sleepers who have woken, and from then on for their descendants.
const end_of_waking = calendar.day_of(:april, 11)

// A few stragglers don't put winter off, once there are more than this many asleep for each.
const sleepers_per_straggler = 8

// The first savers are news while they're still few: more than one for this many who breed.
const breeders_per_first_saver = 20

// Each mother lays several eggs, so the young are the news only at more than this many for each.
const young_per_breeder = 3

pub fn Census.phase(self) -> Phase {
  // The panel never tells of something that nobody is doing.
  claim match result {
    :empty => @young() + @breeding() + @traveling() + @wintering() == 0
    :winter => @wintering() > 0
    :nursery => @young() > 0
    :leaving | :breeding => @breeding() > 0
    :turning | :journey => @traveling() > 0
  }

  // If more than half of the living are asleep and nobody is flying south, it's winter on any date.
  spec living = @young() + @breeding() + @traveling() + @wintering()
  claim if @wintering() * 2 > living and @traveling() == 0 { result == :winter }

  // It's never winter unless the sleepers outnumber those who are breeding.
  claim if result == :winter { @wintering() > @breeding() }

  (young, breeding, traveling, asleep) = (@young(), @breeding(), @traveling(), @wintering())
  awake = young + breeding + traveling
  if awake + asleep == 0 { return :empty }

  // Winter begins when the last has arrived or only stragglers are left, and it lasts until half of
  // the grove has woken.
  is_waking_season = @day % days_per_year < end_of_waking
  have_all_arrived = traveling == 0 and asleep > awake
  are_only_stragglers_left = asleep > awake * sleepers_per_straggler
  are_most_yet_to_wake = is_waking_season and asleep > breeding
  if have_all_arrived or are_only_stragglers_left or are_most_yet_to_wake { return :winter }

  if is_waking_season and breeding > young { return :leaving }
  if traveling > 0 and traveling + asleep > breeding { return :journey }
  if traveling * breeders_per_first_saver > breeding { return :turning }
  if young > breeding * young_per_breeder { :nursery } else { :breeding }
}

// A census for every few days of the past year, oldest first.
pub const days_between_entries = 4
pub const entries_in_a_year = 92

pub fn add_to_history(edit history: List<Census>, census: Census) {
  if census.day % days_between_entries != 0 { return }
  history.push(census)
  if history.size > entries_in_a_year { _ = history.remove(0) }
}

// The most who have slept in the grove at once, in each winter, by the year in which it began.
pub fn add_to_winters(edit winters: Map<Int, Int>, census: Census) {
  half_a_year_ago = census.day - days_per_year / 2
  is_still_to_come =
    census.wintering() == 0 and census.day % days_per_year < calendar.day_of(:december, 1)
  if half_a_year_ago < 0 or is_still_to_come { return }
  edit most = winters.get_or_insert(calendar.year_of(half_a_year_ago), 0)
  most = max(most, census.wintering())
}

pub data Winter { key year: Int, yours: Int, wild: Int }

// The latest three winters, side by side. One that has begun only in the other world counts as 0.
pub fn line_up(yours: Map<Int, Int>, wild: Map<Int, Int>) -> List<Winter> {
  latest = (yours.keys() + wild.keys()).max() else 0
  List.filled_by(min(latest, 3), k => {
    year = max(latest - 2, 1) + k
    Winter { year, yours: yours.get(year) else 0, wild: wild.get(year) else 0 }
  })
}
