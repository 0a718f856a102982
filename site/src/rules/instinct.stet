// How a butterfly chooses between breeding now and storing fat for the journey south. Nothing here
// knows the date or the place. All that she has to go on is her own memory.

pub type Seconds = Int where 0 <= it <= 86_400

// Warmth is counted in tenths of a degree Celsius.
pub type Warmth = Int where -900 <= it <= 900

pub type PlantAge = Int where 0 <= it <= 365

// What can be felt in one place on one day. `plant_age` is in days, and is none without milkweed.
pub data Reading { daylight: Seconds, warmth: Warmth, plant_age: PlantAge? }

data Ages { youngest: PlantAge, oldest: PlantAge }

// Running averages of what one butterfly has felt. The last day's light is kept as well, since
// comparing it with the average tells her whether the days are drawing in. `tasted` spans all the
// milkweed that she has taken in. It's for her card, and has no part in her choice.
pub type Memory {
  pub readonly daylight: Seconds,
  pub readonly last_daylight: Seconds,
  pub readonly warmth: Warmth,
  pub readonly plant_age: PlantAge,
  tasted: Ages?,
}
  // Her memory of milkweed only leaves what she has tasted by fading toward middle age.
  claim min(@tasted?.youngest else middle_age, middle_age) <= @plant_age
  claim max(@tasted?.oldest else middle_age, middle_age) >= @plant_age

// Milkweed of this age says nothing either way, so it stands in where there's none to taste.
const middle_age = 60

pub fn Memory.first(reading: Reading) -> Memory {
  claim result.daylight == reading.daylight and result.last_daylight == reading.daylight
  claim result.warmth == reading.warmth
  claim if reading.plant_age is some(age) { result.plant_age == age }
  claim if reading.plant_age is none { result.signs().old_plants == 0 }
  claim result.tasted?.youngest == reading.plant_age and result.tasted?.oldest == reading.plant_age

  Memory {
    daylight: reading.daylight,
    last_daylight: reading.daylight,
    warmth: reading.warmth,
    plant_age: reading.plant_age else middle_age,
    tasted: after_tasting(none, reading),
  }
}

fn after_tasting(tasted: Ages?, reading: Reading) -> Ages? {
  age = reading.plant_age else return tasted
  Ages { youngest: min(tasted?.youngest else age, age), oldest: max(tasted?.oldest else age, age) }
}

// Each day takes a memory a quarter of the way to what's felt.
fn drift(remembered: Int, felt: Int) -> Int { remembered + (felt - remembered) / 4 }

// A memory never passes what was felt, and gets closer to it unless it's all but there.
spec fn moved_toward(before: Int, after: Int, felt: Int) -> Bool {
  min(before, felt) <= after <= max(before, felt) and (after != before or -4 < felt - before < 4)
}

pub fn Memory.after(self, reading: Reading) -> Memory {
  claim result.last_daylight == reading.daylight
  claim moved_toward(@daylight, result.daylight, reading.daylight)
  claim moved_toward(@warmth, result.warmth, reading.warmth)
  claim if reading.plant_age is some(age) { moved_toward(@plant_age, result.plant_age, age) }

  // Without milkweed that cue fades. It never grows or changes sides, and it loses a quarter of its
  // distance from saying nothing.
  claim if reading.plant_age is none {
    moved_toward(@signs().old_plants, result.signs().old_plants, 0)
      and (result.plant_age - middle_age).abs() * 4 <= (@plant_age - middle_age).abs() * 3 + 3
  }

  // What she has tasted only ever widens to an age that's under her.
  claim result.tasted?.youngest == @tasted?.youngest or result.tasted?.youngest == reading.plant_age
  claim result.tasted?.oldest == @tasted?.oldest or result.tasted?.oldest == reading.plant_age
  claim if reading.plant_age is some(age) { result.has_tasted_around(age) }
  claim every age: PlantAge {
    if @has_tasted_around(age) { result.has_tasted_around(age) }
  }

  Memory {
    daylight: drift(@daylight, reading.daylight),
    last_daylight: reading.daylight,
    warmth: drift(@warmth, reading.warmth),
    plant_age: drift(@plant_age, reading.plant_age else middle_age),
    tasted: after_tasting(@tasted, reading),
  }
}

spec fn Memory.has_tasted_around(self, age: Int) -> Bool {
  @tasted is some(ages) and ages.youngest <= age <= ages.oldest
}

// What can truly be said of her milkweed.
pub type Recollection = no_sign | aged(days: PlantAge) | old_and_faded | young_and_faded

pub fn Memory.recollection(self) -> Recollection {
  claim (result == :no_sign) == (57 <= @plant_age <= 63)
  claim match result {
    :no_sign => true
    :aged(days) => days == @plant_age and @has_tasted_around(days)
    :old_and_faded => @tasted is some(ages) and ages.youngest > @plant_age > 63
    :young_and_faded => @tasted is some(ages) and ages.oldest < @plant_age < 57
  }

  if @signs().old_plants.abs() <= 1 { return :no_sign }
  if @tasted is some(ages) and ages.youngest <= @plant_age <= ages.oldest {
    return :aged(@plant_age)
  }

  if @plant_age > middle_age { :old_and_faded } else { :young_and_faded }
}

// How strongly each cue says that autumn is coming. A negative number says that it isn't.
pub data Signs { light: Int, cold: Int, old_plants: Int }

pub fn Memory.signs(self) -> Signs {
  (shortness, shortening) = (48_600 - @last_daylight, @daylight - @last_daylight)
  Signs {
    light: shortness / 360 + shortening / 11,
    cold: (200 - @warmth) / 4,
    old_plants: (@plant_age - middle_age) / 2,
  }
}

pub fn Signs.total(self) -> Int { @light + @cold + @old_plants }

pub type Plan = breed | save

// It takes strong signs to start saving, and they have to fade a long way before she stops.
pub const signs_to_save = 50
pub const signs_to_stay = 18

// `current` is none for a butterfly that's just leaving her chrysalis. Breeding can't be undone.
pub fn choose(memory: Memory, current: Plan?) -> Plan {
  claim if current is none {
    (result == :save) == (memory.signs().total() >= signs_to_save)
  }

  claim if current == Plan.save {
    (result == :save) == (memory.signs().total() >= signs_to_stay)
  }

  claim if current == Plan.breed { result == :breed }

  needed = match current {
    none => signs_to_save
    some(:save) => signs_to_stay
    some(:breed) => return :breed
  }

  if memory.signs().total() >= needed { :save } else { :breed }
}

// If one butterfly saves, so does any other whose last day was as short, whose days were drawing in
// as fast, who was as cold, and whose milkweed was as old.
pub proof fn autumn_never_argues_for_breeding(one: Memory, other: Memory, current: Plan?) {
  require other.last_daylight <= one.last_daylight
  require other.daylight - other.last_daylight >= one.daylight - one.last_daylight
  require other.warmth <= one.warmth and other.plant_age >= one.plant_age
  claim if choose(one, current) == :save { choose(other, current) == :save }
}

spec fn after_days(memory: Memory, days: [Reading]) -> Memory {
  last = days.last() else return memory
  after_days(memory, days[..days.size - 1]).after(last)
}

// However old or young her last milkweed was, three weeks without any leave it one point at most,
// of the 50 that it takes to start saving.
pub proof fn milkweed_is_forgotten(memory: Memory, days: [Reading]) {
  require days.size >= 21 and every day in days { day.plant_age is none }
  claim after_days(memory, days).signs().old_plants.abs() <= 1

  fades_day_by_day(memory, days)
}

// How far from middle age her memory of milkweed can still be, after each day without any.
const farthest = [305, 229, 172, 129, 97, 73, 55, 42, 32, 24, 18, 14, 11, 9, 7, 6, 5, 4, 3]

proof fn fades_day_by_day(memory: Memory, days: [Reading]) {
  require every day in days { day.plant_age is none }
  claim (after_days(memory, days).plant_age - middle_age).abs()
    <= farthest[min(days.size, farthest.size - 1)]

  if days.size > 0 { fades_day_by_day(memory, days[..days.size - 1]) }
}

// Nobody gives up a mild spring: 12 hours of light or more and not shrinking, 15 degrees or more,
// and young milkweed.
pub proof fn nobody_waits_out_the_spring(memory: Memory, current: Plan?) {
  require memory.last_daylight >= max(memory.daylight, 12 * 3600)
  require memory.warmth >= 150 and memory.plant_age <= 20
  claim choose(memory, current) == :breed
}

// Nobody starts to breed as winter closes in: 11 hours of light or less and not growing, 10 degrees
// or less, and no young milkweed.
pub proof fn nobody_breeds_into_the_winter(memory: Memory, current: Plan?) {
  require memory.last_daylight <= min(memory.daylight, 11 * 3600)
  require memory.warmth <= 100 and memory.plant_age >= 60 and current != Plan.breed
  claim choose(memory, current) == :save
}
