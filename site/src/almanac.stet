// What the side panel shows of today: the date, the headline, the generations with a chart of their
// numbers, and the sleepers.
import icons { Icon }
import ./census { Census, Phase, Tally }
import ./inks { ink_of }
import ./rules/calendar
import ./rules/lineage { Generation }
import ./stage

table headline(phase: Phase) -> Str {
  :leaving  => "The sleepers are awake, and heading north to lay their eggs."
  :nursery  => "The next generation is on the milkweed, eating and taking note of the days."
  :breeding => "These butterflies will lay and die within weeks. Their daughters will go further."
  :turning  => "The days are drawing in. Some who emerge now lay nothing, and store fat instead."
  :journey  => "They're flying to a grove that none of them has seen."
  :winter   => "They hang in the firs, living on their fat, until the days grow longer."
  :empty    => "There are no butterflies left. Strays will come in March."
}

table suggestion(phase: Phase) -> Str {
  :winter or :leaving or :empty => "Sow milkweed just north of the desert, for the first eggs."
  :nursery or :breeding         => "From mid-July, chill some caterpillars, and see who leaves early."
  :turning                      => "Sow fresh milkweed under the young, and more of them will breed."
  :journey                      => "Sow flowers along the way, so that they arrive fat."
}

pub view Clock() {
  <div class="clock">
    <p class="date">
      {calendar.date_text(stage.latest.day)}
      <small>" year {calendar.year_of(stage.latest.day)}"</small>
    </p>
    <button
      class="ghost icon"
      aria-label={if stage.is_paused { "Play" } else { "Pause" }}
      on.click={stage.toggle_pause()}
    >
      <Icon name={if stage.is_paused { icons.play } else { icons.pause }}/>
    </button>
    <button
      class="ghost icon"
      aria-label="Faster"
      aria-pressed={stage.is_fast}
      on.click={stage.toggle_speed()}
    >
      <Icon name={icons.fast_forward}/>
    </button>
  </div>
}

pub view Almanac() {
  <div class="headline">
    <p>{headline(stage.latest.phase())}</p>
    <p class="suggestion"><Icon name={icons.lightbulb}/>{suggestion(stage.latest.phase())}</p>
  </div>
  <YearChart history={stage.history}/>
  <Winters/>
  <ul class="generations">
    for tally in stage.latest.tallies {
      <li>
        <Blot generation={tally.generation}/>
        <span><b>"Generation {tally.generation}"</b>" " <small>{doings(tally)}</small></span>
      </li>
    }
  </ul>
}

pub view Winters() {
  <div class="winters">
    <Sleepers label="Sleepers each winter" counts={stage.winters.map(winter => winter.yours)}/>
    if stage.has_painted {
      <Sleepers label="Left wild" counts={stage.winters.map(winter => winter.wild)}/>
    }
  </div>
}

view Sleepers(label: Str, counts: List<Int>) {
  <p>
    <small>"{label}: "</small>
    for k, count in counts key k {
      if k > 0 { <span>" → "</span> }
      <span>"{count}"</span>
    }
  </p>
}

// While a card is being read, this keeps its room, so that the card doesn't jump when they wake.
pub view GardenedSleepers() {
  (gardened, asleep) = (stage.latest.gardened, stage.latest.wintering())

  if stage.has_painted and (asleep > 0 or stage.told is not none) {
    <div class="gardened-sleepers">
      if asleep > 0 {
        <button disabled={gardened == 0} on.click={stage.send(:trace_a_gardened_sleeper)}>
          <Icon name={icons.sprout}/>
          "{gardened} of {asleep} sleepers have your garden in their relay"
        </button>
      }
    </div>
  }
}

pub view Blot(generation: Generation, label: Str = "") {
  ink = ink_of(generation)

  <span class="blot" style.background-color="rgb({ink.r} {ink.g} {ink.b})">{label}</span>
}

fn doings(tally: Tally) -> Text {
  counts = [
    (tally.young, "young"),
    (tally.breeding, "breeding"),
    (tally.traveling, "flying south"),
    (tally.wintering, "wintering"),
  ]
  counts.filter(((count, _)) => count > 0).map(((count, what)) => "{count} {what}").join(", ")
}

// ## The chart
// It has a band for each generation's adults, stacked around a middle line. Today is on the right.

const chart_height = 30.0

view YearChart(history: List<Census>) {
  live most = max(history.map(entry => entry.tallies.sum(tally => tally.adults())).max() else 0, 1)
  live generations = Set.of(history.flat_map(entry => entry.tallies.map(tally => tally.generation)))

  <figure class="year-chart">
    <svg
      viewBox="0 0 {census.entries_in_a_year - 1} {chart_height}"
      role="img"
      aria-label="Adults in each generation over the past year"
    >
      for generation in @generations {
        ink = ink_of(generation)
        <polygon points={band(history, generation, @most)} fill="rgb({ink.r} {ink.g} {ink.b})"/>
      }
    </svg>
    <figcaption>
      <span>"a year ago"</span><span>"adults, {@most} at most"</span><span>"today"</span>
    </figcaption>
  </figure>
}

// The corners of one generation's band: along its top, and then back along its bottom.
fn band(history: [Census], generation: Generation, most: Int) -> Text {
  var top = List<Text>(), bottom = List<Text>()
  for k, entry in history {
    x = census.entries_in_a_year - history.size + k
    all = entry.tallies.sum(tally => tally.adults())
    older =
      entry.tallies.sum(tally => if tally.generation < generation { tally.adults() } else { 0 })
    own = entry.tallies.sum(tally => if tally.generation == generation {
      tally.adults()
    } else {
      0
    })

    top.push("{x},{height_of(older, all, most)}")
    bottom.push("{x},{height_of(older + own, all, most)}")
  }

  (top + bottom.reversed()).join(" ")
}

fn height_of(count: Int, all: Int, most: Int) -> Text {
  (chart_height * (0.5 + (F64(count) - F64(all) / 2.0) / F64(most))).to_fixed(2)
}
