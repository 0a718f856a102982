// The side panel's card for a traced butterfly.
import icons { Icon }
import ./almanac { Blot }
import ./rules/rescue
import ./stage
import ./story { Chapter, Story }

pub view StoryCard(told: Story) {
  // A daughter's relay may be shorter. The list keeps its room, so that the card doesn't jump. It
  // shares that room with the lines about carrying, which come and go.
  live height = told.chapters.sum(row_height) + carrying_height(told)
  var room = 0.0

  task keep_room {
    restart on @height

    @room = max(@room, @height)
  }

  // In a very short window, the panel's own heading has to make way for hers.
  task open_at_the_top {
    restart on stage.tracings

    @room = @height
    await next_draw()
    Window.scroll("panel", 0, 0)
    Window.scroll_into_view("story-heading")
  }

  // The card takes the focus when the button that carried her goes.
  <section class="story" aria-label="The traced butterfly" tabindex="-1">
    <header id="story-heading">
      <h2>"A butterfly of generation {told.generation}"</h2>
      <button class="ghost icon" aria-label="Let her go" on.click={stage.send(:let_go)}>
        <Icon name={icons.x}/>
      </button>
    </header>
    <p class="doing">{told.status}</p>
    <Carrying told={told}/>
    <h3>"A relay of {told.kilometers.with_commas()} km"</h3>
    <ol class="generations" style.min-height="{@room - carrying_height(told)}rem">
      for chapter in told.chapters {
        <li class.running={chapter.is_running}>
          <Blot generation={chapter.generation} label="{chapter.generation}"/>
          <span>
            <b>{chapter.who}</b>" " <small>{chapter.journey}</small>
            if chapter.garden is not none {
              " " <small class="gardened"><Icon name={icons.sprout}/>"from your garden"</small>
            }
          </span>
        </li>
      }
    </ol>
    <h3>"Her choice"</h3>
    <p class="decision">{told.decision}</p>
    <ul class="cues">
      for cue in told.cues {
        <li><span><b>{cue.name}</b>" {cue.felt}"</span><Scale weight={cue.weight}/></li>
      }
      total = told.cues.sum(cue => cue.weight)
      <li class="total">
        <span>
          <b>"Signs of autumn"</b>" {total}"<small>"She'd save at {told.needed} or more"</small>
        </span>
        <Scale weight={total} threshold={told.needed}/>
      </li>
    </ul>
  </section>
}

view Carrying(told: Story) {
  if told.offer != :not_needed {
    <button
      class="carry"
      disabled={told.offer == :out_of_reach}
      on.click={stage.send(:carry(told.id))}
    >
      <Icon name={icons.leaf}/>
      "Carry her to milkweed"
    </button>
  }
  if told.offer == :out_of_reach {
    <p class="out-of-reach">"No milkweed within {rescue.reach} km."</p>
  }
  if told.carried is some(line) { <p class="carried" role="status">{line}</p> }
}

// A bar that runs right for autumn, and left for summer. She'd save from the `threshold`.
view Scale(weight: Int, threshold: Int? = none) {
  (low, high) = (percent_along(min(weight, 0)), percent_along(max(weight, 0)))

  <span class="scale" aria-hidden="true">
    <span
      class={if weight < 0 { "summer" } else { "autumn" }}
      style.left="{low}%"
      style.width="{high - low}%"
    ></span>
    if threshold is some(needed) {
      <span class="threshold" style.left="{percent_along(needed)}%"></span>
    }
  </span>
}

fn percent_along(weight: Int) -> Int { (35 + weight * 2 / 3).clamp(0, 100) }

// ## The room that the card keeps
// These are in rems, and each copies a size from style.css, where a comment names it.
// story_card.tests measures the page against them.

// `.story` has this between its parts.
const gap = 0.4

// A `.story .generations li` has two lines of text, of 1.05 and 1.02, and 0.22 of padding above and
// below. That's 2.51, which is near enough.
const plain_row_height = 2.5

// `.story .gardened` is a third line in a row.
const garden_line_height = 1.0

// `.story .carry`
const carry_button_height = 2.5

// `.story .carried` and `.story .out-of-reach` are one line each.
const carry_line_height = 1.25

fn row_height(chapter: Chapter) -> F64 {
  plain_row_height + if chapter.garden is none { 0.0 } else { garden_line_height }
}

fn carrying_height(told: Story) -> F64 {
  buttons = Int(told.offer != :not_needed)
  lines = Int(told.offer == :out_of_reach) + Int(told.carried is not none)
  F64(buttons) * (gap + carry_button_height) + F64(lines) * (gap + carry_line_height)
}
