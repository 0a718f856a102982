// The keyboard's shortcuts, and the sheet that explains them and the world.
import shading { Vec2, vec2 }
import widgets/dialog
import widgets/shortcuts { Command }
import ./pointer
import ./rules/patch { Brush }
import ./stage

type Action =
  | pick_up(Brush?)
  | move_aim(Vec2)
  | paint
  | touch
  | pause
  | hurry
  | trace
  | let_go
  | explain

const commands: List<Command<Action>> = [
  Command { id: :pick_up(Brush.milkweed), label: "Sow milkweed", keys: "1" },
  Command { id: :pick_up(Brush.flowers), label: "Sow flowers", keys: "2" },
  Command { id: :pick_up(Brush.mow), label: "Mow", keys: "3" },
  Command { id: :pick_up(Brush.chill), label: "Chill", keys: "4" },
  Command { id: :pick_up(Brush.warm), label: "Warm", keys: "5" },
  Command { id: :pick_up(none), label: "Move the map", keys: "6" },
  Command { id: :move_aim(vec2(-1, 0)), label: "Aim west", keys: "shift+left" },
  Command { id: :move_aim(vec2(1, 0)), label: "Aim east", keys: "shift+right" },
  Command { id: :move_aim(vec2(0, -1)), label: "Aim north", keys: "shift+up" },
  Command { id: :move_aim(vec2(0, 1)), label: "Aim south", keys: "shift+down" },
  Command { id: :paint, label: "Paint where you aim", keys: "b" },
  Command { id: :touch, label: "Trace where you aim", keys: "e" },
  Command { id: :pause, label: "Pause or play", keys: "p" },
  Command { id: :hurry, label: "Go faster", keys: "f" },
  Command { id: :trace, label: "Trace a winter arrival", keys: "t" },
  Command { id: :let_go, label: "Let her go", keys: "escape" },
  Command { id: :explain, label: "Show this sheet", keys: "?" },
]

var listener = shortcuts.Listener()
var is_explaining = false

pub fn explain() { @is_explaining = true }

pub fn press(event: KeyEvent) {
  action = @listener.press(event, commands) else return
  match action {
    :pick_up(brush) => pointer.pick_up(brush)
    :move_aim(steps) => _ = pointer.move_aim(steps)
    :paint => pointer.paint_at_the_aim()
    :touch => pointer.touch_at_the_aim()
    :pause => stage.toggle_pause()
    :hurry => stage.toggle_speed()
    :trace => stage.send(:trace_an_arrival)
    :let_go => stage.send(:let_go)
    :explain => explain()
  }
}

pub view HowItWorks() {
  if @is_explaining {
    <dialog.Dialog class="how-it-works" aria-label="How it works" on.close={@is_explaining = false}>
      <h2 tabindex="-1" autofocus>"How it works"</h2>
      <p>
        "Monarchs leave their winter grove in March. Each generation flies a little further north, "
        "lays its eggs on milkweed, and dies. Each one draws in its own ink."
      </p>
      <p>
        "As a butterfly leaves her chrysalis, she weighs the days, the warmth and the milkweed that "
        "she grew up with. If they say autumn, she lays nothing. She stores fat, flies to a grove "
        "that she has never seen, and waits there until they say spring. Warmth or young milkweed "
        "can turn a saver to breeding, even one who's asleep in the grove."
      </p>
      <p>
        "Chill hints at autumn, but it can also bring frost. A frost takes the milkweed's leaves, "
        "and a hard frost kills butterflies, even in the grove."
      </p>
      <p>
        "Touch a butterfly to see the routes that her ancestors really flew. Keep watching, and "
        "when she dies, the relay passes to her daughter. If you touch an egg or a caterpillar "
        "whose patch is down to stalks, you can carry her to milkweed up to 120 km away."
      </p>
      <p>
        "Once you've painted, “Left wild” shows what would have happened if you hadn't. Any stroke "
        "reshuffles luck, so a difference of up to about 80 may be chance. A garden is a patch "
        "with more milkweed planted than it has in the wild."
      </p>
      <shortcuts.Sheet commands={commands}/>
      <p>"While the map has the focus, the arrow keys move it, and + and - zoom it."</p>
      <button class="primary" on.click={@is_explaining = false}>"Back to the map"</button>
    </dialog.Dialog>
  }
}
