// The brushes, and the ring that shows where one will fall.
import icons { Icon }
import ./pointer
import ./rules/patch { Brush }
import ./stage

pub data Tool { brush: Brush?, label: Literal, hint: Literal, icon: icons.Drawing }

pub const tools = [
  Tool {
    brush: Brush.milkweed,
    label: "Milkweed",
    hint: "Sow the only plant that takes eggs",
    icon: icons.sprout,
  },
  Tool {
    brush: Brush.flowers,
    label: "Flowers",
    hint: "Sow nectar, for eggs and for the journey",
    icon: icons.flower,
  },
  Tool { brush: Brush.mow, label: "Mow", hint: "Cut everything down", icon: icons.scissors },
  Tool {
    brush: Brush.chill,
    label: "Chill",
    hint: "A cold spell, which hints at autumn. A frost takes the milkweed's leaves, and a hard frost kills butterflies",
    icon: icons.snowflake,
  },
  Tool {
    brush: Brush.warm,
    label: "Warm",
    hint: "A warm spell, which hints at summer",
    icon: icons.sun,
  },
  Tool {
    brush: none,
    label: "Move",
    hint: "Drag the map. The wheel or a pinch zooms",
    icon: icons.hand,
  },
]

pub view Toolbar() {
  <div class="tools" role="group" aria-label="Brushes">
    for k, tool in tools key k {
      <button
        class="ghost"
        aria-pressed={pointer.brush == tool.brush}
        data-tip={tool.hint}
        on.click={pointer.pick_up(tool.brush)}
      >
        <Icon name={tool.icon}/>
        <span>{tool.label}</span>
      </button>
    }
  </div>
}

pub view BrushRing() {
  if stage.hovering is some(at) and pointer.is_aiming_by_keys {
    <div class="aim" style.left="{at.x}px" style.top="{at.y}px"></div>
  }
  if stage.hovering is some(at) and pointer.brush is not none and not stage.is_over_a_butterfly {
    <div
      class="brush-ring"
      style.left="{at.x}px"
      style.top="{at.y}px"
      style.width="{pointer.brush_radius * 1.7 / stage.viewpoint.km_per_pixel()}px"
    ></div>
  }
}
