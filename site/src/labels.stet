// The lettering on the map. It's ordinary text, laid over the canvas.
import icons { Icon }
import shading { Vec2, vec2 }
import ./almanac { Blot }
import ./census { Census }
import ./draw/grove
import ./stage

type Lettering = land | water

data Place { key name: Literal, lettering: Lettering, at: Vec2, tilt: Int = 0 }

const places = [
  Place { name: "The Evening Sea", lettering: :water, at: vec2(170, 1500), tilt: -90 },
  Place { name: "Gulf of Returns", lettering: :water, at: vec2(3090, 2420), tilt: -28 },
  Place { name: "Frost Bay", lettering: :water, at: vec2(2590, 330) },
  Place { name: "The Greyback", lettering: :land, at: vec2(830, 1620), tilt: 74 },
  Place { name: "The Long Thirst", lettering: :land, at: vec2(1560, 2690), tilt: 16 },
  Place { name: "Cape Linger", lettering: :land, at: vec2(4000, 2330) },
  Place { name: "Farthest Downs", lettering: :land, at: vec2(3560, 90) },
]

pub view Labels() {
  <div class="labels" class.night={stage.told is not none} style.font-size="{letter_size()}px">
    for place in places {
      <Pinned at={place.at}>
        <span class="place {place.lettering.name}" style.rotate="{place.tilt}deg">
          {place.name}
        </span>
      </Pinned>
    }
    <Pinned at={grove.inset + vec2(0, grove.inset_radius + 10)}>
      <span class="caption">
        <b>"The Winter Grove"</b>
        " "
        <i>{grove_caption(stage.latest)}</i>
      </span>
    </Pinned>
    if stage.told is some(told) {
      for chapter in told.chapters {
        if chapter.garden is some(laid_at) {
          <Pinned at={laid_at}><span class="garden-ring"><Icon name={icons.sprout}/></span></Pinned>
        }
      }
      for k, chapter in told.chapters {
        <Pinned at={chapter.start}>
          <span class="milestone" class.first={k == 0}>
            <Blot generation={chapter.generation} label="{chapter.generation}"/>
          </span>
        </Pinned>
      }
    }
  </div>
}

fn letter_size() -> F32 { (70 / stage.viewpoint.km_per_pixel()).clamp(7, 22) }

fn grove_caption(latest: Census) -> Text {
  if latest.wintering() > 0 { return "{latest.wintering()} asleep · touch one" }
  if latest.perched > 0 { "{latest.perched} awake · touch one" } else { "empty for now" }
}

view Pinned(at: Vec2, children: view()) {
  pixel = stage.viewpoint.pixel_of(at)

  <div class="pinned" style.left="{pixel.x}px" style.top="{pixel.y}px">children()</div>
}
