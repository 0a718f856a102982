// The page's state, and the loop that moves the session on and draws it.
import browser
import gpu
import graphics
import shading { vec2 }
import ./draw/camera { Camera }
import ./draw/scene { Scene }
import ./session { Session }

// A hidden tab gets no frames, so the gap between two of them is limited.
const longest_frame = 0.25

var canvas: HTMLCanvasElement? = none
pub var has_gpu: Bool? = none
pub var viewpoint = Camera {}
pub var is_paused = Window.matches_media("(prefers-reduced-motion: reduce)")

pub fn use_canvas(element: HTMLCanvasElement) { @canvas = element }

// A browser may take its GPU away, as after a long sleep, and then have none for a while.
task find_gpu {
  loop {
    @has_gpu = await gpu.start()
    if @has_gpu == true {
      await gpu.lost()
      @has_gpu = none
    }

    await sleep(2s)
  }
}

// The session is a local, since it changes on every frame and no view needs all of it.
task play {
  var visit = Session()
  var picture: Scene? = none
  var last_frame = await Window.next_frame()
  loop {
    now = await Window.next_frame()
    seconds = min((now - last_frame) / 1000.0, longest_frame)
    last_frame = now
    if @has_gpu != true {
      picture = none
      continue
    }

    target = @canvas else continue
    fit_to(target)
    if not @is_paused { visit.advance(seconds) }
    if picture is none { picture = Scene() }
    if edit picture is some(shown) { shown.draw(target, visit, @viewpoint) }
  }
}

fn fit_to(target: HTMLCanvasElement) {
  graphics.resize_to_display(target)
  size = vec2(F32(target.client_width), F32(target.client_height))
  if size != @viewpoint.size { @viewpoint.size = size }
}
