// The page's state, and the loop that moves the session on and draws it.
import browser
import gpu
import graphics
import shading { Vec2, vec2 }
import extra/gestures { Motion }
import ./account
import ./census { Census, Winter }
import ./draw/camera { Camera }
import ./draw/scene { Scene }
import ./report { Report }
import ./session { Order, Session, Touch }
import ./story { Story }

// A hidden tab gets no frames, so the gap between two of them is limited.
const longest_frame = 0.25
const fast_speed = 3.0

var canvas: HTMLCanvasElement? = none
var orders: List<Order> = []
var gpus_lost = 0
pub var has_gpu: Bool? = none
pub var hovering: Vec2? = none
pub var is_over_a_butterfly = false
pub var viewpoint = Camera {}
pub var is_paused = Window.matches_media("(prefers-reduced-motion: reduce)")
pub var is_fast = false

// These are copied from the session for the views, when they change.
pub var latest = Census {}
pub var history: List<Census> = []
pub var winters: List<Winter> = []
pub var has_painted = false
pub var told: Story? = none
pub var reported: Report? = none

// How many times the viewer has traced someone. A relay that passes to a daughter doesn't count.
pub var tracings = 0

pub fn toggle_pause() { @is_paused = not @is_paused }

pub fn toggle_speed() { (@is_fast, @is_paused) = (not @is_fast, false) }

pub fn use_canvas(element: HTMLCanvasElement) { @canvas = element }

// The session hears of it on the next frame.
pub fn send(order: Order) {
  if @has_gpu == true { @orders.push(order) }
}

pub fn hover(pixel: Vec2?) { @hovering = pixel }

// A finger gets more slack than a mouse.
pub fn touch_at(pixel: Vec2, is_finger: Bool) -> Touch {
  slack = @viewpoint.km_per_pixel() * (if is_finger { 10 } else { 2 })
  Touch { at: @viewpoint.place_under(pixel), slack, camera: @viewpoint, lookup: account.lookup }
}

pub fn move_camera(motion: Motion) {
  to = vec2(F32(motion.x), F32(motion.y))
  @viewpoint.follow(to - vec2(F32(motion.dx), F32(motion.dy)), to, F32(motion.scale))
}

pub fn zoom_by(scale: F32) {
  @viewpoint.follow(@viewpoint.size / 2, @viewpoint.size / 2, scale)
}

// A browser may take its GPU away, as after a long sleep, and then have none for a while.
task find_gpu {
  loop {
    @has_gpu = await gpu.start()
    if @has_gpu == true {
      await gpu.lost()
      @has_gpu = none
      @gpus_lost += 1
    }

    await sleep(2s)
  }
}

// The session is a local, since it changes on every frame and no view needs all of it.
task play {
  var visit = Session()
  publish(visit)
  var picture: Scene? = none, losses_seen = 0
  var last_frame = await Window.next_frame()
  loop {
    now = await Window.next_frame()
    seconds = min((now - last_frame) / 1000.0, longest_frame)
    last_frame = now

    // A picture goes with its GPU, which may have been lost and found since the last frame.
    if losses_seen != @gpus_lost { (picture, losses_seen) = (none, @gpus_lost) }
    if @has_gpu != true {
      // Time stands still, but the account can be read.
      publish(visit)
      continue
    }

    target = @canvas else continue
    fit_to(target)
    move_on(edit visit, seconds, target)
    publish(visit)
    if picture is none { picture = Scene() }
    if edit picture is some(shown) { shown.draw(target, visit, @viewpoint, account.lookup) }
  }
}

fn move_on(edit visit: Session, seconds: F64, target: HTMLCanvasElement) {
  for order in replace(edit @orders, []) {
    was_at = visit.trace?.subject.position()
    visit.obey(order)

    // Apart from a carry, any order that doesn't ask for a relay puts it out.
    at = visit.trace?.subject.position() else continue
    if order is not :carry(_) {
      @tracings += 1
    } else if at != was_at {
      keep_in_view(at.place(), target)
    }
  }

  visit.advance(seconds, if @is_paused { 0.0 } else if @is_fast { fast_speed } else { 1.0 })
  @is_over_a_butterfly = @hovering is some(at) and visit.under(touch_at(at, false)) is not none
}

// A place is out of view if it's off the canvas, or behind the buttons that lie over it.
fn keep_in_view(place: Vec2, target: HTMLCanvasElement) {
  (pixel, box) = (@viewpoint.pixel_of(place), target.get_bounding_client_rect())
  seen = document.element_from_point(box.x + F64(pixel.x), box.y + F64(pixel.y))
  if not target.is_same_node(seen) { @viewpoint.follow(pixel, @viewpoint.size / 2, 1) }
}

fn publish(visit: Session) {
  if visit.latest.day != @latest.day {
    (@latest, @history, @winters) = (visit.latest, visit.history, visit.latest_winters())
  }

  if visit.has_painted != @has_painted { @has_painted = visit.has_painted }

  current = visit.trace.map(trace => Story.of(trace, visit.world.meadow))
  if current != @told { @told = current }

  figures =
    account.lookup.map(lookup => Report.of(visit.world.ledger, visit.wild_world().ledger, lookup))
  if figures != @reported { @reported = figures }
}

fn fit_to(target: HTMLCanvasElement) {
  graphics.resize_to_display(target)
  size = vec2(F32(target.client_width), F32(target.client_height))
  if size != @viewpoint.size { @viewpoint.size = size }
}
