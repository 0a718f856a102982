// What the mouse, the wheel, fingers and the keys do on the map.
import shading { Vec2, clamp, vec2 }
import extra/gestures { Motion }
import ./rules/meadow { Stroke }
import ./rules/patch { Brush }
import ./stage

// This is in pixels, so zooming in gives a finer brush. It can't be finer than a patch.
const brush_pixels: F32 = 30
const finest_brush: F32 = 60
const dab_pressure: F32 = 0.9

// With a finger's slack, no butterfly falls between steps of this size.
const pixels_per_key: F32 = 16

// With no brush, a drag moves the map.
pub var brush: Brush? = Brush.milkweed
var pointers = gestures.Pointers.new()
var is_panning = false
pub var is_aiming_by_keys = false

pub live brush_radius = max(brush_pixels * stage.viewpoint.km_per_pixel(), finest_brush)

pub fn pick_up(chosen: Brush?) { @brush = chosen }

pub fn press(event: PointerEvent) {
  @pointers.press(event)
  @is_panning = event.button != 0 or event.shift
}

pub fn move(event: PointerEvent) {
  @is_aiming_by_keys = false
  stage.hover(if event.touch { none } else { pixel_at(event.x, event.y) })
  motion = @pointers.move(event) else return
  if @brush is some(held) and motion.pointer_count == 1 and not @is_panning {
    paint(held, motion)
  } else {
    // The finger that's left after a pinch shouldn't start painting.
    @is_panning = true
    stage.move_camera(motion)
  }
}

pub fn lift(event: PointerEvent) {
  is_tap = @pointers.lift(event)
  if not is_tap or @is_panning { return }
  touch = stage.touch_at(pixel_at(event.x, event.y), event.touch)
  stage.send(:touch(touch, @brush.map(held => stroke_of(held, touch.at, touch.at, dab_pressure))))
}

pub fn cancel(event: PointerEvent) { @pointers.cancel(event) }

pub fn turn_wheel(event: PointerEvent) {
  event.prevent_default()
  stage.move_camera(gestures.wheel(event, always_zooms: true))
}

// The arrow keys move the map, and + and - zoom it. With Shift, an arrow moves the aim instead.
pub fn press_key(event: KeyEvent) {
  if event.shift and event.key.starts_with("Arrow") { return }
  size = stage.viewpoint.size
  if gestures.key(event, F64(size.x), F64(size.y)) is some(motion) { stage.move_camera(motion) }
}

// Without a mouse, the keys aim at the map. This returns the pixel that the aim comes to.
pub fn move_aim(steps: Vec2) -> Vec2 {
  size = stage.viewpoint.size
  wanted = (stage.hovering else size / 2) + steps * pixels_per_key
  aim = vec2(clamp(wanted.x, 0, size.x), clamp(wanted.y, 0, size.y))
  @is_aiming_by_keys = true
  stage.hover(aim)
  aim
}

pub fn paint_at_the_aim() {
  at = stage.viewpoint.place_under(move_aim(Vec2.zero()))
  if @brush is some(held) { stage.send(:paint(stroke_of(held, at, at, dab_pressure))) }
}

pub fn touch_at_the_aim() {
  stage.send(:touch(stage.touch_at(move_aim(Vec2.zero()), true), none))
}

fn pixel_at(x: F64, y: F64) -> Vec2 { vec2(F32(x), F32(y)) }

// A stroke lays down the same amount, however many events the browser cuts it into.
fn paint(held: Brush, motion: Motion) {
  from = stage.viewpoint.place_under(pixel_at(motion.x - motion.dx, motion.y - motion.dy))
  to = stage.viewpoint.place_under(pixel_at(motion.x, motion.y))
  pressure = min((to - from).length() / @brush_radius * 0.75, 1)
  stage.send(:paint(stroke_of(held, from, to, pressure)))
}

fn stroke_of(held: Brush, from: Vec2, to: Vec2, pressure: F32) -> Stroke {
  Stroke { brush: held, from, to, radius: @brush_radius, pressure }
}
