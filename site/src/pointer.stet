// What a mouse or fingers do on the picture. One press on the water throws peas. A drag that starts
// on land moves the view, and a pinch or the wheel zooms it. A press with Shift follows a duck.
import shading { Vec2, vec2 }
import extra/gestures { Motion }
import lake/shore
import ./session

var pointers = gestures.Pointers.new()
var is_throwing = false

pub fn press(event: PointerEvent) {
  @pointers.press(event)
  aim = place_of(event)
  if event.shift {
    session.order(:follow_duck_near(aim))
  } else if @pointers.count() == 1 and event.button == 0 and shore.inland(aim) < 2 {
    @is_throwing = true
    session.throw_at(aim)
  } else {
    stop_throwing()
  }
}

pub fn move(event: PointerEvent) {
  motion = @pointers.move(event)
  if @is_throwing {
    session.order(:aim_at(place_of(event)))
  } else if motion is some(dragged) {
    move_view(dragged)
  }
}

pub fn lift(event: PointerEvent) {
  @pointers.lift(event)
  stop_throwing()
}

pub fn cancel(event: PointerEvent) {
  @pointers.cancel(event)
  stop_throwing()
}

pub fn wheel(event: PointerEvent) {
  event.prevent_default()
  move_view(gestures.wheel(event, always_zooms: true))
}

fn stop_throwing() {
  if replace(edit @is_throwing, false) { session.order(:stop_throwing) }
}

fn move_view(motion: Motion) {
  to = vec2(F32(motion.x), F32(motion.y))
  session.drag_view(to - vec2(F32(motion.dx), F32(motion.dy)), to, F32(motion.scale))
}

fn place_of(event: PointerEvent) -> Vec2 {
  session.framing.to_park(vec2(F32(event.x), F32(event.y)))
}
