// What a mouse or fingers do on the picture. One press on the water throws peas. A drag that starts
// on land moves the view, and a pinch or the wheel zooms it. A press with Shift follows a duck.
import browser
import shading { Vec2, vec2 }
import extra/gestures { Motion }
import lake/shore
import ./double_clicks
import ./session

// A pinch's fingers don't land together, so a finger only throws once it has been alone this long,
// or as it lifts.
const pinch_gap = 200ms

var pointers = gestures.Pointers.new()

// `held` is the pixel of a lone press on the water, which may not have begun to throw.
var held: Vec2? = none
var is_throwing = false

// The place that's under a throwing pointer. The view may move while the pointer doesn't.
pub live aim = if @is_throwing { @held.map(pixel => session.framing.to_park(pixel)) } else { none }

pub fn press(event: PointerEvent) {
  @pointers.press(event)
  let_go()
  place = session.framing.to_park(pixel_of(event))
  if event.shift {
    session.order(:follow_duck_near(place))
  } else if @pointers.count() == 1 and event.button == 0 and shore.inland(place) < 2 {
    if double_clicks.is_second_press(event) { return }
    @held = pixel_of(event)
    if event.touch { throw_unless_pinched() } else { start_throwing() }
  }
}

pub fn move(event: PointerEvent) {
  motion = @pointers.move(event)
  if @held is not none {
    @held = pixel_of(event)
  } else if motion is some(dragged) {
    move_view(dragged)
  }
}

pub fn lift(event: PointerEvent) {
  @pointers.lift(event)
  start_throwing()
  let_go()
}

pub fn cancel(event: PointerEvent) {
  @pointers.cancel(event)
  let_go()
}

// The whole page calls this, since either of a pinch's fingers may land on something that lies over
// the picture. On a terrace, or on the clear sheet round an open menu, it moves the view as it
// would on land. On a panel it's the panel's, but the other finger still mustn't begin to throw.
pub fn press_anywhere(event: PointerEvent) {
  if not event.touch { return }
  finger = browser.event_of(event.handle)?.as<browser.PointerEvent>() else return
  if finger.target?.as<Element>()?.closest(".terrace, .floating-backdrop") is not none {
    @pointers.press(in_window(event))
    let_go()
  } else if not finger.is_primary and not @is_throwing {
    let_go()
  }
}

pub fn move_over_terrace(event: PointerEvent) {
  if @pointers.move(in_window(event)) is some(dragged) { move_view(dragged) }
}

// What a finger landed on may have gone by the time that it lifts.
pub fn lift_anywhere(event: PointerEvent) { @pointers.cancel(event) }

pub fn wheel(event: PointerEvent) {
  event.prevent_default()
  move_view(gestures.wheel(event, always_zooms: true))
}

action throw_unless_pinched() {
  restart if running

  await sleep(pinch_gap)
  start_throwing()
}

fn start_throwing() {
  if @held is some(pixel) and not @is_throwing {
    @is_throwing = true
    session.throw_at(session.framing.to_park(pixel))
  }
}

pub fn let_go() {
  @held = none
  if replace(edit @is_throwing, false) { session.order(:stop_throwing) }
}

fn move_view(motion: Motion) {
  to = vec2(F32(motion.x), F32(motion.y))
  session.drag_view(to - vec2(F32(motion.dx), F32(motion.dy)), to, F32(motion.scale))
}

// The same event, measured from the window's corner as the canvas's are.
fn in_window(event: PointerEvent) -> PointerEvent {
  PointerEvent { ..event, x: event.client_x, y: event.client_y }
}

fn pixel_of(event: PointerEvent) -> Vec2 { vec2(F32(event.x), F32(event.y)) }
