// What a mouse or fingers do to the park. One press on the water throws peas. A drag that starts on
// land moves the view, and a pinch or the wheel zooms it. A press with Shift follows a duck.
//
// An event is heard first by what it lands on, and then by the page. This file has a part for each.
// 1. The picture (stage.stet) hears its own presses, moves and lifts. Only these can begin a throw.
//    A terrace (panels/banks.stet) hears moves, and the things that scroll keep the wheel.
// 2. The page (app.stet) then hears every press and lift, even the picture's, and any wheel that
//    wasn't kept.
// 3. If a lift makes a click, double_clicks.stet hears that next, and then the button does.
import browser
import shading { Vec2, vec2 }
import extra/gestures { Motion }
import lake/shore
import ./double_clicks
import ./session
import ./targets

// A pinch's fingers don't land together, so a finger only throws once it has been alone this long,
// or as it lifts.
const pinch_gap = 200ms

// A lone press on the water, and the pixel that it's at. A finger waits in case it's part of a
// pinch.
type Hold = nothing | waiting(Vec2) | throwing(Vec2)

var hold = Hold.nothing

// The pointers that are down on the park, and so may drag or pinch it.
var pointers = gestures.Pointers.new()

// The place that's under a throwing pointer. The view may move while the pointer doesn't.
pub live aim = if @hold is :throwing(pixel) { some(session.framing.to_park(pixel)) } else { none }

// ## The picture

pub fn press_on_picture(event: PointerEvent) {
  join_gesture(event)
  pixel = pixel_of(event)
  place = session.framing.to_park(pixel)
  if event.shift {
    session.order(:follow_duck_near(place))
  } else if @pointers.count() == 1 and event.button == 0 and shore.inland(place) < 2 {
    if double_clicks.is_second_press(pixel, event.time_stamp) { return }
    @hold = :waiting(pixel)
    if event.touch { throw_unless_pinched() } else { start_throwing() }
  }
}

pub fn move_on_picture(event: PointerEvent) {
  motion = @pointers.move(event)
  match @hold {
    :waiting(_) => @hold = :waiting(pixel_of(event))
    :throwing(_) => @hold = :throwing(pixel_of(event))
    :nothing => if motion is some(dragged) { move_view(dragged) }
  }
}

// A finger that lifts while it's still waiting has tapped, which throws one handful.
pub fn lift_from_picture(event: PointerEvent) {
  @pointers.lift(event)
  if @hold is :waiting(pixel) { session.throw_once_at(session.framing.to_park(pixel)) }
  let_go()
}

pub fn cancel_on_picture(event: PointerEvent) {
  forget(event)
  let_go()
}

// ## What lies over the picture

// This hears the terrace's menu too, and the sheet round it. Only a finger that press_on_page has
// taken in moves the view.
pub fn move_on_terrace(event: PointerEvent) {
  if @pointers.move(in_window(event)) is some(dragged) { move_view(dragged) }
}

// The record, the menus and both dialogs call this, so that the wheel scrolls them and doesn't
// zoom.
pub fn keep_wheel(event: PointerEvent) { event.stop_propagation() }

// ## The page

// Either of a pinch's fingers may land on something that lies over the picture. On a terrace, or on
// the clear sheet round an open menu, it moves the view as it would on land. On a panel it's the
// panel's, but the other finger still mustn't begin to throw, whichever of them landed first.
pub fn press_on_page(event: PointerEvent) {
  if not event.touch { return }
  finger = browser.event_of(event.handle)?.as<browser.PointerEvent>() else return
  if targets.is_terrace_or_sheet(finger) {
    join_gesture(in_window(event))
  } else if not finger.is_primary and @hold is :waiting(_) {
    let_go()
  }
}

pub fn lift_from_page(event: PointerEvent) {
  forget(event)
  double_clicks.note_lift(pixel_of(in_window(event)), event.time_stamp)
}

pub fn cancel_on_page(event: PointerEvent) { forget(event) }

pub fn wheel_on_page(event: PointerEvent) {
  event.prevent_default()
  move_view(gestures.wheel(event, always_zooms: true))
}

// ## Holding and dragging

action throw_unless_pinched() {
  restart if running

  await sleep(pinch_gap)
  start_throwing()
}

fn start_throwing() {
  if @hold is :waiting(pixel) {
    @hold = :throwing(pixel)
    session.throw_at(session.framing.to_park(pixel))
  }
}

// Ends the hold, though its pointer may still be down. Starting an experiment does this too.
pub fn let_go() {
  if @hold is :throwing(_) { session.order(:stop_throwing) }
  @hold = :nothing
}

// Only a lone pointer can throw, so a new one ends any hold.
fn join_gesture(event: PointerEvent) {
  @pointers.press(event)
  let_go()
}

// The page does this for every pointer, since what one landed on may have gone by the time it
// lifts.
fn forget(event: PointerEvent) { @pointers.cancel(event) }

fn move_view(motion: Motion) {
  to = vec2(F32(motion.x), F32(motion.y))
  session.drag_view(to - vec2(F32(motion.dx), F32(motion.dy)), to, F32(motion.scale))
}

// The same event, measured from the window's corner as the picture's are.
fn in_window(event: PointerEvent) -> PointerEvent {
  PointerEvent { ..event, x: event.client_x, y: event.client_y }
}

fn pixel_of(event: PointerEvent) -> Vec2 { vec2(F32(event.x), F32(event.y)) }
