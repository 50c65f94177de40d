// A click or tap that closes something leaves the water under the pointer, where the second press
// of a double click would throw peas. This tells such a press from any other.
import browser
import shading { Vec2, vec2 }

const most_ms = 500.0
const most_pixels: F32 = 20

// A panel's button needs the class `closer` if it closes the panel. A dialog's or a menu's doesn't,
// since no press can reach the water until that has closed.
const closers = ".closer, dialog button, [role=menu] button"

// A click takes its place and time from the lift that comes just before it, so that those are
// measured in the same way as a press's.
data Lift { at: Vec2, ms: F64 }

var last_lift: Lift? = none
var closing_lift: Lift? = none

pub fn note_lift(event: PointerEvent) {
  @last_lift = Lift { at: pixel_of(event), ms: event.time_stamp }
}

// This hears a click on its way down, since a menu keeps its clicks from bubbling.
pub fn listen() {
  document.on_click(click => if is_closing(click) { @closing_lift = @last_lift }, capture: true)
}

pub fn is_second_press(event: PointerEvent) -> Bool {
  first = @closing_lift else return false
  event.time_stamp - first.ms <= most_ms and (pixel_of(event) - first.at).length() <= most_pixels
}

fn is_closing(click: browser.PointerEvent) -> Bool {
  // A key that works a button sends a click too, with a count of 0.
  if click.detail == 0 { return false }
  target = click.target?.as<Element>() else return false

  // While a menu is open, a click on any other button lands on the sheet round it, and closes it.
  if target.matches(".floating-backdrop") {
    return document.elements_from_point(click.client_x, click.client_y)
      .any(under => under.matches("button"))
  }

  target.closest(closers) is not none
}

fn pixel_of(event: PointerEvent) -> Vec2 { vec2(F32(event.client_x), F32(event.client_y)) }
