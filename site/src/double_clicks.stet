// A click or tap that closes something leaves the water under the pointer, where the second press
// of a double click would throw peas. This tells such a press from any other.
import browser
import shading { Vec2 }
import ./targets

const most_ms = 500.0
const most_pixels: F32 = 20

// A click takes its pixel and time from the lift that comes just before it, so that those are
// measured in the same way as a press's.
data Lift { pixel: Vec2, ms: F64 }

var last_lift: Lift? = none
var closing_lift: Lift? = none

pub fn note_lift(pixel: Vec2, ms: F64) { @last_lift = Lift { pixel, ms } }

// This hears a click on its way down, since a menu keeps its clicks from bubbling.
pub fn listen() { document.on_click(click => note_click(click), capture: true) }

fn note_click(click: browser.PointerEvent) {
  // A key that works a button sends a click too, with a count of 0.
  if click.detail != 0 and targets.is_closer(click) { @closing_lift = @last_lift }
}

pub fn is_second_press(pixel: Vec2, ms: F64) -> Bool {
  first = @closing_lift else return false
  ms - first.ms <= most_ms and (pixel - first.pixel).length() <= most_pixels
}
