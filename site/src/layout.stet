// Measures the panels that lie over the picture, since their sizes depend on the fonts and figures.
import browser
import shading { Vec2, vec2 }
import ./picture/rect { Rect }
import ./session

var panels: List<Rect> = []

// The stage calls this before each frame.
pub fn measure(window: Vec2) {
  if window != session.framing.window { @panels = [] }
  latest = widened(@panels, rects_of(".title, .toolbar, .zoom button, .ledger"))
  if latest != @panels {
    @panels = latest
    session.resize(window, latest)
  }
}

// A panel keeps the most room that it has needed in this window. Otherwise all that makes way for
// it would twitch as its figures gain and lose a digit.
fn widened(before: [Rect], now: [Rect]) -> List<Rect> {
  List.filled_by(now.size, k => if before.size == now.size {
    now[k].union(before[k])
  } else {
    now[k]
  })
}

fn rects_of(selector: Str) -> List<Rect> {
  document.query_selector_all(selector).map(element => {
    box = element.get_bounding_client_rect()
    Rect {
      top_left: vec2(F32(box.left), F32(box.top)),
      bottom_right: vec2(F32(box.right), F32(box.bottom)),
    }
  })
}
