// Measures the panels that lie over the picture, since their sizes depend on the fonts and figures.
import browser
import shading { Vec2, vec2 }
import ./picture/rect { Rect }
import ./session

// The fixed panels are always there, and the opened ones are the record and a duck's card. The park
// makes way for the fixed ones, and in a large window for the record. The tags make way for all.
var fixed_panels: List<Rect> = []
var opened_panels: List<Rect> = []
var record: Rect? = none
pub live in_the_way = @fixed_panels + @opened_panels

// The room that the largest tag needs.
pub var tag_size = Vec2.zero()

// The stage calls this before each frame.
pub fn measure(window: Vec2) {
  if window != session.framing.window {
    (@fixed_panels, @opened_panels, @tag_size) = ([], [], Vec2.zero())
  }

  latest = widened(@fixed_panels, rects_of(".title, .toolbar, .zoom button, .ledger"))
  open_record = rects_of(".record").first()
  if latest != @fixed_panels or open_record != @record {
    (@fixed_panels, @record) = (latest, open_record)
    session.resize(window, latest, open_record)
  }

  @opened_panels = widened(@opened_panels, rects_of(".duck-card, .record"))
  for tag in rects_of(".tag") {
    @tag_size = @tag_size.max(tag.size().map(side => side.ceil()))
  }
}

// A panel keeps the most room that it has needed in this window. Otherwise all that makes way for
// it would twitch as its figures gain and lose a digit.
fn widened(before: [Rect], now: [Rect]) -> List<Rect> {
  List.filled_by(now.size, k => if before.size == now.size {
    now[k].union(before[k])
  } else {
    now[k]
  })
}

fn rects_of(selector: Str) -> List<Rect> {
  document.query_selector_all(selector).map(element => {
    box = element.get_bounding_client_rect()
    Rect {
      top_left: vec2(F32(box.left), F32(box.top)),
      bottom_right: vec2(F32(box.right), F32(box.bottom)),
    }
  })
}
