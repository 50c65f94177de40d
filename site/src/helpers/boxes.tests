// Helpers for tests of where the panels, tags and terraces are in the window.
import test_tabs { BrowserTab, css }

pub const any_panel = ".title, .ledger, .toolbar, .zoom button"

pub fn covered_terraces(tab: BrowserTab) -> Int {
  boxes = tab.bounding_boxes(css(any_panel))
  tab.bounding_boxes(css(".terrace")).count(terrace => boxes.any(box => box.overlaps(terrace)))
}

// The tags that are partly outside the window, or on a panel, a terrace or another tag.
pub fn hidden_tags(tab: BrowserTab, width: Int, height: Int) -> Int {
  boxes = tab.bounding_boxes(css("{any_panel}, .duck-card, .terrace, .tag"))
  tags = tab.bounding_boxes(css(".tag"))
  expect tags.size == 8
  tags.count(tag => {
    is_inside = 0.0 <= tag.x <= F64(width) - tag.width and 0.0 <= tag.y <= F64(height) - tag.height
    not is_inside or boxes.count(box => box.overlaps(tag)) > 1
  })
}

// All that matches is there, and wholly in the window.
pub fn is_in_view(tab: BrowserTab, selector: Str, width: Int, height: Int) -> Bool {
  boxes = tab.bounding_boxes(css(selector))
  not boxes.is_empty() and boxes.all(box => {
    0.0 <= box.x <= F64(width) - box.width and 0.0 <= box.y <= F64(height) - box.height
  })
}
