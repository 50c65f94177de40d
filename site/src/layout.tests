import test_tabs { BrowserTab, css, wait }
import ./looking { open_pond }

with test_tabs

const panels = ".title, .ledger, .toolbar, .zoom button"

fn resize(tab: BrowserTab, width: Int, height: Int) {
  tab.resize(width, height, pixel_ratio: 0.25)
  wait(300ms)
}

fn covered_terraces(tab: BrowserTab) -> Int {
  boxes = tab.bounding_boxes(css(panels))
  tab.bounding_boxes(css(".terrace")).count(terrace => boxes.any(box => box.overlaps(terrace)))
}

test "on a phone whose browser shows its bars, no panel covers a terrace" {
  set_time_limit(5m)
  tab = open_pond()
  resize(tab, 390, 664)
  expect covered_terraces(tab) == 0
}
