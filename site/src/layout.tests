import shading { vec2 }
import test_tabs { BrowserTab, css, wait }
import lake/shore { orchard }
import ./helpers/boxes { any_panel, covered_terraces, hidden_tags, is_in_view }
import ./helpers/tabs {
  follow_duck_at, open_full_pond, open_pond, resize, set_rate, strand_a_duck, terrace_of,
}

with test_tabs

// Windows from a small phone's, either way up, to a desktop's, with those just past each size at
// which the styles change.
fn windows() -> List<(Int, Int)> {
  widths = [320, 360, 390, 430, 568, 601, 667, 768, 844, 901, 1032, 1180, 1366, 1920]
  heights = [320, 390, 480, 561, 608, 664, 768, 900, 1100]
  widths
    .flat_map(width => heights.map(height => (width, height)))
    .filter(((width, height)) => max(width, height) > 560)
}

test "in any window, no panel covers a terrace, and the lake is still large" {
  set_time_limit(15m)
  tab = open_pond()
  for (width, height) in windows() {
    resize(tab, width, height)
    expect (width, height, covered_terraces(tab)) == (width, height, 0)

    // A terrace is 18 feet across, and the whole park is 258 by 152.
    most = 18.0 * min(F64(max(width, height)) / 258.0, F64(min(width, height)) / 152.0)
    expect tab.bounding_box(terrace_of(orchard)).width > most * 0.65
  }
}

test "with a feeder on every bank, no panel covers another or leaves the window" {
  set_time_limit(5m)
  tab = open_full_pond()
  for (width, height) in [(1920, 950), (1366, 650), (1280, 800), (1024, 768), (390, 780)] {
    tab.resize(width, height)
    wait(500ms)
    boxes = tab.bounding_boxes(css(".glass"))
    expect boxes.size == 11
    for box in boxes {
      expect boxes.count(other => other.overlaps(box)) == 1
      expect box.x >= 0.0 and box.x + box.width <= F64(width)
      expect box.y >= 0.0 and box.y + box.height <= F64(height)
    }
  }
}

test "in any window, the tags of eight steady feeders can all be read" {
  set_time_limit(15m)
  tab = open_pond()
  for bank in shore.banks() { set_rate(tab, bank, 400) }
  follow_duck_at(tab, vec2(-15, 15))
  for (width, height) in windows() {
    resize(tab, width, height)
    expect (width, height, hidden_tags(tab, width, height)) == (width, height, 0)
  }
}

type Card = absent | crossing | left_behind

test "in any window, every tag can be read, and no panel covers another" {
  set_time_limit(15m)
  tab = open_full_pond()

  // A card is at its tallest with a weighing, which a duck in open water has, since it's crossing.
  // The words for one that's left behind may take a line more.
  match each(Card.absent, :crossing, :left_behind) {
    :absent => {}
    :crossing => {
      follow_duck_at(tab, vec2(-15, 15))
      expect tab.is_visible("Cost of swim")
    }
    :left_behind => {
      strand_a_duck(tab)
      expect tab.is_visible("Cost of swim") and tab.has_text(css(".duck-card"), "Left behind")
    }
  }

  for (width, height) in windows() {
    resize(tab, width, height)
    expect (width, height, hidden_tags(tab, width, height)) == (width, height, 0)
    boxes = tab.bounding_boxes(css("{any_panel}, .duck-card"))
    expect boxes.all(box => boxes.count(other => other.overlaps(box)) == 1)
  }
}

test "in any window, the record leaves the clock, the controls and the ledger in view" {
  set_time_limit(15m)
  tab = open_pond(has_touch: each(false, true))
  follow_duck_at(tab, vec2(-15, 15))
  tab.press("r")
  for (width, height) in windows() {
    resize(tab, width, height)
    boxes = tab.bounding_boxes(css(".record, .ledger, .toolbar, .title, .duck-card"))
    is_clear = boxes.all(box => boxes.count(other => other.overlaps(box)) == 1)
    is_whole = is_in_view(tab, ".record, .toolbar > *", width, height)
    expect (width, height, is_clear, is_whole) == (width, height, true, true)
  }
}

test "in any window, the record gives the ledger's figures for pushy ducks under its table" {
  set_time_limit(15m)
  tab = open_pond(has_touch: each(false, true))

  // The ledger has moved on since the record's only entry, at 0:05.
  expect tab.is_visible("Pushy white ducks: 13% of the flock, 25% of the meals")
  tab.press("r")
  for (width, height) in windows() {
    resize(tab, width, height)
    expect (width, height, tab.texts(css(".record p b"))) == (width, height, ["13%", "25%"])

    // A short window's record scrolls.
    tab.scroll_by(css(".record"), 0.0, 1000.0)
    (panel, rows) = (tab.bounding_box(css(".record")), tab.bounding_box(css(".record table")))
    words = tab.bounding_box(css(".record p"))
    is_in_place = rows.y + rows.height <= words.y < panel.y + panel.height - words.height
    expect (width, height, is_in_place) == (width, height, true)
  }
}

// A test can only read the canvas's colors, and the pointer passes through the title. So this goes
// by the page's order, in which a later part is painted over an earlier one.
fn banks_painted_over(tab: BrowserTab, panel: Str) -> Int { tab.count(css("{panel} ~ .bank")) }

test "zoomed in, an empty terrace's icon passes under the title" {
  set_time_limit(5m)
  tab = open_pond()
  resize(tab, 1280, 760)
  for key in ["i", "up", "up", "up", "up"] { tab.press(key) }
  wait(300ms)
  icon = tab.bounding_box(css("[aria-label='Who feeds at Bandstand'] svg"))
  expect icon.overlaps(tab.bounding_box(css(".title p")))
  expect banks_painted_over(tab, ".title") == 0
}

const styles: [u8] = embed "../style.css"

test "the terraces are painted over the picture, and under all else on the page" {
  set_time_limit(5m)
  tab = open_pond()
  follow_duck_at(tab, vec2(-15, 15))
  expect tab.count(css("main > .duck-card")) == 1 and tab.count(css("main > .bank")) == 8
  expect banks_painted_over(tab, "canvas") == 8
  expect banks_painted_over(tab, ":not(canvas, .bank)") == 0

  // Only this could paint the panels in another order.
  expect not styles.contains("z-index")
}
