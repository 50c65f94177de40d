// Helpers for tests that open the page, and work it as a viewer would.
import shading { Vec2, vec2 }
import test_tabs { BrowserTab, becomes_true, css, open_blank_tab, wait }
import lake/shore { Bank, heron_point, old_ferry }
import ../picture/framing { Framing }

// ## Opening the page

// The park is four pixels to the foot in this window, which leaves the panels room below it.
const usual_width = 1032
const usual_height = 736

// Opens the page with the ducks paused, so that they're just where `world.open` puts them. The
// test's GPU is slow, so nothing is drawn until `looking.draw` asks for it.
pub fn open_pond(sharpness: F64 = 1.0, has_touch: Bool = false) -> BrowserTab {
  tab = open_blank_tab()
  if has_touch { tab.add_touch_screen() }
  tab.add_gpu()
  tab.resize(usual_width, usual_height, pixel_ratio: sharpness)
  tab.set_frame_rate(10)
  tab.set_reduced_motion(true)
  tab.set_gpu_drawing(false)
  tab.visit("/")
  wait(300ms)
  tab
}

pub fn open_laptop() -> BrowserTab {
  tab = open_pond(sharpness: 0.25)
  resize(tab, 1280, 760)
  tab
}

pub fn open_full_pond(has_touch: Bool = false) -> BrowserTab {
  tab = open_pond(has_touch: has_touch)
  for bank in shore.banks() { pick(tab, bank, "Generous") }
  tab
}

pub fn resize(tab: BrowserTab, width: Int, height: Int) {
  tab.resize(width, height, pixel_ratio: 0.25)
  wait(300ms)
}

// ## Running the pond

pub fn start_scene(tab: BrowserTab, scene: Str, flock: Str = "1") {
  tab.click("Experiment")
  tab.click(css(".scene b", text: scene))
  tab.type("Flock number", flock)
  tab.click("Start")
  wait(100ms)
}

pub fn clock_of(tab: BrowserTab) -> Text { tab.texts(css(".toolbar .clock"))[0] }

pub fn play_for(tab: BrowserTab, time: Duration) {
  tab.click("Play")
  wait(time)
  tab.click("Pause")
}

// Fast forwards until the run's clock reads this time, and pauses.
pub fn hurry_to(tab: BrowserTab, time: Str, within: Duration = 1m) {
  tab.click("Fast forward")
  expect becomes_true(within, () => clock_of(tab) == time)
  tab.click("Pause")
  wait(300ms)
}

// Saves the record, which has to be open.
pub fn save(tab: BrowserTab) -> Text {
  tab.click("Save")
  tab.downloads().last()?.text() else panic("nothing was saved")
}

// Runs on to a time, opens the record and saves it.
pub fn file_at(tab: BrowserTab, time: Str) -> Text {
  hurry_to(tab, time)
  tab.click("Record")
  save(tab)
}

// ## Terraces

// The label of the button that lies over a bank's terrace, and opens its menu.
pub fn terrace_of(bank: Bank) -> Text { "Who feeds at {shore.name(bank)}" }

// A temper or "Nobody", in the menu that's open.
pub fn menu_choice(title: Str) -> Text { css("[role=menuitemradio] span", text: title) }

pub fn pick(tab: BrowserTab, bank: Bank, title: Str, is_finger: Bool = false) {
  for target in [terrace_of(bank), menu_choice(title)] {
    if is_finger { tab.tap(target) } else { tab.click(target) }
  }
}

pub fn set_rate(tab: BrowserTab, bank: Bank, rate: Int) {
  for target in [terrace_of(bank), "Steady rate", "{rate}"] { tab.click(target) }
}

pub fn move_feeder(tab: BrowserTab, from: Bank, to: Bank) {
  for target in [terrace_of(from), "Move to", "{shore.name(to)}"] { tab.click(target) }
}

// What a bank's tag says of who is there, if it has a tag.
pub fn tag_of(tab: BrowserTab, bank: Bank) -> Text? {
  k = try tab.texts(css(".tag small")).find_where(name => name == shore.name(bank))
  tab.texts(css(".tag strong"))[k]
}

// How many tags say that this is who is there.
pub fn tags_saying(tab: BrowserTab, who: Str) -> Int { tab.count(css(".tag strong", text: who)) }

// ## Pointing

// Where a place in the park is in a window of the usual size, while the whole park is in view.
pub fn pixel_of(place: Vec2) -> (F64, F64) {
  var whole = Framing()
  whole.resize(vec2(F32(usual_width), F32(usual_height)))
  pixel = whole.to_window(place)
  (F64(pixel.x), F64(pixel.y))
}

pub fn middle_of(tab: BrowserTab, target: Str) -> (F64, F64) {
  box = tab.bounding_box(target)
  (box.x + box.width / 2.0, box.y + box.height / 2.0)
}

// Clicks or taps something, at a pixel that's measured from its own corner.
pub fn press_on(tab: BrowserTab, target: Str, x: F64, y: F64, is_finger: Bool = false) {
  if is_finger {
    tab.finger_down(target, x, y)
    tab.finger_up()
  } else {
    tab.point_at(target, x, y)
    tab.pointer_down()
    tab.pointer_up()
  }
}

pub fn click_water(tab: BrowserTab, place: Vec2) {
  (x, y) = pixel_of(place)
  press_on(tab, css("canvas"), x, y)
}

// Presses the mouse's button at a pixel of the picture, and keeps it down until `pointer_up`.
pub fn hold_at(tab: BrowserTab, x: F64, y: F64) {
  tab.point_at(css("canvas"), x, y)
  tab.pointer_down()
}

// A throw puts the viewer on a bank, and starts the ducks if they're paused.
pub fn has_thrown(tab: BrowserTab) -> Bool {
  wait(500ms)
  tags_saying(tab, "You") > 0 or tab.attribute("Pause", "aria-pressed") != "true"
}

pub fn follow_duck_at(tab: BrowserTab, place: Vec2) {
  tab.key_down("shift")
  click_water(tab, place)
  tab.key_up("shift")
  wait(500ms)
}

// Takes over Old Ferry, holds the water at the far end of the lake, and follows one of the ducks
// that this leaves behind. The pond is then paused.
pub fn strand_a_duck(tab: BrowserTab) {
  follow_duck_at(tab, shore.offshore(old_ferry, 15))
  pick(tab, old_ferry, "Nobody")
  (near, far) = (pixel_of(shore.offshore(old_ferry, 10)), pixel_of(shore.offshore(heron_point, 15)))
  hold_at(tab, near.0, near.1)
  tab.point_at(css("canvas"), far.0, far.1)
  wait(5s)
  tab.press("p")
}
