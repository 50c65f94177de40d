// Helpers for tests that open the page with a GPU and look at its picture.
import math { tau }
import shading { Vec2, direction, sqrt, vec2 }
import test_tabs { BrowserTab, TestColor, becomes_true, css, open_blank_tab, wait }
import lake/shore
import ./picture/framing { Framing }

// The park is four pixels to the foot in this window, which leaves the panels room below it.
const width = 1032
const height = 736

// Opens the page with the ducks paused, so that they're just where `world.open` puts them. The
// test's GPU is slow, so nothing is drawn until `draw` asks for it.
pub fn open_pond(sharpness: F64 = 1.0, has_touch: Bool = false) -> BrowserTab {
  tab = open_blank_tab()
  if has_touch { tab.add_touch_screen() }
  tab.add_gpu()
  tab.resize(width, height, pixel_ratio: sharpness)
  tab.set_frame_rate(10)
  tab.set_reduced_motion(true)
  tab.set_gpu_drawing(false)
  tab.visit("/")
  wait(300ms)
  tab
}

pub fn play_for(tab: BrowserTab, time: Duration) {
  tab.click("Play")
  wait(time)
  tab.click("Pause")
}

pub fn set_rate(tab: BrowserTab, bank: shore.Bank, rate: Int) {
  tab.click("Who feeds at {shore.name(bank)}")
  tab.click("Steady rate")
  tab.click("{rate}")
}

pub fn clock_of(tab: BrowserTab) -> Text { tab.texts(css(".toolbar .clock"))[0] }

pub fn start_scene(tab: BrowserTab, scene: Str, flock: Str = "1") {
  tab.click("Experiment")
  tab.click(css(".scene b", text: scene))
  tab.type("Flock number", flock)
  tab.click("Start")
  wait(100ms)
}

// Runs on to 1:00, and saves the record.
pub fn file_at_one_minute(tab: BrowserTab) -> Text {
  tab.click("Fast forward")
  expect becomes_true(1m, () => clock_of(tab) == "1:00")
  for button in ["Pause", "Record", "Save"] { tab.click(button) }
  tab.downloads()[0].text()
}

pub fn follow_duck_at(tab: BrowserTab, place: Vec2) {
  (x, y) = pixel_of(place)
  tab.key_down("shift")
  tab.point_at(css("canvas"), x, y)
  tab.pointer_down()
  tab.pointer_up()
  tab.key_up("shift")
  wait(500ms)
}

// Takes over Old Ferry, holds the water at the far end of the lake, and follows one of the ducks
// that this leaves behind. The pond is then paused.
pub fn strand_a_duck(tab: BrowserTab) {
  follow_duck_at(tab, shore.offshore(3, 15))
  tab.click("Who feeds at Old Ferry")
  tab.click(css("[role=menuitemradio] span", text: "Nobody"))
  (near, far) = (pixel_of(shore.offshore(3, 10)), pixel_of(shore.offshore(7, 15)))
  tab.point_at(css("canvas"), near.0, near.1)
  tab.pointer_down()
  tab.point_at(css("canvas"), far.0, far.1)
  wait(5s)
  tab.press("p")
}

pub fn draw(tab: BrowserTab) {
  tab.set_gpu_drawing(true)
  wait(100ms)
  tab.set_gpu_drawing(false)
}

// Where a place in the park is in the window, while the whole park is in view.
pub fn pixel_of(place: Vec2) -> (F64, F64) {
  var whole = Framing()
  whole.resize(vec2(F32(width), F32(height)))
  pixel = whole.to_window(place)
  (F64(pixel.x), F64(pixel.y))
}

pub fn color_of(tab: BrowserTab, place: Vec2) -> TestColor {
  (x, y) = pixel_of(place)
  tab.color_at(css("canvas"), x, y)
}

// The colors of places that are spread evenly over a circle, like the seeds of a sunflower.
pub fn colors_around(tab: BrowserTab, center: Vec2, radius: F32, count: Size) -> List<TestColor> {
  List.filled_by(count, k => {
    color_of(tab, center + direction(F32(k) * 2.4) * (sqrt(F32(k) / F32(count)) * radius))
  })
}

pub fn colors_on_circle(
  tab: BrowserTab,
  center: Vec2,
  radius: F32,
  count: Size,
) -> List<TestColor> {
  List.filled_by(count, k => color_of(tab, center + direction(F32(k) / F32(count) * tau) * radius))
}

pub fn is_water(color: TestColor) -> Bool { color.b > color.r + 30 and color.g > color.r + 20 }

pub fn is_grass(color: TestColor) -> Bool { color.g > color.r + 10 and color.g > color.b + 25 }

// The water is bluer than it's red, even in the shallows, and a reed is not.
pub fn is_reed(color: TestColor) -> Bool { color.g > color.r > color.b + 15 }

pub fn is_firefly(color: TestColor) -> Bool { min(color.r, color.g) > max(230, color.b + 40) }

pub fn is_white(color: TestColor) -> Bool { min(color.r, min(color.g, color.b)) > 195 }

// The marks that are drawn for the viewer are a pure white, unlike the cream of a pushy duck's
// wings.
pub fn is_chalk(color: TestColor) -> Bool { is_white(color) and color.b >= color.r }

pub fn is_brown(color: TestColor) -> Bool { color.r > color.g + 15 and color.g > color.b + 15 }

pub fn is_pea(color: TestColor) -> Bool {
  color.g > 190 and color.g > color.r + 25 and color.b < 100
}

pub fn is_violet(color: TestColor) -> Bool { color.r > color.g and color.b > color.g + 20 }

pub fn is_green(color: TestColor) -> Bool { color.g > color.r + 30 and color.g > color.b + 15 }

pub fn is_gold(color: TestColor) -> Bool {
  min(color.r, color.g) > color.b + 20 and (color.r - color.g).abs() < 45
}

pub fn is_stone(color: TestColor) -> Bool {
  color.b > 140 and color.b < color.g < color.r < color.b + 40
}

pub fn is_dark(color: TestColor) -> Bool { max(color.r, max(color.g, color.b)) < 90 }

pub fn is_coral(color: TestColor) -> Bool { color.r > color.g + 90 and color.r > color.b + 90 }

pub fn is_mint(color: TestColor) -> Bool { color.g > color.b + 20 and color.b > color.r + 60 }

pub fn is_sky_blue(color: TestColor) -> Bool { color.b > 190 and color.b > color.r + 80 }
