// Which part of the park the window shows. Places in the window are in CSS pixels.
import shading { Camera2d, Vec2, clamp, vec2 }
import lake/shore
import ./rect { Rect }

// The lake and its terraces fit in a rectangle of this many feet.
const park: Vec2 = vec2(258, 152)

pub const most_zoom: F32 = 8

// In a window that's too small for its panels, it's better to cover a terrace than to lose the
// lake. So the park shrinks no further than this for the fixed panels, nor then for the record.
const least_fit: F32 = 0.5
const least_zoom_beside_record: F32 = 0.5

// A smaller window than this has too little room to give the record a side of its own.
const least_shared_window: Vec2 = vec2(1200, 700)

// The view is all of the window, or just its left side while the park makes room for the record.
// `center` is the place in the middle of the view. At a `zoom` of 1, the park is `fit` times the
// size that would fill the window. All of it is in view at `least_zoom`, which is 1 unless it's
// making room.
pub type Framing {
  pub readonly window: Vec2 = vec2(1280, 800),
  pub readonly view_size: Vec2 = vec2(1280, 800),
  pub readonly zoom: F32 = 1,
  pub readonly center: Vec2 = Vec2.zero(),
  fit: F32 = 1,
  least_zoom: F32 = 1,
}

pub fn Framing.new() -> Framing { Framing {} }

// Fits the whole park to a window, as large as it can be with no terrace under one of the panels,
// and to the left of the record if that's open in a large window.
pub fn Framing.resize(edit self, window: Vec2, panels: [Rect] = [], record: Rect? = none) {
  size = window.max(vec2(1, 1))
  var whole = Framing { window: size, view_size: size }
  while whole.fit > least_fit and whole.has_terrace_under(panels) { whole.fit -= 0.01 }
  if record is some(box) and size.x >= least_shared_window.x and size.y >= least_shared_window.y {
    whole.view_size.x = box.top_left.x
    whole.zoom = min(whole.scale_to_fill(whole.view_size) / whole.pixels_per_foot(), 1)
    while whole.zoom > least_zoom_beside_record and whole.has_terrace_under(panels) {
      whole.zoom -= 0.01
    }
  }

  // Someone who has zoomed in keeps their scale, unless that would now show the whole park. Then
  // they stay as many times closer than the whole park as they were.
  if not @is_zoomed_in() or @zoom <= whole.zoom { @zoom = whole.zoom * (@zoom / @least_zoom) }
  (@window, @view_size, @fit, @least_zoom) = (size, whole.view_size, whole.fit, whole.zoom)
  @look_at(@center)
}

pub fn Framing.is_zoomed_in(self) -> Bool { @zoom > @least_zoom }

fn Framing.has_terrace_under(self, panels: [Rect]) -> Bool {
  shore.banks().any(bank => panels.any(panel => panel.overlap(@terrace(bank)) > 0))
}

// The square of the window that a bank's terrace is in.
pub fn Framing.terrace(self, bank: shore.Bank) -> Rect {
  width = @pixels_per_foot() * shore.terrace_radius * 2
  Rect.around(@to_window(shore.terrace(bank)), vec2(width, width))
}

// A tall window shows the park turned a quarter clockwise, so that the lake fills it.
pub fn Framing.is_turned(self) -> Bool { @window.y > @window.x }

// A direction in the park, as one in the window.
pub fn Framing.turn(self, way: Vec2) -> Vec2 {
  if @is_turned() { vec2(-way.y, way.x) } else { way }
}

// A direction in the window, as one in the park.
pub fn Framing.turn_back(self, way: Vec2) -> Vec2 {
  if @is_turned() { vec2(way.y, -way.x) } else { way }
}

pub fn Framing.pixels_per_foot(self) -> F32 { @scale_to_fill(@window) * @fit * @zoom }

// The pixels to a foot at which the park would fill this much of the window.
fn Framing.scale_to_fill(self, size: Vec2) -> F32 {
  fits = @turn_back(size).abs() / park
  min(fits.x, fits.y)
}

// The part of the park that's in the window, before it's turned.
pub fn Framing.camera(self) -> Camera2d {
  size = @turn_back(@window).abs() / @pixels_per_foot()
  Camera2d { top_left: @to_park(@window / 2) - size / 2, size }
}

pub fn Framing.to_window(self, place: Vec2) -> Vec2 {
  @view_size / 2 + @turn(place - @center) * @pixels_per_foot()
}

pub fn Framing.to_park(self, pixel: Vec2) -> Vec2 {
  @center + @turn_back(pixel - @view_size / 2) / @pixels_per_foot()
}

// Zooms by a factor, and moves what was at one pixel to another, as far as the park's edges allow.
pub fn Framing.drag(edit self, from: Vec2, to: Vec2, factor: F32) {
  held = @to_park(from)
  @zoom = clamp(@zoom * factor, @least_zoom, most_zoom)
  @look_at(@center + held - @to_park(to))
}

pub fn Framing.look_at(edit self, place: Vec2) {
  limit = park * ((1 - @least_zoom / @zoom) / 2)
  @center = place.max(-limit).min(limit)
}
