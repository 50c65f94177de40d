// Which part of the park the window shows. Places in the window are in CSS pixels.
import shading { Camera2d, Vec2, vec2 }

// The lake and its terraces fit in a rectangle of this many feet.
const park: Vec2 = vec2(258, 152)

pub type Framing { pub readonly window: Vec2 = vec2(1280, 800) }

pub fn Framing.new() -> Framing { Framing {} }

pub fn Framing.resize(edit self, window: Vec2) { @window = window.max(vec2(1, 1)) }

pub fn Framing.pixels_per_foot(self) -> F32 { min(@window.x / park.x, @window.y / park.y) }

pub fn Framing.camera(self) -> Camera2d {
  size = @window / @pixels_per_foot()
  Camera2d { top_left: size * -0.5, size }
}

pub fn Framing.to_window(self, place: Vec2) -> Vec2 { @window / 2 + place * @pixels_per_foot() }

pub fn Framing.to_park(self, pixel: Vec2) -> Vec2 { (pixel - @window / 2) / @pixels_per_foot() }
