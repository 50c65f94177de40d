// A rectangle in the window, in CSS pixels.
import shading { Vec2 }

pub data Rect { top_left: Vec2, bottom_right: Vec2 }

pub fn Rect.around(center: Vec2, size: Vec2) -> Rect {
  Rect { top_left: center - size / 2, bottom_right: center + size / 2 }
}

pub fn Rect.size(self) -> Vec2 { @bottom_right - @top_left }

pub fn Rect.area(self) -> F32 { @size().x * @size().y }

// The area that the two have in common.
pub fn Rect.overlap(self, other: Rect) -> F32 {
  shared = @bottom_right.min(other.bottom_right) - @top_left.max(other.top_left)
  max(shared.x, 0) * max(shared.y, 0)
}

// The smallest rectangle that holds both.
pub fn Rect.union(self, other: Rect) -> Rect {
  Rect {
    top_left: @top_left.min(other.top_left),
    bottom_right: @bottom_right.max(other.bottom_right),
  }
}
