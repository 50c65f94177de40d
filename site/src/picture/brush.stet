// What all the shaders share: the moment that's being drawn, and ways to cut out and light a shape.
import shading { Rgb, Rgba, Vec2, noise, saturate, sqrt, vec2 }

// `time` is in seconds, `pixel` is the width of one in feet, `up` points to the top of the window,
// and `shadow` is where the shadow of something a foot high falls. Whatever should glow at night is
// multiplied by `luminous`.
pub data Brush { time: F32, pixel: F32, up: Vec2, shadow: Vec2, luminous: Rgb }

// How much of a pixel a shape covers, if the pixel's center is `outside` feet beyond its edge.
pub fn Brush.cover(self, outside: F32) -> F32 { saturate(0.5 - outside / (@pixel * 1.2)) }

// How brightly the sun lights a dome, at an offset from its top that's 1 long at its rim.
pub fn Brush.dome(self, offset: Vec2) -> F32 {
  height = sqrt(saturate(1 - offset.length_squared()))
  max(0.55 + height * 0.45 - offset.dot(@shadow.normalize_or_zero()) * 0.32, 0.15)
}

// Roughly how far a point is outside an ellipse that's centered on the origin.
pub fn ellipse(at: Vec2, radii: Vec2) -> F32 { ((at / radii).length() - 1) * min(radii.x, radii.y) }

// How far a point is from the line between two others.
pub fn from_line(at: Vec2, start: Vec2, end: Vec2) -> F32 {
  along = saturate((at - start).dot(end - start) / max((end - start).length_squared(), 0.0001))
  (at - start.mix(end, along)).length()
}

// An offset as something that faces `heading` sees it, with x ahead and y to its right.
pub fn facing(offset: Vec2, heading: Vec2) -> Vec2 { offset.rotate(vec2(heading.x, -heading.y)) }

// Noise from 0 to 1 with detail at three scales. Each is turned, which hides the noise's grid.
pub fn mottle(at: Vec2) -> F32 {
  noise(at) * 0.56
    + noise(at.rotate(vec2(1.7, 1.3))) * 0.29
    + noise(at.rotate(vec2(2.1, -4))) * 0.15
}

// Paints a color over what's there. Both `under` and the result are premultiplied.
pub fn paint(under: Rgba, color: Rgb, cover: F32) -> Rgba { under.mix(color.opaque(), cover) }
