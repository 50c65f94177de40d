// A ring round the duck that the viewer is following, and a dotted line to where it's looking.
import shading { Quad, Rgb, Rgba, Vec2, abs, fract, smoothstep, srgb, transparent, white }
import lake/lake { Lake }
import lake/shore
import ./brush { Brush, from_line, paint }

const outline: Rgb = srgb(0x06161a)

pub const radius: F32 = 2.6

pub data Sprite { at: Vec2, watching: Vec2 }

pub fn Sprite.of(lake: Lake, k: Size, lead: F32) -> Sprite {
  bird = lake.ducks[k]
  Sprite { at: bird.at + bird.velocity * lead, watching: shore.offshore(bird.mind.watching, -0.5) }
}

pub fn Sprite.quad(self) -> Quad { Quad.stroke(@at, @watching, radius + 2) }

pub fn Sprite.color_at(self, at: Vec2, brush: Brush) -> Rgba {
  out = (at - @at).length()
  width = max(0.09, brush.pixel * 1.3)
  along = (fract(out / (width * 7) - brush.time) - 0.5) * width * 7
  dots = if out > radius { from_line(at, @at, @watching).hypot(along) - width * 0.9 } else { 9 }
  shape = min(abs(out - radius) - width, dots)
  edged = paint(transparent, outline, smoothstep(width * 1.8, 0, shape) * 0.85)
  paint(edged, white, brush.cover(shape))
}
