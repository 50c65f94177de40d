// Peas in the air, and peas on the water with the rings that they make.
import shading {
  Quad, Rgb, Rgba, Vec2, abs, direction, saturate, smoothstep, srgb, transparent, vec2,
}
import lake/clock
import lake/lake
import lake/peas { Pea }
import ../people/throws { Flight }
import ./brush { Brush, paint }

const green: Rgb = srgb(0xa4e83c)
const drowned: Rgb = srgb(0x1d6a50)
const foam: Rgb = srgb(0xdff6ff)

const radius: F32 = 0.2
const splash_seconds: F32 = 0.9
const splash_radius: F32 = 1.5

// `at` is the place below the pea, and `age` is how many seconds it has floated.
pub data Sprite { at: Vec2, height: F32 = 0, age: F32 = 0 }

pub fn Sprite.flying(pea: Flight, tick: Int, lead: F32) -> Sprite {
  airtime = clock.seconds(pea.lands - pea.left)
  progress = saturate((clock.seconds(tick - pea.left - 1) + lead) / airtime)
  Sprite { at: pea.from.mix(pea.to, progress), height: progress * (1 - progress) * airtime * 30 }
}

pub fn Sprite.floating(pea: Pea, tick: Int, lead: F32) -> Sprite {
  Sprite { at: pea.at, age: clock.seconds(tick - pea.landed) + lead }
}

// However far out the view is, a pea stays large enough to see.
fn Sprite.radius(self, brush: Brush) -> F32 {
  max(radius, brush.pixel * 0.95) * (1 + @height * 0.05)
}

// The view is from straight above, but a pea is moved toward the sun as it rises, to show its arc.
fn Sprite.center(self, brush: Brush) -> Vec2 {
  @at - brush.shadow.normalize_or_zero() * (@height * 0.45)
}

pub fn Sprite.quad(self, brush: Brush) -> Quad {
  is_splashing = 0 < @age < splash_seconds
  Quad.square(@center(brush), @radius(brush) * 2 + (if is_splashing { splash_radius } else { 0 }))
}

pub fn Sprite.color_at(self, at: Vec2, brush: Brush) -> Rgba {
  offset = at - @center(brush)
  spread = saturate(@age / splash_seconds)
  ring = brush.cover(abs(offset.length() - spread * splash_radius) - 0.04)
  splash = paint(transparent, foam, ring * (1 - spread) * smoothstep(0, 0.1, spread) * 0.6)

  // In its last two seconds it shrinks and takes on the color of the water.
  depth = saturate((@age - clock.seconds(lake.float_ticks)) / 2 + 1)
  size = @radius(brush) * (1 - depth * 0.4)
  skin = (green * brush.dome(offset / size * 0.8)).mix(drowned, depth)
  paint(splash, skin, brush.cover(offset.length() - size) * (1 - depth * depth))
}
