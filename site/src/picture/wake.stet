// A wake is two waves that spread from a duck's path, with a streak between them in the color of
// the person that it's bound for.
import shading { Quad, Rgb, Rgba, Vec2, abs, exp, mix, saturate, sin, smoothstep, white }
import lake/clock
import ../wakes { Stretch, lasting_ticks }
import ./brush { Brush }

// The ages are the seconds since the duck passed each end.
pub data Sprite { from: Vec2, to: Vec2, from_age: F32, to_age: F32, tint: Rgb }

pub fn Sprite.of(stretch: Stretch, tint: Rgb, tick: Int, lead: F32) -> Sprite {
  Sprite {
    from: stretch.from.at,
    to: stretch.to.at,
    from_age: clock.seconds(tick - stretch.from.tick) + lead,
    to_age: clock.seconds(tick - stretch.to.tick) + lead,
    tint,
  }
}

// How many feet each wave has spread from the path.
fn spread(age: F32) -> F32 { 0.35 + (1 - exp(-age * 0.9)) * 2.2 }

fn Sprite.half_width(self) -> F32 { spread(@from_age) + 0.7 }

pub fn Sprite.quad(self) -> Quad {
  across = (@to - @from) / 2
  down = across.perpendicular().normalize_or_zero() * @half_width()
  Quad { center: @from + across, across, down }
}

pub fn Sprite.color_at(self, uv: Vec2, brush: Brush) -> Rgba {
  age = mix(@from_age, @to_age, uv.x)
  aside = abs(uv.y * 2 - 1) * @half_width()
  left = saturate(1 - age / clock.seconds(lasting_ticks))

  // Each wave is made of short crests that slant across it, like the barbs of a feather.
  barbs = 0.7 + sin(age * 34 - aside * 9) * 0.3
  waves = ridge(aside - spread(age), 0.07 + age * 0.07, brush) * barbs * left.powi(3) * 0.36
  streak = ridge(aside, 0.1 + age * 0.03, brush) * left * left * smoothstep(0, 0.15, age) * 0.62
  (@tint * streak + @tint.mix(white, 0.15) * waves).with_alpha(streak + waves)
}

// A soft line, which gets fainter and not thinner once it's narrower than a pixel.
fn ridge(offset: F32, width: F32, brush: Brush) -> F32 {
  shown = max(width, brush.pixel * 0.7)
  exp(-(offset / shown).powi(2)) * width / shown
}
