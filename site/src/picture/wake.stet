// A wake is two trains of waves that spread from a duck's path, with a streak of bubbles between
// them. It's in the color of the person that the duck is bound for.
import shading { Rgb, Rgba, Vec2, abs, exp, mix, noise, saturate, sin, smoothstep, white }
import lake/clock
import ../wakes { Mark, Stretch, lasting_ticks }
import ./brush { Brush }

// A stretch is drawn as a strip of triangles, with a pair of corners at each end and in the middle.
pub const corner_count = 6

// `age` is the seconds since the duck passed.
pub data End { at: Vec2, heading: Vec2, age: F32 }
pub data Sprite { from: End, to: End, tint: Rgb }

// A point in a wake, which is `aside` feet to the right of the path.
pub data Point { at: Vec2, age: F32, aside: F32 }

fn End.of(mark: Mark, tick: Int, lead: F32) -> End {
  End { at: mark.at, heading: mark.heading, age: clock.seconds(tick - mark.tick) + lead }
}

pub fn Sprite.of(stretch: Stretch, tint: Rgb, tick: Int, lead: F32) -> Sprite {
  Sprite { from: End.of(stretch.from, tick, lead), to: End.of(stretch.to, tick, lead), tint }
}

// How many feet the waves have spread from the path.
fn spread(age: F32) -> F32 { 0.35 + (1 - exp(-age * 0.9)) * 2.2 }

// Neighboring stretches share their ends' headings, so they meet with no gap, and bow to follow a
// turn.
pub fn Sprite.corner(self, number: Size) -> Point {
  along = F32(number / 2) / 2
  bow = (@from.heading - @to.heading) * ((@to.at - @from.at).length() * along * (1 - along) / 2)
  age = mix(@from.age, @to.age, along)
  aside = (spread(age) + 0.9) * (if number % 2 == 0 { -1 } else { 1 })
  right = @from.heading.mix(@to.heading, along).normalize_or_zero().perpendicular()
  Point { at: @from.at.mix(@to.at, along) + bow + right * aside, age, aside }
}

pub fn Sprite.color_at(self, point: Point, brush: Brush) -> Rgba {
  (age, aside) = (point.age, abs(point.aside))
  left = saturate(1 - age / clock.seconds(lasting_ticks))

  // Up close, the waves are short crests that slant across each train, like the barbs of a feather.
  closeness = smoothstep(0.16, 0.06, brush.pixel)
  barbs = mix(1, smoothstep(0.1, 1, sin(aside * 13 - age * 52)) * 2.6, closeness)
  bubbles = mix(1, smoothstep(0.3, 0.8, noise(point.at * 5)) * 1.4 + 0.25, closeness)

  waves = ridge(aside - spread(age), 0.08 + age * 0.09, brush) * barbs * left.powi(3) * 0.3
  streak =
    ridge(aside, 0.1 + age * 0.03, brush) * bubbles * left * left * smoothstep(0, 0.15, age) * 0.62
  color = @tint * streak + @tint.mix(white, 0.15 + closeness * 0.3) * waves
  (color * brush.luminous).with_alpha(saturate(streak + waves))
}

// A soft line, which gets fainter and not thinner once it's narrower than a pixel.
fn ridge(offset: F32, width: F32, brush: Brush) -> F32 {
  shown = max(width, brush.pixel * 0.7)
  exp(-(offset / shown).powi(2)) * width / shown
}
