// Someone with a hat and a bucket of peas, seen from above. They're drawn larger than life, so that
// they can be made out across the park.
import shading {
  Quad, Rgb, Rgba, Vec2, abs, direction, exp, mix, noise, smoothstep, srgb, transparent, vec2,
}
import lake/clock
import lake/shore { Bank }
import ../pond { Swing }
import ./brush { Brush, ellipse, facing, from_line, paint }

const skin: Rgb = srgb(0xd9a27c)
const tin: Rgb = srgb(0x66727a)
const peas: Rgb = srgb(0x8fd632)
const shade: Rgb = srgb(0x10181c)

// `reach` goes from 0, with the hand in the bucket, to 1 as it lets go of a throw.
pub data Sprite { at: Vec2, heading: Vec2, reach: F32, tint: Rgb }

pub fn Sprite.of(bank: Bank, swing: Swing, tint: Rgb, tick: Int, lead: F32) -> Sprite {
  at = shore.terrace(bank)
  since = clock.seconds(tick - swing.tick) + lead
  Sprite {
    at,
    heading: swing.from.mix(swing.to, 1 - exp(-since * 14)).normalize() else swing.to,
    reach: smoothstep(0, 0.06, since) * smoothstep(0.34, 0.1, since),
    tint,
  }
}

pub fn Sprite.quad(self) -> Quad { Quad.square(@at, 5.5) }

pub fn Sprite.color_at(self, at: Vec2, brush: Brush) -> Rgba {
  local = facing(at - @at, @heading)
  near = Brush { ..brush, shadow: facing(brush.shadow, @heading) }
  cast = from_line(local, Vec2.zero(), near.shadow * 3) - 1.5
  var color = paint(transparent, shade, smoothstep(0.6, -0.4, cast) * 0.45)

  in_bucket = local - vec2(2.2, -1.2)
  color = paint(color, tin, near.cover(in_bucket.length() - 1.15))
  color = paint(color, peas * (0.5 + noise(local * 5)), near.cover(in_bucket.length() - 0.9))

  coat = @tint.mix(shade, 0.72)
  hand = vec2(1.9, 0.2).mix(vec2(3.6, 1.7), @reach)
  arms = min(
    from_line(local, vec2(0, 1.8), hand - vec2(0.4, 0)),
    from_line(local, vec2(0, -1.8), vec2(1.3, -2.1)),
  )
  color = paint(color, skin, near.cover((local - hand).length() - 0.45))
  color = paint(color, coat * 0.8, near.cover(arms - 0.5))
  color = paint(
    color,
    coat * near.dome(local / vec2(1.3, 2.5)),
    near.cover(ellipse(local, vec2(1.2, 2.4))),
  )
  @paint_hat(color, local, near)
}

fn Sprite.paint_hat(self, under: Rgba, at: Vec2, brush: Brush) -> Rgba {
  var color = paint(under, @tint * (brush.dome(at / 4) * 0.8), brush.cover(at.length() - 1.6))
  color = paint(color, shade, brush.cover(at.length() - 1.05) * 0.7)
  paint(color, @tint * brush.dome(at / 1.1), brush.cover(at.length() - 0.85))
}
