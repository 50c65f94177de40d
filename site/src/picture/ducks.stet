// Ducks, seen from above. The meek ones are mallards, and the pushy ones are big white farm ducks.
import shading {
  Quad, Rgb, Rgba, Vec2, abs, direction, fract, noise, saturate, sin, smoothstep, srgb, transparent,
  vec2, white,
}
import lake/clock
import lake/duck { Duck }
import ./brush { Brush, ellipse, facing, paint }

data Plumage { back: Rgb, wing: Rgb, breast: Rgb, head: Rgb, bill: Rgb, speckle: F32 }

const drake = Plumage {
  back: srgb(0xcfcabe),
  wing: srgb(0x9c9082),
  breast: srgb(0x7d4028),
  head: srgb(0x12995c),
  bill: srgb(0xf2d03a),
  speckle: 0.15,
}

const hen = Plumage {
  back: srgb(0xcf9c5e),
  wing: srgb(0xa87440),
  breast: srgb(0xc08c52),
  head: srgb(0xb98b55),
  bill: srgb(0xe58a2c),
  speckle: 0.9,
}

const farm_duck = Plumage {
  back: srgb(0xffffff),
  wing: srgb(0xf4f1e8),
  breast: srgb(0xffffff),
  head: srgb(0xffffff),
  bill: srgb(0xff8c1a),
  speckle: 0.05,
}

const speculum: Rgb = srgb(0x3a56d8)
const foam: Rgb = srgb(0xcdeef7)
const shadow: Rgb = srgb(0x031820)

// `gulp` falls from 1 to 0 as a pea goes down.
pub data Sprite { at: Vec2, heading: Vec2, size: F32, quirk: F32, gulp: F32, is_pushy: Bool }

// `lead` is how many seconds the picture is ahead of the last tick.
pub fn Sprite.of(bird: Duck, tick: Int, lead: F32) -> Sprite {
  Sprite {
    at: bird.at + bird.velocity * lead,
    heading: bird.heading,
    size: bird.manner.size * (0.98 + bird.quirk * 0.12),
    quirk: bird.quirk,
    gulp: saturate(1 - (clock.seconds(tick - bird.ate) + lead) * 2.2),
    is_pushy: bird.manner == :pushy,
  }
}

pub fn Sprite.quad(self) -> Quad {
  Quad {
    center: @at,
    across: @heading * (@size * 0.8),
    down: @heading.perpendicular() * (@size * 0.6),
  }
}

pub fn Sprite.color_at(self, at: Vec2, brush: Brush) -> Rgba {
  // From here on, lengths are in ducks and x runs from the tail to the bill.
  local = facing(at - @at, @heading) / @size
  near = Brush { ..brush, pixel: brush.pixel / @size, shadow: facing(brush.shadow, @heading) }
  plumage = if @is_pushy { farm_duck } else if @quirk < 0.5 { drake } else { hen }
  wag = sin(brush.time * 7 + @quirk * 70) * (0.02 + @gulp * 0.1)

  cast = body_outline(local - near.shadow.normalize_or_zero() * 0.12, 0)
  var color = paint(transparent, foam, @ripple(local, near))
  color = paint(color, shadow, smoothstep(0.12, -0.06, cast) * 0.5)
  color = paint(color, @feathers(local, plumage, near), near.cover(body_outline(local, wag)))
  color = @paint_head(color, local, plumage, near)

  // Ducks catch a little more of the moon than they should, so that they can be seen at night.
  (color.rgb() * white.mix(brush.luminous, 0.4)).with_alpha(color.a)
}

// The ring that spreads from a duck as it bobs, which is only seen up close.
fn Sprite.ripple(self, at: Vec2, brush: Brush) -> F32 {
  spread = fract(brush.time * 0.7 + @quirk * 30)
  ring = abs(ellipse(at, vec2(0.48, 0.28) + spread * 0.3))
  brush.cover(ring - 0.006) * (1 - spread) * spread * smoothstep(0.1, 0.04, brush.pixel) * 0.7
}

// An egg that's drawn out into a tail.
fn body_outline(at: Vec2, wag: F32) -> F32 {
  aft = saturate(-at.x * 2)
  ellipse(vec2(at.x + 0.09, (at.y + wag * aft * aft) * (1 + aft * aft * 0.55)), vec2(0.43, 0.25))
}

fn Sprite.feathers(self, at: Vec2, plumage: Plumage, brush: Brush) -> Rgb {
  on_wing = vec2(at.x + 0.13, abs(at.y) - 0.125 - at.x * 0.2)
  wing = ellipse(on_wing, vec2(0.27, 0.085))
  flash = brush.cover(ellipse(on_wing - vec2(-0.06, 0.05), vec2(0.075, 0.035)))
  speckles = 1 + (noise(at * vec2(13, 26) + @quirk * 50) - 0.55) * plumage.speckle
  color = plumage.back
    .mix(plumage.breast, smoothstep(0.08, 0.18, at.x))
    .mix(plumage.wing * (0.75 + saturate(-wing * 16) * 0.3), brush.cover(wing))
    .mix(speculum, if @is_pushy { 0 } else { flash })
  color * (speckles * brush.dome((at + vec2(0.09, 0)) / vec2(0.47, 0.27)))
}

// The head glances from side to side, and darts forward for a pea.
fn Sprite.paint_head(self, under: Rgba, at: Vec2, plumage: Plumage, brush: Brush) -> Rgba {
  gaze = direction(sin(brush.time * (0.8 + @quirk) + @quirk * 40) * 0.45)
  offset = at - vec2(0.28 + @gulp * 0.16, gaze.y * 0.05)
  on_head = facing(offset, gaze)
  head = ellipse(on_head, vec2(0.15, 0.125))
  eye = (vec2(on_head.x, abs(on_head.y)) - vec2(0.06, 0.085)).length() - 0.02

  var color = paint(under, shadow, smoothstep(0.06, 0, head) * 0.3)
  color =
    paint(color, plumage.bill, brush.cover(ellipse(on_head - vec2(0.18, 0), vec2(0.11, 0.06))))
  color = paint(color, plumage.head * brush.dome(offset / 0.16), brush.cover(head))
  paint(color, shadow, brush.cover(eye) * smoothstep(0.08, 0.03, brush.pixel))
}
