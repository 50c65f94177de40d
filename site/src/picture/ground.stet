// The water, and the lawns and the path that go round it.
import shading { Rgb, Vec2, abs, exp, noise, sin, smoothstep, srgb, vec2 }
import lake/shore
import ./brush { Brush, mottle }

const deep: Rgb = srgb(0x0b3a4d)
const shallow: Rgb = srgb(0x2a8783)
const bed: Rgb = srgb(0x8fae84)
const sky: Rgb = srgb(0x8fc4de)
const sand: Rgb = srgb(0xcdbb8e)
const gravel: Rgb = srgb(0xd9c9a3)
const lush_grass: Rgb = srgb(0x4c8448)
const dry_grass: Rgb = srgb(0x86ab55)

// The middle of the path is this many feet inland.
pub const path_inland: F32 = 12

pub fn color_at(at: Vec2, brush: Brush) -> Rgb {
  inland = shore.inland(at) + (noise(at * 0.45) - 0.5) * 0.8
  wet = brush.cover(inland)
  if wet == 1 { return water(at, -inland, brush) }
  dry = land(at, inland, brush)
  if wet == 0 { dry } else { dry.mix(water(at, 0, brush), wet) }
}

// `out` is the distance from the edge.
fn water(at: Vec2, out: F32, brush: Brush) -> Rgb {
  ripple = ripples(at, brush.time)
  depth = out * (0.55 + noise(at * 0.05) * 0.9)
  floor = bed * (0.55 + noise(at * 1.6 + ripple) * 0.3 + caustics(at + ripple, brush.time) * 0.7)
  body = deep.mix(shallow, exp(-depth * 0.085)).mix(floor, exp(-depth * 0.42) * 0.8)

  wavelets = noise((at + ripple * 1.6) * vec2(0.5, 1.5) + vec2(brush.time * 0.2, 0))
  crests = smoothstep(0.72, 0.76 + brush.pixel * 0.5, wavelets + ripple.y * 0.5) + ripple.x * 0.5
  clouds = mottle((at + ripple * 5) * vec2(0.016, 0.024) + vec2(brush.time * 0.007, 3))
  sheen = smoothstep(0.45, 0.85, clouds) * 0.075 + crests * 0.03
  lapping = smoothstep(0.75, 1, sin(out * 2.6 + brush.time * 1.3 + noise(at * 0.15) * 9))
  body + sky * (sheen + lapping * exp(-out * 0.8) * 0.35)
}

// The tilt of the surface in the breeze, which is up to 0.5 each way.
fn ripples(at: Vec2, time: F32) -> Vec2 {
  gust = 0.35 + smoothstep(0.35, 0.75, noise(at * 0.03 - vec2(time * 0.05, 0))) * 0.65
  across = noise(at * vec2(0.3, 0.7) + vec2(time * 0.25, time * 0.4))
  down = noise(at.rotate(vec2(0.99, 0.15)) * vec2(0.35, 1.3) + vec2(-time * 0.3, time * 0.7))
  vec2(across - 0.5, down - 0.5) * gust
}

// The bright net that ripples throw on the bottom.
fn caustics(at: Vec2, time: F32) -> F32 {
  difference = noise(at * 0.7 + time * 0.3) - noise(at.rotate(vec2(0.5, 0.6)) - time * 0.25)
  exp(-abs(difference) * 11)
}

fn land(at: Vec2, inland: F32, brush: Brush) -> Rgb {
  grain = noise(at * 3.1) * 0.6 + noise(at.rotate(vec2(6, 5))) * 0.4
  patches = mottle(at * 0.07)
  grass = lush_grass.mix(dry_grass, smoothstep(0.25, 0.8, patches)) * (0.82 + grain * 0.3)

  beach_width = 0.7 + smoothstep(0.4, 0.8, noise(at * 0.06 + 7)) * 2.6
  beach = sand * (0.5 + smoothstep(0, 1.1, inland) * 0.4 + grain * 0.14)
  verge = abs(inland - path_inland) - 1.9 + (grain - 0.5) * 0.5
  grass
    .mix(beach, smoothstep(0.4, -0.4, inland - beach_width + (grain - 0.5) * 1.2))
    .mix(lush_grass * 0.6, smoothstep(0.7, 0, verge) * 0.5)
    .mix(gravel * (0.78 + grain * 0.2), brush.cover(verge))
}
