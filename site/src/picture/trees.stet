// The woods round the park, and the bushes along its path.
import math { tau }
import shading {
  Quad, Rgb, Rgba, Vec2, direction, noise, random, smoothstep, sqrt, srgb, transparent, vec2,
}
import lake/shore
import ./brush { Brush, paint }
import ./ground { path_inland }

const spacing: F32 = 13
const columns = 36
const rows = 22
const boughs = 9

const shade: Rgb = srgb(0x06180f)

const greens: [Rgb; _] = [
  srgb(0x3f7d3a), srgb(0x2c6a45), srgb(0x5b9440), srgb(0x7aa63f), srgb(0x347050),
]

const blossoms: [Rgb; _] = [srgb(0xf0b3c4), srgb(0xe0a63c), srgb(0xc9683a)]

// `twist` is an angle that makes each one's boughs different.
pub data Tree { at: Vec2, radius: F32, twist: F32, color: Rgb }

// All of them, with the smallest first so that the tall ones cover them.
pub fn plant() -> List<Tree> {
  var trees = List<Tree>()
  for k in 0..columns * rows {
    plot = vec2(F32(k % columns - columns / 2), F32(k / columns - rows / 2))
    at = (plot + vec2(random(k * 5), random(k * 5 + 1))) * spacing
    radius = 6.5 + random(k * 5 + 2) * 5
    is_in_glade = noise(at * 0.035 + 4) > 0.72
    if shore.inland(at) > path_inland + 2 + radius and not is_in_glade {
      trees.push(grow(k, at, radius))
    }
  }

  for k in 0..110 {
    at = shore.around(random(k + 9000) * tau, path_inland + (if k % 3 == 0 { -5 } else { 5.5 }))
    trees.push(grow(k + 2000, at, 1.7 + random(k + 8000) * 1.8))
  }

  trees.retain(tree => tree.leaves_room_for_terraces())
  trees.sorted_by(tree => tree.radius)
}

fn grow(seed: Int, at: Vec2, radius: F32) -> Tree {
  pick = random(seed * 5 + 3)
  color = if pick < 0.1 {
    blossoms[seed % blossoms.size]
  } else {
    greens[(pick * 100).to_int_clamped(0, 99) % greens.size]
  }

  Tree { at, radius, twist: random(seed * 5 + 4) * tau, color }
}

fn Tree.leaves_room_for_terraces(self) -> Bool {
  (shore.terrace(shore.nearest_bank(@at)) - @at).length() > shore.terrace_radius + @radius + 1
}

fn Tree.shadow_center(self, brush: Brush) -> Vec2 { @at + brush.shadow * (@radius * 0.7) }

pub fn Tree.shadow_quad(self, brush: Brush) -> Quad {
  Quad.square(@shadow_center(brush), @radius * 1.2)
}

pub fn Tree.shadow_at(self, at: Vec2, brush: Brush) -> Rgba {
  from_center = (at - @shadow_center(brush)).length() / @radius + noise(at * 0.6) * 0.3
  paint(transparent, shade, smoothstep(1.2, 0.95, from_center) * 0.6)
}

pub fn Tree.quad(self) -> Quad { Quad.square(@at, @radius * 1.1) }

// A crown is a heap of leafy domes, which spiral in and up to its top.
pub fn Tree.color_at(self, at: Vec2, brush: Brush) -> Rgba? {
  sway = direction(brush.time * 0.9 + @twist * 5) * 0.012
  offset = (at - @at) / @radius + sway
  if offset.length() > 1.08 { return none }

  leaves =
    noise(offset * (@radius * 0.5 + 4) + @twist) * 0.6 + noise(offset * (@radius * 1.5 + 9)) * 0.4
  var color = transparent
  for k in 0..boughs {
    height = F32(k) / F32(boughs - 1)
    on_bough = (offset - direction(@twist + F32(k) * 2.4) * (sqrt(1 - height) * 0.6)) / 0.5
    outside = (on_bough.length() + leaves * 0.4 - 1.05) * @radius * 0.5
    light = brush.dome(on_bough) * brush.dome(offset * 0.8) * (0.45 + leaves * 0.75 + height * 0.2)
    color = paint(color, @color * light * sqrt(light), brush.cover(outside))
  }

  color
}
