// The lily pads and the reeds that grow in the shallows between the banks.
import math { tau }
import shading {
  Quad, Rgb, Rgba, Vec2, abs, cos, direction, noise, random, sin, smoothstep, srgb, transparent,
  vec2,
}
import lake/shore
import ./brush { Brush, facing, paint }

const pad_green: Rgb = srgb(0x559c52)
const reed_green: Rgb = srgb(0x5f8a35)
const reed_tip: Rgb = srgb(0xc2c06a)
const petal: Rgb = srgb(0xffc4dc)
const pollen: Rgb = srgb(0xffd94a)

pub type Kind = pad | flowering_pad | reeds

pub data Plant { kind: Kind, at: Vec2, radius: F32, twist: F32 }

// They come in beds, wherever the noise for their kind is high.
pub fn sow() -> List<Plant> {
  var pads = List<Plant>(), reeds = List<Plant>()
  for k in 0..1100 {
    (angle, out, pick) = (random(k * 3) * tau, random(k * 3 + 1), random(k * 3 + 2))
    edge = shore.around(angle, 0)
    if (shore.terrace(shore.nearest_bank(edge)) - edge).length() < 17 { continue }
    richness = noise(edge * 0.07 + 2)
    if richness > 0.53 {
      at = shore.around(angle, -1.5 - out * (richness - 0.45) * 30)
      pads.push(Plant {
        kind: if pick < 0.16 { :flowering_pad } else { :pad },
        at,
        radius: 0.6 + pick * 0.6,
        twist: F32(k),
      })
    } else if richness < 0.4 and k % 2 == 0 {
      reeds.push(Plant {
        kind: :reeds,
        at: shore.around(angle, 1.2 - out * 3.4),
        radius: 1.6 + pick * 1.3,
        twist: F32(k),
      })
    }
  }

  // The flowers stand above the other pads.
  pads.sorted_by(plant => plant.kind == :flowering_pad) + reeds
}

pub fn Plant.quad(self) -> Quad { Quad.square(@at, @radius * 1.3) }

pub fn Plant.color_at(self, at: Vec2, brush: Brush) -> Rgba {
  local = facing(at - @at, direction(@twist + sin(brush.time * 0.8 + @twist) * 0.07))
  angle = local.y.atan2(local.x)
  if @kind == :reeds {
    @reeds_at(local.length(), angle, brush)
  } else {
    @pad_at(local.length(), angle, brush)
  }
}

// A pad is a disc with veins, and a notch where the angle is 0.
fn Plant.pad_at(self, out: F32, angle: F32, brush: Brush) -> Rgba {
  outside = max(out - @radius, (0.22 - abs(angle)) * out)
  tone =
    0.75 + sin(@twist) * 0.25 + cos(angle * 11) * 0.06 + smoothstep(0.7, 1, out / @radius) * 0.3
  pad = paint(transparent, pad_green * tone, brush.cover(outside))
  if @kind == :pad { return pad }
  flower =
    paint(pad, petal * (0.6 + out * 0.7), brush.cover(out - 0.4 - abs(cos(angle * 4)) * 0.22))
  paint(flower, pollen, brush.cover(out - 0.15))
}

// From above, a clump of reeds is a star of blades.
fn Plant.reeds_at(self, out: F32, angle: F32, brush: Brush) -> Rgba {
  length = @radius * (0.8 + sin(angle * 3 + @twist) * 0.2)
  outside =
    abs(sin(angle * 7.5 + sin(angle * 2) + out * 0.5)) * out / 7.5 - (1 - out / length) * 0.2
  color = (reed_green * 0.3)
    .mix(reed_green, smoothstep(0, 0.5, out / length))
    .mix(reed_tip, smoothstep(0.45, 1, out / length))
  paint(transparent, color, brush.cover(outside) * smoothstep(length * 1.1, length * 0.9, out))
}
