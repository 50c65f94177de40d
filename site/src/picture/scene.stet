// Draws the pond, from the ground up.
import browser
import gpu
import graphics { Frame, RenderPass }
import shading { black, smoothstep, transparent, vec2 }

import ../world { Snapshot }
import ./brush { Brush }
import ./daylight { Daylight }
import ./ducks
import ./framing { Framing }
import ./ground
import ./marker
import ./peas
import ./plants
import ./trees
import ./wake

// What grows in the park. It never changes, so it's sent to the GPU just once.
pub type Greenery { plants: gpu.Buffer<plants.Plant>, trees: gpu.Buffer<trees.Tree> }

pub fn Greenery.new() -> Greenery {
  Greenery { plants: gpu.Buffer.of(plants.sow()), trees: gpu.Buffer.of(trees.plant()) }
}

pub fn draw(canvas: HTMLCanvasElement, greenery: Greenery, seen: Snapshot, framing: Framing) {
  var frame = Frame(canvas)
  is_turned = framing.is_turned()
  (width, height) = if is_turned {
    (frame.height, frame.width)
  } else {
    (frame.width, frame.height)
  }

  camera = framing.camera()
  light = daylight.at_time(seen.time)
  brush = Brush {
    time: seen.time,
    pixel: camera.size.y / F32(height),
    up: framing.turn_back(vec2(0, -1)),
    shadow: framing.turn_back(light.shadow),
    luminous: light.luminous(),
  }

  park = frame.render_to_texture(width, height, transparent, (edit pass) => {
    pass.camera = camera
    draw_park(edit pass, greenery, seen, brush)
    draw_light(edit pass, greenery, seen, light)
    draw_overlays(edit pass, seen, brush)
  })

  // This turns the park for a tall window, and darkens the corners to keep the eye on the water.
  frame.render_to_screen(black, (edit pass) => pass.fill(pixel => {
    uv = if is_turned { vec2(pixel.uv.y, 1 - pixel.uv.x) } else { pixel.uv }
    pixel.sample(park, uv).rgb() * (1.04 - smoothstep(0.4, 0.8, (uv - 0.5).length()) * 0.55)
  }))
}

fn draw_park(edit pass: RenderPass, greenery: Greenery, seen: Snapshot, brush: Brush) {
  pass.fill(pixel => ground.color_at(pixel.position_2d(), brush))
  draw_wakes(edit pass, seen.wakes, brush)
  draw_plants(edit pass, greenery, brush)
  draw_peas(edit pass, seen.floating, brush)
  draw_ducks(edit pass, seen.ducks, brush)
  draw_trees(edit pass, greenery, brush)
  draw_banks(edit pass, seen, brush)
  draw_peas(edit pass, seen.flying, brush)
}

fn draw_light(edit pass: RenderPass, greenery: Greenery, seen: Snapshot, light: Daylight) {
  (lamps, time) = (seen.people.map(one => one.at), seen.time)
  pass.fill_with_alpha(:multiply, pixel => light.falling_on(pixel.position_2d(), lamps).opaque())
  if light.night == 0 { return }
  pass.draw_quads(
    greenery.trees,
    :add,
    tree => daylight.firefly_quad(tree, time),
    (pixel, tree) => light.firefly_at(tree, pixel.uv, time),
  )
}

// These are for the viewer and aren't part of the park, so they look the same at any hour.
fn draw_overlays(edit pass: RenderPass, seen: Snapshot, brush: Brush) {
  pass.draw_quads(
    gpu.Buffer.of(seen.terraces),
    :premultiplied,
    bank => bank.quad(),
    (pixel, bank) => bank.rings_at(pixel.position_2d(), brush),
  )
  if seen.marker is some(followed) { draw_marker(edit pass, followed, brush) }
}

fn draw_ducks(edit pass: RenderPass, flock: [ducks.Sprite], brush: Brush) {
  pass.draw_quads(
    gpu.Buffer.of(flock),
    :premultiplied,
    bird => bird.quad(),
    (pixel, bird) => bird.color_at(pixel.position_2d(), brush),
  )
}

fn draw_wakes(edit pass: RenderPass, stretches: [wake.Sprite], brush: Brush) {
  (parts, camera) = (gpu.Buffer.of(stretches), pass.camera)
  pass.draw(
    :triangle_strip,
    wake.corner_count,
    stretches.size,
    :premultiplied,
    (number, k) => {
      point = (try parts.items().get(k)).corner(number)
      (camera.project(point.at), point)
    },
    (_, point, k) => (try parts.items().get(k)).color_at(point, brush),
  )
}

fn draw_peas(edit pass: RenderPass, handfuls: [peas.Sprite], brush: Brush) {
  pass.draw_quads(
    gpu.Buffer.of(handfuls),
    :premultiplied,
    pea => pea.quad(brush),
    (pixel, pea) => pea.color_at(pixel.position_2d(), brush),
  )
}

fn draw_banks(edit pass: RenderPass, seen: Snapshot, brush: Brush) {
  pass.draw_quads(
    gpu.Buffer.of(seen.terraces),
    :premultiplied,
    bank => bank.quad(),
    (pixel, bank) => bank.paving_at(pixel.position_2d(), brush),
  )

  pass.draw_quads(
    gpu.Buffer.of(seen.people),
    :premultiplied,
    one => one.quad(),
    (pixel, one) => one.color_at(pixel.position_2d(), brush),
  )
}

fn draw_plants(edit pass: RenderPass, greenery: Greenery, brush: Brush) {
  pass.draw_quads(
    greenery.plants,
    :premultiplied,
    plant => plant.quad(),
    (pixel, plant) => plant.color_at(pixel.position_2d(), brush),
  )
}

fn draw_trees(edit pass: RenderPass, greenery: Greenery, brush: Brush) {
  pass.draw_quads(
    greenery.trees,
    :premultiplied,
    tree => tree.shadow_quad(brush),
    (pixel, tree) => tree.shadow_at(pixel.position_2d(), brush),
  )
  pass.draw_quads(
    greenery.trees,
    :premultiplied,
    tree => tree.quad(),
    (pixel, tree) => tree.color_at(pixel.position_2d(), brush),
  )
}

fn draw_marker(edit pass: RenderPass, followed: marker.Sprite, brush: Brush) {
  pass.draw_quads(
    gpu.Buffer.of([followed]),
    :premultiplied,
    ring => ring.quad(),
    (pixel, ring) => ring.color_at(pixel.position_2d(), brush),
  )
}
