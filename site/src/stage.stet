// The canvas, and the loop that steps the world and draws it there.
import browser
import gpu
import graphics
import shading { vec2 }
import lake/clock { tick_seconds }
import ./layout
import ./picture/scene
import ./pointer
import ./session
import ./world

// A hidden tab gets no frames and a slow one gets few, so one frame may only catch up this much.
const most_seconds_per_frame: F32 = 0.1
const most_ticks_per_frame: F32 = 6

// Figures that changed on every frame would be too quick to read.
const report_ms = 250.0

pub var has_gpu: Bool? = none
var screen: HTMLCanvasElement? = none

// A browser may take its GPU away, as after a long sleep, and then have none for a while. The pond
// isn't kept on the GPU, so it goes on from where it was.
task find_gpu {
  loop {
    @has_gpu = await gpu.start()
    if @has_gpu == true {
      await gpu.lost()
      @has_gpu = none
    }

    await sleep(2s)
  }
}

task play {
  run while @screen is some(canvas)

  // `lead` is how many seconds the picture is ahead of the pond's last tick.
  var pond = world.open(), lead: F32 = 0
  var greenery: scene.Greenery? = none
  var last_frame = await Window.next_frame(), next_report = 0.0
  loop {
    now = await Window.next_frame()
    seconds = min(F32(now - last_frame) / 1000, most_seconds_per_frame)
    last_frame = now
    if @has_gpu != true {
      greenery = none
      continue
    }

    for order in session.take_orders() {
      pond.obey(order)

      // The figures change as the picture does, for a new run or for any change of feeder.
      if order is :start(_) | :set_feeder(_, _) | :move_feeder(_, _) { next_report = now }
    }

    if pointer.aim is some(aim) { pond.obey(:aim_at(aim)) }

    lead += min(seconds * session.pace.speed, most_ticks_per_frame * tick_seconds)
    while lead >= tick_seconds {
      pond.step()
      lead -= tick_seconds
    }

    if now >= next_report {
      session.publish(pond.report())
      if pond.recorded_until() != session.entries.last()?.seconds {
        session.publish_entries(pond.entries())
      }

      next_report = now + report_ms
    }

    graphics.resize_to_display(canvas, most_pixels: 3_000_000)
    layout.measure(vec2(F32(canvas.client_width), F32(canvas.client_height)))
    seen = pond.snapshot(lead)
    if seen.marker is some(followed) { session.glide_toward(followed.at, seconds) }
    if greenery is none { greenery = scene.Greenery() }
    if greenery is some(grown) { scene.draw(canvas, grown, seen, session.framing) }
  }
}

pub view Stage() {
  <canvas
    role="img"
    aria-label="A lake from above, where thousands of ducks crowd round the people who feed them."
    on.mount={@screen = element}
    on.pointerdown={pointer.press_on_picture(event)}
    on.pointermove={pointer.move_on_picture(event)}
    on.pointerup={pointer.lift_from_picture(event)}
    on.pointercancel={pointer.cancel_on_picture(event)}
  ></canvas>
}
