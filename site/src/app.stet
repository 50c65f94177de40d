// The page: it finds a GPU, and then steps the pond and draws it on each frame.
import browser
import gpu
import graphics
import shading { vec2 }
import site
import lake/clock { tick_seconds }
import ./picture/framing { Framing }
import ./picture/scene
import ./world

const config = site.Config { wasm: ["site/src/world"] }

// A hidden tab gets no frames and a slow one gets few, so one frame may only catch up this much.
const most_seconds_per_frame: F32 = 0.1

var screen: HTMLCanvasElement? = none
var has_gpu: Bool? = none

// A browser may take its GPU away, as after a long sleep, and then have none for a while.
task find_gpu {
  loop {
    @has_gpu = await gpu.start()
    if @has_gpu == true {
      await gpu.lost()
      @has_gpu = none
    }

    await sleep(2s)
  }
}

task play {
  run while @has_gpu == true and @screen is some(canvas)

  var pond = world.open(1), framing = Framing()
  var last_frame = await Window.next_frame(), lead: F32 = 0
  loop {
    now = await Window.next_frame()
    lead += min(F32(now - last_frame) / 1000, most_seconds_per_frame)
    last_frame = now
    while lead >= tick_seconds {
      pond.step()
      lead -= tick_seconds
    }

    graphics.resize_to_display(canvas)
    framing.resize(vec2(F32(canvas.client_width), F32(canvas.client_height)))
    scene.draw(canvas, pond.snapshot(lead), framing)
  }
}

view Page() {
  <main>
    <canvas
      role="img"
      aria-label="A lake from above, where thousands of ducks crowd round the people who feed them."
      on.mount={@screen = element}
    ></canvas>
    if @has_gpu == false { <p>"This page needs WebGPU."</p> }
  </main>
}
