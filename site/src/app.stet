// The page: it steps the world and draws it on each frame.
import browser
import gpu
import graphics
import router
import ./jar { Jar }
import ./picture
import ./stage
import ./world { World }

var screen: HTMLCanvasElement? = none
var has_gpu: Bool? = none

// A browser may take its GPU away, as after a long sleep, and then have none for a while.
task find_gpu {
  loop {
    @has_gpu = await gpu.start()
    if @has_gpu == true {
      await gpu.lost()
      @has_gpu = none
    }

    await sleep(2s)
  }
}

// The world keeps nothing on the GPU, so it only has to wait while there's none.
task play {
  run while @screen is some(canvas)

  var last_frame = await Window.next_frame()
  var world = World.started(Jar.fitting(aspect_of(canvas)), first_seed())
  loop {
    now = await Window.next_frame()

    // A hidden tab gets no frames, so the gap is limited.
    seconds = F32(min(now - last_frame, 250.0) / 1000.0)
    last_frame = now
    if @has_gpu != true { continue }

    world.step(seconds)
    picture.draw(canvas, world, stage.framing(world.tubes.jar, aspect_of(canvas)))
  }
}

// An address such as /?jar=7 starts the same garden each time, in a window of the same shape.
fn first_seed() -> Int {
  (router.query("jar") else "").to_int() else Random.below(1_000_000)
}

fn aspect_of(canvas: HTMLCanvasElement) -> F32 {
  graphics.resize_to_display(canvas, most_pixels: 2_500_000)
  F32(max(canvas.width, 1)) / F32(max(canvas.height, 1))
}

view Page() {
  <main>
    <canvas
      role="img"
      aria-label="A jar in which colored tubes grow from grains of salt"
      on.mount={@screen = element}
    ></canvas>
    if @has_gpu == false { <p>"This page needs WebGPU."</p> }
  </main>
}
