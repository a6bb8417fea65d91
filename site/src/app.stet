// The page: it finds a GPU, moves the world on, and draws it on each frame.
import browser
import gpu
import graphics
import shading { Camera2d, vec2 }
import ./draw/scene { Scene }
import ./life/layout
import ./session

var screen: HTMLCanvasElement? = none
var has_gpu: Bool? = none

// A browser may take its GPU away, as after a long sleep, and then have none for a while.
task find_gpu {
  loop {
    @has_gpu = await gpu.start()
    if @has_gpu == true {
      await gpu.lost()
      @has_gpu = none
    }

    await sleep(2s)
  }
}

task play {
  run while @has_gpu == true and @screen is some(canvas)

  scene = Scene()
  var last_frame = await Window.next_frame()
  loop {
    now = await Window.next_frame()
    session.pass_time((now - last_frame) / 1000.0)
    last_frame = now
    graphics.resize_to_display(canvas)
    size = vec2(F32(canvas.width) / F32(max(canvas.height, 1)), 1) * layout.size.y
    camera = Camera2d { top_left: (layout.size - size) / 2, size }
    scene.draw(canvas, camera, session.world, F32(session.clock))
  }
}

view Page() {
  <main>
    <canvas role="img" aria-label="A mountain meadow" on.mount={@screen = element}></canvas>
    if @has_gpu == false { <p>"This page needs WebGPU."</p> }
  </main>
}
