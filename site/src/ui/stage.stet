// The canvas: it finds a GPU, draws the world on each frame, and takes the pointer's gestures.
import browser
import gpu
import graphics
import extra/gestures
import ../draw/scene { Scene }
import ./lens { Lens }
import ./session

var screen: HTMLCanvasElement? = none
var has_gpu: Bool? = none
var lens = Lens()
var pointers = gestures.Pointers.new()

// A browser may take its GPU away, as after a long sleep, and then have none for a while.
task find_gpu {
  loop {
    @has_gpu = await gpu.start()
    if @has_gpu == true {
      await gpu.lost()
      @has_gpu = none
    }

    await sleep(2s)
  }
}

task play {
  run while @has_gpu == true and @screen is some(canvas)

  scene = Scene()
  var last_frame = await Window.next_frame()
  loop {
    now = await Window.next_frame()
    session.pass_time((now - last_frame) / 1000.0)
    last_frame = now
    graphics.resize_to_display(canvas)
    @lens.resize(F64(canvas.client_width), F64(canvas.client_height))
    scene.draw(canvas, @lens.camera(), session.world, F32(session.clock))
  }
}

pub view Stage() {
  <canvas
    role="img"
    aria-label="A mountain meadow, where bumblebees visit shallow and deep flowers"
    on.mount={@screen = element}
    on.pointerdown={@pointers.press(event)}
    on.pointermove={if @pointers.move(event) is some(motion) { @lens.follow(motion) }}
    on.pointerup={@pointers.lift(event)}
    on.pointercancel={@pointers.cancel(event)}
    on.wheel.prevent={@lens.follow(gestures.wheel(event, always_zooms: true))}
  ></canvas>
  if @has_gpu == false { <p class="no-gpu">"This page needs WebGPU."</p> }
}
