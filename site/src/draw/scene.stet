// Draws the meadow, from far to near.
import browser
import gpu
import graphics as g
import shading { Camera2d, black }
import ./backdrop
import ./grass { Blade }
import ./light { Light }

// What stays on the GPU from one frame to the next.
pub type Scene { grass: List<gpu.Buffer<Blade>> }

pub fn Scene.new() -> Scene { Scene { grass: grass.bands() } }

pub fn Scene.draw(self, canvas: HTMLCanvasElement, camera: Camera2d, tick: Int, time: F32) {
  frame = g.Frame.new(canvas)
  light = Light(tick, time, camera.size.y / F32(frame.height))
  frame.render_to_screen(black, (edit pass) => {
    pass.camera = camera
    pass.fill(pixel => backdrop.color_at(pixel.position_2d(), light))
    for band in @grass { draw_grass(edit pass, band, light) }
  })
}

fn draw_grass(edit pass: g.RenderPass, band: gpu.Buffer<Blade>, light: Light) {
  pass.draw_quads(
    band,
    :premultiplied,
    blade => blade.quad(light),
    (pixel, blade) => blade.color_at(pixel, light),
  )
}
