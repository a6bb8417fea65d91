// Draws the meadow, from far to near.
import browser
import gpu
import graphics as g
import shading { Camera2d, black }
import ../life/layout
import ../life/world { World }
import ./backdrop
import ./flora { Flora }
import ./grass { Blade }
import ./light { Light }

// What stays on the GPU from one frame to the next.
pub type Scene { grass: List<gpu.Buffer<Blade>> }

pub fn Scene.new() -> Scene { Scene { grass: grass.bands() } }

pub fn Scene.draw(self, canvas: HTMLCanvasElement, camera: Camera2d, world: World, time: F32) {
  frame = g.Frame.new(canvas)
  light = Light(world.tick, time, camera.size.y / F32(frame.height))
  frame.render_to_screen(black, (edit pass) => {
    pass.camera = camera
    pass.fill(pixel => backdrop.color_at(pixel.position_2d(), light))
    for row, band in @grass {
      draw_grass(edit pass, band, light)
      if row < layout.rows.size {
        draw_plants(edit pass, flora.in_row(row, world, light), light)
      }
    }
  })
}

fn draw_grass(edit pass: g.RenderPass, band: gpu.Buffer<Blade>, light: Light) {
  pass.draw_quads(
    band,
    :premultiplied,
    blade => blade.quad(light),
    (pixel, blade) => blade.color_at(pixel, light),
  )
}

fn draw_plants(edit pass: g.RenderPass, plants: Flora, light: Light) {
  pass.draw_quads(
    gpu.Buffer.of(plants.stems),
    :premultiplied,
    stem => stem.quad(),
    (pixel, stem) => stem.color_at(pixel, light),
  )
  blossoms = gpu.Buffer.of(plants.blossoms)
  pass.draw_quads(
    blossoms,
    :premultiplied,
    blossom => blossom.quad(),
    (pixel, blossom) => blossom.back_at(pixel, light),
  )
  pass.draw_quads(
    blossoms,
    :premultiplied,
    blossom => blossom.quad(),
    (pixel, blossom) => blossom.front_at(pixel, light),
  )
}
