// Draws the meadow, from far to near.
import browser
import gpu
import graphics as g
import shading { Camera2d, black }
import ../life/layout
import ../life/world { World }
import ./backdrop
import ./bees { BeeSprite }
import ./effects
import ./fauna
import ./flora
import ./grass { Blade }
import ./light { Light }
import ./motes { Mote }

// What stays on the GPU from one frame to the next.
pub type Scene { grass: List<gpu.Buffer<Blade>> }

pub fn Scene.new() -> Scene { Scene { grass: grass.bands() } }

// `marks` go over everything else.
pub fn Scene.draw(
  self,
  canvas: HTMLCanvasElement,
  camera: Camera2d,
  world: World,
  light: Light,
  marks: [Mote],
) {
  g.Frame.new(canvas).render_to_screen(black, (edit pass) => {
    pass.camera = camera
    pass.fill(pixel => backdrop.color_at(pixel.position_2d(), light))
    for row, band in @grass {
      draw_grass(edit pass, band, light)
      if row < layout.rows.size { draw_row(edit pass, row, world, light) }
    }

    draw_motes(edit pass, effects.in_the_air(world, light), light)
    draw_bees(edit pass, fauna.in_flight(world, light), light)
    draw_motes(edit pass, marks, light)
  })
}

fn draw_grass(edit pass: g.RenderPass, band: gpu.Buffer<Blade>, light: Light) {
  pass.draw_quads(
    band,
    :premultiplied,
    blade => blade.quad(light),
    (pixel, blade) => blade.color_at(pixel, light),
  )
}

// A bee goes between the back of her flower and its front, so that her head is inside it.
fn draw_row(edit pass: g.RenderPass, row: Size, world: World, light: Light) {
  plants = flora.in_row(row, world, light)
  pass.draw_quads(
    gpu.Buffer.of(plants.stems),
    :premultiplied,
    stem => stem.quad(),
    (pixel, stem) => stem.color_at(pixel, light),
  )
  blossoms = gpu.Buffer.of(plants.blossoms)
  pass.draw_quads(
    blossoms,
    :premultiplied,
    blossom => blossom.quad(),
    (pixel, blossom) => blossom.back_at(pixel, light),
  )
  draw_bees(edit pass, fauna.in_row(row, world, light), light)
  pass.draw_quads(
    blossoms,
    :premultiplied,
    blossom => blossom.quad(),
    (pixel, blossom) => blossom.front_at(pixel, light),
  )
}

fn draw_bees(edit pass: g.RenderPass, sprites: [BeeSprite], light: Light) {
  pass.draw_quads(
    gpu.Buffer.of(sprites),
    :premultiplied,
    bee => bee.quad(),
    (pixel, bee) => bee.color_at(pixel, light),
  )
}

fn draw_motes(edit pass: g.RenderPass, motes: [Mote], light: Light) {
  pass.draw_quads(
    gpu.Buffer.of(motes),
    :premultiplied,
    mote => mote.quad(),
    (pixel, mote) => mote.color_at(pixel, light.pixel),
  )
}
