// The grass, which stands in bands between the rows of flowers and bows to the wind.
import gpu
import graphics as g
import shading as s { Quad, Rgba, Vec2, abs, rgb, vec2 }
import ../life/layout
import ./backdrop
import ./brush { Brush }
import ./light { Light }

// The grass runs on this far past each end of the meadow, for a very wide window.
pub const margin: F32 = 70

const blades_per_band = 1300

// `lean` is how far the tip is to the right of the root, and `shade` runs from 0 to 1.
pub data Blade { root: Vec2, height: F32, width: F32, lean: F32, shade: F32 }

// The band behind each row of flowers, and then one in front of them all.
pub fn bands() -> List<gpu.Buffer<Blade>> {
  edges = [layout.horizon + 4] + layout.rows.map(row => row.ground_y()) + [layout.size.y + 6]
  List.filled_by(edges.size - 1, k => gpu.Buffer.of(band(edges[k], edges[k + 1], k)))
}

fn band(far: F32, near: F32, number: Int) -> List<Blade> {
  List.filled_by(blades_per_band, k => {
    seed = (number * blades_per_band + k) * 4
    y = s.mix(far, near, F32(k) / F32(blades_per_band))
    scale = y / 100
    Blade {
      root: vec2(s.mix(-margin, layout.size.x + margin, s.random(seed)), y),
      height: (5.5 + s.random(seed + 1).powi(3) * 8) * scale,
      width: 0.44 * scale,
      lean: (s.random(seed + 2) - 0.5) * 6 * scale,
      shade: s.random(seed + 3),
    }
  })
}

// Snow presses the grass down, and then hides it.
fn Blade.tip(self, light: Light) -> Vec2 {
  @root + vec2(@lean + light.wind(@root) * @height * 0.22, -@height) * (1 - light.snow * 0.8)
}

pub fn Blade.quad(self, light: Light) -> Quad {
  span = @tip(light) - @root
  Quad { center: @root + span / 2, across: vec2(@half_width(), 0), down: -span / 2 }
}

// The quad has room for the blade to bow.
fn Blade.half_width(self) -> F32 { @width + abs(@lean) * 0.25 + 0.1 }

pub fn Blade.color_at(self, pixel: g.Fragment, light: Light) -> Rgba? {
  up = 1 - pixel.uv.y
  x = (pixel.uv.x * 2 - 1) * @half_width() + @lean * up * (1 - up)
  distance = abs(x) - @width * (1 - up * up)
  if distance > light.pixel { return none }

  sunlit = rgb(0.5, 0.62, 0.72).mix(rgb(2.5, 2, 1.1), up * @shade)
  color = (backdrop.turf(@root, light) * sunlit).mix(backdrop.snow_white * 0.75, light.snow * 0.8)
  var blade = Brush { blur: light.pixel }
  blade.fill(
    distance,
    light.shade(color, @root.y),
    s.smoothstep(0, 0.2, up) * s.smoothstep(1, 0.6, light.snow),
  )
  blade.paint
}
