// The small things in the air: specks of pollen and snow, ripples, and seeds on their parachutes.
import graphics as g
import shading { Quad, Rgb, Rgba, Vec2, abs, direction, smoothstep, vec2, white }
import ./brush { Brush, circle, ellipse, stroke }

pub type Form = speck | ring | seed

pub data Mote { form: Form, at: Vec2, radius: F32, color: Rgb, opacity: F32 = 1, turn: F32 = 0 }

// The quad is a little larger than the mote, so that its edge can be smoothed.
const padding: F32 = 1.3

// A ring's line reaches this far to each side of its radius, in the meadow's units.
pub const half_stroke: F32 = 0.14

// Where the ribs of a seed's parachute meet, at a radius of 1.
const hub: Vec2 = vec2(0, -0.15)

pub fn Mote.quad(self) -> Quad { Quad.rectangle(@at, vec2(2, 2) * (@radius * padding), @turn) }

pub fn Mote.color_at(self, pixel: g.Fragment, pixel_size: F32) -> Rgba {
  at = (pixel.uv * 2 - 1) * padding
  var brush = Brush { blur: pixel_size / @radius }
  match @form {
    :speck => brush.fill(at.length() - 1, @color)
    :ring => brush.fill(abs(at.length() - 1) - half_stroke / @radius, @color)
    :seed => @paint_seed(edit brush, at)
  }

  brush.paint * @opacity
}

// Whether this place in the meadow is within a seed's outline: its parachute, its stalk or its
// grain.
pub fn Mote.has_seed_at(self, place: Vec2) -> Bool {
  at = (place - @at).rotate(direction(-@turn)) / @radius
  at.length() < 1.05 and (at.y < hub.y or abs(at.x) < 0.3)
}

// The grain is the color of the flower that it will become.
fn Mote.paint_seed(self, edit brush: Brush, at: Vec2) {
  for k in 0..7 {
    brush.fill(stroke(at, hub, hub + direction(F32(k) * -0.42 - 0.31) * 0.9, 0.025), white, 0.85)
  }

  brush.fill(stroke(at, hub, vec2(0, 0.5), 0.03), white, 0.85)
  brush.outline(ellipse(at, vec2(0, 0.62), vec2(0.28, 0.4)), @color)
}
