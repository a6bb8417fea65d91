// The part of the meadow that the window shows.
import shading { Camera2d, Vec2, clamp, mix, vec2 }
import extra/gestures { Motion }
import ../draw/grass
import ../life/layout

const closest: F32 = 5

// How far the view closes in on a bee, unless it's already closer.
const chasing_zoom: F32 = 2.2

// At a `zoom` of 1 the window is as high as the meadow, and `window` is its size in CSS pixels. The
// zoom is gliding toward `goal`, if there is one.
pub type Lens {
  pub readonly center: Vec2 = layout.size / 2,
  zoom: F32 = 0,
  goal: F32? = none,
  window: Vec2 = vec2(1280, 800),
}

pub fn Lens.new() -> Lens { Lens {} }

pub fn Lens.resize(edit self, width: F64, height: F64) {
  was_wide_open = @zoom <= @widest()
  @window = vec2(F32(max(width, 1.0)), F32(max(height, 1.0)))
  if was_wide_open { @zoom = 0 }
  @settle()
}

// The zoom that shows the whole meadow. A tall window stops short of that, or the bees would be
// specks, and a very wide one stops before the grass runs out.
fn Lens.widest(self) -> F32 {
  width = @window.x / @window.y * layout.size.y
  max(clamp(width / layout.size.x, 0.7, 1), width / (layout.size.x + 2 * grass.margin))
}

pub fn Lens.camera(self) -> Camera2d {
  size = @window * (layout.size.y / @window.y / max(@zoom, @widest()))
  Camera2d { top_left: @center - size / 2, size }
}

// The place in the meadow that's under this pixel.
pub fn Lens.place_at(self, x: F64, y: F64) -> Vec2 {
  camera = @camera()
  camera.top_left + vec2(F32(x), F32(y)) / @window * camera.size
}

// Pans and zooms, so that what was under the gesture stays under it.
pub fn Lens.follow(edit self, motion: Motion) {
  @goal = none
  held = @place_at(motion.x - motion.dx, motion.y - motion.dy)
  @zoom = clamp(@zoom * F32(motion.scale), @widest(), closest)
  @center += held - @place_at(motion.x, motion.y)
  @settle()
}

// Moves the view by this many tenths of the window, and zooms about its middle.
pub fn Lens.nudge(edit self, across: Int = 0, down: Int = 0, scale: F64 = 1.0) {
  (width, height) = (F64(@window.x), F64(@window.y))
  (dx, dy) = (F64(-across) * width / 10.0, F64(-down) * height / 10.0)
  @follow(Motion { x: width / 2.0, y: height / 2.0, dx, dy, scale })
}

pub fn Lens.close_in(edit self) { @goal = max(@zoom, chasing_zoom) }

pub fn Lens.draw_back(edit self) { @goal = 0 }

// Spends this many seconds gliding toward the goal, and after a subject if there is one.
pub fn Lens.glide(edit self, subject: Vec2?, seconds: F32) {
  ease = min(seconds * 2.5, 1)
  if @goal is some(zoom) { @zoom = mix(@zoom, max(zoom, @widest() * 0.99), ease) }
  if subject is some(at) { @center = @center.mix(at, ease) }
  @settle()
}

// Keeps the view on the meadow. Where there's room to spare, it goes to the sky and to both sides.
fn Lens.settle(edit self) {
  @zoom = max(@zoom, @widest())
  half = @camera().size / 2
  margin = min(half.x, layout.size.x / 2)
  @center = vec2(
    clamp(@center.x, margin, layout.size.x - margin),
    min(max(@center.y, half.y), layout.size.y - half.y),
  )
}
