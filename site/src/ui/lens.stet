// The part of the meadow that the window shows.
import shading { Camera2d, Vec2, clamp, mix, vec2 }
import extra/gestures { Motion }
import ../draw/grass
import ../life/forager { Forager }
import ../life/layout { millimeter }
import ./clearing { Area }

const closest: F32 = 5

// How far the view closes in on a bee, unless it's already closer.
const chasing_zoom: F32 = 2.2

// A bee's ring and the largest flower are all within this distance of her `focus_of`.
const elbow_room: F32 = 14

// At a `zoom` of 1 the window is as high as the meadow, and `window` is its size in CSS pixels. The
// zoom is gliding toward `goal`, if there is one. While a bee is watched, `clearings` are where she
// may be shown, and the view is moved by `shift` to keep her in one, even past the meadow's edge.
// While a plant's card is open, the view stays wherever it's put, and has `slide` left to go.
pub type Lens {
  pub readonly center: Vec2 = layout.size / 2,
  zoom: F32 = 0,
  goal: F32? = none,
  window: Vec2 = vec2(1280, 800),
  clearings: List<Area> = [],
  shift: Vec2 = Vec2.zero(),
  slide: Vec2? = none,
}

pub fn Lens.new() -> Lens { Lens {} }

pub fn Lens.resize(edit self, width: F64, height: F64) {
  was_wide_open = @zoom <= @widest()
  @window = vec2(F32(max(width, 1.0)), F32(max(height, 1.0)))
  if was_wide_open { @zoom = 0 }
  @settle()
}

// The zoom that shows the whole meadow. A tall window stops short of that, or the bees would be
// specks, and a very wide one stops before the grass runs out.
fn Lens.widest(self) -> F32 {
  width = @window.x / @window.y * layout.size.y
  max(clamp(width / layout.size.x, 0.7, 1), width / (layout.size.x + 2 * grass.margin))
}

pub fn Lens.camera(self) -> Camera2d {
  size = @window * (layout.size.y / @window.y / max(@zoom, @widest()))
  Camera2d { top_left: @center + @shift - size / 2, size }
}

// The pixels to each of the meadow's units.
fn Lens.scale(self) -> F32 { @window.y / @camera().size.y }

// The place in the meadow that's under this pixel.
pub fn Lens.place_at(self, x: F64, y: F64) -> Vec2 {
  camera = @camera()
  camera.top_left + vec2(F32(x), F32(y)) / @window * camera.size
}

// Pans and zooms, so that what was under the gesture stays under it.
pub fn Lens.follow(edit self, motion: Motion) {
  @goal = none
  held = @place_at(motion.x - motion.dx, motion.y - motion.dy)
  @zoom = clamp(@zoom * F32(motion.scale), @widest(), closest)
  way = held - @place_at(motion.x, motion.y)
  if @slide is none {
    @center += way
    return @settle()
  }

  // It may go as far past the edge as it takes to get the meadow out from under the card.
  room = @clearings.max_by(Area.breadth) else Area { low: Vec2.zero(), high: @window }
  (least, most) = (@shift.min(-room.low / @scale()), @shift.max((@window - room.high) / @scale()))
  @move_by(way)
  (@shift, @slide) = (@shift.max(least).min(most), Vec2.zero())
}

// Moves the view, past the meadow's edge if need be.
fn Lens.move_by(edit self, way: Vec2) {
  middle = @center + @shift + way
  @center = middle
  @settle()
  @shift = middle - @center
}

// Moves the view by this many tenths of the window, and zooms about its middle.
pub fn Lens.nudge(edit self, across: Int = 0, down: Int = 0, scale: F64 = 1.0) {
  (width, height) = (F64(@window.x), F64(@window.y))
  (dx, dy) = (F64(-across) * width / 10.0, F64(-down) * height / 10.0)
  @follow(Motion { x: width / 2.0, y: height / 2.0, dx, dy, scale })
}

pub fn Lens.close_in(edit self) { @goal = max(@zoom, chasing_zoom) }

pub fn Lens.draw_back(edit self) { @goal = 0 }

// From now on it keeps its subject clear of these panels, or with none, only follows it.
pub fn Lens.avoid(edit self, panels: List<Area>?) {
  @clearings = if panels is some(areas) { clearing.between(areas, @window) } else { [] }
}

// Sets off to bring this part of the meadow into a clearing, by the shortest way, and then stays
// there. It only draws back if no clearing is large enough.
pub fn Lens.reveal(edit self, part: Area) {
  // It may still be drawing back from a bee, so this goes by where it will come to rest.
  var later = copy self
  later.zoom = @goal else @zoom
  room = @clearings.map(area => area.room_for(later.on_screen(part))).max() else 1
  if room < 1 {
    later.zoom = max(later.zoom, @widest()) * room * 0.95
    @goal = later.zoom
  }

  later.settle()
  box = later.on_screen(part)
  needed = min(@clearings.map(area => area.room_for(box)).max() else 1, 1)
  ways = @clearings.filter(area => area.room_for(box) >= needed).map(area => area.way_in(box))
  way = ways.min_by(Vec2.length) else Vec2.zero()
  @slide = later.center - @center - way / later.scale()
}

// The view comes back within the meadow's edges.
pub fn Lens.release(edit self) { @slide = none }

fn Lens.on_screen(self, part: Area) -> Area {
  (corner, scale) = (@camera().top_left, @scale())
  Area { low: (part.low - corner) * scale, high: (part.high - corner) * scale }
}

// The place to follow, to see a bee and any flower that she's working.
pub fn focus_of(forager: Forager) -> Vec2 {
  :working(job) = forager.task else return forager.body.pose.at
  layout.spots[job.plot].point(0, F32(job.depth) * millimeter / 2 + 3)
}

// Spends this many seconds gliding toward the goal, and after a subject if there is one. The
// subject is living at `speed` times its usual rate, so the view has to dodge that much faster.
pub fn Lens.glide(edit self, subject: Vec2?, seconds: F32, speed: F32 = 1) {
  ease = min(seconds * 2.5, 1)
  zoom = if @goal is some(goal) { max(goal, @widest() * 0.99) } else { @zoom }
  if @slide is some(way) {
    @zoom = mix(@zoom, zoom, ease)
    @move_by(way * ease)
    @slide = way * (1 - ease)
    return
  }

  @zoom = mix(@zoom, min(zoom, @tightest()), ease)
  if subject is some(at) { @center = @center.mix(at, ease) }
  @settle()

  shift = if subject is some(at) { @shift_to_show(at) } else { Vec2.zero() }
  @shift = @shift.mix(shift, min(seconds * max(speed, 1) * 6, 1))
}

// The closest zoom at which the subject has elbow room in some clearing.
fn Lens.tightest(self) -> F32 {
  breadth = @clearings.map(Area.breadth).max() else return closest
  breadth / (2 * elbow_room) * layout.size.y / @window.y
}

// The least shift that puts this place in a clearing with room for it. It keeps to the clearing
// that it's nearest to now, so that the view doesn't swing from one to another.
fn Lens.shift_to_show(self, at: Vec2) -> Vec2 {
  scale = @scale()
  (unshifted, margin) = (@window / 2 + (at - @center) * scale, elbow_room * scale)
  needed = min(2 * margin, @clearings.map(Area.breadth).max() else 0)
  shifts = @clearings
    .filter(area => area.breadth() >= needed)
    .map(area => (unshifted - area.nearest_to(unshifted, margin)) / scale)
  shifts.min_by(shift => (shift - @shift).length()) else Vec2.zero()
}

// Keeps the view on the meadow. Where there's room to spare, it goes to the sky and to both sides.
fn Lens.settle(edit self) {
  @zoom = max(@zoom, @widest())
  half = @camera().size / 2
  margin = min(half.x, layout.size.x / 2)
  @center = vec2(
    clamp(@center.x, margin, layout.size.x - margin),
    min(max(@center.y, half.y), layout.size.y - half.y),
  )
}
