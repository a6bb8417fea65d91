// The part of the meadow that the window shows.
import shading { Camera2d, Vec2, clamp, mix, vec2 }
import extra/gestures { Motion }
import ../draw/grass
import ../life/forager { Forager }
import ../life/layout { millimeter }
import ./clearing { Area }

// At a zoom of 1 the window is as high as the meadow. Any zoom that's less than `widest` shows as
// that, so `wide_open` gives the whole meadow in a window of any shape.
const wide_open: F32 = 0
const closest: F32 = 5

// How far the view closes in on a bee, unless it's already closer.
const chasing_zoom: F32 = 2.2

// A glide slows as it nears its goal, and never quite gets there. So one to the widest zoom aims
// this far past it, and is stopped there by `settle`.
const past_widest: F32 = 0.99

// When the view draws back for a plant, the plant fills this much of its clearing, and so is sure
// to fit.
const fullest_fit: F32 = 0.95

// A bee's ring and the largest flower are all within this distance of her `focus_of`.
const elbow_room: F32 = 14

// What the view is there to show, which goes by the card that's open. `clearings` are the parts of
// the window that no panel covers.
pub type Subject =
  // With no card, it keeps to the meadow, and follows the keyboard's ring if there is one.
  | meadow(ring: Vec2?)
  // It follows a watched bee, and keeps her in a clearing.
  | bee(at: Vec2, clearings: List<Area>)
  // With a plant's card, it follows nothing, and stays wherever it's put.
  | plant(clearings: List<Area>)

// The place that the view follows.
fn Subject.place(self) -> Vec2? {
  match self {
    :meadow(ring) => ring
    :bee(at, _) => at
    :plant(_) => none
  }
}

fn Subject.clearings(self) -> [Area] {
  match self {
    :meadow(_) => []
    :bee(_, clearings) | :plant(clearings) => clearings
  }
}

// `window` is in CSS pixels. `center` keeps the view on the meadow, and `shift` takes it on past
// the edge, to get something out from under a panel. The zoom is gliding toward `goal`, if there is
// one. `to_reveal` is waiting for the next glide, and `slide` is how far there's still to go to
// reveal it.
pub type Lens {
  pub readonly window: Vec2 = vec2(1280, 800),
  pub readonly center: Vec2 = layout.size / 2,
  shift: Vec2 = Vec2.zero(),
  zoom: F32 = wide_open,
  goal: F32? = none,
  subject: Subject = :meadow(none),
  to_reveal: Area? = none,
  slide: Vec2 = Vec2.zero(),
}

pub fn Lens.new() -> Lens { Lens {} }

pub fn Lens.resize(edit self, width: F64, height: F64) {
  was_wide_open = @zoom <= @widest()
  @window = vec2(F32(max(width, 1.0)), F32(max(height, 1.0)))
  if was_wide_open { @zoom = wide_open }
  @settle()
}

// The zoom that shows the whole meadow. A tall window stops short of that, or the bees would be
// specks, and a very wide one stops before the grass runs out.
fn Lens.widest(self) -> F32 {
  width = @window.x / @window.y * layout.size.y
  max(clamp(width / layout.size.x, 0.7, 1), width / (layout.size.x + 2 * grass.margin))
}

pub fn Lens.camera(self) -> Camera2d {
  size = @window * (layout.size.y / @window.y / max(@zoom, @widest()))
  Camera2d { top_left: @center + @shift - size / 2, size }
}

// The pixels to each of the meadow's units.
fn Lens.scale(self) -> F32 { @window.y / @camera().size.y }

// The place in the meadow that's under this pixel.
pub fn Lens.place_at(self, x: F64, y: F64) -> Vec2 {
  camera = @camera()
  camera.top_left + vec2(F32(x), F32(y)) / @window * camera.size
}

fn Lens.on_screen(self, part: Area) -> Area {
  (corner, scale) = (@camera().top_left, @scale())
  Area { low: (part.low - corner) * scale, high: (part.high - corner) * scale }
}

// Keeps the view on the meadow. Where there's room to spare, it goes to the sky and to both sides.
fn Lens.settle(edit self) {
  @zoom = max(@zoom, @widest())
  half = @camera().size / 2
  margin = min(half.x, layout.size.x / 2)
  @center = vec2(
    clamp(@center.x, margin, layout.size.x - margin),
    min(max(@center.y, half.y), layout.size.y - half.y),
  )
}

// Moves the view, past the meadow's edge if need be.
fn Lens.move_by(edit self, way: Vec2) {
  middle = @center + @shift + way
  @center = middle
  @settle()
  @shift = middle - @center
}

// ## By hand

// Pans and zooms, so that what was under the gesture stays under it.
pub fn Lens.follow(edit self, motion: Motion) {
  (@goal, @slide) = (none, Vec2.zero())
  held = @place_at(motion.x - motion.dx, motion.y - motion.dy)
  @zoom = clamp(@zoom * F32(motion.scale), @widest(), closest)
  way = held - @place_at(motion.x, motion.y)
  if @subject is :plant(_) { @pan_past_edge(way) } else { @pan(way) }
}

fn Lens.pan(edit self, way: Vec2) {
  @center += way
  @settle()
}

// It goes as far past the meadow's edge as it takes to get the meadow out from under the card.
fn Lens.pan_past_edge(edit self, way: Vec2) {
  room = @subject.clearings().max_by(Area.breadth) else Area { low: Vec2.zero(), high: @window }
  (least, most) = (@shift.min(-room.low / @scale()), @shift.max((@window - room.high) / @scale()))
  @move_by(way)
  @shift = @shift.max(least).min(most)
}

// Moves the view by this many tenths of the window, and zooms about its middle.
pub fn Lens.nudge(edit self, across: Int = 0, down: Int = 0, scale: F64 = 1.0) {
  (width, height) = (F64(@window.x), F64(@window.y))
  (dx, dy) = (F64(-across) * width / 10.0, F64(-down) * height / 10.0)
  @follow(Motion { x: width / 2.0, y: height / 2.0, dx, dy, scale })
}

// ## By itself

pub fn Lens.close_in(edit self) { @goal = max(@zoom, chasing_zoom) }

pub fn Lens.draw_back(edit self) { @goal = wide_open }

// Asks for this part of the meadow to be brought clear of the panels. It waits for the next glide,
// since a card that has just been opened isn't among them until the page has drawn it.
pub fn Lens.reveal(edit self, part: Area) { @to_reveal = part }

// Spends this many seconds on showing the subject. The meadow is living at `speed` times its usual
// rate, so the view has to dodge that much faster.
pub fn Lens.glide(edit self, take subject: Subject, seconds: F32, speed: F32 = 1) {
  @subject = subject
  if @to_reveal.take() is some(part) { @set_course_for(part) }

  (ease, dodge) = (min(seconds * 2.5, 1), min(seconds * max(speed, 1) * 6, 1))
  if @subject is :plant(_) { @slide_on(ease) } else { @chase(ease, dodge) }
}

// The zoom that the view is making for.
fn Lens.next_zoom(self) -> F32 {
  if @goal is some(goal) { max(goal, @widest() * past_widest) } else { @zoom }
}

// ## Following a bee or a ring

// The place to follow, to see a bee and any flower that she's working. That's above the middle of
// the tube, to allow for its petals.
pub fn focus_of(forager: Forager) -> Vec2 {
  :working(job) = forager.task else return forager.body.pose.at
  layout.spots[job.plot].point(0, F32(job.depth) * millimeter / 2 + 3)
}

// The zoom and the center go the share `ease` of their way, and the shift goes the share `dodge`.
// With no place to follow, the view just comes back within the meadow's edges.
fn Lens.chase(edit self, ease: F32, dodge: F32) {
  place = @subject.place()
  @zoom = mix(@zoom, min(@next_zoom(), @tightest()), ease)
  if place is some(at) { @center = @center.mix(at, ease) }
  @settle()

  shift = if place is some(at) { @shift_to_show(at) } else { Vec2.zero() }
  @shift = @shift.mix(shift, dodge)
}

// The closest zoom at which a bee has elbow room in some clearing.
fn Lens.tightest(self) -> F32 {
  breadth = @subject.clearings().map(Area.breadth).max() else return closest
  breadth / (2 * elbow_room) * layout.size.y / @window.y
}

// The least shift that puts this place in a clearing with room for it. It keeps to the clearing
// that it's nearest to now, so that the view doesn't swing from one to another.
fn Lens.shift_to_show(self, at: Vec2) -> Vec2 {
  scale = @scale()
  (unshifted, span) = (@window / 2 + (at - @center) * scale, 2 * elbow_room * scale)
  needed = min(span, @subject.clearings().map(Area.breadth).max() else 0)
  shifts = @subject.clearings()
    .filter(area => area.breadth() >= needed)
    .map(area => -area.way_in(unshifted, vec2(span, span)) / scale)
  shifts.min_by(shift => (shift - @shift).length()) else Vec2.zero()
}

// ## Revealing a plant

// Finds the shortest way that brings this part of the meadow into a clearing. The view only draws
// back if no clearing is large enough.
fn Lens.set_course_for(edit self, part: Area) {
  // It may still be drawing back from a bee, so this goes by where it will come to rest.
  var later = copy self
  later.zoom = @goal else @zoom
  room = @subject.clearings().map(area => area.room_for(later.on_screen(part))).max() else 1
  if room < 1 {
    later.zoom = max(later.zoom, @widest()) * room * fullest_fit
    @goal = later.zoom
  }

  later.settle()
  box = later.on_screen(part)
  needed = min(@subject.clearings().map(area => area.room_for(box)).max() else 1, 1)
  ways = @subject.clearings()
    .filter(area => area.room_for(box) >= needed)
    .map(area => area.way_in(box.middle(), box.size()))
  way = ways.min_by(Vec2.length) else Vec2.zero()
  @slide = later.center - @center - way / later.scale()
}

// Goes this share of the way that's left.
fn Lens.slide_on(edit self, ease: F32) {
  @zoom = mix(@zoom, @next_zoom(), ease)
  @move_by(@slide * ease)
  @slide = @slide * (1 - ease)
}
