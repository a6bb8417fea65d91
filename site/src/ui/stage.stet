// The canvas: it finds a GPU, draws the world on each frame, and takes the pointer's gestures.
import browser
import gpu
import graphics
import shading { vec2 }
import extra/gestures
import ../draw/light { Light }
import ../draw/motes { Mote }
import ../draw/scene { Scene }
import ../life/layout
import ./aim
import ./clearing { Area }
import ./cursor { Arrow, Cursor }
import ./lens { Lens, Subject, focus_of }
import ./rings
import ./session
import ./tools { Aim }

// A drag drops a seed at least this often, in CSS pixels.
const scatter_gap = 5.0

var screen: HTMLCanvasElement? = none
var has_gpu: Bool? = none
var lens = Lens()
var pointers = gestures.Pointers.new()

// Whether a second finger has joined this touch. It stays a pinch until they've all left.
var is_pinch = false

// Where the mouse is, while it's over the meadow.
var hover: (F64, F64)? = none

// Where the keyboard is aiming, until a pointer takes over.
var key_cursor: Cursor? = none

live is_watching = session.card is some(:bee(_))

// A browser may take its GPU away, as after a long sleep, and then have none for a while.
task find_gpu {
  loop {
    @has_gpu = await gpu.start()
    if @has_gpu == true {
      await gpu.lost()
      @has_gpu = none
    }

    await sleep(2s)
  }
}

task play {
  run while @has_gpu == true and @screen is some(canvas)

  scene = Scene()
  var last_frame = await Window.next_frame()
  loop {
    now = await Window.next_frame()
    seconds = (now - last_frame) / 1000.0
    last_frame = now
    session.pass_time(seconds)
    @lens.glide(subject(), F32(seconds), speed: F32(session.pace.speed))
    graphics.resize_to_display(canvas)
    @lens.resize(F64(canvas.client_width), F64(canvas.client_height))
    draw(scene, canvas)
  }
}

task frame_the_bee {
  restart on @is_watching

  if @is_watching { @lens.close_in() } else { @lens.draw_back() }
}

fn subject() -> Subject {
  match session.card {
    some(:bee(who)) => :bee(focus_of(session.world.foragers[who]), clearings())
    some(:plant(_)) => :plant(clearings())
    none => :meadow(if session.tool == :watch { none } else { @key_cursor?.place() })
  }
}

// The room between all that floats over the meadow. The canvas starts at the window's top left
// corner.
fn clearings() -> List<Area> {
  panels = document.query_selector_all(".panel, .toast, .hint").map(panel => {
    box = panel.get_bounding_client_rect()
    Area { low: vec2(F32(box.left), F32(box.top)), high: vec2(F32(box.right), F32(box.bottom)) }
  })

  clearing.between(panels, @lens.window)
}

fn draw(scene: Scene, canvas: HTMLCanvasElement) {
  camera = @lens.camera()
  light = light_now(camera.size.y / F32(max(canvas.height, 1)))
  var marks = List<Mote>()
  if session.card is some(:plant(plot)) { marks = rings.of_card(plot, session.world, light) }
  if marked() is some(aimed) { marks.push(rings.of_aim(aimed, session.world, light)) }
  scene.draw(canvas, camera, session.world, light, marks)
}

// The bee who's being watched, or else whatever the keyboard or the mouse is aiming at.
fn marked() -> Aim? {
  if session.card is some(:bee(who)) { return :watch(who) }
  if @key_cursor is some(at) { return at.aim(session.tool) }
  (x, y) = try @hover
  aim_at(x, y)
}

fn light_now(pixel: F32) -> Light { Light(session.world.tick, F32(session.clock), pixel) }

fn aim_at(x: F64, y: F64) -> Aim? {
  inspected = if session.card is some(:plant(plot)) { some(plot) } else { none }
  aim.of(session.tool, @lens.place_at(x, y), session.world, light_now(1), inspected)
}

fn use_tool(x: F64, y: F64) {
  if aim_at(x, y) is some(aimed) { carry_out(aimed) }
}

fn carry_out(aimed: Aim) {
  session.carry_out(aimed)
  if aimed is :inspect(plot) {
    @lens.reveal(rings.extent_of(plot, session.world.plants[plot]?.depth))
  }
}

fn press_pointer(event: PointerEvent) {
  if event.button != 0 { return }
  @key_cursor = none
  @pointers.press(event)
  @is_pinch = @pointers.count() > 1
}

// With seed in hand, one pointer scatters it. Any other drag or pinch moves the view.
fn move_pointer(event: PointerEvent) {
  @key_cursor = none
  @hover = if event.touch { none } else { (event.x, event.y) }
  motion = @pointers.move(event) else return
  if not @is_pinch and session.tool is :sow_shallow | :sow_deep {
    scatter_along(motion)
  } else {
    @lens.follow(motion)
  }
}

// A quick drag comes in long strides, so this fills in between them.
fn scatter_along(motion: gestures.Motion) {
  drops = (motion.dx.hypot(motion.dy) / scatter_gap).to_int_clamped() + 1
  for k in 0..=drops {
    back = F64(k) / F64(drops)
    use_tool(motion.x - motion.dx * back, motion.y - motion.dy * back)
  }
}

fn turn_wheel(event: PointerEvent) {
  @key_cursor = none
  @lens.follow(gestures.wheel(event, always_zooms: true))
}

// An arrow key aims the tool that's in hand, or with Watch it moves the view.
pub fn press_arrow(arrow: Arrow) {
  if session.tool == :watch {
    @lens.nudge(across: arrow.columns, down: arrow.rows)
  } else {
    at = @key_cursor?.moved(arrow, session.tool)
      else Cursor { plot: layout.nearest_plot(@lens.center) }
    @key_cursor = at

    // With a card open, the view doesn't follow the ring, but still keeps it in sight.
    if session.card is some(:plant(_)) { @lens.reveal(rings.extent_of(at.plot, none)) }
  }
}

pub fn use_tool_at_cursor() {
  if @key_cursor is some(at) and at.aim(session.tool) is some(aimed) { carry_out(aimed) }
}

pub fn zoom(scale: F64) { @lens.nudge(scale: scale) }

// A browser follows a finger's tap with a click, on whatever is there by then. That may be a button
// of the card that the tap has just opened, so the touch's end is told not to make one.
pub view Stage() {
  <canvas
    role="img"
    aria-label="A mountain meadow, where bumblebees visit shallow and deep flowers"
    on.mount={@screen = element}
    on.pointerdown={press_pointer(event)}
    on.pointermove={move_pointer(event)}
    on.pointerup={if @pointers.lift(event) { use_tool(event.x, event.y) }}
    on.touchend={event.prevent_default()}
    on.pointerleave={@hover = none}
    on.pointercancel={@pointers.cancel(event)}
    on.wheel.prevent={turn_wheel(event)}
  ></canvas>
  if @has_gpu == false { <p class="no-gpu">"This page needs WebGPU."</p> }
}
