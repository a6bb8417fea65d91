// The world that's on the page, how its time passes, and what the viewer does to it. It's all kept
// on the CPU, so nothing is lost if the browser takes its GPU away.
import ../life/calendar
import ../life/world { World }
import ./aim { Aim, Tool }

// A hidden tab gets no frames, so a longer gap than this isn't made up.
const longest_frame = 0.25

pub var world = World(first_seed())

pub var tool = Tool.sow_deep

// The viewer's own seconds, by which the wind blows.
pub var clock = 0.0

// The part of a tick that's left over from the last frame.
var spare_ticks = 0.5

pub fn pass_time(gap: F64) {
  seconds = min(gap, longest_frame)
  @clock += seconds
  @spare_ticks += seconds * F64(calendar.second)
  ticks = @spare_ticks.floor()
  @spare_ticks -= ticks
  @world.run(ticks.to_int_clamped())
}

pub fn take_up(tool: Tool) { @tool = tool }

pub fn carry_out(target: Aim) {
  match target {
    :sow(plot, depth) => @world.sow(plot, depth)
    :snip(plot, side) => @world.snip(plot, side)
  }
}

// An address that ends in "?seed=7" always gives the same meadow.
fn first_seed() -> Int {
  address = Window.address()
  (_, digits) = address.cut_text("?seed=")
  digits?.to_int() else Random.below(1_000_000)
}
