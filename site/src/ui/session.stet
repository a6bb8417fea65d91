// The world that's on the page, how its time passes, and what the viewer does to it. It's all kept
// on the CPU, so nothing is lost if the browser takes its GPU away.
import url
import ../life/calendar
import ../life/world { World }
import ../rules/meadow { Plot }
import ./tools { Aim, Tool }

// A hidden tab gets no frames, so a longer gap than this isn't made up.
const longest_frame = 0.25

pub table Pace | label: Str | speed: F64 {
  paused       | "Pause"    | 0.0
  easy         | "1×"       | 1.0
  brisk        | "3×"       | 3.0
  racing       | "10×"      | 10.0
}

// A card is for a bee who's being watched, or for the plot of a plant that's being inspected.
pub type Card = bee(who: Size) | plant(plot: Plot)

pub var world = World(first_seed())

pub var tool = Tool.watch
pub var pace = Pace.easy
pub var card: Card? = none

// The viewer's own seconds, by which the wind blows.
pub var clock = 0.0

// The part of a tick that's left over from the last frame.
var spare_ticks = 0.5

pub fn pass_time(gap: F64) {
  if @pace == :paused { return }

  seconds = min(gap, longest_frame)
  @clock += seconds
  @spare_ticks += seconds * @pace.speed * F64(calendar.second)
  ticks = @spare_ticks.floor()
  @spare_ticks -= ticks
  @world.run(ticks.to_int_clamped())
  if @world.tick >= calendar.seeds_fly { close_bee_card() }
}

// It's hard to aim any other tool while the view is chasing a bee.
pub fn take_up(tool: Tool) {
  @tool = tool
  if tool != :watch { close_bee_card() }
}

pub fn set_pace(pace: Pace) { @pace = pace }

pub fn watch(who: Size) { (@tool, @card) = (:watch, :bee(who)) }

pub fn close_card() { @card = none }

fn close_bee_card() {
  if @card is some(:bee(_)) { close_card() }
}

// Puts a collar on the plant whose card is open, or takes it off.
pub fn toggle_collar() {
  if @card is some(:plant(plot)) { @world.toggle_collar(plot) }
}

pub fn carry_out(aimed: Aim) {
  match aimed {
    :watch(who) => watch(who)
    :sow(plot, depth) => @world.sow(plot, depth)
    :snip(plot, side) => @world.snip(plot, side)
    :inspect(plot) => @card = :plant(plot)
  }
}

// An address with "?seed=7" always gives the same meadow.
fn first_seed() -> Int {
  address = Window.address()
  (located, _) = address.cut('#')
  (_, query) = located.cut('?')
  url.find_param(query else "", "seed")?.to_int() else Random.below(1_000_000)
}
