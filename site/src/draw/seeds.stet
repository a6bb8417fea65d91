// Turns the plots' seeds into the motes that are drawn, on the wind or on the ground.
import shading as s { sin, smoothstep, vec2 }
import ../life/calendar
import ../life/layout
import ../life/world { World }
import ../rules/flower { Depth }
import ../rules/heredity { Seedling }
import ../rules/meadow { Plot, plot_count }
import ./colors
import ./motes { Mote }

const radius: F32 = 2.3

// The wild seeds go first, so that none is drawn over one that the viewer has sown.
pub fn add_all(edit motes: List<Mote>, world: World) {
  for plot in 0..plot_count {
    if world.seed_on(plot) is some(:wild(seedling)) {
      motes.push(on_the_wind(seedling, plot, world.tick))
    }
  }

  for plot in 0..plot_count {
    if world.seed_on(plot) is some(:plant(depth)) { motes.push(on_the_ground(depth, plot)) }
  }
}

// A plot's seed, if it's seen lying there. One that's on the wind counts once it has all but
// landed.
pub fn lying_on(plot: Plot, world: World) -> Mote? {
  match try world.seed_on(plot) {
    :plant(depth) => on_the_ground(depth, plot)
    :wild(seedling) if flight_of(plot, world.tick).flown > 0.97 =>
      on_the_wind(seedling, plot, world.tick)
    :wild(_) => none
  }
}

fn on_the_ground(depth: Depth, plot: Plot) -> Mote {
  spot = layout.spots[plot]
  Mote {
    form: :seed,
    at: spot.seedbed(),
    radius: radius * spot.scale,
    color: colors.of_depth(depth),
  }
}

// The `seconds` since a plot's wild seed set off, and the share of its way that it has `flown`.
data Flight { seconds: F32, flown: F32 }

fn flight_of(plot: Plot, tick: Int) -> Flight {
  seconds = calendar.seconds(tick - calendar.seeds_fly) - s.random(plot) * 1.5
  Flight { seconds, flown: smoothstep(0, 5.5, seconds) }
}

// A wild seed floats from its mother to its own plot, and rests there.
fn on_the_wind(seedling: Seedling, plot: Plot, tick: Int) -> Mote {
  (from, to) = (layout.spots[seedling.seed.plot], layout.spots[plot])
  Flight { seconds, flown } = flight_of(plot, tick)
  rise = sin(flown * 3.14) * (12 + s.random(plot + 99) * 14)
  drift = sin(seconds * 1.6 + F32(plot)) * sin(flown * 3.14)
  Mote {
    form: :seed,
    at: from.base.mix(to.seedbed(), flown) + vec2(drift * 4, -rise),
    radius: radius * s.mix(from.scale, to.scale, flown),
    color: colors.of_depth(seedling.depth),
    opacity: smoothstep(0, 0.5, seconds),
    turn: drift * 0.5,
  }
}
