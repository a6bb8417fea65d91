// Finds the bee or the plot that's under the pointer, and so what a tool would do there.
import shading { Vec2, vec2 }
import ../draw/flora
import ../draw/light { Light }
import ../draw/seeds
import ../life/layout
import ../life/world { World }
import ../rules/flower { Side }
import ../rules/meadow { Plot, plot_count }
import ./rings { Circle }
import ./tools { Aim, Tool }

// A tool does nothing to a flower that's farther away than this.
const reach: F32 = 14

// A tap may be this far from the middle of a seed, or of a bare stalk's pods, before scaling.
const leeway: F32 = 2.3

// `inspected` is the plot whose card is open.
pub fn of(tool: Tool, at: Vec2, world: World, light: Light, inspected: Plot? = none) -> Aim? {
  if tool == :watch { return :watch(try nearest_bee(at, world)) }

  plot = try plot_under(at, world, light, inspected)
  if tool == :snip and world.plants[plot]?.stage != :open { return none }
  tool.aimed_at(plot, nearer_side(at, plot, light))
}

// Bees are small and quick, so the nearest one is taken, however far off she is.
fn nearest_bee(at: Vec2, world: World) -> Size? {
  out = world.foragers.filter(forager => forager.is_out())
  out.min_by(forager => (forager.body.pose.at - at).length())?.who
}

// Every tool but Watch acts on this plot. Green rings are drawn over everything else.
fn plot_under(at: Vec2, world: World, light: Light, inspected: Plot?) -> Plot? {
  if inspected is some(mother)
      and plot_hit(at, rings.round_seedlings(mother, world)) is some(ringed) {
    return ringed
  }

  if plot_seen_at(at, world, light) is some(seen) { return seen }
  if plot_just_missed(at, world, light) is some(missed) { return missed }

  // People point at the middle of a blossom, which is a little above its base.
  base = at + vec2(0, layout.middle_height)
  plot = layout.nearest_plot(base)
  if (layout.spots[plot].base - base).length() < reach { plot } else { none }
}

// Seeds are drawn over blossoms, blossoms over pods, and later plots over earlier ones.
fn plot_seen_at(at: Vec2, world: World, light: Light) -> Plot? {
  for plot in reverse 0..plot_count {
    if seeds.lying_on(plot, world)?.has_seed_at(at) == true { return plot }
  }

  for plot in reverse 0..plot_count {
    if flora.blossom_on(plot, world, light)?.covers(at) == true { return plot }
  }

  for plot in reverse 0..plot_count {
    if flora.stem_on(plot, world, light)?.has_pods_at(at) == true { return plot }
  }

  none
}

// A seed is a small thing to hit, and so are the pods of a plant that has nothing else left.
fn plot_just_missed(at: Vec2, world: World, light: Light) -> Plot? {
  var circles = List<Circle>()
  for plot in 0..plot_count {
    radius = leeway * layout.spots[plot].scale
    if seeds.lying_on(plot, world) is some(seed) {
      circles.push(Circle { plot, middle: seed.at, radius })
    }

    if world.plants[plot]?.stage == :spent
        and flora.stem_on(plot, world, light) is some(stem)
        and stem.pods > 0 {
      circles.push(Circle { plot, middle: stem.head(), radius })
    }
  }

  plot_hit(at, circles)
}

// Where two overlap, the one with the nearer middle is hit.
fn plot_hit(at: Vec2, circles: [Circle]) -> Plot? {
  hits = circles.filter(circle => (circle.middle - at).length() < circle.radius)
  hits.min_by(circle => (circle.middle - at).length())?.plot
}

fn nearer_side(at: Vec2, plot: Plot, light: Light) -> Side {
  spot = flora.swayed(layout.spots[plot], light)
  if (spot.hole(:left) - at).length() < (spot.hole(:right) - at).length() { :left } else { :right }
}
