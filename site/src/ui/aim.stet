// What a tool would do at a place in the meadow, and the mark that shows it.
import shading { Rgb, Vec2, vec2, white }
import ../draw/colors
import ../draw/fauna
import ../draw/flora
import ../draw/light { Light }
import ../draw/motes { Mote, half_stroke }
import ../draw/seeds
import ../life/layout
import ../life/world { World, deep_seed, shallow_seed }
import ../rules/flower { Depth, Side }
import ../rules/meadow { Plot, plot_count }

pub table Tool | label: Str    | hint: Str {
  watch        | "Watch"       | "Tap a bee to follow her and see what she has learned. Scroll or pinch to zoom."
  sow_shallow  | "Sow shallow" | "Tap or drag to sow open cups, which any tongue can empty."
  sow_deep     | "Sow deep"    | "Tap or drag to sow trumpets: rich, but too deep for a short tongue to empty."
  snip         | "Snip"        | "Tap one side of a flower to cut a hole, and see if the bees copy you."
  inspect      | "Inspect"     | "Tap a plant to see who has visited it, and what came of its seed."
}

pub type Aim =
  | watch(who: Size)
  | sow(plot: Plot, depth: Depth)
  | snip(plot: Plot, side: Side)
  | inspect(plot: Plot)

// A tool does nothing to a flower that's farther away than this.
const reach: F32 = 14

// A tap may be this far from the middle of a seed, or of a bare stalk's pods, before scaling.
const leeway: F32 = 2.3

// `inspected` is the plot whose card is open.
pub fn of(tool: Tool, at: Vec2, world: World, light: Light, inspected: Plot? = none) -> Aim? {
  match tool {
    :watch => :watch(try nearest_bee(at, world))
    :sow_shallow => :sow(try plot_under(at, world, light, inspected), shallow_seed)
    :sow_deep => :sow(try plot_under(at, world, light, inspected), deep_seed)
    :snip => side_under(at, try plot_under(at, world, light, inspected), world, light)
    :inspect => :inspect(try plot_under(at, world, light, inspected))
  }
}

// Bees are small and quick, so the nearest one is taken, however far off she is.
fn nearest_bee(at: Vec2, world: World) -> Size? {
  out = world.foragers.filter(forager => forager.is_out())
  out.min_by(forager => (forager.body.pose.at - at).length())?.who
}

// Every tool but Watch acts on this plot. Green rings are drawn over everything else.
fn plot_under(at: Vec2, world: World, light: Light, inspected: Plot?) -> Plot? {
  if inspected is some(mother) and plot_hit(at, seedling_rings(mother, world)) is some(ringed) {
    return ringed
  }

  if plot_seen_at(at, world, light) is some(seen) { return seen }
  if plot_just_missed(at, world, light) is some(missed) { return missed }

  // People point at the middle of a blossom, which is a little above its base.
  base = at + vec2(0, 3)
  plot = layout.nearest_plot(base)
  if (layout.spots[plot].base - base).length() < reach { plot } else { none }
}

// Seeds are drawn over blossoms, blossoms over pods, and later plots over earlier ones.
fn plot_seen_at(at: Vec2, world: World, light: Light) -> Plot? {
  for plot in reverse 0..plot_count {
    if seeds.lying_on(plot, world)?.has_seed_at(at) == true { return plot }
  }

  for plot in reverse 0..plot_count {
    if flora.blossom_on(plot, world, light)?.covers(at) == true { return plot }
  }

  for plot in reverse 0..plot_count {
    if flora.stem_on(plot, world, light)?.has_pods_at(at) == true { return plot }
  }

  none
}

// A seed is a small thing to hit, and so are the pods of a plant that has nothing else left.
fn plot_just_missed(at: Vec2, world: World, light: Light) -> Plot? {
  var targets = List<Target>()
  for plot in 0..plot_count {
    radius = leeway * layout.spots[plot].scale
    if seeds.lying_on(plot, world) is some(seed) {
      targets.push(Target { plot, middle: seed.at, radius })
    }

    if world.plants[plot]?.stage == :spent
        and flora.stem_on(plot, world, light) is some(stem)
        and stem.pods > 0 {
      targets.push(Target { plot, middle: stem.head(), radius })
    }
  }

  plot_hit(at, targets)
}

// A circle that stands for a plot.
data Target { plot: Plot, middle: Vec2, radius: F32 }

// Where two overlap, the one with the nearer middle is hit.
fn plot_hit(at: Vec2, targets: [Target]) -> Plot? {
  hits = targets.filter(target => (target.middle - at).length() < target.radius)
  hits.min_by(target => (target.middle - at).length())?.plot
}

fn side_under(at: Vec2, plot: Plot, world: World, light: Light) -> Aim? {
  if world.plants[plot]?.stage != :open { return none }
  spot = flora.swayed(layout.spots[plot], light)
  is_left = (spot.hole(:left) - at).length() < (spot.hole(:right) - at).length()
  :snip(plot, if is_left { :left } else { :right })
}

pub fn Aim.mark(self, world: World, light: Light) -> Mote {
  match self {
    :watch(who) => {
      forager = world.foragers[who]
      Mote {
        form: :ring,
        at: fauna.place_of(forager, light),
        radius: 0.5 + 4.2 * forager.body.pose.scale,
        color: white,
        opacity: 0.8,
      }
    }
    :sow(plot, depth) => ring_round(plot, world, light, colors.of_depth(depth).mix(white, 0.3))
    :inspect(plot) => ring_round(plot, world, light, white)
    :snip(plot, side) => {
      spot = flora.swayed(layout.spots[plot], light)
      Mote {
        form: :ring,
        at: spot.hole(side),
        radius: 1.6 * spot.scale,
        color: colors.of_side(side),
      }
    }
  }
}

// While a plant's card is open, its plot has a bold ring, and its seedlings' plots have green ones.
pub fn marks_of_card(plot: Plot, world: World, light: Light) -> List<Mote> {
  var rings = seedling_rings(plot, world).map(ring => Mote {
    form: :ring,
    at: ring.middle,
    radius: ring.radius - half_stroke,
    color: colors.seedling,
  })

  rings.push(ring_round(plot, world, light, white))
  rings.flat_map(ring => List.filled_by(3, k => Mote {
    ..ring,
    radius: ring.radius - F32(k) * 0.2,
  }))
}

// Each reaches to the outer edge of its green line.
fn seedling_rings(mother: Plot, world: World) -> List<Target> {
  (world.biography(mother)?.seedlings else []).map(plot => {
    spot = layout.spots[plot]
    Target { plot, middle: spot.seedbed(), radius: 3.4 * spot.scale + half_stroke }
  })
}

// On bare ground it goes where a blossom would be.
fn ring_round(plot: Plot, world: World, light: Light, color: Rgb) -> Mote {
  spot = layout.spots[plot]
  if flora.blossom_on(plot, world, light) is none
      and stalk_or_seed(plot, world, light) is some(at) {
    return Mote { form: :ring, at, radius: 4.2 * spot.scale, color }
  }

  Mote { form: :ring, at: spot.point(0, 3), radius: 6 * spot.scale, color }
}

fn stalk_or_seed(plot: Plot, world: World, light: Light) -> Vec2? {
  if flora.stem_on(plot, world, light) is some(stem) { return stem.head() }
  seeds.lying_on(plot, world)?.at
}
