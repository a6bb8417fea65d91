// The rings that are drawn over the meadow, to show where a tool is aimed and whose card is open.
import shading { Rgb, Vec2, vec2, white }
import ../draw/colors
import ../draw/fauna
import ../draw/flora
import ../draw/light { Light }
import ../draw/motes { Mote, half_stroke }
import ../draw/seeds
import ../life/layout { millimeter }
import ../life/world { World }
import ../rules/flower { Depth }
import ../rules/meadow { Plot }
import ./clearing { Area }
import ./tools { Aim }

// Each ring's radius, before scaling. A seed's also goes round a bare stalk or its pods.
const blossom_radius: F32 = 6
const seed_radius: F32 = 4.2
const seedling_radius: F32 = 3.4
const hole_radius: F32 = 1.6
const bee_radius: F32 = 4.2

// The ring that shows what a tool is aimed at.
pub fn of_aim(aimed: Aim, world: World, light: Light) -> Mote {
  match aimed {
    :watch(who) => {
      forager = world.foragers[who]
      Mote {
        form: :ring,
        at: fauna.place_of(forager, light),
        radius: 0.5 + bee_radius * forager.body.pose.scale,
        color: white,
        opacity: 0.8,
      }
    }
    :sow(plot, depth) => round_plot(plot, world, light, colors.of_depth(depth).mix(white, 0.3))
    :inspect(plot) => round_plot(plot, world, light, white)
    :snip(plot, side) => {
      spot = flora.swayed(layout.spots[plot], light)
      Mote {
        form: :ring,
        at: spot.hole(side),
        radius: hole_radius * spot.scale,
        color: colors.of_side(side),
      }
    }
  }
}

// While a plant's card is open, its plot has a bold white ring, and its seedlings' plots have bold
// green ones.
pub fn of_card(plot: Plot, world: World, light: Light) -> List<Mote> {
  var rings = round_seedlings(plot, world).map(circle => Mote {
    form: :ring,
    at: circle.middle,
    radius: circle.radius - half_stroke,
    color: colors.seedling,
  })

  rings.push(round_plot(plot, world, light, white))
  rings.flat_map(in_bold)
}

// Every ring's line is drawn at one width, so a bold ring is three, each just inside the last.
fn in_bold(ring: Mote) -> List<Mote> {
  List.filled_by(3, k => Mote { ..ring, radius: ring.radius - F32(k) * 0.2 })
}

// A part of the meadow that stands for a plot.
pub data Circle { plot: Plot, middle: Vec2, radius: F32 }

// A plant's green rings, each out to the outer edge of its line.
pub fn round_seedlings(mother: Plot, world: World) -> List<Circle> {
  (world.biography(mother)?.seedlings else []).map(plot => {
    spot = layout.spots[plot]
    Circle { plot, middle: spot.seedbed(), radius: seedling_radius * spot.scale + half_stroke }
  })
}

// On bare ground it goes where a blossom would be.
fn round_plot(plot: Plot, world: World, light: Light, color: Rgb) -> Mote {
  spot = layout.spots[plot]
  if flora.blossom_on(plot, world, light) is none
      and stalk_or_seed(plot, world, light) is some(at) {
    return Mote { form: :ring, at, radius: seed_radius * spot.scale, color }
  }

  Mote { form: :ring, at: spot.middle(), radius: blossom_radius * spot.scale, color }
}

fn stalk_or_seed(plot: Plot, world: World, light: Light) -> Vec2? {
  if flora.stem_on(plot, world, light) is some(stem) { return stem.head() }
  seeds.lying_on(plot, world)?.at
}

// All of a plot's ring, round a blossom or a seed, with a little to spare, and all of any plant
// there, however the wind sways it.
pub fn extent_of(plot: Plot, depth: Depth?) -> Area {
  spot = layout.spots[plot]
  (petal_tops, sway) = (F32(depth else 0) * millimeter + 4, 1.5 * spot.scale)
  plant = [spot.point(-4.5, petal_tops), spot.point(4.5, petal_tops), spot.root]
  box = clearing.around(plant, sway)
    .joined_to(clearing.around([spot.middle()], (blossom_radius + 0.5) * spot.scale))
    .joined_to(clearing.around([spot.seedbed()], (seed_radius + 0.3) * spot.scale))

  // The front row's stems run off the bottom of the meadow.
  Area { ..box, high: box.high.min(vec2(box.high.x, layout.size.y - 0.1)) }
}
