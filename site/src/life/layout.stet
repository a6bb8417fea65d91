// Where the plots are. The meadow is seen from the side, in rows that get larger toward the viewer.
// x runs right and y runs down, and a landscape window shows about all of `size`.
import shading as s { Vec2, vec2 }
import ../rules/flower { Side }
import ../rules/meadow { Plot, plot_count }

pub const size: Vec2 = vec2(176, 110)
pub const horizon: F32 = 35

// The length of a millimeter of tube or tongue, and how far up a tube a hole is, at a scale of 1.
pub const millimeter: F32 = 0.62
pub const hole_height: F32 = 1.1

// People take the middle of a blossom to be this far above its base, at a scale of 1.
pub const middle_height: F32 = 3

// `bloom_y` is about where the row's blossoms sit on their stems.
pub data Row { plots: Size, bloom_y: F32, scale: F32 }

pub const rows = [
  Row { plots: 19, bloom_y: 44, scale: 0.64 },
  Row { plots: 17, bloom_y: 52, scale: 0.73 },
  Row { plots: 15, bloom_y: 61, scale: 0.83 },
  Row { plots: 14, bloom_y: 71, scale: 0.94 },
  Row { plots: 13, bloom_y: 82.5, scale: 1.06 },
  Row { plots: 12, bloom_y: 95, scale: 1.2 },
]

pub fn Row.ground_y(self) -> F32 { @bloom_y + 13 * @scale }

// `base` is the bottom of the blossom's tube, and `tilt` is how far that leans to the right.
pub data Spot { row: Size, root: Vec2, base: Vec2, tilt: F32, scale: F32 }

// The place that's `across` to the right of the tube's axis and `up` from its base, before scaling.
pub fn Spot.point(self, across: F32, up: F32) -> Vec2 {
  @base + vec2(across, -up).rotate(s.direction(@tilt)) * @scale
}

pub fn Spot.middle(self) -> Vec2 { @point(0, middle_height) }

// Where a seed lies. It's a little behind the root, by an amount that breaks up the rows.
pub fn Spot.seedbed(self) -> Vec2 { vec2(@root.x, @base.y + (7 + @tilt * 9) * @scale) }

pub fn Spot.hole(self, side: Side) -> Vec2 {
  @point(if side == :left { -0.85 } else { 0.85 }, hole_height)
}

pub const spots: List<Spot> = lay_out()

fn lay_out() -> List<Spot> {
  var laid = List<Spot>()
  for number, row in rows {
    for place in 0..row.plots { laid.push(spot_in(number, place, 7 * laid.size)) }
  }

  laid
}

fn spot_in(number: Size, place: Size, seed: Int) -> Spot {
  row = rows[number]
  spacing = (size.x - 8) / F32(row.plots)
  x = 4 + (F32(place) + 0.5 + (s.random(seed) - 0.5) * 0.5) * spacing
  tilt = (s.random(seed + 1) - 0.5) * 0.5
  Spot {
    row: number,
    root: vec2(x - tilt * 7 * row.scale, row.ground_y()),
    base: vec2(x, row.bloom_y + (s.random(seed + 2) - 0.5) * 6 * row.scale),
    tilt,
    scale: row.scale,
  }
}

expect spots.size == plot_count

// The plot whose blossom is nearest to a place.
pub fn nearest_plot(at: Vec2) -> Plot {
  var nearest: Plot = 0
  for plot in 1..plot_count {
    if (spots[plot].base - at).length_squared() < (spots[nearest].base - at).length_squared() {
      nearest = plot
    }
  }

  nearest
}
