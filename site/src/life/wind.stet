// Where the autumn wind takes the seeds.
import random { Rng }
import shading { vec2 }
import ../rules/flower { Shape, shape_of }
import ../rules/heredity { Landing }
import ../rules/meadow { Seed }
import ./layout

// Each shape has its own weevil, which thrives where that shape is common. It eats this share of
// the seed if there's no other shape, and next to none of a rare shape's.
const appetite = 0.4

// How far a seed typically goes, in the meadow's units.
const drift: F32 = 17

pub fn scatter(seeds: [Seed], edit rng: Rng) -> List<Landing> {
  // The wind moves seeds, and makes none.
  claim every landing in result { seeds.has(landing.seed) }
  claim every shape: Shape {
    result.count(landing => landing.seed.shape() == shape)
      <= seeds.count(seed => seed.shape() == shape)
  }

  shares = Shape.all.map(
    shape => F64(seeds.count(seed => shape_of(seed.mother) == shape)) / F64(max(seeds.size, 1))
  )
  var landings = List<Landing>()
  for seed in seeds {
    if rng.chance(appetite * shares[Int(shape_of(seed.mother))]) { continue }
    (x, y) = rng.normal32_pair()
    landings.push(Landing {
      seed,
      on: layout.nearest_plot(layout.spots[seed.plot].base + vec2(x, y * 0.6) * drift),
    })
  }

  landings
}
