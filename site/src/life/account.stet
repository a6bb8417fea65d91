// What a summer cost and earned the flowers of one shape.
import ../rules/flower { Flower, Shape, shape_of }
import ../rules/heredity { Landing, Seedling }
import ../rules/meadow { Meadow }

// Some blossoms, and all the seed that they set.
pub data Crop { blossoms: Size, seeds: Int }

// The seeds per blossom in tenths, to the nearest, with halves rounded up.
pub fn Crop.tenths_each(self) -> Int? {
  claim (result is none) == (@blossoms == 0)
  claim if result is some(tenths) {
    (2 * tenths - 1) * @blossoms <= 20 * @seeds < (2 * tenths + 1) * @blossoms
  }

  if @blossoms == 0 { none } else { (20 * @seeds + @blossoms).floor_div(2 * @blossoms) }
}

// `sipped` and `stolen` are the drops that were drunk by the front and by the side, and the last
// three are the fates of the seed.
pub data Account {
  key shape: Shape,
  whole: Crop,
  holed: Crop,
  sipped: Int,
  stolen: Int,
  eaten: Int,
  crowded_out: Int,
  seedlings: Int,
}

// The account of a meadow whose flowers have all died. The weevil ate the seed that didn't land.
pub fn Account.of(
  shape: Shape,
  meadow: Meadow,
  landings: [Landing],
  seedlings: [Seedling?],
) -> Account {
  blossoms =
    meadow.dead.map(gone => gone.blossom).filter(blossom => shape_of(blossom.depth) == shape)
  landed = landings.count(landing => landing.seed.shape() == shape)
  sprouted = seedlings.count(place => place?.seed.shape() == shape)
  Account {
    shape,
    whole: crop_of(blossoms.filter(blossom => not blossom.is_holed())),
    holed: crop_of(blossoms.filter(blossom => blossom.is_holed())),
    sipped: blossoms.sum(blossom => blossom.by_front.drops),
    stolen: blossoms.sum(blossom => blossom.by_side.drops),
    eaten: meadow.seeds.count(seed => seed.shape() == shape) - landed,
    crowded_out: landed - sprouted,
    seedlings: sprouted,
  }
}

fn crop_of(blossoms: [Flower]) -> Crop {
  Crop { blossoms: blossoms.size, seeds: blossoms.sum(blossom => blossom.fathers.size) }
}
