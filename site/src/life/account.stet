// What a summer cost and earned the flowers of one shape.
import ../rules/flower { Flower, Shape, shape_of }
import ../rules/heredity { Landing, Seedling }
import ../rules/meadow { Meadow, Remains, Seed }

// Some blossoms, and all the seed that they set.
pub data Crop { blossoms: Size = 0, seeds: Int = 0 }

// The seeds per blossom in tenths, to the nearest, with halves rounded up.
pub fn Crop.tenths_each(self) -> Int? {
  claim (result is none) == (@blossoms == 0)
  claim if result is some(tenths) {
    (2 * tenths - 1) * @blossoms <= 20 * @seeds < (2 * tenths + 1) * @blossoms
  }

  if @blossoms == 0 { none } else { (20 * @seeds + @blossoms).floor_div(2 * @blossoms) }
}

// `sipped` and `stolen` are the drops that were drunk by the front and by the side, and the last
// three are the fates of the seed.
pub data Account {
  key shape: Shape,
  whole: Crop = Crop {},
  holed: Crop = Crop {},
  sipped: Int = 0,
  stolen: Int = 0,
  eaten: Int,
  crowded_out: Int,
  seedlings: Int,
}

// Whether this account has each dead blossom of its shape just once, in the right group and with
// all its seeds and drops, and has the seedlings whose mothers were of that shape.
pub spec fn Account.is_true_of(self, dead: [Remains], seedlings: [Seedling?]) -> Bool {
  @whole.blossoms == dead.count(gone => gone.is_a(@shape) and not gone.blossom.is_holed())
    and @holed.blossoms == dead.count(gone => gone.is_a(@shape) and gone.blossom.is_holed())
    and @whole.seeds == dead.sum(gone => if gone.is_a(@shape) and not gone.blossom.is_holed() {
      gone.blossom.fathers.size
    } else {
      0
    })
    and @holed.seeds == dead.sum(gone => if gone.is_a(@shape) and gone.blossom.is_holed() {
      gone.blossom.fathers.size
    } else {
      0
    })
    and @sipped == dead.sum(gone => if gone.is_a(@shape) { gone.blossom.by_front.drops } else { 0 })
    and @stolen == dead.sum(gone => if gone.is_a(@shape) { gone.blossom.by_side.drops } else { 0 })
    and @seedlings == seedlings.count(place => place?.seed.shape() == @shape)
}

// Whether every seed has just one fate.
pub spec fn Account.is_balanced(self) -> Bool {
  @whole.seeds + @holed.seeds == @eaten + @crowded_out + @seedlings
    and @eaten >= 0
    and @crowded_out >= 0
    and @seedlings >= 0
}

// The account of a meadow whose flowers have all died. The weevil ate the seed that didn't land.
pub fn Account.of(
  shape: Shape,
  meadow: Meadow,
  landings: [Landing],
  seedlings: [Seedling?],
) -> Account {
  claim result.shape == shape and result.is_true_of(meadow.dead, seedlings)
  claim result.whole.seeds + result.holed.seeds
    == result.eaten + result.crowded_out + result.seedlings
  claim result.crowded_out + result.seedlings
    == landings.count(landing => landing.seed.shape() == shape)

  landed = landings.count(landing => landing.seed.shape() == shape)
  sprouted = seedlings.count(place => place?.seed.shape() == shape)
  var account = Account {
    shape,
    eaten: meadow.seeds.count(seed => seed.shape() == shape) - landed,
    crowded_out: landed - sprouted,
    seedlings: sprouted,
  }

  for k, gone in meadow.dead {
    invariant account.shape == shape and account.is_true_of(meadow.dead[..k], seedlings)
    invariant account.whole.seeds + account.holed.seeds
      == meadow.dead[..k].sum(past => if past.is_a(shape) { past.blossom.fathers.size } else { 0 })

    if shape_of(gone.blossom.depth) == shape { account.add(gone.blossom) }
  }

  account
}

fn Account.add(edit self, blossom: Flower) {
  edit crop = if blossom.is_holed() { @holed } else { @whole }
  crop.blossoms += 1
  crop.seeds += blossom.fathers.size
  @sipped += blossom.by_front.drops
  @stolen += blossom.by_side.drops
}

// Each blossom and each seed is of just one shape.
pub proof fn shapes_add_up(dead: [Remains], seeds: [Seed]) {
  claim Shape.all.sum(shape => seeds.count(seed => seed.shape() == shape)) == seeds.size
  claim Shape.all.sum(shape => dead.sum(gone => if gone.is_a(shape) {
    gone.blossom.by_front.drops
  } else {
    0
  })) == dead.sum(gone => gone.blossom.by_front.drops)

  claim Shape.all.sum(shape => dead.sum(gone => if gone.is_a(shape) {
    gone.blossom.by_side.drops
  } else {
    0
  })) == dead.sum(gone => gone.blossom.by_side.drops)

  if dead.size > 0 {
    shapes_add_up(dead[..dead.size - 1], seeds)
  } else if seeds.size > 0 {
    shapes_add_up(dead, seeds[..seeds.size - 1])
  }
}
