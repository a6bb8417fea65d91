// The figures of one summer, as the page shows them.
import ../rules/flower { Shape, Side, shape_of }
import ../rules/heredity { Landing, Seedling }
import ../rules/meadow { Meadow }
import ./account { Account }
import ./colony { Colony }
import ./plant { Plant }

// The first three count the latest plant to come up on each plot. `sipped` and `stolen` are drops
// that were drunk by the front and by the side, and the holes are all those that were cut, whether
// or not their flowers still live. Once the seeds have flown, there's an account for each shape.
pub data Summer {
  year: Int,
  shallow: Size,
  middling: Size,
  deep: Size,
  short_bees: Size,
  long_bees: Size,
  sipped: Int,
  stolen: Int,
  left_holes: Size,
  right_holes: Size,
  seeds: Int,
  accounts: List<Account> = [],
}

pub data Holes { left: Size = 0, right: Size = 0 }

pub fn Summer.of(year: Int, plants: [Plant?], meadow: Meadow, holes: Holes) -> Summer {
  Summer {
    year,
    shallow: count_plants(plants, :shallow),
    middling: count_plants(plants, :middling),
    deep: count_plants(plants, :deep),
    short_bees: count_bees(meadow, :short),
    long_bees: count_bees(meadow, :long),
    sipped: meadow.guests.sum(guest => guest.sipped),
    stolen: meadow.guests.sum(guest => guest.stolen),
    left_holes: holes.left,
    right_holes: holes.right,
    seeds: meadow.seeds.size + meadow.flowers.sum(place => place?.fathers.size else 0),
  }
}

fn count_plants(plants: [Plant?], shape: Shape) -> Size {
  plants.count(place => plant.latest_growth(place) is some(depth) and shape_of(depth) == shape)
}

fn count_bees(meadow: Meadow, kind: Colony) -> Size {
  meadow.guests.count(guest => colony.of(guest.bee) == kind)
}

// Closes the books, once every flower has died and the seed has flown.
pub fn Summer.with_accounts(
  self,
  meadow: Meadow,
  landings: [Landing],
  seedlings: [Seedling?],
) -> Summer {
  proved require @seeds == meadow.seeds.size
  proved require @sipped == meadow.dead.sum(gone => gone.blossom.by_front.drops)
  proved require @stolen == meadow.dead.sum(gone => gone.blossom.by_side.drops)
  proved require every shape: Shape {
    seedlings.count(place => place?.seed.shape() == shape)
      <= landings.count(landing => landing.seed.shape() == shape)
      <= meadow.seeds.count(seed => seed.shape() == shape)
  }

  claim result.is_balanced() and identical(result, Summer { ..self, accounts: result.accounts })
  claim every account in result.accounts { account.is_true_of(meadow.dead, seedlings) }

  proof account.shapes_add_up(meadow.dead, meadow.seeds)
  Summer {
    ..self,
    accounts: [
      Account.of(:shallow, meadow, landings, seedlings),
      Account.of(:middling, meadow, landings, seedlings),
      Account.of(:deep, meadow, landings, seedlings),
    ],
  }
}

// Whether the three shapes add up to the summer's totals, and each one's seeds to their fates.
pub spec fn Summer.is_balanced(self) -> Bool {
  [shallow, middling, deep] = @accounts else return false
  shallow.shape == :shallow
    and middling.shape == :middling
    and deep.shape == :deep
    and shallow.is_balanced()
    and middling.is_balanced()
    and deep.is_balanced()
    and @accounts.sum(account => account.whole.seeds + account.holed.seeds) == @seeds
    and @accounts.sum(account => account.sipped) == @sipped
    and @accounts.sum(account => account.stolen) == @stolen
}

// The share of the nectar that was drunk by the side, to the nearest percent.
pub fn Summer.percent_stolen(self) -> Int {
  drunk = @sipped + @stolen
  if drunk == 0 { 0 } else { (100 * @stolen + drunk / 2) / drunk }
}

// The side that has at least two holes in every three, once there are enough to tell.
pub fn Summer.hand(self) -> Side? {
  if @left_holes + @right_holes < 8 { return none }
  if @left_holes >= 2 * @right_holes { return :left }
  if @right_holes >= 2 * @left_holes { :right } else { none }
}
