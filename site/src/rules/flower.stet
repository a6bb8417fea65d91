// One blossom: its tube, its nectar, the holes in its side and the pollen that it has taken.
// Lengths are in millimeters. Nectar is in drops, and each drop fills a millimeter of the tube.

pub const min_depth = 3
pub const max_depth = 15

// A blossom sets no more seeds than this, however many bees come.
pub const ovules = 6

// Pollen only takes on a flower whose depth is this close to its own flower's.
pub const kinship = 3

pub type Depth = Int where min_depth <= it <= max_depth
pub type Tongue = Int where 4 <= it <= 15

// Left and right are the viewer's.
pub type Side = left | right

pub table Side.opposite(self) -> Side {
  :left  => :right
  :right => :left
}

claim every side: Side { side.opposite() != side }

// Who made a hole. A bee is known by her number among the summer's guests.
pub type Maker = viewer | bee(who: Size)

// The broad kinds of flower that bees and people tell apart.
pub type Shape = shallow | middling | deep

pub table shape_of(depth: Depth) -> Shape {
  3..=6 => :shallow
  7..=9 => :middling
  else  => :deep
}

// The drops that a full flower holds.
pub fn capacity(depth: Depth) -> Size { (depth + 1) / 2 }

// The drops at the bottom of the tube, which this tongue can't reach from the front.
pub fn shortfall(depth: Depth, tongue: Tongue) -> Size { max(depth - tongue, 0) }

// The visits that bees have finished by one route, and the drops that they drank.
pub data Traffic { visits: Size = 0, drops: Size = 0 }

fn Traffic.count(edit self, drops: Size) { (@visits, @drops) = (@visits + 1, @drops + drops) }

// `fathers` has an item for each seed, which is the depth of the flower that its pollen came from.
pub type Flower {
  pub readonly depth: Depth,
  pub readonly nectar: Size = 0,
  pub readonly left_hole: Maker? = none,
  pub readonly right_hole: Maker? = none,
  pub readonly by_front: Traffic = Traffic {},
  pub readonly by_side: Traffic = Traffic {},
  pub readonly fathers: List<Depth> = [],
}
  claim @nectar <= capacity(@depth)
  claim @fathers.size <= ovules
  // However often it's robbed, a flower that nobody has entered has no seed.
  claim @by_front.visits > 0 or @fathers.is_empty()

pub fn Flower.new(depth: Depth) -> Flower {
  claim result.depth == depth and result.nectar == 0
  claim result.by_front == Traffic {} and result.by_side == Traffic {}
  claim not result.is_holed()

  Flower { depth }
}

// Who made the hole on this side, if there is one.
pub fn Flower.maker_of(self, side: Side) -> Maker? {
  if side == :left { @left_hole } else { @right_hole }
}

pub fn Flower.has_hole(self, side: Side) -> Bool { @maker_of(side) is not none }

pub fn Flower.is_holed(self) -> Bool {
  claim result == any side: Side { @has_hole(side) }

  @has_hole(:left) or @has_hole(:right)
}

// Adds a drop unless the flower is full, and returns how many were added.
pub fn Flower.secrete(edit self) -> Size {
  claim result == (if old @nectar < capacity(@depth) { 1 } else { 0 })
  claim identical(self, Flower { ..old self, nectar: old @nectar + result })

  if @nectar == capacity(@depth) { return 0 }
  @nectar += 1
  1
}

// A hole that's there already keeps its maker.
pub fn Flower.pierce(edit self, side: Side, maker: Maker) {
  claim @maker_of(side) == some((old self).maker_of(side) else maker)
  claim @maker_of(side.opposite()) == old @maker_of(side.opposite())
  claim identical(self, Flower { ..old self, left_hole: @left_hole, right_hole: @right_hole })

  if @has_hole(side) { return }
  if side == :left { @left_hole = maker } else { @right_hole = maker }
}

// A bee drinks through one side, and this returns the drops that she gets. A hole is at the very
// bottom of the tube, so any tongue can empty it.
pub fn Flower.rob(edit self, side: Side) -> Size {
  claim result == (if @has_hole(side) { old @nectar } else { 0 })
  claim identical(self, Flower { ..old self, nectar: old @nectar - result, by_side: @by_side })

  if not @has_hole(side) { return 0 }
  @by_side.count(@nectar)
  replace(edit @nectar, 0)
}

// A bee comes in by the front, and this returns the drops that she gets. `pollen` is the depth of
// the other flower whose pollen she carries, if there is one.
pub fn Flower.enter(edit self, tongue: Tongue, pollen: Depth?) -> Size {
  spec is_kin = pollen is some(father) and (father - old @depth).abs() <= kinship
  claim @depth == old @depth and @nectar == old @nectar - result
  claim @nectar == min(old @nectar, max(@depth - tongue, 0))
  claim (@fathers.size > old @fathers.size) == (is_kin and old @fathers.size < ovules)
  claim every side: Side { @has_hole(side) == old @has_hole(side) }

  // The seeds that it had stay as they were. It gains two at most, and her pollen is their father.
  claim (old @fathers).is_prefix_of(@fathers) and @fathers.size <= old @fathers.size + 2
  claim every k in (old @fathers.size)..@fathers.size { pollen == @fathers[k] }

  drops = max(@nectar - shortfall(@depth, tongue), 0)
  @nectar -= drops
  @by_front.count(drops)
  if pollen is some(father) and (father - @depth).abs() <= kinship {
    @set_seed(father)

    // A bee who has to push right in rubs off twice as much pollen.
    if is_snug(@depth, tongue) { @set_seed(father) }
  }

  drops
}

fn is_snug(depth: Depth, tongue: Tongue) -> Bool { tongue <= depth + 3 }

fn Flower.set_seed(edit self, father: Depth) {
  require @by_front.visits > 0

  if @fathers.size < ovules { @fathers.push(father) }
}
