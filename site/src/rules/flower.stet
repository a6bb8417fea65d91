// One blossom: its tube, its nectar, the holes in its side and the pollen that it has taken.
// Lengths are in millimeters. Nectar is in drops, and each drop fills a millimeter of the tube.

pub const min_depth = 3
pub const max_depth = 15

// A blossom sets no more seeds than this, however many bees come.
pub const ovules = 6

// Pollen only takes on a flower whose depth is this close to its own flower's.
pub const kinship = 3

pub type Depth = Int where min_depth <= it <= max_depth
pub type Tongue = Int where 4 <= it <= 15

// Left and right are the viewer's.
pub type Side = left | right

pub table Side.opposite(self) -> Side {
  :left  => :right
  :right => :left
}

claim every side: Side { side.opposite() != side }

// The broad kinds of flower that bees and people tell apart.
pub type Shape = shallow | middling | deep

pub table shape_of(depth: Depth) -> Shape {
  3..=6 => :shallow
  7..=9 => :middling
  else  => :deep
}

// The drops that a full flower holds.
pub fn capacity(depth: Depth) -> Size { (depth + 1) / 2 }

// The drops at the bottom of the tube, which this tongue can't reach from the front.
pub fn shortfall(depth: Depth, tongue: Tongue) -> Size { max(depth - tongue, 0) }

// `fathers` has an item for each seed, which is the depth of the flower that its pollen came from.
// `entries` counts the bees that have come in by the front.
pub type Flower {
  pub readonly depth: Depth,
  pub readonly nectar: Size = 0,
  pub readonly has_left_hole: Bool = false,
  pub readonly has_right_hole: Bool = false,
  pub readonly entries: Size = 0,
  pub readonly fathers: List<Depth> = [],
}
  claim @nectar <= capacity(@depth)
  claim @fathers.size <= ovules
  // However often it's robbed, a flower that nobody has entered has no seed.
  claim @entries > 0 or @fathers.is_empty()

pub fn Flower.new(depth: Depth) -> Flower {
  claim result.depth == depth and result.nectar == 0 and result.entries == 0
  claim not result.is_holed()

  Flower { depth }
}

pub fn Flower.has_hole(self, side: Side) -> Bool {
  if side == :left { @has_left_hole } else { @has_right_hole }
}

pub fn Flower.is_holed(self) -> Bool {
  claim result == any side: Side { @has_hole(side) }

  @has_left_hole or @has_right_hole
}

// Adds a drop unless the flower is full, and returns how many were added.
pub fn Flower.secrete(edit self) -> Size {
  claim result == (if old @nectar < capacity(@depth) { 1 } else { 0 })
  claim identical(self, Flower { ..old self, nectar: old @nectar + result })

  if @nectar == capacity(@depth) { return 0 }
  @nectar += 1
  1
}

pub fn Flower.pierce(edit self, side: Side) {
  claim @has_hole(side) and @has_hole(side.opposite()) == old @has_hole(side.opposite())
  claim @nectar == old @nectar and @fathers == old @fathers and @entries == old @entries

  if side == :left { @has_left_hole = true } else { @has_right_hole = true }
}

// A bee drinks through one side, and this returns the drops that she gets. A hole is at the very
// bottom of the tube, so any tongue can empty it.
pub fn Flower.rob(edit self, side: Side) -> Size {
  claim result == (if @has_hole(side) { old @nectar } else { 0 })
  claim identical(self, Flower { ..old self, nectar: old @nectar - result })

  if @has_hole(side) { replace(edit @nectar, 0) } else { 0 }
}

// A bee comes in by the front, and this returns the drops that she gets. `pollen` is the depth of
// the other flower whose pollen she carries, if there is one.
pub fn Flower.enter(edit self, tongue: Tongue, pollen: Depth?) -> Size {
  spec is_kin = pollen is some(father) and (father - old @depth).abs() <= kinship
  claim @depth == old @depth and @nectar == old @nectar - result
  claim @nectar == min(old @nectar, max(@depth - tongue, 0))
  claim (@fathers.size > old @fathers.size) == (is_kin and old @fathers.size < ovules)
  claim every side: Side { @has_hole(side) == old @has_hole(side) }

  // The seeds that it had stay as they were. It gains two at most, and her pollen is their father.
  claim (old @fathers).is_prefix_of(@fathers) and @fathers.size <= old @fathers.size + 2
  claim every k in (old @fathers.size)..@fathers.size { pollen == @fathers[k] }

  @entries += 1
  if pollen is some(father) and (father - @depth).abs() <= kinship {
    @set_seed(father)

    // A bee who has to push right in rubs off twice as much pollen.
    if is_snug(@depth, tongue) { @set_seed(father) }
  }

  drops = max(@nectar - shortfall(@depth, tongue), 0)
  @nectar -= drops
  drops
}

fn is_snug(depth: Depth, tongue: Tongue) -> Bool { tongue <= depth + 3 }

fn Flower.set_seed(edit self, father: Depth) {
  require @entries > 0

  if @fathers.size < ovules { @fathers.push(father) }
}
