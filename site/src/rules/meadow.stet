// One summer's flowers and bees, and all that passes between them. Other modules can only change a
// Meadow through these methods, so the rules here hold whatever the bees and the viewer do.
import ./bee { Bee, Visit }
import ./flower { Depth, Flower, Maker, Shape, Side, Traffic, shape_of }

pub const plot_count = 90

pub type Plot = Int where 0 <= it < plot_count

// Pollen from the flower at `plot`.
pub data Pollen { plot: Plot, depth: Depth }

// A seed that was set at `plot`, and the depths of its parents. `dead_index` is its own
// blossom's place among the meadow's `dead`.
pub data Seed { plot: Plot, dead_index: Size, mother: Depth, father: Depth }

pub fn Seed.shape(self) -> Shape { shape_of(@mother) }

// A blossom as it was when it died.
pub data Remains { plot: Plot, blossom: Flower }

pub spec fn Remains.is_a(self, shape: Shape) -> Bool { shape_of(@blossom.depth) == shape }

// A bee, with the drops that she has drunk by each route, and the pollen on her coat.
pub data Guest { bee: Bee, sipped: Size = 0, stolen: Size = 0, pollen: Pollen? = none }

pub fn Guest.harvest(self) -> Int { @sipped + @stolen }

fn nectar_in(place: Flower?) -> Size { place?.nectar else 0 }

// `dead` has the flowers that have died, in that order. `seeds` are theirs, and `dried` is the
// nectar that died with them.
pub type Meadow {
  pub readonly flowers: List<Flower?>,
  pub readonly guests: List<Guest>,
  pub readonly dead: List<Remains> = [],
  pub readonly seeds: List<Seed> = [],
  pub readonly made: Int = 0,
  pub readonly dried: Int = 0,
} where flowers.size == plot_count
  // Every drop that was made is in a flower, was drunk by one route or the other, or has dried up.
  claim @made == @flowers.sum(nectar_in) + @guests.sum(Guest.harvest) + @dried
  // Every drop that a bee has drunk is in the count of one flower, living or dead, by the same
  // route.
  claim @guests.sum(guest => guest.sipped)
    == @flowers.sum(place => place?.by_front.drops else 0)
      + @dead.sum(gone => gone.blossom.by_front.drops)
  claim @guests.sum(guest => guest.stolen)
    == @flowers.sum(place => place?.by_side.drops else 0)
      + @dead.sum(gone => gone.blossom.by_side.drops)
  // Each shape has left just the seed that its dead flowers set.
  claim every shape: Shape {
    @seeds.count(seed => seed.shape() == shape)
      == @dead.sum(gone => if gone.is_a(shape) { gone.blossom.fathers.size } else { 0 })
  }
  claim every seed in @seeds {
    seed.dead_index < @dead.size and @dead[seed.dead_index].plot == seed.plot
  }
  // These cover any method that's added later, too. Only its death takes a flower or a hole away,
  // only a visit or a snip makes a hole, and only a visit changes a bee.
  claim every method except [wither] {
    keeps_holes(old self, self) and @seeds == old @seeds and @dead == old @dead
  }
  claim every method except [visit, snip] {
    every plot: Plot {
      every side: Side {
        if @has_hole(plot, side) { (old self).has_hole(plot, side) }
      }
    }
  }
  claim every method except [visit] { @guests == old @guests }
  // Only a flower's own dripping makes nectar, and only its death dries any up.
  claim every method except [secrete] { @made == old @made }
  claim every method except [wither] { @dried == old @dried }
  // Only a visit sets seed.
  claim every method except [visit] {
    every plot: Plot { @seed_count(plot) <= (old self).seed_count(plot) }
  }

// A meadow with no flowers yet.
pub fn Meadow.new(bees: [Bee]) -> Meadow {
  claim result.guests.size == bees.size and result.seeds.is_empty() and result.dead.is_empty()
  claim every who, guest in result.guests { guest == Guest { bee: bees[who] } }
  claim every place in result.flowers { place is none }

  Meadow { flowers: List.filled(plot_count, none), guests: bees.map(bee => Guest { bee }) }
}

pub spec fn Meadow.has_hole(self, plot: Plot, side: Side) -> Bool {
  @flowers[plot] is some(blossom) and blossom.has_hole(side)
}

pub spec fn Meadow.maker_of(self, plot: Plot, side: Side) -> Maker? {
  (try @flowers[plot]).maker_of(side)
}

pub spec fn Meadow.seed_count(self, plot: Plot) -> Int { @flowers[plot]?.fathers.size else 0 }

pub spec fn Meadow.nectar_at(self, plot: Plot) -> Int { @flowers[plot]?.nectar else 0 }

// Whether the flower that's at this plot now, if any, has had no visit, lost no drop and gained no
// hole by the side since `before`.
pub spec fn is_unrobbed(plot: Plot, before: Meadow, after: Meadow) -> Bool {
  if after.flowers[plot] is some(now) {
    now.by_side == (before.flowers[plot]?.by_side else Traffic {})
      and every side: Side { now.has_hole(side) == before.has_hole(plot, side) }
  }
}

// Whether the two are alike at every plot but this one.
pub spec fn differs_only_at(plot: Plot, before: Meadow, after: Meadow) -> Bool {
  every other: Plot {
    other == plot or after.flowers[other] == before.flowers[other]
  }
}

// Whether every flower of `before` is still alive in `after`, with every hole that it had,
// by the same maker.
spec fn keeps_holes(before: Meadow, after: Meadow) -> Bool {
  every plot: Plot {
    if before.flowers[plot] is some(was) {
      after.flowers[plot] is some(now) and every side: Side {
        now.maker_of(side) == was.maker_of(side) or not was.has_hole(side)
      }
    }
  }
}

// Opens a flower, unless there's one there already.
pub fn Meadow.bloom(edit self, plot: Plot, depth: Depth) {
  claim differs_only_at(plot, old self, self)
  claim if old @flowers[plot] is none {
    @flowers[plot] == Flower.new(depth)
  } else {
    identical(self, old self)
  }

  if @flowers[plot] is none { @flowers[plot] = Flower(depth) }
}

pub fn Meadow.secrete(edit self, plot: Plot) {
  claim differs_only_at(plot, old self, self)
  claim @flowers[plot]?.depth == old @flowers[plot]?.depth
  claim @flowers[plot]?.fathers == old @flowers[plot]?.fathers
  claim @flowers[plot]?.by_side == old @flowers[plot]?.by_side
  claim @nectar_at(plot) >= (old self).nectar_at(plot)

  if edit @flowers[plot] is some(blossom) { @made += blossom.secrete() }
}

// Cuts a hole, as the viewer can with no bee's help.
pub fn Meadow.snip(edit self, plot: Plot, side: Side) {
  claim differs_only_at(plot, old self, self)
  claim @has_hole(plot, side) == (old @flowers[plot] is not none)
  claim @has_hole(plot, side.opposite()) == (old self).has_hole(plot, side.opposite())
  claim if @has_hole(plot, side) and not (old self).has_hole(plot, side) {
    @maker_of(plot, side) == :viewer
  }

  // It spills no nectar and sets no seed.
  claim @flowers[plot]?.depth == old @flowers[plot]?.depth
  claim @flowers[plot]?.nectar == old @flowers[plot]?.nectar
  claim @flowers[plot]?.fathers == old @flowers[plot]?.fathers

  if edit @flowers[plot] is some(blossom) { blossom.pierce(side, :viewer) }
}

// The flower dies. Its holes and its nectar go with it, and its seeds are left.
pub fn Meadow.wither(edit self, plot: Plot) {
  spec dying = old @flowers[plot]
  claim @flowers[plot] is none and differs_only_at(plot, old self, self)
  claim @dried == old @dried + nectar_in(dying)
  claim match dying {
    none => @seeds == old @seeds and @dead == old @dead
    some(mother) => @seeds == old @seeds + seeds_of(mother, plot, old @dead.size)
      and @dead == old @dead + [Remains { plot, blossom: mother }]
  }

  blossom = replace(edit @flowers[plot], none) else return
  @dried += blossom.nectar
  @seeds.append(seeds_of(blossom, plot, @dead.size))
  @dead.push(Remains { plot, blossom })
}

fn seeds_of(blossom: Flower, plot: Plot, dead_index: Size) -> List<Seed> {
  claim result.size == blossom.fathers.size
  claim every i, seed in result {
    seed.plot == plot
      and seed.dead_index == dead_index
      and seed.mother == blossom.depth
      and seed.father == blossom.fathers[i]
  }

  blossom.fathers.map(father => Seed { plot, dead_index, mother: blossom.depth, father })
}

// What pollen does to the flower at `plot`. It sets seed just if it's from another plant of about
// the same depth, and there's an ovule left. That plant is the father of each new seed.
pub spec fn is_pollinated(was: Flower, now: Flower, plot: Plot, pollen: Pollen?) -> Bool {
  if pollen is some(grain)
      and grain.plot != plot
      and (grain.depth - was.depth).abs() <= flower.kinship
      and was.fathers.size < flower.ovules {
    was.fathers.is_prefix_of(now.fathers)
      and was.fathers.size < now.fathers.size <= was.fathers.size + 2
      and every k in was.fathers.size..now.fathers.size { now.fathers[k] == grain.depth }
  } else {
    now.fathers == was.fathers
  }
}

spec fn has_counted(is_her_route: Bool, drops: Size, was: Traffic, now: Traffic) -> Bool {
  if is_her_route {
    now.visits == was.visits + 1 and now.drops == was.drops + drops
  } else {
    now == was
  }
}

// The bee numbered `who` finishes a visit, and this returns the drops that she got. Nothing happens
// if the flower has died.
pub fn Meadow.visit(edit self, who: Size, plot: Plot, visit: Visit) -> Size {
  require who < @guests.size

  claim differs_only_at(plot, old self, self) and @flowers[plot]?.depth == old @flowers[plot]?.depth

  // A cut leaves a hole on its side, and no other visit makes one.
  claim if old @flowers[plot] is some(was) {
    every side: Side {
      @has_hole(plot, side) == (was.has_hole(side) or visit == :cut(side))
    }
  }

  claim if visit is :cut(side) and @has_hole(plot, side) and not (old self).has_hole(plot, side) {
    @maker_of(plot, side) == :bee(who)
  }

  // The flower counts the visit and its drops under their route, even if there were none. A search
  // that finds no hole isn't counted.
  claim if old @flowers[plot] is some(was) and @flowers[plot] is some(now) {
    spec is_by_side = visit is :cut(_) or (visit is :find(side, _) and was.has_hole(side))
    has_counted(visit == :enter, result, was.by_front, now.by_front)
      and has_counted(is_by_side, result, was.by_side, now.by_side)
  }

  // What the bee gains is just what the flower loses, by either route.
  claim nectar_in(@flowers[plot]) == nectar_in(old @flowers[plot]) - result
  claim @guests.size == old @guests.size
  claim @guests[who].harvest() == old @guests[who].harvest() + result

  claim every other in 0..@guests.size { other == who or @guests[other] == (old @guests)[other] }

  // She learns from this visit, at this flower's depth, whether or not it gave her anything.
  claim match old @flowers[plot] {
    none => identical(self, old self)
    some(was) => @guests[who].bee == (old @guests)[who].bee.having_learned(visit, was.depth)
  }

  // A hole gives her all that there is, and the front gives her all that she can reach.
  claim if old @flowers[plot] is some(was) {
    result == match visit {
      :enter => max(was.nectar - max(was.depth - old @guests[who].bee.tongue, 0), 0)
      :cut(_) => was.nectar
      :find(side, _) => if was.has_hole(side) { was.nectar } else { 0 }
      :miss(_) => 0
    }
  }

  // Drops that come by the front count as sipped, and any others as stolen.
  claim @guests[who].sipped == old @guests[who].sipped + (if visit == :enter { result } else { 0 })
  claim @guests[who].stolen == old @guests[who].stolen + (if visit == :enter { 0 } else { result })

  // By the front, she leaves the pollen that she came with and takes this flower's, even if it's
  // dry.
  claim if visit == :enter and old @flowers[plot] is some(was) and @flowers[plot] is some(now) {
    is_pollinated(was, now, plot, (old @guests)[who].pollen)
      and @guests[who].pollen == Pollen { plot, depth: was.depth }
  }

  // A side visit neither leaves pollen nor picks it up.
  claim if visit != :enter {
    @flowers[plot]?.fathers == old @flowers[plot]?.fathers
      and @flowers[plot]?.by_front == old @flowers[plot]?.by_front
      and @guests[who].pollen == old @guests[who].pollen
  }

  if edit @flowers[plot] is some(blossom) {
    @guests[who].call_at(who, edit blossom, plot, visit)
  } else {
    0
  }
}

fn Guest.call_at(edit self, who: Size, edit blossom: Flower, plot: Plot, visit: Visit) -> Size {
  @bee.learn(visit, blossom.depth)
  if visit == :enter {
    // A plant can't pollinate itself.
    father = if @pollen is some(pollen) and pollen.plot != plot { some(pollen.depth) } else { none }
    drops = blossom.enter(@bee.tongue, father)
    @sipped += drops
    @pollen = Pollen { plot, depth: blossom.depth }
    return drops
  }

  side = visit.side_door() else return 0
  if visit is :cut(_) { blossom.pierce(side, :bee(who)) }
  drops = blossom.rob(side)
  @stolen += drops
  drops
}
