// The whole living world, which moves on a tick at a time. The page only draws it and pokes it.
// This file has what's always true of it, and its parts in world/ have the ways that it changes.
import random { Rng }
import ../rules/flower { Depth, Side }
import ../rules/heredity { ColonySize, Seedling }
import ../rules/meadow { Guest, Meadow, Plot, Seed, plot_count }
import ./biography { Biography }
import ./calendar { second }
import ./colony
import ./conduct
import ./forager { Forager, Outcome }
import ./layout
import ./milestones { Milestone }
import ./plant { Origin, Plant, is_collared }
import ./summer { Holes, Summer }
import ./wind

part world/spring, world/tick, world/autumn, world/sowing, world/snipping, world/collars

pub const shallow_seed: Depth = 4
pub const deep_seed: Depth = 13

// The first flowers have just opened by this tick.
const opening_tick = 8 * second

// A visit stays in the news for this long, which is as long as it makes a splash.
pub const news_ticks = second

// `tick` is the time of year. There's a place for each plot in `plants`, and also in `seedlings`
// from when the seeds fly until spring.
pub type World {
  pub readonly year: Int = 1,
  pub readonly tick: Int = 0,
  pub readonly meadow: Meadow,
  pub readonly plants: List<Plant?>,
  pub readonly foragers: List<Forager>,
  pub readonly seedlings: List<Seedling?> = [],
  pub readonly history: List<Summer> = [],
  pub readonly news: List<Outcome> = [],
  pub readonly milestones: List<Milestone> = [],
  short_bees: ColonySize,
  holes: Holes = Holes {},
  rng: Rng,
} where plants.size == plot_count
  claim 0 <= @tick < calendar.year
  claim every plot: Plot { plant.is_sound(@plants[plot], @meadow.flowers[plot], @tick) }
  // Each bee has her own memory, and whatever she's about is her own choice.
  claim @foragers.size == @meadow.guests.size
  claim every who, forager in @foragers {
    forager.who == who and conduct.follows_her_mind(forager.task, @meadow.guests[who].bee)
  }
  // No flower can open under her in place of the one that she planned for.
  claim every forager in @foragers {
    conduct.knows_her_flower(forager.task, @plants, @meadow)
      and if forager.job() is some(job) { @plants[job.plot]?.stage != :budding }
  }
  // Both colonies always have their allotted bees.
  claim @meadow.guests.size == heredity.bee_count
  claim every who, guest in @meadow.guests {
    (colony.of(guest.bee) == :short) == (who < @short_bees)
  }
  // Each seedling is the child of a seed that this summer's flowers set.
  claim if @tick >= calendar.seeds_fly { @seedlings.size == plot_count }
  claim every place in @seedlings {
    if place is some(child) {
      any seed in @meadow.seeds { heredity.is_child(child, seed) }
    }
  }
  // The books balance.
  claim every summer in @history { summer.is_balanced() }
  // Only time and the viewer's two tools touch the meadow, and only time the seedlings, even if
  // another method is added.
  claim every method except [run, step, thaw, sow, snip] { identical(@meadow, old @meadow) }
  claim every method except [run, step, go_to_seed, thaw] { @seedlings == old @seedlings }
  // Only time, sowing and collaring touch a plant, and so its collar.
  claim every method except [run, step, thaw, sow, toggle_collar] {
    identical(@plants, old @plants)
  }
  // No collar is put on in vain. Once the seeds have flown, one only goes on a waiting seed, which
  // `is_next_spring` says will come up wearing it.
  claim every method except [run, step, thaw] {
    every plot: Plot {
      if @tick >= calendar.seeds_fly and is_collared(@plants[plot]) {
        is_collared((old @plants)[plot]) or @plants[plot]?.stage == :seed
      }
    }
  }

// A world whose first flowers have just opened.
pub fn World.new(seed: Int) -> World {
  // Only time has touched it since its thaw, so step's claims cover all that has happened in it.
  claim identical(result, first_thaw(seed).after_steps(opening_tick))

  var world = first_thaw(seed)
  world.run(opening_tick)
  world
}

pub fn World.this_summer(self) -> Summer { Summer.of(@year, @plants, @meadow, @holes) }

pub fn World.biography(self, plot: Plot) -> Biography? {
  Biography.of(try @plants[plot], plot, @meadow, @seedlings)
}

fn World.count_hole(edit self, side: Side) {
  if side == :left { @holes.left += 1 } else { @holes.right += 1 }
}

// A plot's seed is its `plant`, while that has yet to come up. Failing that, from when the seeds
// fly until the thaw, it may have a `wild` one, which the wind is bringing or has put down.
pub type PlotSeed = plant(Depth) | wild(Seedling)

pub fn World.seed_on(self, plot: Plot) -> PlotSeed? {
  if @plants[plot] is some(plant) and plant.stage == :seed { return :plant(plant.depth) }
  :wild(try try @seedlings.get(plot))
}
