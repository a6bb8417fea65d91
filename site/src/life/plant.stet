// The life of one plant. It rises in spring, bears a blossom at a time all summer, and goes to
// seed.
import random { Rng }
import shading { mix }
import ../rules/flower { Depth }
import ../rules/meadow { Meadow, Plot }
import ./calendar { second }

pub type Stage = seed | rising | budding | open | wilting | spent

// The ticks between one drop and the next. A deep flower makes nectar about twice as fast.
fn dripping_ticks(depth: Depth) -> Int { 290 - 12 * depth }

// A bee leaves her scent on a flower, and the others pass it by until that has faded.
const scent_ticks = 2 * second

// A stage `lasts` for a number of ticks, of which `age` have gone. `level` follows the nectar
// smoothly, and `seeds` counts those of the plant's earlier blossoms.
pub type Plant {
  pub readonly depth: Depth,
  pub readonly stage: Stage = :seed,
  pub readonly level: F32 = 0,
  pub readonly seeds: Size = 0,
  age: Int = 0,
  lasts: Int,
  scent: Size = 0,
}

// A seed that will come up after this many ticks.
pub fn Plant.new(depth: Depth, delay: Int) -> Plant { Plant { depth, lasts: delay } }

// How far it is through its stage, from 0 to 1.
pub fn Plant.progress(self) -> F32 { min(F32(@age) / F32(max(@lasts, 1)), 1) }

pub fn Plant.mark(edit self) { @scent = scent_ticks }

pub fn Plant.is_inviting(self) -> Bool { @stage == :open and @scent == 0 }

// Moves on by a tick. `tick` is the time of year.
pub fn Plant.grow(edit self, plot: Plot, tick: Int, edit meadow: Meadow, edit rng: Rng) {
  @age += 1
  @scent = max(@scent - 1, 0)
  if @stage == :open and @age % dripping_ticks(@depth) == 0 { meadow.secrete(plot) }

  @level = mix(@level, F32(meadow.flowers[plot]?.nectar else 0), 0.1)
  if @age < @lasts { return }

  is_late = tick > calendar.autumn_begins - 5 * second
  match @stage {
    :seed => if not is_late { @begin(:rising, second) }
    :rising => @begin(:budding, second)
    :budding => @open(plot, tick, edit meadow, edit rng)
    :open => @begin(:wilting, second * 3 / 2)
    :wilting => {
      @seeds += meadow.flowers[plot]?.fathers.size else 0
      meadow.wither(plot)
      @begin(if is_late { :spent } else { :budding }, 2 * second)
    }
    :spent => {}
  }
}

fn Plant.begin(edit self, stage: Stage, lasts: Int) { (@stage, @age, @lasts) = (stage, 0, lasts) }

// A blossom opens half full, and wilts in time for its seed to fly.
fn Plant.open(edit self, plot: Plot, tick: Int, edit meadow: Meadow, edit rng: Rng) {
  meadow.bloom(plot, @depth)
  for _ in 0..flower.capacity(@depth) / 2 { meadow.secrete(plot) }
  until_autumn = calendar.autumn_begins + rng.below(2 * second) - tick
  @begin(:open, min(rng.between(26 * second, 50 * second), until_autumn))
}
