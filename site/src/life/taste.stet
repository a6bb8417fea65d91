// Which flower a bee flies to next, and where she lands. How she gets in is up to
// rules/habits.stet.
import random { Rng }
import shading { Vec2, mix }
import ../rules/bee { Bee }
import ../rules/flower { Flower, Shape, Side, shape_of }
import ../rules/habits { Method }
import ../rules/meadow { Meadow, Plot }
import ./layout
import ./plant { Plant, is_collared }

// The drops that a new bee expects of a shallow, a middling and a deep flower.
const first_hopes: [F32; 3] = [2, 3, 4.5]

// How much she minds flying one of the meadow's units, in ticks.
const ticks_per_unit = 1.5

// How far off a bee notices a hole, in the meadow's units.
const eyesight: F32 = 70

pub type Taste { hopes: [F32; 3] = first_hopes, last_shape: Shape? = none }

pub fn Taste.new() -> Taste { Taste {} }

// Her hopes of the other shapes creep back up, so she never writes one off for good.
pub fn Taste.record(edit self, shape: Shape, drops: Size) {
  for k in 0..3 {
    @hopes[k] = max(@hopes[k], mix(@hopes[k], first_hopes[k], 0.03))
  }

  @hopes[Int(shape)] = mix(@hopes[Int(shape)], F32(drops), 0.35)
  @last_shape = shape
}

// The free flower that appeals to her most, give or take a whim.
pub fn Taste.pick(
  self,
  bee: Bee,
  from: Vec2,
  plants: [Plant?],
  meadow: Meadow,
  edit rng: Rng,
) -> Plot? {
  claim if result is some(plot) {
    plants.get(plot) is some(some(plant)) and plant.is_inviting()
  }

  var best: Plot? = none, best_appeal: F32 = 0
  for plot, place in meadow.flowers {
    blossom = place else continue
    if plants[plot]?.is_inviting() != true { continue }

    // She passes by a collared flower that she would rob, from whichever side. She may still search
    // a whole one in vain, or a bee who had taken to searching would never go back to the front.
    if is_collared(plants[plot]) and bee.plan(blossom, :left).side_door() is not none { continue }

    distance = (layout.spots[plot].base - from).length()
    appeal = @appeal(bee, blossom, distance) * F32(0.5 + rng.float())
    if appeal > best_appeal { (best, best_appeal) = (plot, appeal) }
  }

  best
}

// The nectar that she hopes for, over the time that she expects to spend.
fn Taste.appeal(self, bee: Bee, blossom: Flower, distance: F32) -> F32 {
  (shape, times) = (shape_of(blossom.depth), bee.times())
  method = habits.choose(bee.tongue, times, blossom.depth)
  rate = (@hopes[Int(shape)] + 0.2) / (F32(times.of(method)) + distance * ticks_per_unit)

  // Like a real bumblebee, she's inclined to keep to one shape.
  constancy: F32 = if @last_shape == shape { 1.5 } else { 1 }

  rate * constancy * (if blossom.is_holed() { lure_of_a_hole(bee, method) } else { 1 })
}

// A bitten flower puts off a bee who means to go in by the front. It draws one who's searching, and
// all the more as practice teaches her the look of it.
fn lure_of_a_hole(bee: Bee, method: Method) -> F32 {
  match method {
    :enter => 0.7
    :search => 1 + F32(bee.habit(:search).practice) * 0.2
    :cut => 1
  }
}

// The side that a bee with no favorite tries first. It's the one where she can see more holes from
// this plot, and a coin settles a tie.
pub fn side_to_try(plot: Plot, meadow: Meadow, edit rng: Rng) -> Side {
  var lefts = 0, rights = 0
  for other, place in meadow.flowers {
    blossom = place else continue
    if (layout.spots[other].base - layout.spots[plot].base).length() > eyesight { continue }
    if blossom.has_hole(:left) { lefts += 1 }
    if blossom.has_hole(:right) { rights += 1 }
  }

  if lefts > rights or (lefts == rights and rng.chance(0.5)) { :left } else { :right }
}
