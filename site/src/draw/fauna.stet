// Turns the world's foragers into the bees that are drawn.
import shading { Vec2, sin, vec2 }
import ../life/body { Pose }
import ../life/colony
import ../life/forager { Forager }
import ../life/layout
import ../life/world { World }
import ./bees { BeeSprite }
import ./flora
import ./light { Light }

// The bees who are on this row's flowers.
pub fn in_row(row: Size, world: World, light: Light) -> List<BeeSprite> {
  world.foragers
    .filter(forager => forager.task is :working(job) and layout.spots[job.plot].row == row)
    .map(forager => sprite_of(forager, world, light))
}

// The bees who are flying, from far to near.
pub fn in_flight(world: World, light: Light) -> List<BeeSprite> {
  world.foragers
    .filter(forager => forager.task is not :working(_) and forager.is_out())
    .map(forager => sprite_of(forager, world, light))
    .sorted_by(sprite => sprite.pose.scale)
}

fn sprite_of(forager: Forager, world: World, light: Light) -> BeeSprite {
  guest = world.meadow.guests[forager.who]
  BeeSprite {
    pose: Pose { ..forager.body.pose, at: place_of(forager, light) },
    is_banded: if colony.of(guest.bee) == :long { 1 } else { 0 },
    is_dusted: if guest.pollen is none { 0 } else { 1 },
    flying: 1 - forager.body.grip,
    phase: F32(forager.who) * 1.7,
  }
}

// Where she's seen. On a flower she sways with it, and she shakes as she chews.
pub fn place_of(forager: Forager, light: Light) -> Vec2 {
  (at, grip) = (forager.body.pose.at, forager.body.grip)
  :working(job) = forager.task else return at
  spot = layout.spots[job.plot]
  moved = flora.swayed(spot, light)
  carried = moved.base + (at - spot.base).rotate(shading.direction(moved.tilt - spot.tilt))
  is_chewing = job.visit is :cut(_) and job.elapsed < job.ticks
  at.mix(carried, grip) + vec2(if is_chewing { sin(light.time * 30) * 0.16 } else { 0 }, 0)
}
