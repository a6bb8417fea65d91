// How a bee moves. None of this decides anything, except by how long a flight takes.
import shading { Vec2, abs, clamp, direction, mix, smoothstep, vec2 }
import ../rules/bee { Visit }
import ../rules/flower { Depth, Side }
import ./calendar
import ./layout { Spot, hole_height, millimeter }

// In the meadow's units for each second, at a scale of 1.
const cruising_speed: F32 = 26

// From the middle of a bee to her face, at a scale of 1.
pub const half_length: F32 = 2.5

// `facing` runs from -1 (left) to 1 (right), and `pitch` is how far her nose is down, in radians.
pub data Pose { at: Vec2, scale: F32, facing: F32 = 1, pitch: F32 = 0 }
pub Pose is vector

// `grip` goes from 0 in flight to 1 once she has settled on a flower.
pub data Body { pose: Pose, velocity: Vec2 = Vec2.zero(), grip: F32 = 0 }

// Flies for one tick, and returns whether she has arrived. `wobble` is an angle that keeps turning,
// and makes her bumble.
pub fn Body.fly_to(edit self, goal: Vec2, scale: F32, wobble: F32) -> Bool {
  way = goal - @pose.at
  far = smoothstep(1, 12, way.length())
  speed = cruising_speed * max(@pose.scale, 0.6) * mix(0.5, 1, far)
  wanted = (way.normalize_or_zero() + direction(wobble) * (0.55 * far)) * speed
  @velocity = @velocity.mix(wanted, mix(0.25, 0.09, far))
  @pose = Pose {
    at: @pose.at + @velocity / F32(calendar.second),
    scale: mix(@pose.scale, scale, 0.03),
    facing: mix(@pose.facing, if @velocity.x < 0 { -1 } else { 1 }, 0.2),
    pitch: mix(@pose.pitch, clamp(@velocity.y / (abs(@velocity.x) + 20), -0.5, 0.5) - 0.15, 0.15),
  }

  @grip *= 0.85
  way.length() < 1.5
}

// Crawls for one tick toward a place on a flower.
pub fn Body.cling_to(edit self, perch: Pose) {
  @pose += (perch - @pose) * 0.13
  @velocity = vec2(0, -10)  // She'll take off upward.
  @grip = mix(@grip, 1, 0.15)
}

// Where she sits when she's this far through a visit, from 0 to 1.
pub fn perch(visit: Visit, progress: F32, spot: Spot, depth: Depth) -> Pose {
  match visit {
    :enter => at_mouth(spot, depth, progress)
    :cut(side) | :find(side, false) => at_side(spot, side)
    :find(side, true) => at_side(spot, if progress < 0.5 { side.opposite() } else { side })
    :miss(first) => at_side(spot, if progress < 0.5 { first } else { first.opposite() })
  }
}

// She lands on the rim, and then pushes in head first.
fn at_mouth(spot: Spot, depth: Depth, progress: F32) -> Pose {
  push = smoothstep(0, 0.5, progress)
  Pose {
    at: spot.point(mix(-1.2, -0.1, push), F32(depth) * millimeter + mix(3, 1.3, push)),
    scale: spot.scale,
    pitch: mix(0.6, 1.45, push) + spot.tilt,
  }
}

// She hangs on the outside of the tube, with her face at the place for a hole.
fn at_side(spot: Spot, side: Side) -> Pose {
  facing: F32 = if side == :left { 1 } else { -1 }
  reach = direction(0.6) * half_length
  Pose {
    at: spot.point(-facing * (1.35 + reach.x), hole_height + reach.y),
    scale: spot.scale,
    facing,
    pitch: 0.6 + spot.tilt * facing,
  }
}
