// Everything behind the plants: the sky, the mountains, the forest and the ground.
import shading {
  Rgb, Vec2, abs, exp, floor, fract, mix, noise, saturate, smoothstep, srgb, vec2, white,
}
import ../life/layout { horizon }
import ./light { Light }

const sunshine = srgb(0xfff3c9)
const rock = srgb(0x7189b3)
const pasture = srgb(0x7fae78)
const spruce = srgb(0x2c6355)
const far_turf = srgb(0x9cc455)
const near_turf = srgb(0x17452f)
const straw = srgb(0xb08a3c)
pub const snow_white = srgb(0xf1f5ff)

pub fn color_at(at: Vec2, light: Light) -> Rgb {
  edge = horizon + noise(vec2(at.x * 0.02, 3)) * 2
  if at.y > edge + 1 { return ground(at, light) }

  var color = sky(at, light)
  color = mountains(color, at, light)
  color = foothills(color, at, light)
  color = forest(color, at, light)
  color.mix(ground(at, light), below(at, edge, light))
}

// How much of this pixel is below a line at height `y`.
fn below(at: Vec2, y: F32, light: Light) -> F32 { saturate(0.5 + (at.y - y) / light.pixel) }

fn sky(at: Vec2, light: Light) -> Rgb {
  from_sun = (at - light.sun).length()
  glow = exp(-from_sun * 0.09) * 0.55 + smoothstep(3.3, 3, from_sun)
  clear = light.sky.high.mix(light.sky.low, smoothstep(-14, 32, at.y))
  star = smoothstep(0.93, 1, noise(at * 1.9) * noise(at.rotate(vec2(0.8, 0.6)) * 1.3) + 0.1)
  lit = clear.mix(sunshine * 1.2, saturate(glow) * (1 - light.dark)) + white * (star * light.dark)

  drift = vec2(at.x * 0.028 - light.time * 0.012, at.y * 0.11)
  (thickness, above) = (billows(drift), billows(drift - vec2(0, 0.16)))
  cloud = light.sky.cloud.mix(light.sky.high, saturate((above - thickness) * 3 + 0.08) * 0.5)
  lit.mix(cloud, smoothstep(0.58, 0.72, thickness) * 0.9)
}

fn billows(at: Vec2) -> F32 {
  // The finer scales are turned, which hides the noise's grid.
  puffs = (at * vec2(1.7, 1)).rotate(vec2(1.6, 1.2))
  noise(at) * 0.64 + noise(puffs) * 0.24 + noise(puffs.rotate(vec2(2.2, 1.5))) * 0.12
}

// A zigzag from 0 to 1, whose corners are 0.5 apart.
fn zigzag(x: F32) -> F32 { abs(fract(x) * 2 - 1) }

fn skyline(x: F32) -> F32 {
  9
    + zigzag(x * 0.019 + 0.42) * 10
    + zigzag(x * 0.047 + 0.1) * 5
    + zigzag(x * 0.13) * 1.3
    + noise(vec2(x * 0.6, 0)) * 0.7
}

fn mountains(behind: Rgb, at: Vec2, light: Light) -> Rgb {
  top = skyline(at.x)

  // The faces that look toward the sun are lit, and the ridges between them wander downhill.
  wander = at.x + (noise(at * vec2(0.1, 0.55)) - 0.5) * min(at.y - top, 4) * 0.8
  facing = (skyline(wander + 1.5) - skyline(wander - 1.5)) * (light.sun.x - at.x + 0.1)
  sunny = mix(smoothstep(-6, 6, facing), 0.5, max(smoothstep(17, 29, at.y), light.dark))
  snow_line = 16 + noise(at * vec2(0.55, 0.2)) * 5 + light.snow * 22
  face = snow_white.mix(rock, smoothstep(-0.2, 0.2, at.y - snow_line))
  lit = (face * light.sky.tint).mix(face * light.sky.high, 0.55 - sunny * 0.5)
  behind.mix(lit.mix(light.sky.low, smoothstep(10, 38, at.y) * 0.7), below(at, top, light))
}

fn foothills(behind: Rgb, at: Vec2, light: Light) -> Rgb {
  top = 25 + noise(vec2(at.x * 0.024, 7.5)) * 8
  color = pasture.mix(straw, light.dry * 0.6).mix(snow_white, light.snow)
    * (0.85 + noise(at * vec2(0.08, 0.5)) * 0.25)
  behind.mix((color * light.sky.tint).mix(light.sky.low, 0.22), below(at, top, light))
}

// Two ranks of spruces, which stand in groves.
fn forest(behind: Rgb, at: Vec2, light: Light) -> Rgb {
  var color = behind
  for rank in 0..2 {
    across = at.x / 2.3 + F32(rank) * 40.5
    tree = floor(across)
    height = smoothstep(0.35, 0.7, noise(vec2(tree * 0.09, 2))) * (4.5 + noise(vec2(tree, 9)) * 3.5)
    boughs = zigzag(across) * (3.6 + fract(at.y * 1.1) * -1.2)
    top = horizon + 1.5 + F32(rank) - height + boughs * 1.4
    needles = spruce.mix(snow_white, light.snow * 0.4 * fract(-at.y * 1.1)) * light.sky.tint
    color = color.mix(needles.mix(light.sky.low, 0.16 - F32(rank) * 0.11), below(at, top, light))
  }

  color
}

// The color of the grass at this place, which the blades share with the ground between them.
pub fn turf(at: Vec2, light: Light) -> Rgb {
  nearness = smoothstep(horizon - 4, 104, at.y)
  green = far_turf.mix(near_turf, nearness.sqrt()) * (0.8 + noise(at * vec2(0.04, 0.14)) * 0.4)
  green.mix(straw * (0.9 - nearness * 0.65), light.dry * 0.8)
}

fn ground(at: Vec2, light: Light) -> Rgb {
  drifts = noise(at * vec2(0.06, 0.25))

  // Each ridge of snow is bright along its crest, and in shadow just behind the next.
  ridge = fract((at.y - horizon + 3).abs().sqrt() * 0.9 + noise(at * vec2(0.025, 0.05)) * 1.6)
  snow = snow_white * (1.15 - ridge * smoothstep(1, 0.96, ridge) * 0.35)
  cover = smoothstep(-0.08, 0.08, light.snow * 1.2 - 0.1 - drifts)

  // Flowers that are too far away to matter speckle the back of the meadow.
  fleck = noise(at * vec2(2.1, 3.4)) * noise(at.rotate(vec2(1.3, 1.7)))
  bloom =
    smoothstep(0.62, 0.7, fleck) * smoothstep(horizon + 14, horizon + 4, at.y) * (1 - light.dry)
  light.shade(turf(at, light).mix(sunshine, bloom * 0.8).mix(snow, cover), at.y)
}
