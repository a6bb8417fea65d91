// A blossom, as a tube that the light shines through, so that the nectar shows. It's painted in two
// layers, and a bee who goes in is drawn between them.
import graphics as g
import shading {
  Quad, Rgb, Rgba, Vec2, abs, cos, direction, mix, saturate, sin, smoothstep, srgb, vec2, white,
}
import ../life/layout { millimeter }
import ./brush { Brush, circle, ellipse, stroke }
import ./colors
import ./light { Light }

const sepal_green = srgb(0x5fa04a)
const withered = srgb(0x9a6a3c)
const tongue_red = srgb(0x5c1420)
const hole_black = srgb(0x1d0d12)

// Half the width of the widest blossom.
const reach: F32 = 5

// `length` and `nectar` are measured up the tube from `base`, and `tongue` down it from the mouth,
// before they're scaled. `spread` and
// `wilt` run from 0 to 1, and the collar and each hole are 0 or 1.
pub data Blossom {
  base: Vec2,
  tilt: F32,
  scale: F32,
  color: Rgb,
  length: F32,
  nectar: F32,
  tongue: F32,
  spread: F32,
  wilt: F32,
  left_hole: F32,
  right_hole: F32,
  collar: F32,
}

pub fn Blossom.quad(self) -> Quad {
  size = vec2(2 * reach, @length + 6) * @scale
  Quad.rectangle(
    @base + direction(@tilt).rotate(vec2(0, -1)) * ((@length / 2 + 2) * @scale),
    size,
    @tilt,
  )
}

// The pixel's place on the blossom, where x runs right from its axis and y runs up from its base.
fn Blossom.place_of(self, pixel: g.Fragment) -> Vec2 {
  vec2((pixel.uv.x * 2 - 1) * reach, (1 - pixel.uv.y) * (@length + 6) - 1)
}

// 1 for the shallowest cups, and 0 for trumpets.
fn Blossom.cupness(self) -> F32 { smoothstep(10 * millimeter, 3 * millimeter, @length) }

fn Blossom.mouth(self) -> F32 { mix(0.5, mix(1.9, 2.1, @cupness()), @spread) }

fn Blossom.half_width(self, y: F32) -> F32 {
  up = saturate(y / @length)
  waist = sin(up * 5.6) * 0.13 * (1 - @cupness())
  mix(1, @mouth(), up.pow(mix(2.2, 1, @cupness()))) + waist
}

fn Blossom.opacity(self) -> F32 { smoothstep(1, 0.7, @wilt) }

fn Blossom.petal_color(self) -> Rgb { @color.mix(withered, saturate(@wilt * 1.5)) }

// Paints the petal that points this way round the mouth. The back of the flower is at a quarter
// turn.
fn Blossom.paint_petal(self, edit brush: Brush, at: Vec2, angle: F32) {
  size = mix(3.6, 4.1, @cupness()) * (1 - @wilt * 0.3)
  root = vec2(cos(angle), sin(angle) * 0.4) * (@mouth() * 0.6) + vec2(0, @length)
  opened = vec2(cos(angle) * 0.8, sin(angle) * 0.42 + 0.24 - @wilt * 0.5) * size
  span = vec2(-cos(angle) * 0.3, 1.8).mix(opened, @spread)
  along = (at - root).dot(span) / span.length_squared()
  across = (at - root).cross(span) / span.length()

  // A trumpet's petals are pointed, and a cup's are round.
  width = mix(0.5, mix(1.25 - saturate(along) * 0.6, 1.25, @cupness()), @spread)
  distance = ellipse(
    vec2(along * span.length(), across),
    vec2(span.length() / 2, 0),
    vec2(span.length() * 0.6, width),
  )
  vein = smoothstep(0.14, 0, abs(across)) * 0.18
  brush.outline(
    distance,
    @petal_color().mix(white, saturate(along) * 0.16) * (0.8 + saturate(along) * 0.25 - vein),
  )
}

pub fn Blossom.back_at(self, pixel: g.Fragment, light: Light) -> Rgba? {
  var brush = Brush { blur: light.pixel / @scale }
  @paint_back(edit brush, @place_of(pixel))
  @finish(brush, light)
}

pub fn Blossom.front_at(self, pixel: g.Fragment, light: Light) -> Rgba? {
  var brush = Brush { blur: light.pixel / @scale }
  @paint_front(edit brush, @place_of(pixel), light.time)
  @finish(brush, light)
}

// Whether it can be seen at this place in the meadow.
pub fn Blossom.covers(self, place: Vec2) -> Bool {
  at = (place - @base).rotate(direction(-@tilt)) * vec2(1, -1) / @scale
  if abs(at.x) > reach or @opacity() < 0.1 { return false }

  var brush = Brush { blur: 0.01 }
  @paint_back(edit brush, at)
  @paint_front(edit brush, at, 0)
  brush.paint.a > 0.5
}

// The far petals, the throat and the stamens.
fn Blossom.paint_back(self, edit brush: Brush, at: Vec2) {
  if at.y < @length - 2.5 { return }

  for angle in [0.4, 2.74, 1.57] { @paint_petal(edit brush, at, F32(angle)) }
  throat = @petal_color() * @petal_color() * 0.4
  brush.fill(ellipse(at, vec2(0, @length), vec2(@mouth(), @mouth() * 0.45)), throat)
  for k in 0..3 {
    anther = vec2((F32(k) - 1) * 0.62, @length + (1.25 - abs(F32(k) - 1) * 0.3) * @spread - @wilt)
    brush.fill(stroke(at, vec2(anther.x * 0.3, @length - 0.5), anther, 0.06), white * 0.8)
    brush.outline(circle(at, anther, 0.3 * @spread), colors.pollen)
  }
}

// The tube and what's in it, the sepals, the near petals, the holes and the collar.
fn Blossom.paint_front(self, edit brush: Brush, at: Vec2, time: F32) {
  @paint_tube(edit brush, at)
  @paint_tongue(edit brush, at, time)
  sepal = vec2(abs(at.x) - 0.55, at.y).rotate(direction(0.75))
  brush.outline(ellipse(sepal, vec2(0, -0.1), vec2(0.36, 0.85)), sepal_green.mix(withered, @wilt))
  for angle in [-0.62, 3.76] { @paint_petal(edit brush, at, F32(angle)) }
  @paint_hole(edit brush, at, -1, @left_hole, colors.of_side(:left))
  @paint_hole(edit brush, at, 1, @right_hole, colors.of_side(:right))
  @paint_collar(edit brush, at)
}

fn Blossom.paint_tube(self, edit brush: Brush, at: Vec2) {
  half_width = @half_width(at.y)
  side = at.x / half_width
  lip = @length - saturate(1 - side * side).sqrt() * @mouth() * 0.3
  wall = max(vec2(at.x, min(at.y - 0.7, 0) * 1.2).length() - half_width, at.y - lip)

  // The tube is pale at the bottom, ribbed along its length, and lit from the left.
  pale = @petal_color().mix(white, smoothstep(@length, 0, at.y) * 0.5 * (1 - @wilt))
  roundness = 0.86 - side * 0.16 - side * side * 0.16 + cos(side * 7) * 0.05
  brush.outline(wall, pale * roundness)

  gleam = smoothstep(0.3, 0.1, abs(side + 0.3)) * 0.35 + smoothstep(0.3, 0, @nectar - at.y) * 0.3
  drink = max(wall + 0.24, at.y - @nectar - side * side * 0.15)
  brush.fill(
    drink,
    colors.nectar.mix(colors.pollen * 1.3, gleam),
    saturate(@nectar * 4) * (1 - @wilt),
  )
}

// The tongue of a bee who has come in by the front shows through the wall, as she laps.
fn Blossom.paint_tongue(self, edit brush: Brush, at: Vec2, time: F32) {
  tip = max(@length - @tongue, 0.5) + (sin(time * 14) + 1) * 0.2
  wavy = vec2(at.x + sin(at.y * 1.6 + time * 9) * 0.08, at.y)
  distance = stroke(wavy, vec2(0, @length - 0.7), vec2(0, tip), 0.14)
  brush.fill(distance, tongue_red, saturate(@tongue - 0.5) * 0.9)
}

// A hole is ringed with its side's color, so that a meadow's handedness shows from afar.
fn Blossom.paint_hole(self, edit brush: Brush, at: Vec2, side: F32, is_cut: F32, ring: Rgb) {
  offset = at - vec2(side * 0.85, layout.hole_height)
  ragged = offset.length() + sin(offset.x * 9 + offset.y * 7) * 0.04
  brush.fill(offset.length() - 0.82, ring, is_cut)
  brush.fill(ragged - 0.52, hole_black, is_cut)
}

// A collar is a red band with a white edge, which stands well out from the tube. It leaves the top
// of a hole showing.
fn Blossom.paint_collar(self, edit brush: Brush, at: Vec2) {
  band = max(abs(at.x) - 1.85, abs(at.y - 0.2 - at.x * at.x * 0.07) - 0.95)
  brush.fill(band, white, @collar)
  brush.fill(band + 0.28, colors.collar, @collar)
}

fn Blossom.finish(self, brush: Brush, light: Light) -> Rgba? {
  try brush.lit_by(light.sky.tint) * @opacity()
}
