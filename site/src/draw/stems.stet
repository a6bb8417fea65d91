// A plant's stem, with its leaves and a pod for each seed that it has set.
import graphics as g
import shading { Quad, Rgb, Rgba, Vec2, abs, direction, mix, saturate, smoothstep, srgb, vec2 }
import ./brush { Brush, circle, ellipse }
import ./light { Light }

const green = srgb(0x6fae4c)
const straw = srgb(0xc49a55)
const pod_green = srgb(0xe2f2a8)

const most_pods = 10
const reach: F32 = 4.4

// How far the first pair of pods is below the tip, and each pair below the last, before scaling.
const first_pair: F32 = 1.6
const pair_gap: F32 = 1.05

// `grown` and `dry` run from 0 to 1, and `hand` is -1 or 1, for the side that has the lowest leaf.
pub data Stem { root: Vec2, tip: Vec2, scale: F32, grown: F32, dry: F32, pods: F32, hand: F32 }

pub fn Stem.quad(self) -> Quad {
  span = @tip - @root
  Quad { center: @root + span * 0.55, across: vec2(reach * @scale, 0), down: span * -0.55 }
}

// Its height, and how far it bows to the left at this share of the way up, before scaling.
fn Stem.height(self) -> F32 { (@root.y - @tip.y) / @scale }
fn Stem.bow(self, up: F32) -> F32 { (@tip.x - @root.x) / @scale * up * (1 - up) * 0.6 }

// The place on the stalk that's this far below its tip, before scaling.
fn Stem.below_tip(self, down: F32) -> Vec2 {
  up = 1 - down / @height()
  @root.mix(@tip, up) - vec2(@bow(up) * @scale, 0)
}

fn Stem.last_pair(self) -> F32 {
  first_pair + max((min(@pods, most_pods) / 2).ceil() - 1, 0) * pair_gap
}

// The middle of its pods, or with none, where the first would be. A short stalk gives its own.
pub fn Stem.head(self) -> Vec2 { @below_tip(min(first_pair + @last_pair(), @height()) / 2) }

// Whether this place in the meadow is on its pods, or between them.
pub fn Stem.has_pods_at(self, place: Vec2) -> Bool {
  down = (place.y - @tip.y) / @scale
  @pods > 0
    and first_pair - pair_gap / 2 < down < min(@last_pair() + pair_gap / 2, @height())
    and abs(place.x - @below_tip(down).x) < 1.2 * @scale
}

pub fn Stem.color_at(self, pixel: g.Fragment, light: Light) -> Rgba? {
  // The stem is bowed, and everything on it is placed as though it were straight.
  up = (1 - pixel.uv.y) * 1.1
  height = @height()
  at = vec2(((pixel.uv.x * 2 - 1) * reach + @bow(up)) * @hand, up * height)

  var brush = Brush { blur: light.pixel / @scale }

  // The grass is pale at the back of the meadow and dark at the front, so a stem is the opposite.
  color = green.mix(straw, @dry) * (0.4 + up * 0.6) * mix(0.3, 1, smoothstep(0.75, 1.05, @scale))
  @paint_leaf(edit brush, vec2(at.x, at.y - height * 0.16), 2.4, color)
  @paint_leaf(edit brush, vec2(-at.x, at.y - height * 0.3), 2, color)
  brush.fill(max(abs(at.x) - mix(0.26, 0.17, up), at.y - height), color, smoothstep(0, 0.2, up))
  @paint_pods(edit brush, vec2(at.x, height - at.y))
  brush.lit_by(light.sky.tint)
}

// The leaf grows to the right from (0, 0), and hangs lower as it dries.
fn Stem.paint_leaf(self, edit brush: Brush, at: Vec2, size: F32, color: Rgb) {
  half = size * @grown + 0.01
  on_leaf = at.rotate(direction(mix(-0.85, -0.55, @dry)))
  along = saturate(on_leaf.x / (2 * half))
  across = on_leaf.y - along * (1 - along) * 1.6
  edge = max(abs(across) - along * (1 - along) * half * 1.1, abs(on_leaf.x - half) - half)
  brush.fill(edge, color * (if across > 0 { 1.25 } else { 0.8 }))
}

// The pods go down the stem in pairs. `at.y` is measured down from its tip.
fn Stem.paint_pods(self, edit brush: Brush, at: Vec2) {
  pair = ((at.y - first_pair) / pair_gap).round()
  number = pair * 2 + (if at.x < 0 { 1 } else { 0 })
  if pair < 0 or number >= min(@pods, most_pods) { return }

  from_stalk = vec2(abs(at.x) - 0.62, at.y - first_pair - pair * pair_gap).rotate(direction(0.55))
  brush.outline(
    ellipse(from_stalk, Vec2.zero(), vec2(0.58, 0.38)),
    pod_green.mix(straw * 1.5, @dry),
  )
}
