// A bumblebee, seen from the side. A short-tongued one is black with a red collar and tail, and a
// long-tongued one has yellow bands and a white tail.
import graphics as g
import shading {
  Quad, Rgb, Rgba, Vec2, abs, direction, mix, noise, saturate, sin, smoothstep, srgb, vec2, white,
}
import ../life/body { Pose }
import ./brush { Brush, circle, ellipse, stroke }
import ./colors
import ./light { Light }

const coal = srgb(0x221c22)
const band_yellow = srgb(0xffcb1f)
const tail_red = srgb(0xf2571f)
const tail_white = srgb(0xfff8ea)
const wing_blue = srgb(0xe4f3ff)

const reach: F32 = 4.2

// `is_banded` and `is_dusted` are 0 or 1. `flying` runs from 0 to 1, and `phase` is her own.
pub data BeeSprite { pose: Pose, is_banded: F32, is_dusted: F32, flying: F32, phase: F32 }

// She narrows as she turns round, but never to nothing.
pub fn BeeSprite.quad(self) -> Quad {
  side: F32 = if @pose.facing < 0 { -1 } else { 1 }
  forward = direction(@pose.pitch) * vec2(side, 1)
  size = reach * @pose.scale
  Quad {
    center: @pose.at,
    across: forward * (size * mix(0.55, 1, abs(@pose.facing))),
    down: forward.perpendicular() * (size * side),
  }
}

// Her head is toward positive x, and her back toward negative y.
pub fn BeeSprite.color_at(self, pixel: g.Fragment, light: Light) -> Rgba? {
  at = (pixel.uv * 2 - 1) * reach
  var brush = Brush { blur: light.pixel / max(@pose.scale, 0.01) }
  beat = sin(light.time * 47 + @phase)
  @paint_wing(edit brush, at, 0.25 - beat * 0.3)
  @paint_legs(edit brush, at, light.time)
  @paint_coat(edit brush, at)
  paint_head(edit brush, at)
  @paint_wing(edit brush, at, beat * 0.3 - 0.2)
  brush.lit_by(light.sky.tint)
}

// At rest her wings lie along her back. In flight they're raised, and `stroke_angle` swings them.
fn BeeSprite.paint_wing(self, edit brush: Brush, at: Vec2, stroke_angle: F32) {
  on_wing = (at - vec2(0.6, -1)).rotate(direction(-mix(0.3, 1.05 + stroke_angle, @flying)))
  edge = ellipse(on_wing, vec2(-1.45, 0), vec2(1.5, 0.45 + saturate(-on_wing.x / 2.6) * 0.3))
  brush.fill(edge, wing_blue, 0.42)
  brush.fill(abs(edge) - 0.03, white, 0.6)
}

fn BeeSprite.paint_legs(self, edit brush: Brush, at: Vec2, time: F32) {
  for k in 0..3 {
    hip = vec2(1.1 - F32(k) * 0.65, 0.8)
    scrabble = sin(time * 11 + F32(k) * 2.1 + @phase) * 0.25 * (1 - @flying)
    knee = hip + vec2(0.35 - F32(k) * 0.3, 0.85)
    foot = knee + vec2(mix(0.55, -0.5, @flying) + scrabble, 0.55)
    brush.fill(min(stroke(at, hip, knee, 0.12), stroke(at, knee, foot, 0.08)), coal)
  }
}

fn BeeSprite.paint_coat(self, edit brush: Brush, at: Vec2) {
  fur = noise(at * vec2(3, 7) + @phase) - 0.5
  abdomen = ellipse(at.rotate(direction(0.2)), vec2(-1.15, 0), vec2(1.75, 1.38))
  edge = min(abdomen, circle(at, vec2(0.75, -0.1), 1.28)) + (noise(at * 6) - 0.5) * 0.26

  // The bands curve round her body.
  along = at.x - at.y * at.y * 0.13 + at.y * 0.12 + fur * 0.3
  bands = smoothstep(0.42, 0.32, min(abs(along - 1.25), abs(along + 0.55))) * @is_banded
  collar = smoothstep(0.3, 0.2, abs(along - 1.4)) * (1 - @is_banded)
  tail = smoothstep(-1.45, -1.6, along + @is_banded * 0.3)
  color = coal
    .mix(band_yellow, bands)
    .mix(tail_red, collar)
    .mix(tail_red.mix(tail_white, @is_banded), tail)
  sheen = smoothstep(-0.2, -1.4, at.y)
  brush.fill(edge - 0.13, wing_blue, 0.45)
  brush.fill(edge, color * (0.8 - at.y * 0.22 + fur * 0.35) + wing_blue * (sheen * 0.05))

  // A bee who has been in by the front has pollen in her fur, and a basket of it on her leg.
  grains = smoothstep(0.72, 0.8, noise(at * 4.5 + 9)) * smoothstep(-1.5, 0.5, at.x)
  brush.fill(edge, colors.pollen, grains * @is_dusted)
  brush.outline(ellipse(at, vec2(-0.45, 1.5), vec2(0.5, 0.38)), colors.pollen, @is_dusted)
}

fn paint_head(edit brush: Brush, at: Vec2) {
  elbow = vec2(2.6, -0.75)
  feeler = min(stroke(at, vec2(2.2, -0.1), elbow, 0.06), stroke(at, elbow, vec2(3.3, -0.6), 0.06))
  brush.fill(min(feeler, ellipse(at, vec2(2.05, 0.25), vec2(0.62, 0.78))), coal)
  brush.fill(ellipse(at, vec2(2.22, 0.12), vec2(0.24, 0.4)), coal * 4)
  brush.fill(circle(at, vec2(2.26, -0.04), 0.1), white)
}
