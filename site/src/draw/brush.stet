// What the shaders paint with. A shape is given by the distance to its outline, which is negative
// inside it. Colors are premultiplied by their alpha.
import shading { Rgb, Rgba, Vec2, saturate, transparent }

// The paint at one pixel so far. `blur` is the width of that pixel, in the shapes' own units.
pub data Brush { blur: F32, paint: Rgba = transparent }

// Paints a shape over what's there.
pub fn Brush.fill(edit self, distance: F32, color: Rgb, opacity: F32 = 1) {
  cover = saturate(0.5 - distance / @blur) * opacity
  @paint = color.opaque() * cover + @paint * (1 - cover)
}

// Paints a shape whose rim is a darker shade of its own color.
pub fn Brush.outline(edit self, distance: F32, color: Rgb, opacity: F32 = 1) {
  rim = saturate(0.5 + (distance + 0.11) / @blur)
  @fill(
    distance,
    color.mix(color * color * 0.3, rim * 0.8),
    max(opacity, rim * saturate(opacity * 2)),
  )
}

// The paint as it looks in this light, for a shader to return.
pub fn Brush.lit_by(self, tint: Rgb) -> Rgba? {
  if @paint.a == 0 { none } else { (@paint.rgb() * tint).with_alpha(@paint.a) }
}

pub fn circle(at: Vec2, center: Vec2, radius: F32) -> F32 { (at - center).length() - radius }

// This is only exact on the outline, which is where it matters.
pub fn ellipse(at: Vec2, center: Vec2, radii: Vec2) -> F32 {
  scaled = (at - center) / radii
  (scaled.length() - 1) * (scaled.length() + 0.001) / ((scaled / radii).length() + 0.001)
}

// A line with round ends.
pub fn stroke(at: Vec2, from: Vec2, to: Vec2, radius: F32) -> F32 {
  along = saturate((at - from).dot(to - from) / ((to - from).length_squared() + 0.0001))
  (at - from.mix(to, along)).length() - radius
}
