// The colors that mean something. style.css has the same ones, for the charts.
import shading { Rgb, srgb }
import ../rules/flower { Depth, Side }

pub const nectar = srgb(0xffa812)
pub const pollen = srgb(0xffe95c)
pub const seedling = srgb(0x7dff5c)
pub const collar = srgb(0xd8140a)

const left = srgb(0x45e6e0)
const right = srgb(0xff3d94)

pub fn of_side(side: Side) -> Rgb {
  if side == :left { left } else { right }
}

// From the shallowest flower to the deepest: white and yellow, then pink, then violet and blue.
const petals = [
  srgb(0xfffbe8),
  srgb(0xffec85),
  srgb(0xffd23f),
  srgb(0xffb84a),
  srgb(0xff9d8a),
  srgb(0xff85ad),
  srgb(0xf070c4),
  srgb(0xc46ee6),
  srgb(0xa56cf0),
  srgb(0x8c6cf5),
  srgb(0x7470f7),
  srgb(0x5c7cf7),
  srgb(0x4a90f7),
]

pub fn of_depth(depth: Depth) -> Rgb { petals[depth - flower.min_depth] }
