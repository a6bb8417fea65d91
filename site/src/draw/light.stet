// The light and the weather. A year passes like a single day: spring is its dawn, autumn its
// sunset, and winter a short night with snow.
import shading { Rgb, Vec2, noise, rgb, sin, smoothstep, srgb, vec2 }
import ../life/calendar

// The colors of one moment. `tint` is the light that falls on everything.
pub data Sky { high: Rgb, low: Rgb, cloud: Rgb, tint: Rgb }
pub Sky is vector

const dawn = Sky {
  high: srgb(0x6f8fc9),
  low: srgb(0xffcdb0),
  cloud: srgb(0xffd9d2),
  tint: rgb(0.9, 0.78, 0.8),
}

const day = Sky {
  high: srgb(0x4f9fdc),
  low: srgb(0xdff1ee),
  cloud: srgb(0xffffff),
  tint: rgb(1, 1, 1),
}

const evening = Sky {
  high: srgb(0x5d95cf),
  low: srgb(0xffe9b8),
  cloud: srgb(0xfff3dc),
  tint: rgb(1.08, 0.97, 0.8),
}

const sunset = Sky {
  high: srgb(0x5a5c9e),
  low: srgb(0xffa468),
  cloud: srgb(0xffb391),
  tint: rgb(1.0, 0.7, 0.55),
}

const night = Sky {
  high: srgb(0x141d48),
  low: srgb(0x4a5c9a),
  cloud: srgb(0x56629a),
  tint: rgb(0.26, 0.33, 0.58),
}

// The sky at each of these seconds of the year. It changes evenly in between.
const skies: List<(F32, Sky)> = [
  (0, night),
  (2.5, dawn),
  (9, day),
  (52, day),
  (70, evening),
  (80, sunset),
  (85.5, night),
  (90, night),
]

fn sky_at(second: F32) -> Sky {
  later = skies.find_where(((from, _)) => from > second) else return night
  ((from, before), (to, after)) = (skies[later - 1], skies[later])
  before + (after - before) * smoothstep(from, to, second)
}

// `time` is in seconds of the viewer's own, so the breeze stays gentle when the years race. `dry`,
// `snow` and `dark` run from 0 to 1, and `pixel` is the width of one in the meadow's units.
pub data Light { sky: Sky, sun: Vec2, time: F32, dry: F32, snow: F32, dark: F32, pixel: F32 }

pub fn Light.new(tick: Int, time: F32, pixel: F32) -> Light {
  second = calendar.seconds(tick)
  (autumn, winter) =
    (calendar.seconds(calendar.autumn_begins), calendar.seconds(calendar.winter_begins))
  course = second / winter
  Light {
    sky: sky_at(second),
    sun: vec2(14 + course * 148, 23 - sin(course * 3.1416).abs().sqrt() * 18),
    time,
    dry: smoothstep(autumn - 8, autumn + 7, second),
    snow: max(smoothstep(winter - 1, winter + 3, second), smoothstep(3, 0, second)),
    dark: max(smoothstep(winter - 3, winter + 1, second), smoothstep(2, 0, second)),
    pixel,
  }
}

// How far the breeze pushes things to the right at this place. Gusts roll across from the left.
pub fn Light.wind(self, at: Vec2) -> F32 {
  gust = noise(vec2(at.x * 0.025 - @time * 0.35, at.y * 0.04))
  (gust - 0.45) * 1.6 + sin(@time * 1.7 + at.x * 0.31 + at.y) * 0.22 * gust
}

// How a thing of this color looks at this height in the picture. The far rows are a little hazy.
pub fn Light.shade(self, color: Rgb, y: F32) -> Rgb {
  (color * @sky.tint).mix(@sky.low, smoothstep(70, 30, y) * 0.09)
}
