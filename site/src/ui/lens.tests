import ../rules/meadow { Plot }
import ./rings { extent_of }

fn lens_for(width: F64, height: F64) -> Lens {
  var lens = Lens()
  lens.resize(width, height)
  lens
}

fn is_near(a: Vec2, b: Vec2) -> Bool { (a - b).length() < 0.01 }

// The room that's left in a window of 1280 by 800, with a card down its left side.
fn beside_card() -> List<Area> {
  clearing.between([Area { low: vec2(0, 0), high: vec2(320, 800) }], vec2(1280, 800))
}

fn come_to_rest(edit lens: Lens, subject: Subject) {
  for _ in 0..30 { lens.glide(subject, 0.2) }
}

test "a landscape window opens on the whole meadow" {
  lens = lens_for(each(1024.0, 1280.0, 2000.0), 800.0)
  camera = lens.camera()
  expect camera.top_left.x < 0.01 and camera.top_left.y < 0.01
  expect is_near(camera.top_left + camera.size * vec2(0.5, 1), vec2(88, 110))
}

test "zooming keeps the place that's under the pointer" {
  var lens = lens_for(880.0, 550.0)
  lens.follow(Motion { x: 200.0, y: 400.0, scale: 2.0 })
  expect is_near(lens.place_at(200.0, 400.0), vec2(40, 80))
  expect is_near(lens.place_at(300.0, 400.0), vec2(50, 80))
}

test "no gestures can lose the meadow" (width: u8, height: u8, moves: List<(i8, i8, u8)>) {
  var lens = lens_for(F64(width) * 10.0, F64(height) * 10.0)
  for (dx, dy, scale) in moves {
    lens.follow(Motion {
      x: 9.0,
      y: 9.0,
      dx: F64(dx) * 9.0,
      dy: F64(dy) * 9.0,
      scale: F64(scale) / 64.0,
    })

    camera = lens.camera()
    expect camera.top_left.x > -grass.margin - 0.1
    expect camera.top_left.x + camera.size.x < layout.size.x + grass.margin + 0.1
    expect 0 < camera.top_left.y + camera.size.y < layout.size.y + 0.1
  }
}

test "the view goes past the meadow's edge to keep a bee clear, and comes back when she's let go" {
  var lens = lens_for(1280.0, 800.0)
  lens.close_in()
  come_to_rest(edit lens, :bee(vec2(6, 44), beside_card()))

  // There are 16 pixels to a unit, so her elbow room is 224.
  expect is_near(lens.place_at(544.0, 400.0), vec2(6, 44))

  lens.draw_back()
  come_to_rest(edit lens, :meadow(none))
  expect is_near(lens.place_at(0.0, 0.0), vec2(0, 0))
}

// This lens, once it has had time to show a plot's plant beside its card.
fn showing(plot: Plot, take lens: Lens) -> Lens {
  lens.reveal(extent_of(plot, 13))
  come_to_rest(edit lens, :plant(beside_card()))
  lens
}

test "the view doesn't move for a plant that's clear already, at any zoom" {
  var lens = lens_for(1280.0, 800.0)
  lens.nudge(scale: each(1.0, 2.0, 3.0))
  (before, after) = (lens.camera(), showing(43, lens).camera())
  expect is_near(after.top_left, before.top_left) and is_near(after.size, before.size)
}

test "the view moves just far enough for a plant under the card, and comes back when that's shut" {
  var lens = showing(0, lens_for(1280.0, 800.0))
  expect is_near(lens.place_at(320.0, 0.0), vec2(extent_of(0, 13).low.x, 0))
  come_to_rest(edit lens, :meadow(none))
  expect is_near(lens.place_at(0.0, 0.0), vec2(0, 0))
}

test "with a card open the view stays where it's put, and reaches both edges and the closest zoom" {
  var lens = showing(0, lens_for(1280.0, 800.0))
  for (across, x, edge) in [(20, 1280.0, F32(176)), (-20, 320.0, 0)] {
    lens.nudge(across: across)
    come_to_rest(edit lens, :plant(beside_card()))
    expect is_near(lens.place_at(x, 0.0), vec2(edge, 0))
  }

  lens.nudge(scale: 10.0)
  come_to_rest(edit lens, :plant(beside_card()))
  expect is_near(lens.camera().size, layout.size / closest)
}

test "a plant that's inspected as the view draws back from a bee is clear once it has" {
  var lens = lens_for(1280.0, 800.0)
  lens.close_in()
  come_to_rest(edit lens, :bee(vec2(6, 44), []))
  lens.draw_back()
  expect is_near(showing(2, lens).place_at(320.0, 0.0), vec2(extent_of(2, 13).low.x, 0))
}
