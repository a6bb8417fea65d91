// The parts of the window that no panel covers, in CSS pixels from the top left.
import shading { Vec2, vec2 }

pub data Area { low: Vec2, high: Vec2 }

// The box round these places, with this much to spare.
pub fn around(places: [Vec2], margin: F32) -> Area {
  var low = places[0], high = places[0]
  for at in places { (low, high) = (low.min(at), high.max(at)) }
  Area { low: low - margin, high: high + margin }
}

pub fn Area.joined_to(self, other: Area) -> Area {
  Area { low: @low.min(other.low), high: @high.max(other.high) }
}

pub fn Area.size(self) -> Vec2 { @high - @low }

pub fn Area.middle(self) -> Vec2 { (@low + @high) / 2 }

// The side of the largest square that fits in it.
pub fn Area.breadth(self) -> F32 { min(@high.x - @low.x, @high.y - @low.y) }

// The rectangles that are left between the panels. They may overlap each other.
pub fn between(panels: [Area], window: Vec2) -> List<Area> {
  var clearings: List<Area> = [Area { low: Vec2.zero(), high: window }]
  for panel in panels {
    clearings = clearings.flat_map(clearing => clearing.without(panel))
  }

  clearings
}

// What's to the left of a panel, to its right, above it and below it.
fn Area.without(self, panel: Area) -> List<Area> {
  overlap = Area { low: @low.max(panel.low), high: @high.min(panel.high) }
  if overlap.breadth() <= 0 { return [self] }

  sides = [
    Area { ..self, high: vec2(panel.low.x, @high.y) },
    Area { ..self, low: vec2(panel.high.x, @low.y) },
    Area { ..self, high: vec2(@high.x, panel.low.y) },
    Area { ..self, low: vec2(@low.x, panel.high.y) },
  ]
  sides.filter(side => side.breadth() > 0)
}

// How many times larger a box could be, and still fit in it.
pub fn Area.room_for(self, box: Area) -> F32 {
  room = @size() / box.size()
  min(room.x, room.y)
}

// The least move that takes a box of this size inside it, from where the box's middle is now. Where
// it's too narrow, the box goes to its middle.
pub fn Area.way_in(self, from: Vec2, size: Vec2) -> Vec2 {
  inset = size.min(@size()) / 2
  from.max(@low + inset).min(@high - inset) - from
}
