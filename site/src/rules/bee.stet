// What one bee knows, how she goes about a flower, and what she learns there.
import ./flower { Depth, Flower, Side, Tongue }
import ./habits { Habit, Method, Ticks, Times, mastery }

// The time that it takes to clamber from one side of a flower to the other.
pub const detour_ticks = 40

// A search that finds nothing is remembered as this many times as long as it was.
const disappointment = 3

pub const max_lean = 3

// A liking for one side, which is negative for the left and positive for the right.
pub type Lean = Int where -max_lean <= it <= max_lean

// What happens at one flower. A bee `went_round` if the hole wasn't on the side that she tried
// first, and she tries both sides before a `miss`.
pub type Visit = enter | cut(side: Side) | find(side: Side, went_round: Bool) | miss(first: Side)

pub table Visit.method(self) -> Method {
  :enter                  => :enter
  :cut(_)                 => :cut
  :find(_, _) or :miss(_) => :search
}

// The claims about a bee's choice and her practice all lean on that table.
claim every visit: Visit {
  (visit.method() == :enter) == (visit == :enter) and (visit.method() == :cut) == (visit is :cut(_))
}

// The side that she drinks through, if she does.
pub fn Visit.side_door(self) -> Side? {
  match self {
    :cut(side) | :find(side, _) => side
    :enter | :miss(_) => none
  }
}

// The side that she tries first, unless she goes in by the front.
pub fn Visit.first_side(self) -> Side? {
  match self {
    :cut(side) | :find(side, false) | :miss(side) => side
    :find(side, true) => side.opposite()
    :enter => none
  }
}

pub type Bee { pub readonly tongue: Tongue, pub readonly lean: Lean = 0, habits: [Habit; 3] }

// Every bee starts with no practice and no favorite side. She has only her hunches.
pub fn Bee.new(tongue: Tongue, hunches: Times) -> Bee {
  claim result.tongue == tongue and result.lean == 0
  claim every method: Method {
    result.habit(method).practice == 0
      and result.habit(method).hunch == hunches.of(method)
      and result.habit(method).remembered == hunches.of(method)
  }

  Bee { tongue, habits: [Habit(hunches.enter), Habit(hunches.search), Habit(hunches.cut)] }
}

pub fn Bee.habit(self, method: Method) -> Habit { @habits[Int(method)] }

pub fn Bee.times(self) -> Times {
  claim every method: Method { result.of(method) == @habit(method).remembered }

  Times {
    enter: @habit(:enter).remembered,
    search: @habit(:search).remembered,
    cut: @habit(:cut).remembered,
  }
}

pub fn Bee.favorite_side(self) -> Side? {
  if @lean < 0 { :left } else if @lean > 0 { :right } else { none }
}

// What she'll do at this flower. If she has no favorite side, she tries `whim` first.
pub fn Bee.plan(self, blossom: Flower, whim: Side) -> Visit {
  spec chosen = habits.choose(@tongue, @times(), blossom.depth)
  spec tried = if @lean == 0 { whim } else if @lean < 0 { Side.left } else { Side.right }

  // She keeps to her choice, unless she comes to cut and the work has been done for her.
  claim result.method() == (if chosen == :cut and blossom.is_holed() { :search } else { chosen })
  claim match result {
    :enter => true
    :cut(side) => side == tried and not blossom.is_holed()
    :find(side, went_round) => blossom.has_hole(side) and went_round == (side != tried)
    :miss(first) => first == tried and not blossom.is_holed()
  }

  // She doesn't go round a flower that has a hole on the side that she tries first.
  claim if result is :find(_, true) { not blossom.has_hole(tried) }

  method = habits.choose(@tongue, @times(), blossom.depth)
  first = @favorite_side() else whim
  if method == :enter { return :enter }
  if blossom.has_hole(first) { return :find(first, false) }
  if blossom.has_hole(first.opposite()) { return :find(first.opposite(), true) }
  if method == :cut { :cut(first) } else { :miss(first) }
}

// How long the visit takes her, with the practice that she's had.
pub fn Bee.ticks_for(self, visit: Visit, depth: Depth) -> Ticks {
  spec skilled =
    habits.handling_ticks(visit.method(), @habit(visit.method()).practice, @tongue, depth)
  claim result == skilled + (if visit is :find(_, true) | :miss(_) { detour_ticks } else { 0 })

  method = visit.method()
  detour = if visit is :find(_, true) | :miss(_) { detour_ticks } else { 0 }
  habits.handling_ticks(method, @habit(method).practice, @tongue, depth) + detour
}

// She gets better at the method that she used, and warms to the side where she found a hole.
pub fn Bee.learn(edit self, visit: Visit, depth: Depth) {
  spec spent = (old self).ticks_for(visit, depth)
  spec felt = if visit is :miss(_) { spent * disappointment } else { spent }
  claim @tongue == old @tongue
  claim every method: Method {
    @habit(method).practice
      == min(old @habit(method).practice + (if method == visit.method() { 1 } else { 0 }), mastery)
  }

  // Her memory of this method moves a third of the way to the time that the visit took her. Her
  // memory of any other goes a tenth of the way back to her hunch, if it's worse than that.
  claim every method: Method {
    spec was = (old self).habit(method)
    @habit(method).hunch == was.hunch
      and @habit(method).remembered
        == if method == visit.method() {
          was.remembered + (felt - was.remembered) / 3
        } else {
          was.remembered - max(was.remembered - was.hunch, 0) / 10
        }
  }

  claim match visit {
    :find(:left, _) => @lean == max(old @lean - 1, -max_lean)
    :find(:right, _) => @lean == min(old @lean + 1, max_lean)
    :cut(side) => if old @lean == 0 {
      @favorite_side() == side and @lean.abs() == 1
    } else {
      @lean == old @lean
    }
    :enter | :miss(_) => @lean == old @lean
  }

  ticks = @ticks_for(visit, depth) * (if visit is :miss(_) { disappointment } else { 1 })
  for method in Method.all {
    edit habit = @habits[Int(method)]
    if method == visit.method() { habit.record(ticks) } else { habit.fade() }
  }

  // Her own cutting only settles a bee who had no favorite. After that, it's holes that teach her.
  if visit.side_door() is some(side) and (visit is :find(_, _) or @lean == 0) {
    @lean = (@lean + (if side == :left { -1 } else { 1 })).clamp(-max_lean, max_lean)
  }
}

// The bee as she'll be after a visit. A claim can't call `learn`, so it calls this.
pub fn Bee.having_learned(self, visit: Visit, depth: Depth) -> Bee {
  var bee = copy self
  bee.learn(visit, depth)
  bee
}
