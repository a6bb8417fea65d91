// The three ways into a flower, how a bee gets better at them, and how she picks one.
// Times are in ticks, of which there are 60 to a second.
import ./flower { Depth, Tongue }

// A novice takes `novice_ticks`, and saves `gain` of them with each try until she's a master.
pub table Method | novice_ticks: Size | gain: Size {
  enter          | 76                 | 5
  search         | 80                 | 6
  cut            | 220                | 16
}

pub const mastery = 8

// About how long it takes to fly from one flower to the next.
const flight_ticks = 60

pub type Practice = Int where 0 <= it <= mastery
pub type Ticks = Int where 1 <= it <= 2000

// What one bee knows of one method. `hunch` is the time that she expected before she'd tried it.
pub type Habit {
  pub readonly hunch: Ticks,
  pub readonly remembered: Ticks,
  pub readonly practice: Practice = 0,
}

pub fn Habit.new(hunch: Ticks) -> Habit { Habit { hunch, remembered: hunch } }

// Her memory moves a third of the way toward what just happened.
pub fn Habit.record(edit self, ticks: Ticks) {
  claim @practice == min(old @practice + 1, mastery) and @hunch == old @hunch
  claim min(old @remembered, ticks) <= @remembered <= max(old @remembered, ticks)
  claim if (ticks - old @remembered).abs() >= 3 { @remembered != old @remembered }

  @practice = min(@practice + 1, mastery)
  @remembered += (ticks - @remembered) / 3
}

// A bad memory fades while she does other things, so she'll give the method another chance.
pub fn Habit.fade(edit self) {
  claim @practice == old @practice and @hunch == old @hunch
  claim min(old @remembered, @hunch) <= @remembered <= old @remembered

  if @remembered > @hunch { @remembered -= (@remembered - @hunch) / 10 }
}

// How long a method really takes. It's a long way down a deep tube, and a long tongue is in the way
// in a shallow cup, and a little at a hole.
pub fn handling_ticks(method: Method, practice: Practice, tongue: Tongue, depth: Depth) -> Ticks {
  awkwardness = if method == :enter { 8 * depth + 8 * max(tongue - depth, 0) } else { 30 + tongue }
  method.novice_ticks - method.gain * practice + awkwardness
}

pub proof fn practice_pays(method: Method, practice: Practice, tongue: Tongue, depth: Depth) {
  claim if practice < mastery {
    handling_ticks(method, practice + 1, tongue, depth)
      < handling_ticks(method, practice, tongue, depth)
  }
}

// The handling times that a bee remembers.
pub data Times { enter: Ticks, search: Ticks, cut: Ticks }

pub fn Times.of(self, method: Method) -> Ticks {
  match method {
    :enter => @enter
    :search => @search
    :cut => @cut
  }
}

// The drops that a method would get from a full flower.
spec fn prize(method: Method, tongue: Tongue, depth: Depth) -> Int {
  out_of_reach = if method == :enter and depth > tongue { depth - tongue } else { 0 }
  max(flower.capacity(depth) - out_of_reach, 0)
}

// She picks the method that promises the most nectar for her time, and the gentler one in a tie.
// The flower's nectar and holes have no part in it.
pub fn choose(tongue: Tongue, times: Times, depth: Depth) -> Method {
  claim every other: Method {
    (other == :cut and tongue >= depth)
      or prize(result, tongue, depth) * (flight_ticks + times.of(other))
        >= prize(other, tongue, depth) * (flight_ticks + times.of(result))
  }

  claim every gentler: Method {
    if Int(gentler) < Int(result) {
      prize(result, tongue, depth) * (flight_ticks + times.of(gentler))
        > prize(gentler, tongue, depth) * (flight_ticks + times.of(result))
    }
  }

  // She never bites a flower that she could empty from the front.
  claim if tongue >= depth { result != :cut }

  // She never goes in where there can't be a drop within her reach.
  claim if tongue + flower.capacity(depth) <= depth { result != :enter }

  full = flower.capacity(depth)
  in_reach = max(full - flower.shortfall(depth, tongue), 0)
  side_way: Method = if tongue < depth and times.cut < times.search { :cut } else { :search }
  if in_reach * (flight_ticks + times.of(side_way)) >= full * (flight_ticks + times.enter) {
    :enter
  } else {
    side_way
  }
}
