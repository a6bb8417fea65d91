// How the page speaks of bees and flowers.
import ../life/account { Crop }
import ../life/forager { Task }
import ../life/plant { Origin }
import ../rules/bee { Visit }
import ../rules/flower { Depth, shape_of }
import ../rules/habits { Method }

const names: List<Text> = [
  "Bramble", "Sorrel", "Tansy", "Clover", "Juniper", "Poppy", "Hazel", "Bryony", "Fern", "Myrtle",
  "Willow", "Posy", "Olive", "Nettle", "Saffron", "Ivy", "Marigold", "Teasel", "Rue", "Linden",
  "Heather", "Burdock", "Pansy", "Laurel", "Thistle", "Daphne", "Yarrow", "Flora", "Senna",
]

// There are more names than bees, so no two share one in the same summer.
pub fn name_of(who: Size, year: Int) -> Text { names[(who + 7 * (year - 1)).floor_mod(names.size)] }

pub table label_of(method: Method) -> Str {
  :enter  => "Going in"
  :search => "Searching"
  :cut    => "Cutting"
}

pub fn doing(task: Task) -> Text {
  match task {
    :resting(_) => "Asleep in the nest"
    :roaming(_) => "Looking for a free flower"
    :homing => "Going home"
    :approaching(job) => "Flying to a {shape_of(job.depth).name} flower"
    :working(job) => at_flower(job.visit, job.progress())
  }
}

// The words don't give away what she has yet to find out.
fn at_flower(visit: Visit, progress: F32) -> Text {
  match visit {
    :enter => "Going in by the front"
    :cut(side) => "Cutting a hole on the {side.name}"
    :find(side, _) if progress > 0.8 => "Drinking from a hole on the {side.name}"
    :find(side, went_round) =>
      looking(if went_round and progress < 0.5 { side.opposite() } else { side })
    :miss(first) => looking(if progress < 0.5 { first } else { first.opposite() })
  }
}

fn looking(side: flower.Side) -> Text { "Feeling for a hole on the {side.name}" }

pub fn origin_of(origin: Origin) -> Text {
  match origin {
    :first_meadow => "From the first meadow"
    :sown => "From your sowing"
    :stray => "From a stray seed that blew in"
    :bred(mother, father) =>
      "From the seed of {a_depth(mother)} mother and {a_depth(father)} father"
  }
}

pub fn a_depth(depth: Depth) -> Text { "{if depth is 8 | 11 { "an" } else { "a" }} {depth} mm" }

pub fn seeds_each(crop: Crop) -> Text {
  tenths = crop.tenths_each() else return "–"
  "{tenths / 10}.{tenths % 10}"
}

expect at_flower(:find(:left, true), 0.2) == "Feeling for a hole on the right"
expect at_flower(:find(:left, true), 0.9) == "Drinking from a hole on the left"
expect at_flower(:miss(:left), 0.9) == "Feeling for a hole on the right"

expect seeds_each(Crop { blossoms: 4, seeds: 9 }) == "2.3"
expect seeds_each(Crop { blossoms: 20, seeds: 7 }) == "0.4"
expect seeds_each(Crop { blossoms: 0, seeds: 0 }) == "–"

expect origin_of(:stray) == "From a stray seed that blew in"
expect origin_of(:bred(11, 8)) == "From the seed of an 11 mm mother and an 8 mm father"
