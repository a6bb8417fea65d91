// The turning points of a summer, each of which is noted just once.
import ../rules/bee { Bee }
import ../rules/flower { Side }
import ./colony
import ./forager { Outcome }

pub type Kind = first_hole | first_follower | first_turncoat

// A bee's deed at a hole on this side.
pub data Milestone { kind: Kind, who: Size, side: Side }

// The milestone that this visit would be, if it were the first of its kind.
pub fn of(outcome: Outcome, bee: Bee) -> Milestone? {
  side = try outcome.visit.side_door()
  is_cut = outcome.visit is :cut(_)
  kind = try kind_of(is_cut, colony.of(bee), bee.habit(:cut).practice > 0)
  Milestone { kind, who: outcome.who, side }
}

// A follower is a short-tongued bee who uses a hole and has never cut one, and a turncoat is a
// long-tongued bee who uses one.
table kind_of(is_cut: Bool, from: colony.Colony, has_cut: Bool) -> Kind? {
  true  | _      | _     => :first_hole
  false | :long  | _     => :first_turncoat
  false | :short | false => :first_follower
  false | :short | true  => none
}
