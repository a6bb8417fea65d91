// The year, which lasts a minute and a half. Moments in it are counted in ticks from the thaw.

pub const second = 60

pub const summer_begins = 4 * second
pub const autumn_begins = 74 * second
pub const seeds_fly = 78 * second
pub const winter_begins = 84 * second
pub const year = 90 * second

pub type Season = spring | summer | autumn | winter

pub fn season_at(tick: Int) -> Season {
  if tick < summer_begins { return :spring }
  if tick < autumn_begins { return :summer }
  if tick < winter_begins { :autumn } else { :winter }
}

pub fn seconds(ticks: Int) -> F32 { F32(ticks) / F32(second) }
