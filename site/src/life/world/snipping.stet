// The viewer cuts a hole.
part of world

pub fn World.snip(edit self, plot: Plot, side: Side) {
  claim if old @plants[plot]?.has_collar == true {
    identical(self, old self)
  } else {
    @meadow.has_hole(plot, side) == (old @meadow.flowers[plot] is not none)
  }

  claim @meadow.has_hole(plot, side.opposite()) == (old @meadow).has_hole(plot, side.opposite())
  claim @meadow.seed_count(plot) == (old @meadow).seed_count(plot)
  claim meadow.differs_only_at(plot, old @meadow, @meadow) and @meadow.guests == old @meadow.guests
  claim @meadow.flowers[plot]?.nectar == (old @meadow).flowers[plot]?.nectar
  claim identical(self, World { ..old self, meadow: @meadow, holes: @holes })

  if is_collared(@plants[plot]) or @meadow.flowers[plot]?.has_hole(side) != false { return }
  @meadow.snip(plot, side)
  @count_hole(side)
}
