// The viewer sows a seed.
part of world

// Whatever grew on the plot dies, and the seed takes its place. One that's sown too late to flower
// this year waits for the spring.
pub fn World.sow(edit self, plot: Plot, depth: Depth) {
  claim @meadow.flowers[plot] is none
  claim @plants[plot] is some(sown)
    and sown.depth == depth
    and sown.stage is :seed | :rising | :budding

  // It's the viewer's, and starts from nothing, with no credit for the last plant's seed.
  claim @plants[plot]?.origin == :sown and @plants[plot]?.has_collar == false
  claim if @biography(plot) returns life { life == Biography {} }

  claim meadow.differs_only_at(plot, old @meadow, @meadow) and @meadow.guests == old @meadow.guests
  claim every other: Plot {
    other == plot or identical(@plants[other], (old @plants)[other])
  }

  claim identical(self, World { ..old self, meadow: @meadow, plants: @plants })

  // It takes nothing from the record of the summer so far.
  claim @this_summer() == (old self).this_summer()

  // A seed, a shoot or a bud of this depth isn't set back, even if the viewer didn't sow it.
  keeps_growing = @plants[plot] is some(young)
    and young.depth == depth
    and young.stage is :seed | :rising | :budding
  if not keeps_growing {
    @meadow.wither(plot)
    @plants[plot] = Plant(depth, :sown, second / 3, replaces: plant.latest_growth(@plants[plot]))
  }

  if edit @plants[plot] is some(sown) { sown.adopt(@meadow.dead.size) }
}
