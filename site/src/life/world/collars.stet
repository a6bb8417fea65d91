// The viewer puts a collar on a plant, or takes it off.
part of world

// Whether the plot has a plant that can gain or lose a collar. Once the seeds have flown, any but
// the viewer's own seed will be gone by spring, and its collar with it.
pub fn World.can_collar(self, plot: Plot) -> Bool {
  wearer = @plants[plot] else return false
  @tick < calendar.seeds_fly or (wearer.stage == :seed and wearer.origin == :sown)
}

// Puts a collar on the plot's plant, or takes it off. The bees only notice on their next tick.
pub fn World.toggle_collar(edit self, plot: Plot) {
  claim identical(self, World { ..old self, plants: @plants })
  spec is_sown_seed = old @plants[plot]?.stage == :seed and old @plants[plot]?.origin == :sown
  claim if @tick < calendar.seeds_fly or is_sown_seed {
    identical(@plants[plot], (old @plants)[plot].map(was => was.with_collar(not was.has_collar)))
  } else {
    identical(self, old self)
  }

  claim every other: Plot {
    other == plot or identical(@plants[other], (old @plants)[other])
  }

  if not @can_collar(plot) { return }
  if edit @plants[plot] is some(wearer) { wearer.set_collar(not wearer.has_collar) }
}
