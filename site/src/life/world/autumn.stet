// The end of a summer, when its seeds fly and its account is written.
part of world

// The almanac goes back this many summers.
const remembered_summers = 200

fn World.go_to_seed(edit self) {
  // No flower still holds seed that would be left behind.
  proved require every place in @meadow.flowers { place is none }

  claim @seedlings == offspring_of(old @meadow.seeds, old @rng)
  claim @history.last() is some(summer)
    and summer.year == @year
    and every account in summer.accounts { account.is_true_of(@meadow.dead, @seedlings) }
  claim identical(self, World { ..old self, seedlings: @seedlings, history: @history, rng: @rng })

  summer = @this_summer()
  landings = wind.scatter(@meadow.seeds, edit @rng)
  @seedlings = heredity.sprout(landings, edit @rng)
  @history.push(summer.with_accounts(@meadow, landings, @seedlings))
  if @history.size > remembered_summers { _ = @history.remove(0) }
}

// What the wind makes of these seeds, with this luck. A claim can't call `scatter`, so it calls
// this.
fn offspring_of(seeds: [Seed], luck: Rng) -> List<Seedling?> {
  var rng = copy luck
  heredity.sprout(wind.scatter(seeds, edit rng), edit rng)
}
