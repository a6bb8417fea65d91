import shading { direction }
import ../life/world { deep_seed, shallow_seed }
import ../rules/meadow
import ./aim { Picture, each_picture, light_of, pods_of }

// Places on a plot's blossom, or else on its pods or its stalk, or else on its lying seed.
fn Picture.parts_to_ring(self, plot: Plot) -> List<Vec2> {
  if @stem_on(plot) is some(stem) {
    if @blossoms.first_where(blossom => (blossom.base - stem.tip).length() < 0.01) is some(own) {
      return [own.base, own.base + vec2(0, -own.length / 2).rotate(direction(own.tilt)) * own.scale]
    }

    return pods_of(stem) + [stem.tip.mix(stem.root, 0.2)]
  }

  seed = @seed_on(plot) else return []
  [seed.at - vec2(0, seed.radius), seed.at + vec2(0, seed.radius)]
}

test "a plot's ring goes round its own blossom, or else its pods or stalk, or else its seed" {
  set_time_limit(4m)
  picture = each_picture()
  for plot in 0..meadow.plot_count {
    (world, light) = (picture.world, picture.light)
    aims = [Aim.inspect(plot), Aim.sow(plot, deep_seed)].map(aimed => of_aim(aimed, world, light))
    for ring in aims + of_card(plot, world, light).filter(mark => mark.color == white) {
      expect picture.parts_to_ring(plot).all(at => (at - ring.at).length() < ring.radius - 0.5)
    }
  }
}

test "the ring round a lying seed is in the part of the meadow that a card brings into view" {
  var world = World(7)
  for plot in 0..meadow.plot_count { world.sow(plot, shallow_seed) }
  for plot in 0..meadow.plot_count {
    (ring, part) = (of_aim(:inspect(plot), world, light_of(world)), extent_of(plot, shallow_seed))
    expect part.low.x < ring.at.x - ring.radius and ring.at.x + ring.radius < part.high.x
    expect min(ring.at.y + ring.radius, layout.size.y - 0.2) < part.high.y
  }
}
