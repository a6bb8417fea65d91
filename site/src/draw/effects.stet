// Turns what's happening in the world into motes. They keep no state, since the time since a thing
// happened says where its motes are.
import shading as s { Rgb, Vec2, direction, sin, smoothstep, vec2, white }
import ../life/calendar
import ../life/forager { Forager, Job, Outcome, trail_ticks }
import ../life/layout { Spot, millimeter }
import ../life/world { World, news_ticks }
import ../rules/flower { Side }
import ./colors
import ./flora
import ./light { Light }
import ./motes { Mote }
import ./seeds

const snowflakes = 900

pub fn in_the_air(world: World, light: Light) -> List<Mote> {
  var motes = List<Mote>()
  for forager in world.foragers {
    add_trail(edit motes, forager, world)
    if forager.task is :working(job) { add_crumbs(edit motes, job, light) }
  }

  for outcome in world.news { add_splash(edit motes, outcome, world.tick, light) }
  seeds.add_all(edit motes, world)
  add_snow(edit motes, light)
  motes
}

// A bee who has learned a side trails its color, and any other trails pollen, if she has some.
fn add_trail(edit motes: List<Mote>, forager: Forager, world: World) {
  guest = world.meadow.guests[forager.who]
  side = guest.bee.favorite_side()
  if side is none and guest.pollen is none { return }

  color = side.map(colors.of_side) else colors.pollen
  for point in forager.trail {
    if (point.at - forager.body.pose.at).length() < 3 * forager.body.pose.scale { continue }

    fresh = 1 - F32(world.tick - point.tick) / F32(trail_ticks)
    radius = (0.1 + fresh * 0.22) * forager.body.pose.scale + 0.01
    motes.push(Mote { form: :speck, at: point.at, radius, color, opacity: s.saturate(fresh * 1.5) })
  }
}

// Crumbs of petal fall from the jaws of a bee who's cutting.
fn add_crumbs(edit motes: List<Mote>, job: Job, light: Light) {
  :cut(side) = job.visit else return
  if job.elapsed < 20 or job.elapsed > job.ticks { return }

  spot = flora.swayed(layout.spots[job.plot], light)
  color = colors.of_depth(job.depth).mix(white, 0.4)
  for k in 0..5 {
    age = s.fract(calendar.seconds(job.elapsed) * 1.3 + F32(k) / 5)
    at = spot.hole(side) + vec2((s.random(k) - 0.5) * age * 5, age * age * 6) * spot.scale
    motes.push(Mote { form: :speck, at, radius: 0.22 * spot.scale, color, opacity: 1 - age * age })
  }
}

fn add_splash(edit motes: List<Mote>, outcome: Outcome, tick: Int, light: Light) {
  age = F32(tick - outcome.tick) / F32(news_ticks)
  spot = flora.swayed(layout.spots[outcome.plot], light)
  if outcome.set_seed {
    add_burst(
      edit motes,
      spot.point(0, F32(outcome.depth) * millimeter + 1),
      spot.scale,
      age,
      colors.pollen,
    )
  }

  side = outcome.visit.side_door() else return
  is_cut = outcome.visit is :cut(_)
  add_ripple(edit motes, spot, side, age, if is_cut { 6 } else { 2.5 })
  if is_cut {
    add_burst(edit motes, spot.hole(side), spot.scale, age, colors.of_depth(outcome.depth))
  }
}

// Specks that fly up and out, and then fall. `age` runs from 0 to 1.
fn add_burst(edit motes: List<Mote>, from: Vec2, scale: F32, age: F32, color: Rgb) {
  for k in 0..9 {
    thrown = direction(F32(k) * -0.36 - 0.13) * ((3 + s.random(k) * 3) * age.sqrt())
    at = from + (thrown + vec2(0, age * age * 3)) * scale
    motes.push(Mote {
      form: :speck,
      at,
      radius: 0.27 * scale,
      color,
      opacity: smoothstep(1, 0.4, age),
    })
  }
}

fn add_ripple(edit motes: List<Mote>, spot: Spot, side: Side, age: F32, size: F32) {
  radius = (0.8 + age.sqrt() * size) * spot.scale
  motes.push(Mote {
    form: :ring,
    at: spot.hole(side),
    radius,
    color: colors.of_side(side),
    opacity: 1 - age,
  })
}

fn add_snow(edit motes: List<Mote>, light: Light) {
  if light.dark == 0 { return }
  for k in 0..snowflakes {
    nearness = 0.3 + s.random(3 * k).powi(3)
    x = s.random(3 * k + 1) * 320 - 72 + sin(light.time + F32(k)) * 2 * nearness
    y = s.fract(s.random(3 * k + 2) + light.time * 0.1 * nearness) * 160 - 50
    motes.push(Mote {
      form: :speck,
      at: vec2(x, y),
      radius: 0.4 * nearness,
      color: white,
      opacity: light.dark * 0.8,
    })
  }
}
