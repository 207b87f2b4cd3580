// Checks a system against the rules that must always hold, from the outside.
import accrete { Planet, System }

pub fn expect_sound(system: System) {
  planets = system.planets
  in_rings = system.disk.rings.sum(ring => ring.dust + ring.gas)
  expect planets.sum(each => each.rock + each.ice + each.gas) + in_rings == system.starting_mass

  for at, world in planets {
    expect world.gas == 0 or world.rock + world.ice > system.rules.critical_mass
    if at > 0 {
      expect planets[at - 1].orbit.farthest() < world.orbit.nearest()
    }

    radius = world.orbit.radius
    swing = (radius * world.orbit.eccentricity).ceil_div(1000)
    for belt in system.belts() {
      expect belt.outer <= radius - swing or radius + swing < belt.inner
    }

    expect_whole_history(world)
  }

  expect_sound_satellites(system)
}

fn expect_sound_satellites(system: System) {
  // How far from the star the previous planet, its moons and its ring ever go.
  var previous_end = 0
  for at, around in system.satellites() {
    world = system.planets[at]
    (globe, moons) = (around.globe, around.moons)
    expect globe.rock + moons.sum(moon => moon.rock) + (around.ring?.rock else 0) == world.rock
    expect globe.ice + moons.sum(moon => moon.ice) + (around.ring?.ice else 0) == world.ice
    expect globe.gas == world.gas
    expect globe.gas == 0 or globe.rock + globe.ice > system.rules.critical_mass

    var extent: Int = around.ring?.outer else 0
    for moon in moons {
      expect max(extent, around.roche_limit) < moon.distance <= around.hold
      extent = moon.distance
    }

    expect previous_end < world.orbit.nearest() - extent
    previous_end = world.orbit.farthest() + extent
    for belt in system.belts() {
      expect belt.outer <= world.orbit.nearest() - extent or previous_end < belt.inner
    }
  }
}

// Replays the collisions, in which a body never loses mass and is never seen after it's absorbed.
fn expect_whole_history(world: Planet) {
  var masses = Map<Int, Int>(), absorbed = Set<Int>()
  expect world.collisions.map(each => each.during_seed).is_sorted()
  for collision in world.collisions {
    for body in [collision.survivor, collision.absorbed] {
      expect not absorbed.has(body.seed) and body.seed <= collision.during_seed
      expect body.mass >= (masses.get(body.seed) else 1)
    }

    if collision.absorbed.is_anchored {
      expect collision.survivor.is_anchored and collision.survivor.seed < collision.absorbed.seed
    } else if not collision.survivor.is_anchored {
      expect collision.survivor.mass >= collision.absorbed.mass
    }

    absorbed.add(collision.absorbed.seed)
    _ = masses.swap_remove(collision.absorbed.seed)
    masses[collision.survivor.seed] = collision.survivor.mass + collision.absorbed.mass
  }

  expect masses.all((seed, mass) => seed == world.seed and mass <= world.mass())
}
