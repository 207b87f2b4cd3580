// Compares the package with a slow, plain version of the rules in README.md, after every seed. The
// model looks at every ring and every planet each time, and calls none of the package's code.
import accrete { DustDisk, Orbit, Profile, Ring, Rules, Spacing, Star, System, au, earth }
import random

data World { seed: Int, radius: Int, eccentricity: Int, rock: Int, ice: Int, gas: Int, hits: Int }

fn World.mass(self) -> Int { @rock + @ice + @gas }

data Model { star_mass: Int, brightness: F64, rules: Rules, rings: List<Ring>, worlds: List<World> }

fn Model.drop(edit self, seed: Int, orbit: Orbit) {
  if not @rings.any(ring => ring.inner <= orbit.radius < ring.outer and ring.dust > 0) { return }
  var world = World {
    seed,
    radius: orbit.radius,
    eccentricity: orbit.eccentricity,
    rock: 0,
    ice: 0,
    gas: 0,
    hits: 0,
  }

  loop {
    while @gather(edit world) {}
    crowding = @worlds.filter(other => @are_crowded(world, other))
    other = crowding.min_by(each => (each.radius - world.radius).abs()) else break
    @worlds.retain(each => each.seed != other.seed)
    world = joined(world, other)
  }

  @worlds.push(world)
  @worlds.sort_by(each => each.radius)
}

// Makes one pass over the rings, and says whether the world gained anything.
fn Model.gather(edit self, edit world: World) -> Bool {
  before = world.mass()
  pull = (F64(before) / F64(@star_mass)).sqrt().sqrt()
  margin = (F64(world.radius) * (0.08 + pull)).floor().to_int() else panic("a finite reach")
  swing = (world.radius * world.eccentricity).ceil_div(1000) + margin
  low = world.radius - swing
  high = world.radius + swing

  for edit ring in @rings {
    if ring.outer <= low or ring.inner > high { continue }
    ice = if F64(ring.inner) >= 2.7e6 * @brightness.sqrt() { ring.dust / 2 } else { 0 }
    world.ice += ice
    world.rock += ring.dust - ice
    ring.dust = 0
  }

  excess = world.rock + world.ice - @rules.critical_mass
  for edit ring in @rings {
    if excess <= 0 or ring.outer <= low or ring.inner > high { continue }

    // Rounding can leave a merged world a unit over its limit, and it never gives gas back.
    room = max(excess * excess / 1_000_000 + 1 - world.gas, 0)
    gas = min(ring.gas, room)
    world.gas += gas
    ring.gas -= gas
  }

  world.mass() > before
}

fn Model.are_crowded(self, a: World, b: World) -> Bool {
  gap = (a.radius - b.radius).abs()
  if gap * 1000 <= a.radius * a.eccentricity + b.radius * b.eccentricity { return true }
  match @rules.spacing {
    :gap(least) => gap < least
    :percent(percent) => gap * 100 < percent * min(a.radius, b.radius)
    :hill_radii(count) => {
      share = F64(a.mass() + b.mass()) / (3.0 * F64(@star_mass))
      F64(gap) < F64(count) * share.cbrt() * F64(a.radius + b.radius) / 2.0
    }
  }
}

fn joined(a: World, b: World) -> World {
  total = a.mass() + b.mass()
  World {
    seed: if (a.mass(), -a.seed) > (b.mass(), -b.seed) { a.seed } else { b.seed },
    radius: (a.radius * a.mass() + b.radius * b.mass()) / total,
    eccentricity: (a.eccentricity * a.mass() + b.eccentricity * b.mass()) / total,
    rock: a.rock + b.rock,
    ice: a.ice + b.ice,
    gas: a.gas + b.gas,
    hits: a.hits + b.hits + 1,
  }
}

fn expect_agreement(star: Star, disk: DustDisk, rules: Rules, orbits: [Orbit]) {
  var system = System(star, disk, rules)
  var model = Model {
    star_mass: star.mass,
    brightness: star.brightness,
    rules,
    rings: disk.rings,
    worlds: [],
  }

  for seed, orbit in orbits {
    _ = system.drop_seed(orbit)
    model.drop(seed, orbit)
    expect system.disk.rings == model.rings
    expect model.worlds == system.planets.map(planet => World {
      seed: planet.seed,
      radius: planet.orbit.radius,
      eccentricity: planet.orbit.eccentricity,
      rock: planet.rock,
      ice: planet.ice,
      gas: planet.gas,
      hits: planet.collisions.size,
    })
  }
}

test "it agrees with the model on a typical disk" {
  spacing = each(Spacing.hill_radii(11), Spacing.percent(45), Spacing.gap(au / 2))
  star = each(Star(0.3, 0.012), Star(1.0, 1.0))
  disk = Profile { ..Profile.typical(star), ring_count: 200 }.spread(star)
  var rng = random.new(1)
  for _ in 0..15 {
    orbits = List.filled_by(50, _ => {
      Orbit { radius: disk.rings[rng.below(200)].inner, eccentricity: rng.below(300) }
    })

    expect_agreement(star, disk, Rules { spacing }, orbits)
  }
}

// These are small, so that ties, exact fits and empty rings are common.
type Few = Int where 0 <= it <= 5
type Near = Int where 1 <= it <= 30
type SmallRing { gap: Few, extra_width: Few, dust: Few, gas: Few }
type SmallSeed { radius: Near, tenths: Few }

test "it agrees with the model on tiny disks" (
  shapes: List<SmallRing>,
  seeds: List<SmallSeed>,
  critical_mass: Few,
  least: Near,
) {
  var rings = List<Ring>(), edge = 1
  for shape in shapes {
    inner = edge + shape.gap / 4
    edge = inner + 1 + shape.extra_width
    rings.push(Ring { inner, outer: edge, dust: shape.dust, gas: shape.gas })
  }

  rules = Rules { spacing: each(Spacing.gap(least), Spacing.percent(least * 10)), critical_mass }
  orbits = seeds.map(seed => Orbit { radius: seed.radius, eccentricity: seed.tenths * 100 })

  // This star weighs 3,329 units, and its frost line is at 8.5.
  expect_agreement(Star(1e-8, 1e-11), DustDisk(rings), rules, orbits)
}

test "a merged world that's over its gas limit keeps its gas" {
  rings = [
    Ring { inner: 6, outer: 7, dust: 1, gas: 1 },
    Ring { inner: 8, outer: 9, dust: 1, gas: 1 },
  ]
  orbits = [Orbit { radius: 6 }, Orbit { radius: 8 }]
  rules = Rules { spacing: :gap(3), critical_mass: 0 }
  expect_agreement(Star(1e-8, 1e-11), DustDisk(rings), rules, orbits)
}
