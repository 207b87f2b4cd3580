import random
import ./tests/helpers { only_planet, place, ring, system_of }

fn grown(star: Star, seed: Int, rules: Rules = Rules {}) -> System {
  var rng = random.new(seed)
  grow(star, Profile.typical(star).spread(star), edit rng, rules)
}

// Checks the rules in NOTES.md from the outside.
fn expect_sound(system: System) {
  planets = system.planets
  in_rings = system.disk.rings.sum(each => each.dust + each.gas)
  expect planets.sum(each => each.rock + each.ice + each.gas) + in_rings == system.starting_mass

  for at, world in planets {
    expect world.gas == 0 or world.rock + world.ice > system.rules.critical_mass
    if at > 0 {
      expect planets[at - 1].orbit.farthest() < world.orbit.nearest()
    }

    radius = world.orbit.radius
    swing = (radius * world.orbit.eccentricity).ceil_div(1000)
    for belt in system.belts() {
      expect belt.outer <= radius - swing or radius + swing < belt.inner
    }

    expect_whole_history(world)
  }

  expect_sound_satellites(system)
}

fn expect_sound_satellites(system: System) {
  // How far from the star the previous planet, its moons and its ring ever go.
  var previous_end = 0
  for at, around in system.satellites() {
    world = system.planets[at]
    (globe, moons) = (around.globe, around.moons)
    expect globe.rock + moons.sum(moon => moon.rock) + (around.ring?.rock else 0) == world.rock
    expect globe.ice + moons.sum(moon => moon.ice) + (around.ring?.ice else 0) == world.ice
    expect globe.gas == world.gas
    expect globe.gas == 0 or globe.rock + globe.ice > system.rules.critical_mass

    var extent: Int = around.ring?.outer else 0
    for moon in moons {
      expect max(extent, around.roche_limit) < moon.distance <= around.hold
      extent = moon.distance
    }

    expect previous_end < world.orbit.nearest() - extent
    previous_end = world.orbit.farthest() + extent
    for belt in system.belts() {
      expect belt.outer <= world.orbit.nearest() - extent or previous_end < belt.inner
    }
  }
}

// Replays the collisions, in which a body never loses mass and is never seen after it's absorbed.
fn expect_whole_history(world: Planet) {
  var masses = Map<Int, Int>(), absorbed = Set<Int>()
  expect world.collisions.map(each => each.during_seed).is_sorted()
  for collision in world.collisions {
    for body in [collision.survivor, collision.absorbed] {
      expect not absorbed.has(body.seed) and body.seed <= collision.during_seed
      expect body.mass >= (masses.get(body.seed) else 1)
    }

    if collision.absorbed.is_anchored {
      expect collision.survivor.is_anchored and collision.survivor.seed < collision.absorbed.seed
    } else if not collision.survivor.is_anchored {
      expect collision.survivor.mass >= collision.absorbed.mass
    }

    absorbed.add(collision.absorbed.seed)
    _ = masses.swap_remove(collision.absorbed.seed)
    masses[collision.survivor.seed] = collision.survivor.mass + collision.absorbed.mass
  }

  expect masses.all((seed, mass) => seed == world.seed and mass <= world.mass())
}

test "systems around ordinary stars keep the rules" {
  star = each(Star(0.1, 0.001), Star(1.0, 1.0), Star(8.0, 2000.0))
  spacing = each(Spacing.hill_radii(8), Spacing.percent(40), Spacing.gap(au))
  for seed in 0..10 {
    system = grown(star, seed, Rules { spacing })
    expect_sound(system)
    expect not system.planets.any(world => world.is_anchored)
  }
}

test "any disk and rules give a system that keeps the rules" (
  profile: Profile,
  rules: Rules,
  star_mass: StarMass,
  seed: Int,
) {
  star = Star(F64(star_mass) / F64(units.sun), 1.0)
  disk = Profile { ..profile, ring_count: 1 + profile.ring_count % 50 }.spread(star) catch _ {
    return
  }

  var rng = random.new(seed)
  expect_sound(grow(star, disk, edit rng, Rules { ..rules, seeds: rules.seeds % 50 }))
}

test "each seed that took root is a planet, or was absorbed once" (seed: u8) {
  star = Star(1.0, 1.0)
  var system = System(star, Profile.typical(star).spread(star)), rng = random.new(seed)
  var rooted = List<Int>()
  for number in 0..60 {
    if system.drop_random_seed(edit rng) is :took_root { rooted.push(number) }
  }

  absorbed = system.planets.flat_map(world => world.collisions.map(each => each.absorbed.seed))
  expect (absorbed + system.planets.map(world => world.seed)).sorted() == rooted
}

test "a home world among random seeds stays where it was put, whenever it's dropped" {
  star = Star(1.0, 1.0)
  disk = Profile.typical(star).spread(star)
  orbit = Orbit { radius: au, eccentricity: 17 }
  home_seed = each(0, 5, 20)
  var outweighed = 0
  for rng_seed in 0..100 {
    var system = System(star, disk), rng = random.new(rng_seed)
    for _ in 0..home_seed { _ = system.drop_random_seed(edit rng) }
    landing = system.drop_seed(orbit, is_anchored: true)
    for _ in 0..80 { _ = system.drop_random_seed(edit rng) }

    homes = system.planets.filter(world => world.is_anchored)
    expected: List<(Int, Orbit)> = if landing is :took_root { [(home_seed, orbit)] } else { [] }
    expect homes.map(home => (home.seed, home.orbit)) == expected
    expect_sound(system)
    outweighed += homes.sum(
      home => home.collisions.count(each => each.survivor.mass < each.absorbed.mass)
    )
  }

  // The anchor was put to the test.
  expect outweighed > 0
}

test "crowded anchors keep the rules, the first stays, and no ordinary body absorbs one" (
  seed: Int,
) {
  star = Star(1.0, 1.0)
  spacing = each(Spacing.hill_radii(11), Spacing.percent(50), Spacing.gap(au))
  disk = Profile { ..Profile.typical(star), ring_count: 100 }.spread(star)
  var system = System(star, disk, Rules { spacing }), rng = random.new(seed)
  var homes = Map<Int, Orbit>()
  for _ in 0..10 {
    number = system.seeds_dropped
    orbit = Orbit { radius: disk.rings[rng.below(100)].inner, eccentricity: rng.below(300) }
    if system.drop_seed(orbit, is_anchored: true) is not :no_dust { homes[number] = orbit }
    for _ in 0..4 { _ = system.drop_random_seed(edit rng) }
    expect_sound(system)
    if homes.keys().min() is some(first) {
      expect system.planets.any(world => world.seed == first and world.orbit == homes.get(first))
    }
  }

  for world in system.planets {
    expect homes.get(world.seed) == if world.is_anchored { world.orbit } else { none }
    for collision in world.collisions {
      expect homes.has(collision.survivor.seed) or not homes.has(collision.absorbed.seed)
    }
  }
}

test "the same random numbers grow the same system, and others grow another" {
  star = Star(1.0, 1.0)
  expect grown(star, 1) == grown(star, 1)
  expect grown(star, 1).planets != grown(star, 2).planets
}

test "with no seeds, the whole disk is one belt" {
  system = grown(Star(1.0, 1.0), 1, Rules { seeds: 0 })
  expect system.planets.is_empty()
  expect system.belts() == [Belt { inner: 300_000, outer: 45 * au, dust: 55 * earth }]
}

test "a disk with no rings or no dust grows nothing" {
  rings: List<Ring> = each([], [ring(au, 2 * au, 0, gas: earth)])
  var rng = random.new(1)
  system = grow(Star(1.0, 1.0), DustDisk(rings), edit rng)
  expect system.planets.is_empty() and system.belts().is_empty()
}

// This guards the defaults against a change that keeps the rules but makes systems dull.
test "the defaults give varied systems, around small and large stars" {
  star = each(Star(0.3, 0.012), Star(1.0, 1.0), Star(1.8, 11.0))
  systems = List.filled_by(100, seed => grown(star, seed))
  planets = systems.flat_map(system => system.planets)
  expect 700 <= planets.size <= 1400
  expect planets.sum(world => world.collisions.size) >= 100
  expect systems.count(system => not system.belts().is_empty()) >= 50
  expect planets.count(world => world.kind() is :rocky and world.climate() is :temperate) >= 50
  expect planets.count(world => world.kind() is :gas_giant) >= 30
  expect Set.of(planets.map(world => world.kind())).size >= 4
}

// The brightness is drawn apart from the mass, and both are spread over their orders of magnitude.
test "no shining star's typical disk starts beyond a temperate orbit" (seed: Int) {
  var rng = random.new(seed)
  star = Star(10.0.pow(rng.float() * 6.0 - 3.0), 10.0.pow(rng.float() * 20.0 - 14.0))
  profile = Profile.typical(star)
  expect profile.inner == 1 or star.temperature_at(profile.inner - 1) > 320.0

  // So a home at the Earth's warmth finds dust, unless that's beyond the disk.
  radius = (F64(au) * star.brightness.sqrt()).ceil().to_int() else panic("a finite distance")
  var system = System(star, profile.spread(star))
  expect system.drop_seed(Orbit { radius }, is_anchored: true)
    == if radius < profile.outer { :took_root } else { :no_dust }
}

test "the default rules are the ones that README.md lists" {
  expect Rules {} == Rules {
    spacing: :hill_radii(11),
    critical_mass: 5_000_000,
    seeds: 80,
    max_eccentricity: 350,
  }
}

test "a planet beyond the frost line is icy, however thinly its dust was spread" {
  star = Star(1.0, 1.0)
  ring_count = each(200_000, 1000)
  profile = Profile { inner: 38 * au, outer: 42 * au, dust: earth / 10, gas: 0, ring_count }
  var system = System(star, profile.spread(star))
  dusty = system.disk.rings[ring_count / 2..].first_where(each => each.dust > 0) else panic("dust")
  place(edit system, dusty.inner)
  expect system.planets.map(world => (world.kind(), world.rock, world.ice))
    == [(:icy, earth / 20, earth / 20)]
}

test "a wide ring that's mostly beyond the frost line makes an icy planet" {
  world = only_planet(system_of([ring(2 * au, 40 * au, earth)], seeds_at: [30 * au]))
  expect (world.kind(), world.rock, world.ice) == (:icy, 509_211, 490_789)
}

test "a ring is shared at the frost line rounded up to a whole unit" {
  // The line is at 63,320.6.
  star = Star(0.09, 0.00055)
  world = only_planet(system_of([ring(63_000, 64_000, earth)], seeds_at: [63_000], star: star))
  expect (world.rock, world.ice) == (660_500, 339_500)
}

test "rings that meet on the frost line aren't shared" {
  rings = [ring(2_600_000, 2_700_000, earth), ring(2_700_000, 2_800_000, earth)]
  world = only_planet(system_of(rings, seeds_at: [2_700_000]))
  expect (world.rock, world.ice) == (1_500_000, 500_000)
}

// A ring that's one unit wide can't cross the line, so those say what a wide one should give.
test "cutting a ring into narrow ones changes neither rock nor ice" (seed: Int) {
  var rng = random.new(seed)
  star = Star(1.0, rng.float() * 2e-7)
  inner = rng.between(500, 1000)
  width = rng.between(1, 200)
  density = rng.between(1, 10.pow(rng.below(13)))

  narrow = List.filled_by(width, at => ring(inner + at, inner + at + 1, density))
  var whole = system_of([ring(inner, inner + width, density * width)], star: star)
  var cut = system_of(narrow, star: star)

  // This orbit's reach takes in every ring at once.
  place(edit whole, inner, eccentricity: 400)
  place(edit cut, inner, eccentricity: 400)
  expect only_planet(whole).rock == only_planet(cut).rock
  expect only_planet(whole).ice == only_planet(cut).ice
}

test "a planet's farthest point is inside the next one's nearest, even if they all but touch" {
  // With 60,590, one orbit goes out to 32,907.05 units, and the next comes in to 32,907.6.
  star = Star(0.09, 0.00055)
  disk = Profile { ..Profile.typical(star), inner: 27_000 }.spread(star)
  var rng = random.new(each(60_590, 1637))
  planets = grow(star, disk, edit rng).planets
  for at in 1..planets.size {
    expect planets[at - 1].orbit.farthest() < planets[at].orbit.nearest()
  }
}
