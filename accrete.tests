// Tests of whole systems, as `grow` makes them. README.md says where the other tests are.
import random
import ./tests/helpers { ring }
import ./tests/soundness { expect_sound }

fn grown(star: Star, seed: Int, rules: Rules = Rules {}) -> System {
  var rng = random.new(seed)
  grow(star, Profile.typical(star).spread(star), edit rng, rules)
}

test "systems around ordinary stars keep the rules" {
  star = each(Star(0.1, 0.001), Star(1.0, 1.0), Star(8.0, 2000.0))
  spacing = each(Spacing.hill_radii(8), Spacing.percent(40), Spacing.gap(au))
  for seed in 0..10 {
    system = grown(star, seed, Rules { spacing })
    expect_sound(system)
    expect not system.planets.any(world => world.is_anchored)
  }
}

test "any disk and rules give a system that keeps the rules" (
  profile: Profile,
  rules: Rules,
  star_mass: StarMass,
  seed: Int,
) {
  star = Star(F64(star_mass) / F64(units.sun), 1.0)
  disk = Profile { ..profile, ring_count: 1 + profile.ring_count % 50 }.spread(star) catch _ {
    return
  }

  var rng = random.new(seed)
  expect_sound(grow(star, disk, edit rng, Rules { ..rules, seeds: rules.seeds % 50 }))
}

test "each seed that took root is a planet, or was absorbed once" (seed: u8) {
  star = Star(1.0, 1.0)
  var system = System(star, Profile.typical(star).spread(star)), rng = random.new(seed)
  var rooted = List<Int>()
  for number in 0..60 {
    if system.drop_random_seed(edit rng) is :took_root { rooted.push(number) }
  }

  absorbed = system.planets.flat_map(world => world.collisions.map(each => each.absorbed.seed))
  expect (absorbed + system.planets.map(world => world.seed)).sorted() == rooted
}

test "the same random numbers grow the same system, and others grow another" {
  star = Star(1.0, 1.0)
  expect grown(star, 1) == grown(star, 1)
  expect grown(star, 1).planets != grown(star, 2).planets
}

test "with no seeds, the whole disk is one belt" {
  system = grown(Star(1.0, 1.0), 1, Rules { seeds: 0 })
  expect system.planets.is_empty()
  expect system.belts() == [Belt { inner: 300_000, outer: 45 * au, dust: 55 * earth }]
}

test "a disk with no rings or no dust grows nothing" {
  rings: List<Ring> = each([], [ring(au, 2 * au, 0, gas: earth)])
  var rng = random.new(1)
  system = grow(Star(1.0, 1.0), DustDisk(rings), edit rng)
  expect system.planets.is_empty() and system.belts().is_empty()
}

// This guards the defaults against a change that keeps the rules but makes systems dull.
test "the defaults give varied systems, around small and large stars" {
  star = each(Star(0.3, 0.012), Star(1.0, 1.0), Star(1.8, 11.0))
  systems = List.filled_by(100, seed => grown(star, seed))
  planets = systems.flat_map(system => system.planets)
  expect 700 <= planets.size <= 1400
  expect planets.sum(world => world.collisions.size) >= 100
  expect systems.count(system => not system.belts().is_empty()) >= 50
  expect planets.count(world => world.kind() is :rocky and world.climate() is :temperate) >= 50
  expect planets.count(world => world.kind() is :gas_giant) >= 30
  expect Set.of(planets.map(world => world.kind())).size >= 4
}

test "the default rules are the ones that README.md lists" {
  expect Rules {} == Rules {
    spacing: :hill_radii(11),
    critical_mass: 5_000_000,
    seeds: 80,
    max_eccentricity: 350,
  }
}

test "a planet's farthest point is inside the next one's nearest, even if they all but touch" {
  // With 60,590, one orbit goes out to 32,907.05 units, and the next comes in to 32,907.6.
  star = Star(0.09, 0.00055)
  disk = Profile { ..Profile.typical(star), inner: 27_000 }.spread(star)
  var rng = random.new(each(60_590, 1637))
  planets = grow(star, disk, edit rng).planets
  for at in 1..planets.size {
    expect planets[at - 1].orbit.farthest() < planets[at].orbit.nearest()
  }
}
