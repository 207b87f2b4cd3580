// Anchored home worlds, as a game sees them: worked examples first, and then drawn systems.
import accrete {
  Belt, Body, Collision, Landing, Orbit, Profile, Ring, Rules, Spacing, Star, System, au, earth,
}
import random
import ./helpers { anchor, home_rings, only_planet, outline, place, ring, system_of }
import ./soundness { expect_sound }

const heavy_neighbor_rings: List<Ring> = [
  ring(950_000, 1_050_000, earth),
  ring(1_150_000, 1_250_000, 3 * earth),
]

test "a merger moves an ordinary planet, but not an anchored one" {
  var anchored = system_of(home_rings, :percent(50)), ordinary = system_of(home_rings, :percent(50))
  anchor(edit anchored, au)
  place(edit anchored, 1_200_000, eccentricity: 100)
  expect outline(anchored) == [(0, au, 0, 1_200_000, true)]

  place(edit ordinary, au)
  place(edit ordinary, 1_200_000, eccentricity: 100)
  expect outline(ordinary) == [(0, 1_033_333, 16, 1_200_000, false)]
}

test "an anchored planet survives a heavier body, and makes a moon from it" {
  var system = system_of(heavy_neighbor_rings, :percent(50))
  anchor(edit system, au)
  place(edit system, 1_200_000)
  expect outline(system) == [(0, au, 0, 4 * earth, true)]

  survivor = Body {
    seed: 0,
    orbit: Orbit { radius: au },
    mass: earth,
    dust: earth,
    is_anchored: true,
  }

  absorbed = Body { seed: 1, orbit: Orbit { radius: 1_200_000 }, mass: 3 * earth, dust: 3 * earth }
  expect only_planet(system).collisions == [Collision { during_seed: 1, survivor, absorbed }]
  expect system.satellites()[0].moons.map(moon => (moon.seed, moon.distance, moon.rock, moon.ice))
    == [(1, 5293, 150_000, 0)]
}

test "after a merger, an anchored planet sweeps again from its own orbit" {
  belt = Belt { inner: 870_000, outer: 872_000, dust: earth / 10 }
  var rings = copy heavy_neighbor_rings
  rings.insert(0, ring(belt.inner, belt.outer, belt.dust))

  var anchored = system_of(rings, :percent(50)), ordinary = system_of(rings, :percent(50))
  anchor(edit anchored, au)
  expect anchored.belts().has(belt)
  place(edit anchored, 1_200_000)
  expect outline(anchored) == [(0, au, 0, 4_100_000, true)] and anchored.belts().is_empty()

  place(edit ordinary, au)
  place(edit ordinary, 1_200_000)
  expect outline(ordinary) == [(1, 1_150_000, 0, 4 * earth, false)] and ordinary.belts() == [belt]
}

test "an anchored seed survives an older and heavier planet" {
  rings = [ring(950_000, 1_050_000, earth / 5), ring(1_250_000, 1_350_000, 3 * earth)]
  var system = system_of(rings, :percent(50))
  place(edit system, 1_300_000)
  anchor(edit system, au, eccentricity: 20)
  expect outline(system) == [(1, au, 20, 3_200_000, true)]
}

test "an anchored seed that finds no dust uses up a number, and anchors nothing" {
  var system = system_of(home_rings, :percent(50))
  place(edit system, au)
  expect system.drop_seed(Orbit { radius: au }, is_anchored: true) == :no_dust
  place(edit system, 1_200_000)
  expect outline(system) == [(0, 1_033_333, 0, 1_200_000, false)]
  expect only_planet(system).collisions.map(each => each.absorbed.seed) == [2]
}

test "several planets can be anchored" {
  far_rings = [ring(3_900_000, 4_100_000, 2 * earth), ring(4_900_000, 5_100_000, earth / 2)]
  var system = system_of(home_rings + far_rings, :percent(50))
  anchor(edit system, au)
  anchor(edit system, 5 * au)
  place(edit system, 1_200_000)
  place(edit system, 4 * au)
  expect outline(system) == [(0, au, 0, 1_200_000, true), (1, 5 * au, 0, 2_500_000, true)]
  expect (system.planets[1].rock, system.planets[1].ice) == (1_250_000, 1_250_000)
}

test "an anchored planet can gain gas, and change its kind" {
  rings = [ring(950_000, 1_050_000, earth), ring(1_150_000, 1_250_000, 6 * earth, 10 * earth)]
  var system = system_of(rings, :percent(50))
  anchor(edit system, au)
  expect only_planet(system).kind() == :rocky
  place(edit system, 1_200_000)
  expect outline(system) == [(0, au, 0, 11_000_001, true)]

  home = only_planet(system)
  expect (home.kind(), home.rock, home.gas) == (:gas_dwarf, 7 * earth, 4_000_001)
}

test "an anchored planet gains the history of what it absorbs" {
  rings = [
    ring(950_000, 1_050_000, earth / 5),
    ring(1_250_000, 1_350_000, 3 * earth),
    ring(1_550_000, 1_650_000, earth),
  ]
  var system = system_of(rings, :percent(50))
  place(edit system, 1_300_000)
  place(edit system, 1_600_000)
  anchor(edit system, au)
  expect outline(system) == [(2, au, 0, 4_200_000, true)]
  expect only_planet(system).collisions.map(each => (each.survivor.seed, each.absorbed.seed))
    == [(0, 1), (2, 0)]
}

// The spacing rule outranks an anchor.
test "of two anchored planets that crowd each other, the older stays, whatever they weigh" {
  dust = each(earth - 1, earth, earth + 1)
  rings = [ring(950_000, 1_050_000, earth), ring(1_150_000, 1_250_000, dust)]
  var system = system_of(rings, :percent(50))
  anchor(edit system, au, eccentricity: 10)
  second = Orbit { radius: 1_200_000, eccentricity: 20 }
  expect system.drop_seed(second, is_anchored: true) == :anchor_lost
  expect outline(system) == [(0, au, 10, earth + dust, true)]
  expect only_planet(system).collisions.map(each => (each.absorbed.seed, each.absorbed.is_anchored))
    == [(1, true)]
}

test "under the Hill rule, two anchored planets can outgrow the room between them" {
  rings = [
    ring(950_000, 1_050_000, earth),
    ring(1_250_000, 1_350_000, earth),
    ring(1_550_000, 1_650_000, 30 * earth),
  ]
  var system = system_of(rings, :hill_radii(11))
  anchor(edit system, au)
  anchor(edit system, 1_300_000)
  expect system.planets.size == 2

  expect system.drop_seed(Orbit { radius: 1_600_000 }) == :anchor_lost
  expect outline(system) == [(0, au, 0, 32 * earth, true)]
  expect only_planet(system).collisions.map(each => (each.survivor.seed, each.absorbed.seed))
    == [(1, 2), (0, 1)]
}

test "a seed that crowds a home answers that an anchor was lost, but only if it was anchored" {
  is_anchored = each(true, false)
  var system = system_of(home_rings, :percent(50))
  anchor(edit system, au)
  expect system.drop_seed(Orbit { radius: 1_200_000 }, is_anchored)
    == if is_anchored { :anchor_lost } else { :took_root }
  expect outline(system) == [(0, au, 0, 1_200_000, true)]
}

test "a random seed that brings two homes to merge answers that an anchor was lost" {
  star = Star(1.0, 1.0)
  var system = System(star, Profile.typical(star).spread(star)), rng = random.new(8)
  anchor(edit system, au)
  anchor(edit system, 1_200_000)
  var losses = List<Int>()
  for seed in 2..82 {
    if system.drop_random_seed(edit rng) is :anchor_lost { losses.push(seed) }
  }

  expect system.planets.filter(planet => planet.is_anchored).map(home => home.seed) == [0]
  expect losses == [5]
}

test "a tiny latecomer can't take the first home, even once it's the heavier" {
  rings = [
    ring(950_000, 1_050_000, earth),
    ring(1_350_000, 1_450_000, earth / 1000),
    ring(1_650_000, 1_750_000, 3 * earth),
  ]
  var system = system_of(rings, :percent(50))
  anchor(edit system, au)
  place(edit system, 1_700_000)
  expect system.drop_seed(Orbit { radius: 1_400_000 }, is_anchored: true) == :anchor_lost
  expect outline(system) == [(0, au, 0, 4_001_000, true)]

  last = only_planet(system).collisions.last() else panic("a collision")
  expect (last.survivor.seed, last.survivor.mass) == (0, earth)
  expect (last.absorbed.seed, last.absorbed.mass) == (2, 3_001_000)
}

test "the first home survives a later one that an ordinary seed has made heavier" {
  rings = [
    ring(990_000, 1_010_000, earth),
    ring(1_190_000, 1_210_000, 2 * earth),
    ring(1_390_000, 1_410_000, 10 * earth),
  ]

  var system = system_of(rings, :hill_radii(11))
  anchor(edit system, au)
  anchor(edit system, 1_200_000)
  expect system.planets.size == 2

  expect system.drop_seed(Orbit { radius: 1_400_000 }) == :anchor_lost
  expect outline(system) == [(0, au, 0, 13 * earth, true)]
  expect system.drop_seed(Orbit { radius: 1_400_000 }) == :no_dust
}

test "a drop reports a lost anchor, even if the last body that it absorbs is ordinary" {
  rings = [
    ring(790_000, 810_000, earth),
    ring(990_000, 1_010_000, earth),
    ring(1_190_000, 1_210_000, 10 * earth),
  ]

  var system = system_of(rings)
  anchor(edit system, au)
  place(edit system, 800_000)
  expect system.planets.size == 2

  expect system.drop_seed(Orbit { radius: 1_200_000 }, is_anchored: true) == :anchor_lost
  expect outline(system) == [(0, au, 0, 12 * earth, true)]
  expect only_planet(system).collisions.map(each => (each.absorbed.seed, each.during_seed))
    == [(2, 2), (1, 2)]
}

test "one drop can lose two anchors" {
  rings = [
    ring(990_000, 1_010_000, earth),
    ring(1_190_000, 1_210_000, 2 * earth),
    ring(1_390_000, 1_410_000, 30 * earth),
  ]

  var system = system_of(rings)
  anchor(edit system, au)
  anchor(edit system, 1_200_000)
  expect system.drop_seed(Orbit { radius: 1_400_000 }, is_anchored: true) == :anchor_lost
  expect outline(system) == [(0, au, 0, 33 * earth, true)]

  collisions = only_planet(system).collisions
  expect collisions.map(each => (each.survivor.seed, each.absorbed.seed)) == [(1, 2), (0, 1)]
  expect collisions.all(each => each.absorbed.is_anchored and each.during_seed == 2)
  expect system.satellites()[0].moons.map(moon => (moon.seed, moon.distance, moon.rock))
    == [(1, 10_695, 1_600_000)]
}

test "the first anchor is the first that takes root, and not the first that's dropped" {
  var system = system_of([ring(990_000, 1_010_000, earth), ring(1_190_000, 1_210_000, 10 * earth)])
  expect system.drop_seed(Orbit { radius: 3 * au }, is_anchored: true) == :no_dust
  anchor(edit system, au)
  expect system.drop_seed(Orbit { radius: 1_200_000 }, is_anchored: true) == :anchor_lost
  expect outline(system) == [(1, au, 0, 11 * earth, true)]
}

test "by default Jupiter absorbs Saturn, and closer spacing keeps both" {
  (spacing, landing, count) =
    each((Rules {}.spacing, Landing.anchor_lost, 1), (Spacing.hill_radii(7), Landing.took_root, 2))

  rings = [ring(5_153_000, 5_253_000, 318 * earth), ring(9_487_000, 9_587_000, 95 * earth)]
  var system = system_of(rings, spacing)
  anchor(edit system, 5_203_000, eccentricity: 48)
  saturn = Orbit { radius: 9_537_000, eccentricity: 54 }
  expect system.drop_seed(saturn, is_anchored: true) == landing
  expect system.planets.size == count and system.planets[0].seed == 0
}

test "a home world among random seeds stays where it was put, whenever it's dropped" {
  star = Star(1.0, 1.0)
  disk = Profile.typical(star).spread(star)
  orbit = Orbit { radius: au, eccentricity: 17 }
  home_seed = each(0, 5, 20)
  var outweighed = 0
  for rng_seed in 0..100 {
    var system = System(star, disk), rng = random.new(rng_seed)
    for _ in 0..home_seed { _ = system.drop_random_seed(edit rng) }
    landing = system.drop_seed(orbit, is_anchored: true)
    for _ in 0..80 { _ = system.drop_random_seed(edit rng) }

    homes = system.planets.filter(world => world.is_anchored)
    expected: List<(Int, Orbit)> = if landing is :took_root { [(home_seed, orbit)] } else { [] }
    expect homes.map(home => (home.seed, home.orbit)) == expected
    expect_sound(system)
    outweighed += homes.sum(
      home => home.collisions.count(each => each.survivor.mass < each.absorbed.mass)
    )
  }

  // The anchor was put to the test.
  expect outweighed > 0
}

test "crowded anchors keep the rules, the first stays, and no ordinary body absorbs one" (
  seed: Int,
) {
  star = Star(1.0, 1.0)
  spacing = each(Spacing.hill_radii(11), Spacing.percent(50), Spacing.gap(au))
  disk = Profile { ..Profile.typical(star), ring_count: 100 }.spread(star)
  var system = System(star, disk, Rules { spacing }), rng = random.new(seed)
  var homes = Map<Int, Orbit>()
  for _ in 0..10 {
    number = system.seeds_dropped
    orbit = Orbit { radius: disk.rings[rng.below(100)].inner, eccentricity: rng.below(300) }
    if system.drop_seed(orbit, is_anchored: true) is not :no_dust { homes[number] = orbit }
    for _ in 0..4 { _ = system.drop_random_seed(edit rng) }
    expect_sound(system)
    if homes.keys().min() is some(first) {
      expect system.planets.any(world => world.seed == first and world.orbit == homes.get(first))
    }
  }

  for world in system.planets {
    expect homes.get(world.seed) == if world.is_anchored { world.orbit } else { none }
    for collision in world.collisions {
      expect homes.has(collision.survivor.seed) or not homes.has(collision.absorbed.seed)
    }
  }
}
