import ./disk { Ring }
import ./planet { Body, Collision }
import ./units { Distance, au }

// Makes a system around the Sun, with a thin ring of dust at each radius.
fn system_of(dust: [(Distance, Mass)], rules: Rules = Rules {}, gas: Mass = 0) -> System {
  rings = dust.map(((inner, mass)) => Ring { inner, outer: inner + 10, dust: mass, gas })
  System(Star(1.0, 1.0), DustDisk(rings), rules)
}

fn System.drop_at(edit self, radii: [Distance]) {
  for radius in radii { expect @drop_seed(Orbit { radius }) == :took_root }
}

fn System.outline(self) -> List<(Int, Int, Int)> {
  @planets.map(planet => (planet.seed, planet.orbit.radius, planet.mass()))
}

test "planets with room are listed from the star outward" {
  var system = system_of([(au, 1), (2 * au, 2), (4 * au, 3), (8 * au, 4)])
  system.drop_at([4 * au, au, 2 * au])
  expect system.outline() == [(1, au, 1), (2, 2 * au, 2), (0, 4 * au, 3)]
  expect system.disk.dust == 4
}

test "a seed comes to nothing between rings, outside the disk or on a swept ring" {
  var system = system_of([(au, 1), (2 * au, 2)])
  system.drop_at([au])
  expect system.drop_seed(Orbit { radius: each(1, au, 2 * au - 1, 2 * au + 10) }) == :no_dust
  expect system.outline() == [(0, au, 1)] and system.seeds_dropped == 2
}

test "a merged body sweeps its new orbit" {
  var system =
    system_of([(au, 100), (1_500_000, 7), (2 * au, 100)], Rules { spacing: :gap(2 * au) })
  system.drop_at([au, 2 * au])
  expect system.outline() == [(0, 1_500_000, 207)]
}

test "one merger can set off another" {
  var system =
    system_of([(au, 10), (2 * au, 10), (2_900_000, 1)], Rules { spacing: :gap(1_500_000) })
  system.drop_at([au, 2_900_000, 2 * au])
  expect system.planets.size == 1
  expect system.planets[0].collisions.map(each => (each.survivor.seed, each.absorbed.seed))
    == [(2, 1), (2, 0)]
}

test "of two crowding planets that are equally near, the inner one is merged first" {
  var system = system_of([(au, 9), (2 * au, 1), (3 * au, 9)], Rules { spacing: :gap(1_500_000) })
  system.drop_at([au, 3 * au, 2 * au])
  expect system.outline() == [(0, 1_100_000, 10), (1, 3 * au, 9)]
}

test "a collision records the seed that set it off, and both bodies as they were" {
  var system = system_of([(au, 10), (2 * au, 30)], Rules { spacing: :gap(2 * au) })
  system.drop_at([au])
  expect system.drop_seed(Orbit { radius: 9 * au }) == :no_dust
  expect system.drop_seed(Orbit { radius: 2 * au, eccentricity: 100 }) == :took_root
  expect system.planets[0].collisions == [
    Collision {
      during_seed: 2,
      survivor: Body {
        seed: 2,
        orbit: Orbit { radius: 2 * au, eccentricity: 100 },
        mass: 30,
        dust: 30,
      },
      absorbed: Body { seed: 0, orbit: Orbit { radius: au }, mass: 10, dust: 10 },
    },
  ]
}

test "two giants that crowd each other merge, even if the planet between them has room" {
  dust: List<(Distance, Mass)> = [(au, 1000 * earth), (10 * au, 1), (100 * au, 1000 * earth)]
  var system = system_of(dust, Rules { spacing: :hill_radii(16) })
  system.drop_at([au, 10 * au])
  expect system.planets.size == 2
  system.drop_at([100 * au])
  expect system.planets[0].collisions[0].absorbed.seed == 2
}

test "crossing orbits merge, however loose the rule" {
  var system = system_of([(au, 1), (2 * au, 1)], Rules { spacing: :gap(1) })
  system.drop_at([au])
  expect system.drop_seed(Orbit { radius: 2 * au, eccentricity: 500 }) == :took_root
  expect system.outline() == [(0, 1_500_000, 2)]
}

test "two small bodies collect gas once a merger takes them over the critical mass" {
  rules = Rules { spacing: :percent(50) }
  var system = system_of([(au, 3 * earth), (1_200_000, 3 * earth)], rules, 10 * earth)
  system.drop_at([au])
  expect system.planets[0].gas == 0
  system.drop_at([1_200_000])
  expect system.planets.map(planet => planet.gas) == [earth + 1]
}

// Drops one random seed into each of many fresh disks. Every ring has dust, so the one planet that
// comes of it shows where it landed.
fn landings(rings: [Ring], max_eccentricity: Eccentricity = 0) -> List<Orbit> {
  fresh = System(Star(1.0, 1.0), DustDisk(rings), Rules { max_eccentricity })
  var rng = random.new(1)
  List.filled_by(4000, _ => {
    var system = copy fresh
    expect system.drop_random_seed(edit rng) == :took_root
    system.planets[0].orbit
  })
}

// Whether a count of landings is within four standard deviations of its share of them.
fn is_about(count: Int, share: F64) -> Bool {
  (F64(count) - 4000.0 * share).abs() <= 4.0 * (4000.0 * share * (1.0 - share)).sqrt()
}

test "a random seed is equally likely to land in each ring, whatever its width or dust" {
  rings = [
    Ring { inner: 1, outer: 2, dust: 1, gas: 0 },
    Ring { inner: au, outer: 2 * au, dust: 1000 * earth, gas: 0 },
    Ring { inner: 5 * au, outer: 5000 * au, dust: 1, gas: earth },
  ]

  orbits = landings(rings)
  for ring in rings {
    expect is_about(orbits.count(orbit => ring.inner <= orbit.radius < ring.outer), 1.0 / 3.0)
  }
}

test "a random seed is equally likely to land in each tenth of its ring" {
  tenth = each(1, au, 99_999 * au)
  orbits = landings([Ring { inner: 7, outer: 7 + 10 * tenth, dust: 1, gas: 0 }])
  for at in 0..10 {
    expect is_about(orbits.count(orbit => (orbit.radius - 7) / tenth == at), 0.1)
  }
}

test "random orbits go up to the rules' eccentricity, and rounder ones are likelier" {
  most = each(0, 1, 3, 350, 999)
  orbits = landings([Ring { inner: au, outer: 2 * au, dust: 1, gas: 0 }], most)
  for least in [1, most / 2, most * 9 / 10, most, most + 1] {
    // It's the lesser of two draws, so both have to be at least this.
    share = F64(most + 1 - least) / F64(most + 1)
    expect is_about(orbits.count(orbit => orbit.eccentricity >= least), share * share)
  }
}
