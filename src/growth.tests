import ./disk { Ring }
import ./planet { Body, Collision }
import ./units { au }
import /tests/helpers { outline, place, ring, system_of }

test "planets with room are listed from the star outward" {
  rings = [
    ring(au, au + 10, 1),
    ring(2 * au, 2 * au + 10, 2),
    ring(4 * au, 4 * au + 10, 3),
    ring(8 * au, 8 * au + 10, 4),
  ]

  system = system_of(rings, seeds_at: [4 * au, au, 2 * au])
  expect outline(system)
    == [(1, au, 0, 1, false), (2, 2 * au, 0, 2, false), (0, 4 * au, 0, 3, false)]
  expect system.disk.dust == 4
}

test "a seed comes to nothing between rings, outside the disk or on a swept ring" {
  var system = system_of([ring(au, au + 10, 1), ring(2 * au, 2 * au + 10, 2)], seeds_at: [au])
  expect system.drop_seed(Orbit { radius: each(1, au, 2 * au - 1, 2 * au + 10) }) == :no_dust
  expect outline(system) == [(0, au, 0, 1, false)] and system.seeds_dropped == 2
}

test "a merged body sweeps its new orbit" {
  rings = [ring(au, au + 10, 100), ring(1_500_000, 1_500_010, 7), ring(2 * au, 2 * au + 10, 100)]
  system = system_of(rings, :gap(2 * au), seeds_at: [au, 2 * au])
  expect outline(system) == [(0, 1_500_000, 0, 207, false)]
}

test "one merger can set off another" {
  rings = [ring(au, au + 10, 10), ring(2 * au, 2 * au + 10, 10), ring(2_900_000, 2_900_010, 1)]
  system = system_of(rings, :gap(1_500_000), seeds_at: [au, 2_900_000, 2 * au])
  expect system.planets.size == 1
  expect system.planets[0].collisions.map(each => (each.survivor.seed, each.absorbed.seed))
    == [(2, 1), (2, 0)]
}

test "of two crowding planets that are equally near, the inner one is merged first" {
  rings = [ring(au, au + 10, 9), ring(2 * au, 2 * au + 10, 1), ring(3 * au, 3 * au + 10, 9)]
  system = system_of(rings, :gap(1_500_000), seeds_at: [au, 3 * au, 2 * au])
  expect outline(system) == [(0, 1_100_000, 0, 10, false), (1, 3 * au, 0, 9, false)]
}

test "a collision records the seed that set it off, and both bodies as they were" {
  rings = [ring(au, au + 10, 10), ring(2 * au, 2 * au + 10, 30)]
  var system = system_of(rings, :gap(2 * au), seeds_at: [au])
  expect system.drop_seed(Orbit { radius: 9 * au }) == :no_dust
  place(edit system, 2 * au, eccentricity: 100)
  expect system.planets[0].collisions == [
    Collision {
      during_seed: 2,
      survivor: Body {
        seed: 2,
        orbit: Orbit { radius: 2 * au, eccentricity: 100 },
        mass: 30,
        dust: 30,
      },
      absorbed: Body { seed: 0, orbit: Orbit { radius: au }, mass: 10, dust: 10 },
    },
  ]
}

test "two giants that crowd each other merge, even if the planet between them has room" {
  rings = [
    ring(au, au + 10, 1000 * earth),
    ring(10 * au, 10 * au + 10, 1),
    ring(100 * au, 100 * au + 10, 1000 * earth),
  ]

  var system = system_of(rings, :hill_radii(16), seeds_at: [au, 10 * au])
  expect system.planets.size == 2
  place(edit system, 100 * au)
  expect system.planets[0].collisions[0].absorbed.seed == 2
}

test "crossing orbits merge, however loose the rule" {
  rings = [ring(au, au + 10, 1), ring(2 * au, 2 * au + 10, 1)]
  var system = system_of(rings, :gap(1), seeds_at: [au])
  place(edit system, 2 * au, eccentricity: 500)
  expect outline(system) == [(0, 1_500_000, 250, 2, false)]
}

test "two small bodies collect gas once a merger takes them over the critical mass" {
  rings = [
    ring(au, au + 10, 3 * earth, gas: 10 * earth),
    ring(1_200_000, 1_200_010, 3 * earth, gas: 10 * earth),
  ]

  var system = system_of(rings, :percent(50), seeds_at: [au])
  expect system.planets[0].gas == 0
  place(edit system, 1_200_000)
  expect system.planets.map(planet => planet.gas) == [earth + 1]
}

// Drops one random seed into each of many fresh disks. Every ring has dust, so the one planet that
// comes of it shows where it landed.
fn landings(rings: [Ring], max_eccentricity: Eccentricity = 0) -> List<Orbit> {
  fresh = System(Star(1.0, 1.0), DustDisk(rings), Rules { max_eccentricity })
  var rng = random.new(1)
  List.filled_by(4000, _ => {
    var system = copy fresh
    expect system.drop_random_seed(edit rng) == :took_root
    system.planets[0].orbit
  })
}

// Whether a count of landings is within four standard deviations of its share of them.
fn is_about(count: Int, share: F64) -> Bool {
  (F64(count) - 4000.0 * share).abs() <= 4.0 * (4000.0 * share * (1.0 - share)).sqrt()
}

test "a random seed is equally likely to land in each ring, whatever its width or dust" {
  rings = [ring(1, 2, 1), ring(au, 2 * au, 1000 * earth), ring(5 * au, 5000 * au, 1, gas: earth)]

  orbits = landings(rings)
  for each in rings {
    expect is_about(orbits.count(orbit => each.inner <= orbit.radius < each.outer), 1.0 / 3.0)
  }
}

test "a random seed is equally likely to land in each tenth of its ring" {
  tenth = each(1, au, 99_999 * au)
  orbits = landings([ring(7, 7 + 10 * tenth, 1)])
  for at in 0..10 {
    expect is_about(orbits.count(orbit => (orbit.radius - 7) / tenth == at), 0.1)
  }
}

test "random orbits go up to the rules' eccentricity, and rounder ones are likelier" {
  most = each(0, 1, 3, 350, 999)
  orbits = landings([ring(au, 2 * au, 1)], most)
  for least in [1, most / 2, most * 9 / 10, most, most + 1] {
    // It's the lesser of two draws, so both have to be at least this.
    share = F64(most + 1 - least) / F64(most + 1)
    expect is_about(orbits.count(orbit => orbit.eccentricity >= least), share * share)
  }
}
