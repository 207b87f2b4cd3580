import ./disk { Ring }
import ./units { Distance, au }

// Makes a system around the Sun, with a thin ring of dust at each radius.
fn system_of(dust: [(Distance, Mass)], rules: Rules = Rules {}, gas: Mass = 0) -> System {
  rings = dust.map(((inner, mass)) => Ring { inner, outer: inner + 10, dust: mass, gas })
  System(Star(1.0, 1.0), DustDisk(rings), rules)
}

fn System.drop_at(edit self, radii: [Distance]) {
  for radius in radii { expect @drop_seed(Orbit { radius }) == :took_root }
}

fn System.outline(self) -> List<(Int, Int, Int)> {
  @planets.map(planet => (planet.seed, planet.orbit.radius, planet.mass()))
}

test "planets with room are listed from the star outward" {
  var system = system_of([(au, 1), (2 * au, 2), (4 * au, 3), (8 * au, 4)])
  system.drop_at([4 * au, au, 2 * au])
  expect system.outline() == [(1, au, 1), (2, 2 * au, 2), (0, 4 * au, 3)]
  expect system.disk.dust == 4
}

test "a seed comes to nothing between rings, outside the disk or on a swept ring" {
  var system = system_of([(au, 1), (2 * au, 2)])
  system.drop_at([au])
  expect system.drop_seed(Orbit { radius: each(1, au, 2 * au - 1, 2 * au + 10) }) == :no_dust
  expect system.outline() == [(0, au, 1)] and system.seeds_dropped == 2
}

test "a merged body sweeps its new orbit" {
  var system =
    system_of([(au, 100), (1_500_000, 7), (2 * au, 100)], Rules { spacing: :gap(2 * au) })
  system.drop_at([au, 2 * au])
  expect system.outline() == [(0, 1_500_000, 207)]
}

test "one merger can set off another" {
  var system =
    system_of([(au, 10), (2 * au, 10), (2_900_000, 1)], Rules { spacing: :gap(1_500_000) })
  system.drop_at([au, 2_900_000, 2 * au])
  expect system.planets.size == 1
  expect system.planets[0].collisions.map(each => (each.survivor.seed, each.absorbed.seed))
    == [(2, 1), (2, 0)]
}

test "two giants that crowd each other merge, even if the planet between them has room" {
  dust: List<(Distance, Mass)> = [(au, 1000 * earth), (10 * au, 1), (100 * au, 1000 * earth)]
  var system = system_of(dust, Rules { spacing: :hill_radii(16) })
  system.drop_at([au, 10 * au])
  expect system.planets.size == 2
  system.drop_at([100 * au])
  expect system.planets[0].collisions[0].absorbed.seed == 2
}

test "crossing orbits merge, however loose the rule" {
  var system = system_of([(au, 1), (2 * au, 1)], Rules { spacing: :gap(1) })
  system.drop_at([au])
  expect system.drop_seed(Orbit { radius: 2 * au, eccentricity: 500 }) == :took_root
  expect system.outline() == [(0, 1_500_000, 2)]
}

test "two small bodies collect gas once a merger takes them over the critical mass" {
  rules = Rules { spacing: :percent(50) }
  var system = system_of([(au, 3 * earth), (1_200_000, 3 * earth)], rules, 10 * earth)
  system.drop_at([au])
  expect system.planets[0].gas == 0
  system.drop_at([1_200_000])
  expect system.planets.map(planet => planet.gas) == [earth + 1]
}
