// Worked examples of moons and rings, as a game sees them.
import accrete { Globe, Mass, Orbit, PlanetaryRing, Ring, Satellites, System, au, earth }
import ./helpers { home_rings, ring, system_of }

fn only_satellites(system: System) -> Satellites {
  expect system.planets.size == 1
  system.satellites()[0]
}

// Each moon's seed, distance, rock and ice.
fn moons_of(satellites: Satellites) -> List<(Int?, Int, Int, Int)> {
  satellites.moons.map(moon => (moon.seed, moon.distance, moon.rock, moon.ice))
}

fn expect_all_globe(system: System, at: Int = 0) {
  planet = system.planets[at]
  satellites = system.satellites()[at]
  expect satellites.globe == Globe { rock: planet.rock, ice: planet.ice, gas: planet.gas }
  expect satellites.moons.is_empty() and satellites.ring is none
}

// Merges two bodies near 1 AU, of which the first may have gas in reach.
fn merged(first: Mass, second: Mass, gas: Mass = 0) -> System {
  rings = [ring(950_000, 1_050_000, first, gas), ring(1_150_000, 1_250_000, second)]
  system_of(rings, :percent(50), seeds_at: [au, 1_200_000])
}

const giant_rings: List<Ring> = [
  ring(4_900_000, 5_100_000, 25 * earth, 300 * earth),
  ring(6_900_000, 7_100_000, earth),
]

const giant_globe = Globe { rock: 12_470_058, ice: 12_470_061, gas: 300 * earth }

test "a system with no planets has no satellites" {
  expect system_of(home_rings, :percent(50)).satellites().is_empty()
}

test "a planet's limits grow with it" {
  var system = system_of(home_rings, :percent(50), seeds_at: [au])
  expect system.satellites().map(each => (each.roche_limit, each.hold)) == [(200, 3334)]

  _ = system.drop_seed(Orbit { radius: 1_200_000 })
  expect system.planets.map(planet => planet.mass()) == [1_200_000]
  expect system.satellites().map(each => (each.roche_limit, each.hold)) == [(213, 3661)]
}

test "a new neighbor narrows a planet's hold" {
  var system = system_of(giant_rings, :gap(1), seeds_at: [5 * au])
  expect system.satellites().map(each => (each.roche_limit, each.hold)) == [(1376, 114_633)]

  _ = system.drop_seed(Orbit { radius: 7 * au, eccentricity: 280 })
  expect system.satellites().map(each => each.hold) == [19_999, 16_806]
}

test "a collision leaves a moon at the hold" {
  var system = system_of(home_rings, :percent(50), seeds_at: [au])
  expect_all_globe(system)

  _ = system.drop_seed(Orbit { radius: 1_200_000 })
  home = only_satellites(system)
  expect moons_of(home) == [(1, 3661, 10_000, 0)] and home.ring is none
  expect home.moons[0].mass() == 10_000 and home.moons[0].month.to_fixed(2) == "42.62"
  expect home.globe == Globe { rock: 1_190_000, ice: 0, gas: 0 }
}

test "a later collision's moon is at half the distance" {
  rings = [ring(780_000, 820_000, 400_000)] + home_rings
  home = only_satellites(system_of(rings, :percent(50), seeds_at: [au, 1_200_000, 800_000]))
  expect home.roche_limit == 234
  expect moons_of(home) == [(2, 1901, 20_000, 0), (1, 3802, 10_000, 0)]
  expect home.globe == Globe { rock: 1_570_000, ice: 0, gas: 0 }
}

test "an absorbed body's moons are lost into the planet" {
  rings = home_rings + [ring(1_450_000, 1_550_000, 3 * earth)]
  system = system_of(rings, :percent(50), seeds_at: [au, 1_200_000, 1_500_000])
  expect system.planets[0].seed == 2 and system.planets[0].collisions.size == 2
  expect moons_of(only_satellites(system)) == [(0, 7352, 60_000, 0)]
}

test "a piece is skipped if the globe needs it to keep its gas" {
  system = merged(4 * earth, 1_020_000, earth)
  expect (system.planets[0].rock, system.planets[0].gas) == (5_020_000, 401)
  expect_all_globe(system)

  airless = only_satellites(merged(4 * earth, 1_020_000))
  expect moons_of(airless) == [(1, 5941, 51_000, 0)] and airless.globe.mass() == 4_969_000
}

test "a globe with gas can be left one unit above the critical mass, but not at it" {
  expect_all_globe(merged(4_050_000, earth, 1))
  expect only_satellites(merged(4_050_001, earth, 1)).globe
    == Globe { rock: 5 * earth + 1, ice: 0, gas: 1 }
}

test "a piece of 100 units is taken, and one of 99 isn't" {
  expect only_satellites(merged(earth, 2000)).moons.map(moon => moon.mass()) == [100]
  expect_all_globe(merged(earth, 1999))
}

test "a giant has a family of moons and a ring, without any collision" {
  giant = only_satellites(system_of(giant_rings, :gap(1), seeds_at: [5 * au]))
  expect giant.moons.map(moon => moon.distance)
    == [1791, 3582, 7164, 14_329, 28_658, 57_316, 114_633]
  expect giant.moons.map(moon => moon.mass()) == [468, 937, 1875, 3750, 7500, 15_000, 30_000]
  expect giant.moons.all(moon => moon.seed is none)
  expect (giant.moons[1].rock, giant.moons[1].ice) == (469, 468)
  expect giant.moons[6].month.to_fixed(2) == "453.73"
  expect giant.ring == PlanetaryRing { inner: 688, outer: 1376, rock: 176, ice: 175 }
  expect giant.globe == giant_globe
}

test "a new neighbor turns a giant's inner moons into ring" {
  var system = system_of(giant_rings, :gap(1), seeds_at: [5 * au])
  _ = system.drop_seed(Orbit { radius: 7 * au, eccentricity: 280 })
  giant = system.satellites()[0]
  expect giant.moons.map(moon => moon.distance) == [2499, 4999, 9999, 19_999]
  expect giant.ring == PlanetaryRing { inner: 688, outer: 1376, rock: 1817, ice: 1814 }
  expect giant.globe == giant_globe
  expect_all_globe(system, 1)
}

test "a giant that's very near its star is all globe" {
  system = system_of([ring(40_000, 60_000, 25 * earth, 300 * earth)], :gap(1), seeds_at: [50_000])
  expect system.satellites().map(each => (each.roche_limit, each.hold)) == [(1376, 1146)]
  expect_all_globe(system)
}

test "a piece that would be over the tenth is skipped, and later ones are still taken" {
  rings = [ring(4_900_000, 5_100_000, 2000 * earth, 3_000_000 * earth)]
  giant = only_satellites(system_of(rings, :gap(1), seeds_at: [5 * au]))
  expect giant.moons.size == 7
  expect giant.moons[5..].map(moon => (moon.mass(), moon.distance))
    == [(37_500_000, 1_202_607), (150 * earth, 2_405_215)]
  expect giant.ring?.mass() == 12_158
  expect giant.globe.rock + giant.globe.ice == 1_800_000_050
}

test "a collision's piece comes before the gas's, and leaves out the absorbed body's gas" {
  rings = [
    ring(950_000, 1_050_000, 10 * earth, earth),
    ring(1_350_000, 1_450_000, 8 * earth, earth),
  ]

  moons = only_satellites(system_of(rings, :percent(50), seeds_at: [au, 1_400_000])).moons
  expect moons.map(moon => (moon.seed, moon.mass())) == [(none, 100), (none, 200), (1, 400_000)]
}
