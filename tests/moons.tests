// Worked examples of moons and rings, as a game sees them.
import accrete { Distance, DustDisk, Mass, Orbit, Ring, Rules, Spacing, Star, System, au, earth }

fn ring(inner: Distance, outer: Distance, dust: Mass, gas: Mass = 0) -> Ring {
  Ring { inner, outer, dust, gas }
}

// Drops seeds on circles around the Sun.
fn grown(spacing: Spacing, rings: [Ring], radii: [Distance]) -> System {
  var system = System(Star(1.0, 1.0), DustDisk(rings), Rules { spacing })
  for radius in radii { expect system.drop_seed(Orbit { radius }) == :took_root }
  system
}

const home_rings: List<Ring> = [
  ring(950_000, 1_050_000, earth),
  ring(1_150_000, 1_250_000, earth / 5),
]

const giant_rings: List<Ring> = [
  ring(4_900_000, 5_100_000, 25 * earth, 300 * earth),
  ring(6_900_000, 7_100_000, earth),
]

test "a system with no planets has no satellites" {
  expect grown(:percent(50), home_rings, []).satellites().is_empty()
}

test "a planet's limits grow with it" {
  var system = grown(:percent(50), home_rings, [au])
  expect system.satellites().map(each => (each.roche_limit, each.hold)) == [(200, 3334)]

  _ = system.drop_seed(Orbit { radius: 1_200_000 })
  expect system.planets.map(planet => planet.mass()) == [1_200_000]
  expect system.satellites().map(each => (each.roche_limit, each.hold)) == [(213, 3661)]
}

test "a new neighbor narrows a planet's hold" {
  var system = grown(:gap(1), giant_rings, [5 * au])
  expect system.satellites().map(each => (each.roche_limit, each.hold)) == [(1376, 114_633)]

  _ = system.drop_seed(Orbit { radius: 7 * au, eccentricity: 280 })
  expect system.satellites().map(each => each.hold) == [19_999, 16_806]
}
