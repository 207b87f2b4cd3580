// The helpers that several test files share. They use only what a game can import.
import accrete {
  Distance, DustDisk, Eccentricity, Mass, Orbit, Planet, Ring, Rules, Spacing, Star, System, earth,
}

pub const the_sun = Star(1.0, 1.0) catch _ { panic("a valid star") }

pub fn ring(inner: Distance, outer: Distance, dust: Mass, gas: Mass = 0) -> Ring {
  Ring { inner, outer, dust, gas }
}

// Dust for a home at 1 AU, and for a lighter neighbor at 1.2 AU.
pub const home_rings: List<Ring> = [
  ring(950_000, 1_050_000, earth),
  ring(1_150_000, 1_250_000, earth / 5),
]

// Starts a system from a few rings, and places a seed on a circle at each of `seeds_at` in turn.
pub fn system_of(
  rings: [Ring],
  spacing: Spacing = Rules {}.spacing,
  seeds_at: [Distance] = [],
  star: Star = the_sun,
) -> System {
  var system = System(star, DustDisk(rings), Rules { spacing })
  for radius in seeds_at { place(edit system, radius) }
  system
}

// Drops an ordinary seed, which has to take root.
pub fn place(edit system: System, radius: Distance, eccentricity: Eccentricity = 0) {
  expect system.drop_seed(Orbit { radius, eccentricity }) == :took_root
}

// Drops an anchored seed, which has to take root.
pub fn anchor(edit system: System, radius: Distance, eccentricity: Eccentricity = 0) {
  expect system.drop_seed(Orbit { radius, eccentricity }, is_anchored: true) == :took_root
}

pub fn only_planet(system: System) -> Planet {
  expect system.planets.size == 1
  system.planets[0]
}

// Each planet's seed, radius, eccentricity and mass, and whether it's anchored.
pub fn outline(system: System) -> List<(Int, Int, Int, Int, Bool)> {
  system.planets.map(each => {
    (each.seed, each.orbit.radius, each.orbit.eccentricity, each.mass(), each.is_anchored)
  })
}
