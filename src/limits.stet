// How near to a planet a moon can be, and how far from it.
import ./planet { Planet }
import ./star { StarMass }
import ./units { Distance, Mass, earth, max_distance }

// The Roche limit of a planet that weighs one Earth.
const earth_roche_limit = 200

// A piece that's this near to the planet, or nearer, is torn apart. The limit goes with the cube
// root of the planet's mass, and is rounded up.
internal fn roche_limit_of(mass: Mass) -> Distance {
  require mass > 0

  cubed = earth_roche_limit * earth_roche_limit * earth_roche_limit / earth * mass
  cube_root(cubed - 1) + 1
}

// The farthest that the planet at this position can keep a moon, from its star and its neighbors.
internal fn hold_of(planets: [Planet], at: Size, star_mass: StarMass) -> Int {
  require at < planets.size

  planet = planets[at]
  nearest = planet.orbit.nearest()
  var gap = if at == 0 { nearest } else { nearest - planets[at - 1].orbit.farthest() }
  if at + 1 < planets.size {
    gap = min(gap, planets[at + 1].orbit.nearest() - planet.orbit.farthest())
  }

  within_hill_third((gap - 1) / 2, nearest, planet.mass(), star_mass)
}

// Cuts a distance down to a third of the Hill radius, if it's more. The cube of that third is the
// cube of `nearest`, times the planet's mass over 81 times the star's.
fn within_hill_third(distance: Int, nearest: Distance, mass: Mass, star_mass: StarMass) -> Int {
  require 0 <= distance <= nearest

  // The third is then at least `nearest`, and its cube may not fit in 128 bits.
  if mass >= 81 * star_mass { return distance }

  cubed = (i128(nearest) * nearest * nearest).mul_div(mass, 81 * star_mass, :floor) else never
  min(distance, cube_root(cubed))
}

// It's rounded down. A float's cube root could be a unit off.
fn cube_root(cubed: i128) -> Int {
  require 0 <= cubed <= i128(max_distance) * max_distance * max_distance

  var low = 0, high = max_distance + 1
  while high - low > 1 {
    middle = (low + high) / 2
    if i128(middle) * middle * middle <= cubed { low = middle } else { high = middle }
  }

  low
}
