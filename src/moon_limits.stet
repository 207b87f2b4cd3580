// How near to a planet a moon can be, and how far from it.
import ./planet { Planet }
import ./spacing { are_orbits_in_order }
import ./star { StarMass }
import ./units { Distance, Mass, cube, cube_grows, earth, max_distance }

// The Roche limit of a planet that weighs one Earth.
const earth_roche_limit = 200

// A piece that's this near to the planet, or nearer, is torn apart. The limit goes with the cube
// root of the planet's mass, and is rounded up.
internal fn roche_limit_of(mass: Mass) -> Distance {
  require mass > 0
  claim is_roche_limit(result, mass)

  cubed = earth_roche_limit * earth_roche_limit * earth_roche_limit / earth * mass
  whole_cube_root(cubed - 1) + 1
}

// The farthest that the planet at this position can keep a moon, from its star and its neighbors.
internal fn hold_of(planets: [Planet], at: Size, star_mass: StarMass) -> Int {
  require at < planets.size
  proved require are_orbits_in_order(planets)
  claim is_hold(result, planets, at, star_mass)

  planet = planets[at]
  nearest = planet.orbit.nearest()
  var gap = if at == 0 { nearest } else { nearest - planets[at - 1].orbit.farthest() }
  if at + 1 < planets.size {
    gap = min(gap, planets[at + 1].orbit.nearest() - planet.orbit.farthest())
  }

  within_hill_third((gap - 1) / 2, nearest, planet.mass(), star_mass)
}

// Cuts a distance down to a third of the Hill radius, if it's more. The cube of that third is the
// cube of `nearest`, times the planet's mass over 81 times the star's.
fn within_hill_third(distance: Int, nearest: Distance, mass: Mass, star_mass: StarMass) -> Int {
  require 0 <= distance <= nearest
  claim 0 <= result <= distance and is_within_hill_third(result, nearest, mass, star_mass)
  claim result == distance or not is_within_hill_third(result + 1, nearest, mass, star_mass)

  proof cube_grows(distance, nearest)

  // The third is then at least `nearest`, and its cube may not fit in 128 bits.
  if mass >= 81 * star_mass { return distance }

  cubed = (i128(nearest) * nearest * nearest).mul_div(mass, 81 * star_mass, :floor) else never
  root = whole_cube_root(cubed)
  proof cube_grows(min(distance, root), root)
  min(distance, root)
}

// It's rounded down. A float's cube root could be a unit off.
fn whole_cube_root(cubed: i128) -> Int {
  require 0 <= cubed <= i128(max_distance) * max_distance * max_distance
  claim 0 <= result <= max_distance and cube(result) <= cubed < cube(result + 1)

  var low = 0, high = max_distance + 1
  while high - low > 1 {
    invariant 0 <= low < high <= max_distance + 1 and cube(low) <= cubed < cube(high)
    decreases high - low

    middle = (low + high) / 2
    if i128(middle) * middle * middle <= cubed { low = middle } else { high = middle }
  }

  low
}

// A planet's moons stay where it has swept. If it's under a 25th of its star's mass, a third of its
// Hill radius is under 7.99% of its orbit's. A heavier one reaches at least half way to the star.
pub proof fn hold_is_within_reach(hold: Int, planets: [Planet], at: Int, star_mass: Int) {
  require is_hold(hold, planets, at, star_mass), planets[at].star_mass() == star_mass

  spec planet = planets[at]
  claim planet.reach().inner <= planet.orbit.nearest() - hold
  claim planet.orbit.farthest() + hold <= planet.reach().outer

  if planet.mass() * 25 < star_mass {
    light_hold_is_small(hold, planet.orbit.nearest(), planet.mass(), star_mass)
  }
}

proof fn light_hold_is_small(hold: Int, nearest: Int, mass: Int, star_mass: Int) {
  require nearest > 0, 0 <= mass * 25 < star_mass
  require is_within_hill_third(hold, nearest, mass, star_mass)
  claim hold * 10_000 < nearest * 799

  prove cube(hold) * 81 * 25 <= cube(nearest)
}

// It's the first whole number that's at least 200 times the cube root of the mass in Earths.
pub spec fn is_roche_limit(limit: Int, mass: Int) -> Bool {
  cube(limit - 1) * 1_000_000 < cube(200) * mass <= cube(limit) * 1_000_000
}

// The planet could keep a moon at this distance, and not a unit farther out.
pub spec fn is_hold(hold: Int, planets: [Planet], at: Int, star_mass: Int) -> Bool {
  0 <= at < planets.size
    and hold >= 0
    and can_keep(hold, planets, at, star_mass)
    and not can_keep(hold + 1, planets, at, star_mass)
}

spec fn can_keep(distance: Int, planets: [Planet], at: Int, star_mass: Int) -> Bool {
  orbit = planets[at].orbit
  gap_start = if at == 0 { 0 } else { planets[at - 1].orbit.farthest() }
  is_within_hill_third(distance, orbit.nearest(), planets[at].mass(), star_mass)
    and 2 * distance < orbit.nearest() - gap_start
    and if at + 1 < planets.size {
      2 * distance < planets[at + 1].orbit.nearest() - orbit.farthest()
    }
}

// 3 * distance <= nearest * cube root of (mass / (3 * star_mass)), cubed.
spec fn is_within_hill_third(distance: Int, nearest: Int, mass: Int, star_mass: Int) -> Bool {
  cube(3 * distance) * 3 * star_mass <= cube(nearest) * mass
}
