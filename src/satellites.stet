// Divides a planet's own matter among its globe, its moons and its ring.
import ./limits { roche_limit_of }
import ./planet { Planet }
import ./units { Distance }

// What circles one planet. Distances are from the planet's center.
pub data Satellites {
  // A moon has to be farther away than this.
  roche_limit: Distance,
  // A moon can't be farther away than this.
  hold: Int,
}

internal fn divide(planet: Planet, hold: Int) -> Satellites {
  require planet.dust() > 0

  Satellites { roche_limit: roche_limit_of(planet.mass()), hold }
}
