// Divides a planet's own matter among its globe, its moons and its ring.
import ./limits { roche_limit_of }
import ./planet { Planet }
import ./star { orbital_years }
import ./units { Distance, Mass }

// A lighter piece stays in the globe.
const min_piece = 100

const days_per_year = 365.25

// What's left of a planet without its moons and ring.
pub data Globe { rock: Mass, ice: Mass, gas: Mass }

pub data Moon {
  distance: Distance,
  rock: Mass,
  ice: Mass,
  // The absorbed seed that made it, if one did.
  seed: Int?,
  // How many days it takes to circle the planet.
  month: F64,
}

// Unlike a disk's rings, this one circles a planet, and includes both of its edges.
pub data PlanetaryRing { inner: Distance, outer: Distance, rock: Mass, ice: Mass }

pub fn Globe.mass(self) -> Int { @rock + @ice + @gas }
pub fn Moon.mass(self) -> Int { @rock + @ice }
pub fn PlanetaryRing.mass(self) -> Int { @rock + @ice }

// What circles one planet, and the globe that's left. Distances are from the planet's center.
pub data Satellites {
  // A moon has to be farther away than this.
  roche_limit: Distance,
  // A moon can't be farther away than this.
  hold: Int,
  globe: Globe,
  // These are listed from the planet outward.
  moons: List<Moon> = [],
  ring: PlanetaryRing? = none,
}

// Some of a planet's dust that may become a moon, or part of its ring.
data Piece { mass: Mass, seed: Int? }

// The first piece that the planet can spare circles at the hold, and each later one at half the
// previous distance.
internal fn divide(planet: Planet, hold: Int, critical_mass: Mass) -> Satellites {
  require planet.dust() > 0

  roche_limit = roche_limit_of(planet.mass())
  var globe = Globe { rock: planet.rock, ice: planet.ice, gas: planet.gas }
  if hold <= roche_limit { return Satellites { roche_limit, hold, globe } }

  var moons = List<Moon>(), distance = hold, taken = 0
  var ring = PlanetaryRing { inner: roche_limit / 2, outer: roche_limit, rock: 0, ice: 0 }
  for piece in pieces_of(planet) {
    if piece.mass < min_piece or not can_spare(planet, taken + piece.mass, critical_mass) {
      continue
    }

    ice = Int(i128(piece.mass) * planet.ice / planet.dust())
    rock = piece.mass - ice
    taken += piece.mass
    globe.rock -= rock
    globe.ice -= ice
    if distance > roche_limit {
      month = orbital_years(distance, planet.mass()) * days_per_year
      moons.insert(0, Moon { distance, rock, ice, seed: piece.seed, month })
    } else {
      ring.rock += rock
      ring.ice += ice
    }

    distance /= 2
  }

  Satellites { roche_limit, hold, globe, moons, ring: if ring.mass() > 0 { ring } else { none } }
}

// The pieces that a planet offers, in order.
fn pieces_of(planet: Planet) -> List<Piece> {
  var pieces = List<Piece>()
  for collision in planet.collisions {
    // The others are from the histories of the bodies that it absorbed.
    if collision.survivor.seed == planet.seed {
      pieces.push(Piece { mass: collision.absorbed.dust / 20, seed: collision.absorbed.seed })
    }
  }

  // These are dust too, and the gas only says how much.
  var mass = planet.gas / 10_000
  while mass >= min_piece {
    pieces.push(Piece { mass, seed: none })
    mass /= 2
  }

  pieces
}

// Whether the planet can give this much dust in all to its moons and ring.
fn can_spare(planet: Planet, dust: Int, critical_mass: Mass) -> Bool {
  dust <= planet.dust() / 10 and (planet.gas == 0 or planet.dust() - dust > critical_mass)
}
