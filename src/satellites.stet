// Divides a planet's own matter among its globe, its moons and its ring.
import ./moon_limits { is_roche_limit, roche_limit_of }
import ./planet { Planet }
import ./star { orbital_years }
import ./units { Distance, Mass, max_distance }

// A lighter piece stays in the globe.
const min_piece = 100

const days_per_year = 365.25

// What's left of a planet without its moons and ring.
pub data Globe { rock: Mass, ice: Mass, gas: Mass }

pub data Moon {
  distance: Distance,
  rock: Mass,
  ice: Mass,
  // The absorbed seed that made it, if one did.
  seed: Int?,
  // How many days it takes to circle the planet.
  month: F64,
}

// Unlike a disk's rings, this one circles a planet, and includes both of its edges.
pub data PlanetaryRing { inner: Distance, outer: Distance, rock: Mass, ice: Mass }

pub fn Globe.mass(self) -> Int { @rock + @ice + @gas }
pub fn Moon.mass(self) -> Int { @rock + @ice }
pub fn PlanetaryRing.mass(self) -> Int { @rock + @ice }

// What circles one planet, and the globe that's left. Distances are from the planet's center.
pub data Satellites {
  // A moon has to be farther away than this.
  roche_limit: Distance,
  // A moon can't be farther away than this.
  hold: Int,
  globe: Globe,
  // These are listed from the planet outward.
  moons: List<Moon> = [],
  ring: PlanetaryRing? = none,
}

// Some of a planet's dust that may become a moon, or part of its ring.
data Piece { mass: Mass, seed: Int? }

// The first piece that the planet can spare circles at the hold, and each later one at half the
// previous distance.
internal fn divide(planet: Planet, hold: Int, critical_mass: Mass) -> Satellites {
  require planet.dust() > 0, hold <= max_distance

  // A piece's rock is rounded up, so a planet that was nearly all ice could run out of it.
  proved require planet.ice <= planet.rock
  proved require planet.gas == 0 or planet.dust() > critical_mass
  claim result.hold == hold and is_roche_limit(result.roche_limit, planet.mass())
  claim result.adds_up_to(planet) and result.leaves_enough(planet, critical_mass)
  claim result.is_well_placed()

  roche_limit = roche_limit_of(planet.mass())
  var globe = Globe { rock: planet.rock, ice: planet.ice, gas: planet.gas }
  if hold <= roche_limit { return Satellites { roche_limit, hold, globe } }

  var moons = List<Moon>(), distance = hold, taken = 0
  var ring = PlanetaryRing { inner: roche_limit / 2, outer: roche_limit, rock: 0, ice: 0 }
  for piece in pieces_of(planet) {
    // What leaves the globe is in a moon or the ring.
    invariant globe.rock + moons.sum(moon => moon.rock) + ring.rock == planet.rock
    invariant globe.ice + moons.sum(moon => moon.ice) + ring.ice == planet.ice
    invariant globe.rock + globe.ice + taken == planet.dust()

    // The pieces never take more than their share of the ice, so the globe can't run out.
    invariant (planet.ice - globe.ice) * planet.dust() <= taken * planet.ice

    // The globe is left with enough dust after every piece.
    invariant taken == 0 or can_spare(planet, taken, critical_mass)

    // The distance is the next moon's, until there's no room for another.
    invariant are_moons_between(moons, roche_limit, hold)
    invariant 0 <= distance <= next_place(moons, hold)
    invariant if next_place(moons, hold) > roche_limit {
      distance == next_place(moons, hold) and ring.mass() == 0
    }

    if piece.mass < min_piece or not can_spare(planet, taken + piece.mass, critical_mass) {
      continue
    }

    ice = Int(i128(piece.mass) * planet.ice / planet.dust())
    rock = piece.mass - ice
    taken += piece.mass
    globe.rock -= rock
    globe.ice -= ice
    if distance > roche_limit {
      month = orbital_years(distance, planet.mass()) * days_per_year
      moons.insert(0, Moon { distance, rock, ice, seed: piece.seed, month })
    } else {
      ring.rock += rock
      ring.ice += ice
    }

    distance /= 2
  }

  Satellites { roche_limit, hold, globe, moons, ring: if ring.mass() > 0 { ring } else { none } }
}

// The pieces that a planet offers, in order.
fn pieces_of(planet: Planet) -> List<Piece> {
  var pieces = List<Piece>()
  for collision in planet.collisions {
    // The others are from the histories of the bodies that it absorbed.
    if collision.survivor.seed == planet.seed {
      pieces.push(Piece { mass: collision.absorbed.dust / 20, seed: collision.absorbed.seed })
    }
  }

  // These are dust too, and the gas only says how much.
  var mass = planet.gas / 10_000
  while mass >= min_piece {
    decreases mass

    pieces.push(Piece { mass, seed: none })
    mass /= 2
  }

  pieces
}

// Whether the planet can give this much dust in all to its moons and ring.
fn can_spare(planet: Planet, dust: Size, critical_mass: Mass) -> Bool {
  dust <= planet.dust() / 10 and (planet.gas == 0 or planet.dust() - dust > critical_mass)
}

pub spec fn Satellites.adds_up_to(self, planet: Planet) -> Bool {
  @globe.rock + @moons.sum(moon => moon.rock) + (@ring?.rock else 0) == planet.rock
    and @globe.ice + @moons.sum(moon => moon.ice) + (@ring?.ice else 0) == planet.ice
    and @globe.gas == planet.gas
}

// The globe keeps nine tenths of the dust, and enough of it to hold any gas.
pub spec fn Satellites.leaves_enough(self, planet: Planet, critical_mass: Int) -> Bool {
  dust = @globe.rock + @globe.ice
  dust * 10 >= planet.dust() * 9 and (@globe.gas == 0 or dust > critical_mass)
}

// There's a ring only if there's no room for another moon, and it's inside all of them.
pub spec fn Satellites.is_well_placed(self) -> Bool {
  are_moons_between(@moons, @roche_limit, @hold)
    and if @ring is some(ring) {
      ring.inner == @roche_limit / 2
        and ring.outer == @roche_limit
        and ring.mass() > 0
        and not @moons.is_empty()
        and @moons[0].distance / 2 <= @roche_limit
    }
}

// The last is at the hold, each is at half the distance of the next, and no two share a distance.
spec fn are_moons_between(moons: [Moon], roche_limit: Int, hold: Int) -> Bool {
  every at, moon in moons {
    roche_limit < moon.distance <= hold
      and moon.distance == (if at + 1 < moons.size { moons[at + 1].distance / 2 } else { hold })
      and every inner in 0..at { moons[inner].distance < moon.distance }
  }
}

spec fn next_place(moons: [Moon], hold: Int) -> Int {
  if moons.is_empty() { hold } else { moons[0].distance / 2 }
}
