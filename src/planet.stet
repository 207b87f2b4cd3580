// A body that grows from a seed by sweeping the disk.
import ./anchors { only_older_anchors_absorbed_anchors }
import ./disk {
  DustDisk, Ring, dust_beyond, has_gained_nothing, has_no_dust_in, has_no_gas_in, touches,
}
import ./orbit { Orbit }
import ./star { Star, StarMass }
import ./units { Band, Distance, Mass, earth, max_distance, max_mass }

// Dust has slightly eccentric orbits of its own, so even a seed with no mass meets the dust that's
// within this fraction of its distance.
const dust_wander = 0.08

pub type Kind = dwarf | rocky | icy | gas_dwarf | ice_giant | gas_giant

// A planet is temperate from 225 K to 320 K. That takes in the Earth, and just takes in Mars.
pub type Climate = hot | temperate | cold

// A planet as it was at one moment. Its dust is the part of its mass that wasn't gas.
pub data Body { seed: Int, orbit: Orbit, mass: Mass, dust: Mass, is_anchored: Bool = false }

// Two bodies just before they merged. `during_seed` is the seed whose drop led to it, and the
// merged body kept the survivor's seed number.
pub data Collision { during_seed: Int, survivor: Body, absorbed: Body }

pub type Planet {
  star: Star,
  // Which seed this grew from, counting from 0 in the order that they were dropped.
  pub readonly seed: Int,
  pub readonly orbit: Orbit,
  // An anchored planet never leaves its seed's orbit, and only an older anchored one can absorb it.
  pub readonly is_anchored: Bool = false,
  pub readonly rock: Mass = 0,
  pub readonly ice: Mass = 0,
  pub readonly gas: Mass = 0,
  // All the collisions that built it, oldest first, including those that built what it absorbed.
  pub readonly collisions: List<Collision> = [],
}
  claim @rock + @ice + @gas <= max_mass
  claim only_older_anchors_absorbed_anchors(@collisions)

// A seed has no mass of its own, so all that a planet has came from the disk.
internal fn Planet.from_seed(
  star: Star,
  seed: Int,
  orbit: Orbit,
  is_anchored: Bool = false,
) -> Planet {
  Planet { star, seed, orbit, is_anchored }
}

pub fn Planet.dust(self) -> Mass { @rock + @ice }
pub fn Planet.mass(self) -> Mass { @rock + @ice + @gas }

internal fn Planet.body(self) -> Body {
  claim result.seed == @seed and result.orbit == @orbit and result.mass == @rock + @ice + @gas
  claim result.dust == @rock + @ice and result.is_anchored == @is_anchored

  Body { seed: @seed, orbit: @orbit, mass: @mass(), dust: @dust(), is_anchored: @is_anchored }
}

// The length of its year, in Earth years.
pub fn Planet.year(self) -> F64 { @star.year_at(@orbit.radius) }

// In kelvins, ignoring air and clouds. The Earth's would be 278.
pub fn Planet.temperature(self) -> F64 { @star.temperature_at(@orbit.radius) }

pub fn Planet.climate(self) -> Climate {
  kelvins = @temperature()
  if kelvins > 320.0 { :hot } else if kelvins >= 225.0 { :temperate } else { :cold }
}

pub fn Planet.kind(self) -> Kind {
  is_icy = @ice * 4 >= @dust()
  if @gas > @dust() { return :gas_giant }
  if @gas * 20 >= @mass() {
    return if is_icy { :ice_giant } else { :gas_dwarf }
  }

  if @mass() < earth / 20 { return :dwarf }
  if is_icy { :icy } else { :rocky }
}

internal fn Planet.reach(self) -> Band { reach_of(@orbit, @mass(), @star.mass) }

// The mass of the star that the planet was grown around.
pub spec fn Planet.star_mass(self) -> Int { @star.mass }

// The distances from which a body gathers.
fn reach_of(orbit: Orbit, mass: Mass, star_mass: StarMass) -> Band {
  claim result.inner <= orbit.band().inner and orbit.band().outer <= result.outer

  margin = margin_of(orbit.radius, mass, star_mass)
  band = orbit.band()
  Band { inner: band.inner - margin, outer: band.outer + margin }
}

// How far a body reaches past each end of its orbit. As in Dole's model, its pull is the fourth
// root of its share of the star's mass.
fn margin_of(radius: Distance, mass: Mass, star_mass: StarMass) -> Int {
  claim 0 <= result <= max_distance

  // These are what keep its moons away from the dust that's left.
  claim (result + 1) * 10_000 > radius * 799
  claim if mass * 25 >= star_mass { (result + 1) * 2 > radius }

  share = F64(mass) / F64(star_mass)
  prove 0.0 <= share <= 2e15
  prove if mass * 25 >= star_mass { F64(mass) * 25.5 >= F64(star_mass) }
  prove if mass * 25 >= star_mass { share >= 0.039 }
  pull = share.sqrt().sqrt()
  prove 0.0 <= pull <= 1e4
  prove if mass * 25 >= star_mass { pull >= 0.44 }
  margin = F64(radius) * (dust_wander + pull)
  prove 0.0 <= margin <= 1e17
  prove margin >= F64(radius) * 0.07995
  prove if mass * 25 >= star_mass { margin >= F64(radius) * 0.51 }

  // No ring lies farther away than max_distance.
  whole = margin.to_int_clamped(0, max_distance)
  prove whole == max_distance or F64(whole + 1) > margin
  whole
}

// The planet reaches the ring, or did when it was lighter. That a reach never shrinks is only
// tested, since the prover can't compare two rounded square roots.
spec fn Planet.has_reached(self, ring: Ring) -> Bool {
  any mass in 0..=@mass() { touches(reach_of(@orbit, mass, @star.mass), ring) }
}

// The planet has all the gas that it can hold, or there's none left in its reach.
pub spec fn Planet.has_its_gas(self, critical_mass: Mass, rings: [Ring]) -> Bool {
  @gas >= gas_capacity(@dust(), critical_mass) or has_no_gas_in(@reach(), rings)
}

// Gathers what's within reach, again and again as the reach widens, until there's no more to gain.
internal fn Planet.sweep(edit self, edit disk: DustDisk, critical_mass: Mass) {
  proved require @mass() + disk.mass() <= max_mass
  claim terminates
  claim @dust() + disk.dust == (old self).dust() + old disk.dust and disk.dust <= old disk.dust
  claim @gas + disk.gas == old @gas + old disk.gas and disk.gas <= old disk.gas
  claim @gas == old @gas or @dust() > critical_mass

  // Half of what it took from beyond the frost line is ice, however many rings that came from.
  spec frost_line = (old @star).whole_frost_line()
  claim @ice - old @ice
    == (dust_beyond(frost_line, old disk.rings) - dust_beyond(frost_line, disk.rings)) / 2
  claim @ice - old @ice <= @rock - old @rock

  // It takes gas until it's full or there's none in reach, and takes no more.
  claim @has_its_gas(critical_mass, disk.rings)
  claim @gas == old @gas or @gas <= gas_capacity(@dust(), critical_mass)
  claim has_no_dust_in(@reach(), disk.rings)

  claim has_gained_nothing(old disk.rings, disk.rings)
  claim every at, ring in old disk.rings { disk.rings[at] == ring or @has_reached(ring) }
  claim if (old disk).has_dust_at(@orbit.radius) { @dust() > 0 }
  claim @seed == old @seed and @orbit == old @orbit and @collisions == old @collisions
  claim @is_anchored == old @is_anchored

  // The dust that this sweep has taken from beyond the frost line.
  var beyond = 0
  loop {
    invariant beyond
      == dust_beyond(frost_line, old disk.rings) - dust_beyond(frost_line, disk.rings)
    invariant 0 <= beyond <= old disk.dust - disk.dust and @ice == old @ice + beyond / 2
    invariant @dust() + disk.dust == (old self).dust() + old disk.dust
      and disk.dust <= old disk.dust
    invariant @gas + disk.gas == old @gas + old disk.gas and disk.gas <= old disk.gas

    // Its dust only grows, so gas that fitted on one pass still fits on the next.
    invariant @gas == old @gas or @gas <= gas_capacity(@dust(), critical_mass)

    // A seed's own ring keeps its dust until the seed has some.
    invariant if (old disk).has_dust_at(@orbit.radius) {
      @dust() > 0 or disk.has_dust_at(@orbit.radius)
    }

    // Each pass's band is the reach of the mass that it began with, and the mass never falls.
    invariant every at, ring in old disk.rings { disk.rings[at] == ring or @has_reached(ring) }
    decreases disk.dust + disk.gas

    mass_before = @mass()
    band = @reach()
    haul = disk.take_dust(band, @star.whole_frost_line())

    // It's the running total that's halved, so that odd units don't all become rock.
    ice = (beyond + haul.beyond) / 2 - beyond / 2
    beyond += haul.beyond
    @ice += ice
    @rock += haul.inside + haul.beyond - ice
    @gather_gas(edit disk, band, critical_mass)
    if @mass() == mass_before { return }
  }
}

// This is the only place where gas leaves the disk.
fn Planet.gather_gas(edit self, edit disk: DustDisk, band: Band, critical_mass: Mass) {
  proved require @mass() + disk.mass() <= max_mass
  claim if @dust() <= critical_mass { @gas == old @gas and disk.rings == old disk.rings }

  capacity = gas_capacity(@dust(), critical_mass)
  if @gas < capacity { @gas += disk.take_gas(band, capacity - @gas) }
}

// The most gas that a body with this much dust can hold. It grows with the square of the dust above
// the critical mass, so that a small excess makes a Neptune and a large one makes a Jupiter.
fn gas_capacity(dust: Mass, critical_mass: Mass) -> Mass {
  claim (result > 0) == (dust > critical_mass)

  // For x Earths of excess, it's the first whole unit past x² Earths.
  spec square = (dust - critical_mass) * (dust - critical_mass)
  claim if dust > critical_mass {
    (result - 1) * earth <= square and (square < result * earth or result == max_mass)
  }

  if dust <= critical_mass { return 0 }
  excess: i128 = dust - critical_mass
  Int(min(excess * excess / earth + 1, max_mass))
}

// How often the planet names a seed, as its own or as that of a body that it absorbed.
pub spec fn Planet.times_named(self, seed: Int) -> Int {
  Int(@seed == seed) + @collisions.count(collision => collision.absorbed.seed == seed)
}

// How often the planet, or a body that it absorbed, is this seed anchored on this orbit.
pub spec fn Planet.times_anchored(self, seed: Int, orbit: Orbit) -> Int {
  Int(@body().is_anchored_as(seed, orbit))
    + @collisions.count(collision => collision.absorbed.is_anchored_as(seed, orbit))
}

spec fn Body.is_anchored_as(self, seed: Int, orbit: Orbit) -> Bool {
  @is_anchored and @seed == seed and @orbit == orbit
}

// Joins two planets into one, which has all that both had, and the survivor's seed and anchor.
internal fn merge(take a: Planet, take b: Planet, during_seed: Int) -> Planet {
  proved require 0 < a.mass() + b.mass() <= max_mass
  claim result.rock == old a.rock + old b.rock and result.ice == old a.ice + old b.ice
  claim result.gas == old a.gas + old b.gas
  claim result.orbit.eccentricity <= max(old a.orbit.eccentricity, old b.orbit.eccentricity)
  claim result.collisions.size == old a.collisions.size + old b.collisions.size + 1

  claim every seed: Int {
    result.times_named(seed) == (old a).times_named(seed) + (old b).times_named(seed)
  }

  claim every seed: Int, orbit: Orbit {
    result.times_anchored(seed, orbit)
      == (old a).times_anchored(seed, orbit) + (old b).times_anchored(seed, orbit)
  }

  // The last collision is this one, and the others are all that the two had.
  spec latest = result.collisions[result.collisions.size - 1]
  claim latest.during_seed == during_seed and latest.survivor.seed == result.seed
  claim (latest.survivor, latest.absorbed) == ((old a).body(), (old b).body())
    or (latest.survivor, latest.absorbed) == ((old b).body(), (old a).body())
  claim latest.survivor.is_anchored == (old a.is_anchored or old b.is_anchored)
  claim if latest.absorbed.is_anchored { latest.survivor.seed <= latest.absorbed.seed }
  claim if not latest.survivor.is_anchored { latest.survivor.mass >= latest.absorbed.mass }

  claim is_permutation(
    result.collisions[..result.collisions.size - 1],
    old a.collisions + old b.collisions,
  )

  (survivor, absorbed) = if a.outranks(b) { (a.body(), b.body()) } else { (b.body(), a.body()) }
  var collisions = joined_history(a.collisions, b.collisions)
  collisions.push(Collision { during_seed, survivor, absorbed })
  Planet {
    star: a.star,
    seed: survivor.seed,
    orbit: orbit_after(survivor, absorbed),
    is_anchored: survivor.is_anchored,
    rock: a.rock + b.rock,
    ice: a.ice + b.ice,
    gas: a.gas + b.gas,
    collisions,
  }
}

// Whether this is the one that survives a merger. An anchored planet outranks an ordinary one, and
// of two ordinary ones the heavier does. Otherwise it's the older.
fn Planet.outranks(self, other: Planet) -> Bool {
  if @is_anchored != other.is_anchored { return @is_anchored }
  if not @is_anchored and @mass() != other.mass() { return @mass() > other.mass() }
  @seed < other.seed
}

// An anchored survivor stays on its orbit, and an ordinary one moves to the mean of the two.
fn orbit_after(survivor: Body, absorbed: Body) -> Orbit {
  require survivor.mass + absorbed.mass > 0

  if survivor.is_anchored { return survivor.orbit }
  survivor.orbit.merged(survivor.mass, absorbed.orbit, absorbed.mass)
}

// Lists the collisions oldest first. Those of one drop all involve the body that was growing, so
// they're in just one of the two histories, in order. The sort is stable, so they stay that way.
fn joined_history(take a: List<Collision>, take b: List<Collision>) -> List<Collision> {
  var collisions = a + b
  collisions.sort_by(collision => collision.during_seed)
  collisions
}
