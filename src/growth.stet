// A planetary system, which grows one seed at a time.
import random { Rng }
import ./anchors { anchors_lost, keeps_anchored_orbits, keeps_first_anchor, merger_keeps_anchors }
import ./disk { Belt, DustDisk, Ring, are_belts_of, has_gained_nothing, has_no_dust_in }
import ./moon_limits { hold_is_within_reach, hold_of, is_hold, is_roche_limit }
import ./orbit { Eccentricity, Orbit }
import ./planet { Planet, merge }
import ./satellites { Satellites, divide }
import ./spacing {
  Spacing, are_all_apart, are_apart, are_crowded, are_orbits_in_order, were_all_crowded,
}
import ./star { Star, StarMass }
import ./units { Mass, earth }

pub data Rules {
  spacing: Spacing = :hill_radii(11),
  // A body collects gas only if its dust weighs more than this.
  critical_mass: Mass = 5 * earth,
  // How many seeds `grow` drops. Fewer seeds leave more belts.
  seeds: Size = 80,
  // The most eccentric that a random seed's orbit can be.
  max_eccentricity: Eccentricity = 350,
}

// What became of a seed. With `anchor_lost` it took root too, but an anchored body was absorbed
// during the drop, which may have been the seed's own.
pub type Landing = took_root | no_dust | anchor_lost

pub type System {
  pub readonly star: Star,
  pub readonly rules: Rules,
  // These are listed from the star outward.
  pub readonly planets: List<Planet>,
  // What's left of the disk.
  pub readonly disk: DustDisk,
  pub readonly starting_mass: Mass,
  pub readonly seeds_dropped: Size,
}
  claim @planets.sum(planet => planet.mass()) + @disk.mass() == @starting_mass
  claim are_settled(@planets, @disk.rings, @rules, @star.mass)
  claim are_orbits_in_order(@planets)
  // No seed is named twice, or before it's dropped. `drop_seed` claims that none is lost.
  claim every seed: Int {
    times_named(@planets, seed) <= Int(0 <= seed < @seeds_dropped)
  }

// These planets have room, and nothing left to gather. During a drop, that holds of all but the
// body that's growing.
spec fn are_settled(planets: [Planet], rings: [Ring], rules: Rules, star_mass: Int) -> Bool {
  are_all_apart(planets, rules.spacing, star_mass) and every planet in planets {
    is_sound(planet, rules, star_mass)
      and planet.dust() > 0
      and has_no_dust_in(planet.reach(), rings)
      and planet.has_its_gas(rules.critical_mass, rings)
  }
}

// What holds of every body, even while it's growing.
spec fn is_sound(body: Planet, rules: Rules, star_mass: Int) -> Bool {
  (body.gas == 0 or body.dust() > rules.critical_mass)
    and body.ice <= body.rock
    and body.star_mass() == star_mass
    and were_all_crowded(body.collisions, rules.spacing, star_mass)
}

// Starts a system that has no planets yet.
pub fn System.new(star: Star, take disk: DustDisk, rules: Rules = Rules {}) -> System {
  claim result.starting_mass == (old disk).mass() and result.rules == rules
  claim identical(result.star, star)
  claim result.disk == old disk and result.planets.is_empty() and result.seeds_dropped == 0

  starting_mass = disk.mass()
  System { star, rules, planets: [], disk, starting_mass, seeds_dropped: 0 }
}

// The dust that no planet has gathered, from the star outward.
pub fn System.belts(self) -> List<Belt> {
  claim @planets.sum(planet => planet.mass()) + result.sum(belt => belt.dust) + @disk.gas
    == @starting_mass

  claim are_belts_of(result, @disk.rings)

  // No planet's orbit passes through a belt.
  claim every planet in @planets {
    every belt in result {
      belt.outer <= planet.orbit.band().inner or planet.orbit.band().outer < belt.inner
    }
  }

  @disk.belts()
}

// Each planet's moons and ring, in the order of `planets`. They're worked out on each call from the
// system as it stands, so a later seed can change them.
pub fn System.satellites(self) -> List<Satellites> {
  claim terminates
  claim result.size == @planets.size
  claim every at, planet in @planets {
    is_roche_limit(result[at].roche_limit, planet.mass())
      and is_hold(result[at].hold, @planets, at, @star.mass)
  }

  claim every at, planet in @planets {
    result[at].adds_up_to(planet)
      and result[at].leaves_enough(planet, @rules.critical_mass)
      and result[at].is_well_placed()
  }

  // Nothing that circles one planet can meet another planet, or what circles that one.
  claim every j, outer in @planets {
    every i in 0..j {
      @planets[i].orbit.farthest() + result[i].hold < outer.orbit.nearest() - result[j].hold
    }
  }

  // Nor can it meet a belt.
  claim every at, planet in @planets {
    every belt in @belts() {
      belt.outer <= planet.orbit.nearest() - result[at].hold
        or planet.orbit.farthest() + result[at].hold < belt.inner
    }
  }

  List.filled_by(@planets.size, at => {
    hold = hold_of(@planets, at, @star.mass)
    proof hold_is_within_reach(hold, @planets, at, @star.mass)
    divide(@planets[at], hold, @rules.critical_mass)
  })
}

// Drops a seed into an orbit. If it takes root, it sweeps the disk, merges with the nearest planet
// that crowds it, and does both again from its new orbit until it has room.
//
// An anchored seed's planet keeps its number and its orbit through every merger with an ordinary
// body. But two anchored planets that crowd each other still merge, and only the older is left.
// Any seed can bring that about, and its drop then answers `:anchor_lost`.
pub fn System.drop_seed(edit self, orbit: Orbit, is_anchored: Bool = false) -> Landing {
  claim terminates
  claim @starting_mass == old @starting_mass and @rules == old @rules
  claim identical(@star, old @star) and @seeds_dropped == old @seeds_dropped + 1
  claim (result is not :no_dust) == (old @disk).has_dust_at(orbit.radius)
  claim if result is :no_dust { @disk == old @disk and identical(@planets, old @planets) }
  claim if result is not :no_dust { adds_seed(old @planets, @planets, old @seeds_dropped) }
  claim has_gained_nothing(old @disk.rings, @disk.rings)
  claim never uses DustDisk.take_dust except [Planet.sweep]
  claim never uses DustDisk.take_gas except [Planet.sweep]

  spec starts_round_enough =
    (old self).keeps_max_eccentricity() and orbit.eccentricity <= old @rules.max_eccentricity
  claim if starts_round_enough { @keeps_max_eccentricity() }

  claim if result is not :no_dust {
    keeps_anchored_orbits(old @planets, @planets, old @seeds_dropped, orbit, is_anchored)
      and keeps_first_anchor(old @planets, @planets, old @seeds_dropped, orbit, is_anchored)
      and (result is :anchor_lost) == (anchors_lost(old @planets, @planets, is_anchored) > 0)
  }

  seed = @seeds_dropped
  @seeds_dropped += 1
  if not @disk.has_dust_at(orbit.radius) { return :no_dust }

  var body = Planet.from_seed(@star, seed, orbit, is_anchored), is_anchor_lost = false
  loop {
    // The body isn't among the planets until it has room.
    spec bodies = @planets + [body]

    invariant bodies.sum(each => each.mass()) + @disk.mass() == @starting_mass
    invariant are_settled(@planets, @disk.rings, @rules, @star.mass)
    invariant is_sound(body, @rules, @star.mass)
    invariant body.dust() > 0 or @disk.has_dust_at(body.orbit.radius)
    invariant adds_seed(old @planets, bodies, seed)
    invariant if starts_round_enough { are_round_enough(bodies, @rules.max_eccentricity) }

    // The claims about anchors hold of the bodies after each merger.
    spec lost = anchors_lost(old @planets, bodies, is_anchored)

    invariant keeps_anchored_orbits(old @planets, bodies, seed, orbit, is_anchored)
    invariant keeps_first_anchor(old @planets, bodies, seed, orbit, is_anchored)
    invariant lost >= 0 and is_anchor_lost == (lost > 0)
    decreases @planets.size

    // Each pass sweeps, and then either merges or stops.
    body.sweep(edit @disk, @rules.critical_mass)
    at = nearest_crowding(@planets, body, @rules.spacing, @star.mass) else break
    if body.is_anchored and @planets[at].is_anchored { is_anchor_lost = true }
    proof merger_keeps_anchors(@planets, body, at, seed)
    body = merge(body, @planets.remove(at), seed)
  }

  place = @planets.find_where(planet => planet.orbit.radius > body.orbit.radius) else @planets.size
  @planets.insert(place, body)
  if is_anchor_lost { :anchor_lost } else { :took_root }
}

// Drops a seed at a random place in a random ring, whether or not that ring still has dust. Rounder
// orbits are likelier. If the disk has no rings, nothing is dropped.
pub fn System.drop_random_seed(edit self, edit rng: Rng) -> Landing {
  claim @seeds_dropped == old @seeds_dropped + Int(not @disk.rings.is_empty())
  claim if not @disk.rings.is_empty() { System.drop_seed called }
  claim (result is :anchor_lost) == (anchors_lost(old @planets, @planets, is_anchored: false) > 0)
  claim before System.drop_seed(system, orbit, is_anchored) {
    not is_anchored
      and orbit.eccentricity <= system.rules.max_eccentricity
      and any ring in system.disk.rings { ring.inner <= orbit.radius < ring.outer }
  }

  if @disk.rings.is_empty() { return :no_dust }
  ring = @disk.rings[rng.below(@disk.rings.size)]
  radius = ring.inner + rng.below(ring.outer - ring.inner)
  first = rng.below(@rules.max_eccentricity + 1)
  second = rng.below(@rules.max_eccentricity + 1)
  @drop_seed(Orbit { radius, eccentricity: min(first, second) })
}

// Returns the position of the nearest planet that's too close to the body, or of the inner one if
// two are equally near. It asks every planet, since two giants can crowd each other across a small
// one.
fn nearest_crowding(
  planets: [Planet],
  body: Planet,
  spacing: Spacing,
  star_mass: StarMass,
) -> Size? {
  claim if result is some(at) {
    at < planets.size and are_crowded(spacing, planets[at].body(), body.body(), star_mass)
  }

  claim if result is none {
    every planet in planets {
      are_apart(spacing, planet.body(), body.body(), star_mass)
        or are_apart(spacing, body.body(), planet.body(), star_mass)
    }
  }

  var nearest: Size? = none, least_gap = 0
  for at, planet in planets {
    has_room = spacing.allows(planet.body(), body.body(), star_mass)
      or spacing.allows(body.body(), planet.body(), star_mass)

    gap = (planet.orbit.radius - body.orbit.radius).abs()
    if not has_room and (nearest is none or gap < least_gap) {
      nearest = at
      least_gap = gap
    }
  }

  nearest
}

// No planet's orbit is more eccentric than a random seed's can be.
pub spec fn System.keeps_max_eccentricity(self) -> Bool {
  are_round_enough(@planets, @rules.max_eccentricity)
}

spec fn are_round_enough(planets: [Planet], most: Int) -> Bool {
  every planet in planets { planet.orbit.eccentricity <= most }
}

// This seed is named once more than it was, and every other seed as often as it was.
spec fn adds_seed(before: [Planet], after: [Planet], seed: Int) -> Bool {
  every number: Int {
    times_named(after, number) == times_named(before, number) + Int(number == seed)
  }
}

// How many planets grew from this seed, plus how many recorded collisions absorbed it.
spec fn times_named(planets: [Planet], seed: Int) -> Int {
  planets.sum(planet => planet.times_named(seed))
}
