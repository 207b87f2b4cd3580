// What's claimed of anchored planets. None of this runs, and it's `merge` that keeps an anchor in
// place. Where a rule takes `before` and `after`, they're the planets on either side of a drop, in
// which `seed` took root on `orbit`.
import ./orbit { Orbit }
import ./planet { Collision, Planet, merge }
import ./units { max_mass }

pub spec fn only_older_anchors_absorbed_anchors(collisions: [Collision]) -> Bool {
  every each in collisions {
    if each.absorbed.is_anchored {
      each.survivor.is_anchored and each.survivor.seed <= each.absorbed.seed
    }
  }
}

// Each anchored seed that took root is on the orbit that it was given, or was until it was
// absorbed. No other planet is anchored.
pub spec fn keeps_anchored_orbits(
  before: [Planet],
  after: [Planet],
  seed: Int,
  orbit: Orbit,
  is_anchored: Bool,
) -> Bool {
  every number: Int, path: Orbit {
    times_anchored(after, number, path)
      == times_anchored(before, number, path)
        + Int(is_anchored and number == seed and path == orbit)
  }
}

// The first anchored seed that takes root keeps its number and its orbit for good.
pub spec fn keeps_first_anchor(
  before: [Planet],
  after: [Planet],
  seed: Int,
  orbit: Orbit,
  is_anchored: Bool,
) -> Bool {
  every number: Int, path: Orbit {
    if is_first_anchor(before, number, path)
        or (anchor_count(before) == 0 and is_anchored and number == seed and path == orbit) {
      is_first_anchor(after, number, path)
    }
  }
}

// How many fewer anchored planets there are than the caller would expect.
pub spec fn anchors_lost(before: [Planet], after: [Planet], is_anchored: Bool) -> Int {
  anchor_count(before) + Int(is_anchored) - anchor_count(after)
}

// This seed has an anchored planet on this orbit, and every other anchored planet is younger.
spec fn is_first_anchor(planets: [Planet], seed: Int, orbit: Orbit) -> Bool {
  planets.any(planet => planet.is_anchored and planet.seed == seed)
    and every planet in planets { yields_to_anchor(planet, seed, orbit) }
}

// The planet is ordinary, or is younger than this seed, or is this seed on this orbit.
spec fn yields_to_anchor(planet: Planet, seed: Int, orbit: Orbit) -> Bool {
  not planet.is_anchored or planet.seed > seed or (planet.seed == seed and planet.orbit == orbit)
}

spec fn anchor_count(planets: [Planet]) -> Int { planets.count(planet => planet.is_anchored) }

// How many planets, and bodies that they absorbed, are this seed anchored on this orbit.
spec fn times_anchored(planets: [Planet], seed: Int, orbit: Orbit) -> Int {
  planets.sum(planet => planet.times_anchored(seed, orbit))
}

// Merging the body with one of the planets moves no anchor, and loses one only if both are
// anchored.
pub proof fn merger_keeps_anchors(planets: [Planet], body: Planet, at: Int, during_seed: Size) {
  require 0 <= at < planets.size, 0 < body.mass() + planets[at].mass() <= max_mass

  spec before = planets + [body]
  spec after = planets.without(at) + [merge(body, planets[at], during_seed)]
  claim anchor_count(after)
    == anchor_count(before) - Int(body.is_anchored and planets[at].is_anchored)
  claim every seed: Int, orbit: Orbit {
    times_anchored(after, seed, orbit) == times_anchored(before, seed, orbit)
  }

  claim every seed: Int, orbit: Orbit {
    if is_first_anchor(before, seed, orbit) { is_first_anchor(after, seed, orbit) }
  }
}
