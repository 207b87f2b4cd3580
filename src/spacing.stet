// The rules for how close two planets may be.
import ./planet { Body, Collision, Planet }
import ./star { StarMass }
import ./units { Distance, cube, cube_grows }

// The Hill rule is worked out in steps of one over this, which is as fine as 128 bits allow.
const hill_scale = 10_000_000

pub type HillRadii = Int where it >= 1
pub type Percent = Int where it >= 0

// Each rule gives the least difference between the radii of two orbits.
pub type Spacing =
  // This many mutual Hill radii, so that heavier planets need more room.
  | hill_radii(HillRadii)
  // This percentage of the inner orbit's radius.
  | percent(Percent)
  // This distance.
  | gap(Distance)

// Whether two bodies can both stay, with `inner` nearer the star. If their orbits touch or cross,
// they can't under any rule.
internal fn Spacing.allows(self, inner: Body, outer: Body, star_mass: StarMass) -> Bool {
  claim if result { are_apart(self, inner, outer, star_mass) }
  claim if are_clearly_apart(self, inner, outer, star_mass) { result }
  claim if self is not :hill_radii(_) { result == are_apart(self, inner, outer, star_mass) }

  farthest = inner.orbit.radius * (1000 + inner.orbit.eccentricity)
  nearest = outer.orbit.radius * (1000 - outer.orbit.eccentricity)
  gap = outer.orbit.radius - inner.orbit.radius
  if gap <= 0 or farthest >= nearest { return false }

  match self {
    :hill_radii(count) => spans_hill_radii(count, inner, outer, star_mass)
    :percent(percent) => gap * 100 / inner.orbit.radius >= percent
    :gap(least) => gap >= least
  }
}

// A mutual Hill radius is the mean of the two orbits' radii, times the cube root of the two masses
// over three times the star's. Cubing both sides avoids the root, but would overflow, so the gap is
// first made a fraction of the mean radius. That rounds down, so it can only refuse a pair.
fn spans_hill_radii(count: HillRadii, inner: Body, outer: Body, star_mass: StarMass) -> Bool {
  require inner.orbit.radius < outer.orbit.radius
  claim if result { are_hill_spaced(count, inner, outer, star_mass) }
  claim if are_clearly_hill_spaced(count, inner, outer, star_mass) { result }

  twice_gap: i128 = 2 * (outer.orbit.radius - inner.orbit.radius)
  span = i128(count) * (outer.orbit.radius + inner.orbit.radius)
  fraction = twice_gap * hill_scale / span
  masses: i128 = inner.mass + outer.mass
  prove 0 <= fraction <= 2 * hill_scale

  proof rounding_down_is_safe(fraction, twice_gap, span, masses, star_mass)
  proof rounding_down_loses_under_a_step(fraction, twice_gap, span, masses, star_mass)
  fraction * fraction * fraction * 3 * star_mass >= masses * hill_scale * hill_scale * hill_scale
}

// The claims are written in terms of these definitions, whose arithmetic is exact.

pub spec fn are_apart(spacing: Spacing, inner: Body, outer: Body, star_mass: Int) -> Bool {
  inner.orbit.radius < outer.orbit.radius
    and inner.orbit.radius * (1000 + inner.orbit.eccentricity)
      < outer.orbit.radius * (1000 - outer.orbit.eccentricity)
    and match spacing {
      :hill_radii(count) => are_hill_spaced(count, inner, outer, star_mass)
      :percent(percent) => outer.orbit.radius * 100 >= inner.orbit.radius * (100 + percent)
      :gap(least) => outer.orbit.radius >= inner.orbit.radius + least
    }
}

// They're apart, and not by so little that rounding leaves it in doubt. Only the Hill rule rounds.
spec fn are_clearly_apart(spacing: Spacing, inner: Body, outer: Body, star_mass: Int) -> Bool {
  are_apart(spacing, inner, outer, star_mass)
    and if spacing is :hill_radii(count) { are_clearly_hill_spaced(count, inner, outer, star_mass) }
}

// Every pair of planets is spaced by the rule, and not just the neighbors.
pub spec fn are_all_apart(planets: [Planet], spacing: Spacing, star_mass: Int) -> Bool {
  every j in 0..planets.size {
    every i in 0..j {
      are_apart(spacing, planets[i].body(), planets[j].body(), star_mass)
    }
  }
}

// The planets are listed from the star outward, and the ends of their orbits don't meet in the
// whole units that a caller is given.
pub spec fn are_orbits_in_order(planets: [Planet]) -> Bool {
  every j, outer in planets {
    every i in 0..j { planets[i].orbit.farthest() < outer.orbit.nearest() }
  }
}

// Whichever is the inner one, the rule doesn't clearly give them room.
pub spec fn are_crowded(spacing: Spacing, a: Body, b: Body, star_mass: Int) -> Bool {
  not are_clearly_apart(spacing, a, b, star_mass)
    and not are_clearly_apart(spacing, b, a, star_mass)
}

// No two bodies were merged that had room to stay apart.
pub spec fn were_all_crowded(collisions: [Collision], spacing: Spacing, star_mass: Int) -> Bool {
  every each in collisions {
    are_crowded(spacing, each.survivor, each.absorbed, star_mass)
  }
}

// gap >= count * (sum of radii / 2) * cube root of (masses / (3 * star_mass)), cubed.
spec fn are_hill_spaced(count: Int, inner: Body, outer: Body, star_mass: Int) -> Bool {
  cube(2 * (outer.orbit.radius - inner.orbit.radius)) * 3 * star_mass
    >= cube(count * (outer.orbit.radius + inner.orbit.radius)) * (inner.mass + outer.mass)
}

// The same, with 0.0000001 added to the cube root.
spec fn are_clearly_hill_spaced(count: Int, inner: Body, outer: Body, star_mass: Int) -> Bool {
  twice_gap = 2 * (outer.orbit.radius - inner.orbit.radius)
  span = count * (outer.orbit.radius + inner.orbit.radius)
  cube(twice_gap * 10_000_000 - span) * 3 * star_mass
    >= cube(span * 10_000_000) * (inner.mass + outer.mass)
}

proof fn rounding_down_is_safe(fraction: Int, gap: Int, span: Int, masses: Int, star_mass: Int) {
  require fraction >= 0, span > 0, star_mass > 0, fraction * span <= gap * hill_scale
  claim if cube(fraction) * 3 * star_mass >= masses * cube(hill_scale) {
    cube(gap) * 3 * star_mass >= cube(span) * masses
  }

  cube_grows(fraction * span, gap * hill_scale)
}

proof fn rounding_down_loses_under_a_step(
  fraction: Int,
  gap: Int,
  span: Int,
  masses: Int,
  star_mass: Int,
) {
  require span > 0, star_mass > 0, gap * hill_scale - span <= fraction * span
  claim if cube(gap * hill_scale - span) * 3 * star_mass >= cube(span * hill_scale) * masses {
    cube(fraction) * 3 * star_mass >= masses * cube(hill_scale)
  }

  cube_grows(gap * hill_scale - span, fraction * span)
}
