import ./orbit { Eccentricity, Orbit }
import ./units { Mass, au, earth, max_distance, max_mass, sun }

fn body(radius: Distance, mass: Mass = earth, eccentricity: Eccentricity = 0) -> Body {
  Body { seed: 0, orbit: Orbit { radius, eccentricity }, mass, dust: mass }
}

test "a gap or a percentage may be met exactly" {
  spacing = each(Spacing.gap(300), Spacing.percent(30))
  expect spacing.allows(body(1000), body(1300), sun)
  expect not spacing.allows(body(1000), body(1299), sun)
  expect not spacing.allows(body(1300), body(1000), sun)
}

test "Jupiter and Saturn are between 7 and 8 mutual Hill radii apart" {
  jupiter = body(5_203_000, 318 * earth)
  saturn = body(9_537_000, 95 * earth)
  expect Spacing.hill_radii(7).allows(jupiter, saturn, sun)
  expect not Spacing.hill_radii(8).allows(jupiter, saturn, sun)
}

test "no rule allows orbits that touch" {
  spacing = each(Spacing.gap(1), Spacing.percent(0), Spacing.hill_radii(1))
  expect not spacing.allows(body(au, 0), body(au, 0), sun)
  expect not spacing.allows(body(au, 1, 500), body(2 * au, 1, 250), sun)
  expect spacing.allows(body(au, 1, 499), body(2 * au, 1, 250), sun)
}

test "the Hill rule may be met exactly, but a pair that's in doubt at seven places is refused" {
  // The two weigh an eighth of three times the star, so a Hill radius is half their mean radius.
  expect Spacing.hill_radii(1).allows(body(3000, 1), body(5000, 2), 8)
  expect not Spacing.hill_radii(1).allows(body(3000, 1), body(4999, 2), 8)

  // Here it's a third, which has no end to its places.
  expect not Spacing.hill_radii(1).allows(body(5 * au, 1), body(7 * au, 2), 27)
  expect Spacing.hill_radii(1).allows(body(5 * au, 1), body(7 * au + 1, 2), 27)
}

test "the Hill rule works at the limits of its numbers" {
  expect Spacing.hill_radii(1).allows(body(1, max_mass), body(max_distance, max_mass), max_mass)
  expect not Spacing.hill_radii(Int.max_value()).allows(body(1), body(max_distance), max_mass)
}

test "the Hill rule agrees with the textbook formula" (inner: Body, mass: Mass, star: StarMass) {
  count = each(1, 10, 40)
  fraction = F64(count) * (F64(inner.mass + mass) / (3.0 * F64(star))).cbrt() / 2.0

  // This is the radius at which the gap is the given fraction of the sum of the radii.
  radius_at = F64(inner.orbit.radius) * (1.0 + fraction) / (1.0 - fraction)
  if fraction > 0.5 or radius_at > 1e11 { return }
  clear = (radius_at * (1.0 + 5e-7 * F64(count))).ceil().to_int() else panic("in range")
  crowded = (radius_at * (1.0 - 1e-12)).floor().to_int() else panic("in range")

  circular = body(inner.orbit.radius, inner.mass)
  expect Spacing.hill_radii(count).allows(circular, body(clear, mass), star)
  expect not Spacing.hill_radii(count).allows(circular, body(max(crowded, 1), mass), star)
}
