// Picks a profile for a game that has only a star.

part of profile

// The temperate orbits start at 0.756 AU times the square root of a star's brightness. This is just
// inside that, for the Sun.
const just_inside_temperate = au * 3 / 4

// A disk like the one that made our planets. Its size goes with the star's mass, except that a dim
// star's starts nearer, so that its temperate orbits have dust. Its mass goes with the cube root of
// the star's. If it were in proportion, small stars would never have a giant, and one giant would
// swallow most of every large star's disk.
pub fn Profile.typical(star: Star) -> Profile {
  claim result.outer - result.inner >= result.ring_count and result.dust + result.gas <= max_mass
  claim result.falloff.is_finite()
  claim never panics except [disk_mass_factor]

  mass_factor = disk_mass_factor(star.suns())
  Profile {
    inner: typical_inner_edge(star),
    // The smallest stars would otherwise leave no room for the rings.
    outer: max(scaled(45 * au, star.suns()), 2 * default_ring_count),
    dust: scaled(55 * earth, mass_factor),
    gas: scaled(2000 * earth, mass_factor),
  }
}

// The nearer of the edges that the star's mass and its light give. A dark star has no temperate
// orbits, so only its mass counts.
fn typical_inner_edge(star: Star) -> Distance {
  by_mass = scaled(au * 3 / 10, star.suns())
  light = star.brightness.sqrt()

  // Brightness has no limit, so the edge by light may be too far out for `scaled`. That's why it's
  // compared as a float first, and only scaled if it's the nearer.
  is_dim = star.brightness > 0.0 and F64(just_inside_temperate) * light < F64(by_mass)
  max(if is_dim { scaled(just_inside_temperate, light) } else { by_mass }, 1)
}

// The result is small enough to be either a mass or a distance.
fn scaled(amount: Int, factor: F64) -> Int {
  require 0.0 <= F64(amount) * factor <= 2e11
  claim 0 <= result <= max_distance
  claim (F64(result) - F64(amount) * factor).abs() <= 0.6

  (F64(amount) * factor).round().to_int(0, max_distance) else never
}

// How many times heavier a star's disk is than the Sun's. The prover can't follow `cbrt`, so this
// checks the one thing that's needed of it.
fn disk_mass_factor(suns: F64) -> F64 {
  require 0.0 <= suns <= 3004.0
  claim 0.0 <= result <= 15.0

  root = suns.cbrt()
  if not (0.0 <= root <= 15.0) { panic("the cube root of 0 to 3,004 is from 0 to 15") }
  root
}
