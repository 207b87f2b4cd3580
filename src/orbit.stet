// The size and shape of an orbit. All orbits lie in the disk's plane.
import ./units { Band, Distance, Mass, max_distance }

// In thousandths, where 0 is a circle.
pub type Eccentricity = Int where 0 <= it < 1000

// The radius is the semi-major axis.
pub data Orbit { radius: Distance, eccentricity: Eccentricity = 0 }

// The closest that the orbit comes to the star. It's rounded up, and `farthest` is rounded down, so
// that two orbits which don't touch never seem to.
pub fn Orbit.nearest(self) -> Int {
  claim 0 <= result * 1000 - @radius * (1000 - @eccentricity) < 1000

  (@radius * (1000 - @eccentricity)).ceil_div(1000)
}

// The farthest that the orbit goes from the star, rounded down.
pub fn Orbit.farthest(self) -> Int {
  claim 0 <= @radius * (1000 + @eccentricity) - result * 1000 < 1000

  @radius * (1000 + @eccentricity) / 1000
}

// The narrowest band that holds the whole orbit, so its ends are rounded outward.
internal fn Orbit.band(self) -> Band {
  claim 0 <= @radius * (1000 - @eccentricity) - result.inner * 1000 < 1000
  claim 0 <= result.outer * 1000 - @radius * (1000 + @eccentricity) < 1000
  claim result.inner <= @nearest() and @farthest() <= result.outer

  swing = (@radius * @eccentricity).ceil_div(1000)
  Band { inner: @radius - swing, outer: @radius + swing }
}

// The orbit that two bodies share once they've merged, which is the mean of theirs by mass.
internal fn Orbit.merged(self, mass: Mass, other: Orbit, other_mass: Mass) -> Orbit {
  require mass + other_mass > 0
  claim min(@radius, other.radius) <= result.radius <= max(@radius, other.radius)
  claim result.eccentricity <= max(@eccentricity, other.eccentricity)
  claim is_mean(result.radius, @radius, mass, other.radius, other_mass)
  claim is_mean(result.eccentricity, @eccentricity, mass, other.eccentricity, other_mass)

  Orbit {
    radius: weighted_mean(@radius, mass, other.radius, other_mass),
    eccentricity: weighted_mean(@eccentricity, mass, other.eccentricity, other_mass),
  }
}

fn weighted_mean(a: Int, a_mass: Mass, b: Int, b_mass: Mass) -> Int {
  require a_mass + b_mass > 0, 0 <= a <= max_distance, 0 <= b <= max_distance
  claim min(a, b) <= result <= max(a, b)

  Int((i128(a) * a_mass + i128(b) * b_mass) / (a_mass + b_mass))
}

// The two masses balance about the mean, which is rounded down.
spec fn is_mean(mean: Int, a: Int, a_mass: Int, b: Int, b_mass: Int) -> Bool {
  0 <= (a - mean) * a_mass + (b - mean) * b_mass < a_mass + b_mass
}
