// The size and shape of an orbit. All orbits lie in the disk's plane.
import ./units { Distance, Mass }

// In thousandths, where 0 is a circle.
pub type Eccentricity = Int where 0 <= it < 1000

// The radius is the semi-major axis.
pub data Orbit { radius: Distance, eccentricity: Eccentricity = 0 }

// The closest that the orbit comes to the star, rounded down.
pub fn Orbit.nearest(self) -> Int { @radius * (1000 - @eccentricity) / 1000 }

// The farthest that the orbit goes from the star, rounded up.
pub fn Orbit.farthest(self) -> Int { (@radius * (1000 + @eccentricity)).ceil_div(1000) }
