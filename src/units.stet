// The package's units, and its limits on masses and distances. They're whole numbers, so that sums
// and comparisons are exact.

// The Earth's mass. The unit is a millionth of it, which is about a 200 km asteroid.
pub const earth = 1_000_000

// The Sun's mass.
pub const sun = 332_946 * earth

// The distance from the Earth to the Sun. The unit is a millionth of it, which is about 150 km.
pub const au = 1_000_000

// About 3,000 Suns and 16 light years. These limits keep the spacing rules within 128 bits.
pub const max_mass = 1_000_000_000 * earth
pub const max_distance = 1_000_000 * au

pub type Mass = Int where 0 <= it <= max_mass
pub type Distance = Int where 1 <= it <= max_distance

// A range of distances in whole units, including both ends.
pub data Band { inner: Int, outer: Int }

pub fn in_earths(mass: Int) -> F64 { F64(mass) / F64(earth) }
pub fn in_au(distance: Int) -> F64 { F64(distance) / F64(au) }

// Claims compare cubes, so that they need no cube roots.
pub spec fn cube(n: Int) -> Int { n * n * n }

pub proof fn cube_grows(small: Int, large: Int) {
  require small <= large
  claim cube(small) <= cube(large)
}
