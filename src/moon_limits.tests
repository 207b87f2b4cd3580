import ./orbit { Orbit }
import ./planet { rocky }
import ./units { au, max_mass, sun }

test roche_limit_of {
  1                   => 2
  2                   => 3
  earth - 1           => 200
  earth               => 200
  earth + 1           => 201
  325 * earth         => 1376
  max_mass            => 200_000
  999_985_000_074_999 => 199_999
  999_985_000_075_000 => 200_000
}

test "a cube root is exact on both sides of every cube" (root: Distance) {
  cubed = i128(root) * root * root
  expect whole_cube_root(cubed) == root and whole_cube_root(cubed - 1) == root - 1
}

test "a lone planet holds a third of its Hill radius, measured at its nearest" {
  expect hold_of([rocky(0, earth)], 0, sun) == 3334
  expect hold_of([rocky(0, earth, Orbit { radius: 2 * au, eccentricity: 500 })], 0, sun) == 3334
}

test "a hold can be exactly a third of the Hill radius, at the greatest distance and mass" {
  // The Hill radius is a tenth of the orbit's.
  star_mass = max_mass
  mass = star_mass * 3 / 1000
  radius = max_distance - 10
  expect hold_of([rocky(0, mass, Orbit { radius })], 0, star_mass) == radius / 30
  expect hold_of([rocky(0, mass - 1, Orbit { radius })], 0, star_mass) == radius / 30 - 1
}

test "a hold is less than half of the narrower gap" {
  (gap, hold) = each((1, 0), (2, 0), (3, 1), (1000, 499), (1001, 500))
  middle = rocky(0, earth, Orbit { radius: au, eccentricity: 100 })
  (inner, outer) = each((900_000 - gap, 2 * au), (au / 2, 1_100_000 + gap))
  planets = [rocky(1, 1, Orbit { radius: inner }), middle, rocky(2, 1, Orbit { radius: outer })]
  expect hold_of(planets, 1, sun) == hold
}

test "a planet far heavier than its star holds less than half the way to it" {
  mass = each(11, 80, 81, max_mass)
  expect hold_of([rocky(0, mass, Orbit { radius: max_distance })], 0, 1) == max_distance / 2 - 1
}
