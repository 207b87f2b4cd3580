test "an orbit's ends are rounded inward, and its band outward" {
  orbit = Orbit { radius: 1001, eccentricity: 100 }
  expect (orbit.nearest(), orbit.farthest()) == (901, 1101)
  expect orbit.band() == Band { inner: 900, outer: 1102 }
}

test "the nearest point of the smallest orbit is still a distance" {
  expect Orbit { radius: 1, eccentricity: 999 }.nearest() == 1
}
