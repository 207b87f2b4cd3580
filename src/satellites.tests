import ./planet { merge, rocky }
import ./units { earth }

// A planet of one Earth, whose Roche limit is 200, that absorbed these bodies in turn.
fn survivor_of(absorbed: [Mass]) -> Planet {
  var planet = rocky(0, earth - absorbed.sum())
  for at, dust in absorbed { planet = merge(planet, rocky(at + 1, dust), at + 1) }
  planet
}

test "a planet is all globe unless its hold is beyond its Roche limit" {
  planet = survivor_of([2000])
  hold = each(0, 199, 200)
  expect divide(planet, hold, 0)
    == Satellites { roche_limit: 200, hold, globe: Globe { rock: earth, ice: 0, gas: 0 } }
  expect divide(planet, 201, 0).moons.map(moon => moon.distance) == [201]
}

test "a piece at the Roche limit joins the ring, and one a unit beyond it is a moon" {
  planet = survivor_of([2000, 4000, 6000])
  at_limit = divide(planet, 401, 0)
  expect at_limit.moons.map(moon => moon.distance) == [401]
  expect at_limit.ring == PlanetaryRing { inner: 100, outer: 200, rock: 500, ice: 0 }

  beyond = divide(planet, 402, 0)
  expect beyond.moons.map(moon => moon.distance) == [201, 402]
  expect beyond.ring?.mass() == 300
}

test "a skipped piece doesn't use up a place" {
  moons = divide(survivor_of([1999, 2000, 5, 4000]), 1000, 0).moons
  expect moons.map(moon => (moon.seed, moon.distance)) == [(4, 500), (2, 1000)]
}

test "pieces whose distance has been halved to nothing still join the ring" {
  satellites = divide(survivor_of(List.filled(100, 2000)), 201, 0)
  expect satellites.moons.size == 1 and satellites.ring?.mass() == 9900
}

test "a planet can spare exactly a tenth of its dust" {
  expect can_spare(rocky(0, 1009), 100, 0) and not can_spare(rocky(0, 1009), 101, 0)
  expect can_spare(rocky(0, 1000), 100, 0) and not can_spare(rocky(0, 999), 100, 0)
}
