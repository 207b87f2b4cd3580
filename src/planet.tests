import ./units { au }
import /tests/helpers { ring, the_sun }

// A planet of the Sun that's all rock. Other modules' tests use this too, and it's here because
// only this module can build a Planet.
pub fn rocky(number: Int, rock: Mass, orbit: Orbit = Orbit { radius: au }) -> Planet {
  Planet { star: the_sun, seed: number, orbit, rock }
}

// An orbit of 1 AU around the Sun, whose seed reaches from 0.92 to 1.08 AU.
fn seed() -> Planet { Planet.from_seed(the_sun, 0, Orbit { radius: au }) }

fn kind_of(rock: Mass, ice: Mass, gas: Mass) -> Kind { Planet { ..seed(), rock, ice, gas }.kind() }

test "a seed reaches a little past both ends of its orbit" {
  expect seed().reach() == Band { inner: 920_000, outer: 1_080_000 }
  expect Planet { ..seed(), orbit: Orbit { radius: au, eccentricity: 250 } }.reach()
    == Band { inner: 670_000, outer: 1_330_000 }
}

test "a heavier body never reaches less far" (orbit: Orbit, a: Mass, b: Mass, star: StarMass) {
  heavy = max(a, b)
  light = each(min(a, b), max(heavy - 1, 0))
  before = reach_of(orbit, light, star)
  after = reach_of(orbit, heavy, star)
  expect after.inner <= before.inner and before.outer <= after.outer
}

test "the reach widens as the body grows, until it finds nothing new" {
  // One Earth reaches 1.1216 AU, and two reach 1.1295 AU.
  var disk = DustDisk([
    ring(au, au + 1000, earth),
    ring(1_120_000, 1_121_000, earth),
    ring(1_128_000, 1_129_000, 7),
    ring(1_130_000, 1_131_000, earth),
  ])

  var planet = seed()
  planet.sweep(edit disk, 5 * earth)
  expect planet.rock == 2 * earth + 7
  expect disk.rings.map(each => each.dust) == [0, 0, 0, earth]
}

test "half the dust from beyond the frost line is ice, over all passes, and an odd unit is rock" {
  // The last ring is reached on the second pass.
  (last, rock, ice) = each((1, 500_001, 500_001), (2, 500_002, 500_001))
  var disk = DustDisk([ring(au, au + 1000, earth + 1), ring(1_120_000, 1_121_000, last)])
  var planet = Planet { ..seed(), star: Star(1.0, 0.0) }
  planet.sweep(edit disk, 5 * earth)
  expect (planet.rock, planet.ice) == (rock, ice)
}

test "a body at the critical mass collects no gas, and one a unit above it does" {
  (dust, gas) = each((5 * earth, 0), (5 * earth + 1, 1), (8 * earth, 9 * earth + 1))
  var disk = DustDisk([ring(au, au + 1000, dust, 100 * earth)]), planet = seed()
  planet.sweep(edit disk, 5 * earth)
  expect planet.gas == gas and disk.gas == 100 * earth - gas
}

test "gas widens the reach too" {
  // Twenty Earths reach 1.168 AU, and with 100 more of gas they reach 1.218 AU.
  var disk =
    DustDisk([ring(au, au + 1000, 20 * earth, 100 * earth), ring(1_200_000, 1_201_000, earth)])
  var planet = seed()
  planet.sweep(edit disk, 5 * earth)
  expect planet.mass() == 121 * earth and disk.mass() == 0
}

test "a body far heavier than its star takes everything" {
  var disk = DustDisk([
    ring(1, 1001, 5),
    ring(au, au + 1000, max_mass - 10),
    ring(100 * au, 100 * au + 1000, 0, 5),
  ])
  var planet = Planet.from_seed(Star(1e-11, 1.0), 0, Orbit { radius: au })
  planet.sweep(edit disk, 0)
  expect planet.mass() == max_mass
}

test "a merged planet has all of both, on an orbit nearer the heavier one's" {
  light = Planet { ..rocky(0, 5), ice: 5, orbit: Orbit { radius: 1000, eccentricity: 200 } }
  heavy = Planet { ..rocky(1, 20), gas: 10, orbit: Orbit { radius: 2000 } }
  merged = if each(true, false) { merge(light, heavy, 1) } else { merge(heavy, light, 1) }
  expect (merged.seed, merged.rock, merged.ice, merged.gas) == (1, 25, 5, 10)
  expect merged.orbit == Orbit { radius: 1750, eccentricity: 50 }
  expect merged.collisions
    == [Collision { during_seed: 1, survivor: heavy.body(), absorbed: light.body() }]
}

test "a collision records each body's dust, without its gas" {
  light = Planet { ..rocky(0, 5), ice: 2, gas: 1 }
  heavy = Planet { ..rocky(1, 20), gas: 10 }
  expect merge(light, heavy, 1).collisions.map(each => (each.survivor.dust, each.absorbed.dust))
    == [(20, 7)]
}

test "of two equal planets, the older survives" {
  expect merge(rocky(3, 9), rocky(4, 9), 4).seed == 3
  expect merge(rocky(4, 9), rocky(3, 9), 4).seed == 3
}

test "a merged planet keeps both histories, oldest first" {
  first = merge(merge(rocky(0, 9), rocky(1, 1), 1), rocky(4, 1), 4)
  second = merge(rocky(2, 5), rocky(3, 1), 3)
  history = merge(second, first, 5).collisions
  expect history.map(each => (each.during_seed, each.survivor.seed, each.absorbed.seed))
    == [(1, 0, 1), (3, 2, 3), (4, 0, 4), (5, 0, 2)]
}

test "the collisions of one drop stay in order, whichever history they're in" {
  first = merge(merge(rocky(5, 9), rocky(3, 1), 5), rocky(1, 1), 5)
  second = merge(rocky(0, 5), rocky(2, 1), 2)
  merged = if each(true, false) { merge(first, second, 6) } else { merge(second, first, 6) }
  expect merged.collisions.map(each => (each.during_seed, each.absorbed.seed))
    == [(2, 2), (5, 3), (5, 1), (6, 0)]
}

test "our own planets get the kinds that they're known by" {
  expect kind_of(55_000, 0, 0) == :rocky                             // Mercury
  expect kind_of(earth, 200, 1) == :rocky                            // Earth
  expect kind_of(10 * earth, 10 * earth, 298 * earth) == :gas_giant  // Jupiter
  expect kind_of(4 * earth, 11 * earth, 2 * earth) == :ice_giant     // Neptune
  expect kind_of(1500, 700, 0) == :dwarf                             // Pluto
}

test "each kind begins at its threshold" {
  expect kind_of(49_999, 0, 0) == :dwarf and kind_of(50_000, 0, 0) == :rocky
  expect kind_of(3 * earth + 1, earth, 0) == :rocky and kind_of(3 * earth, earth, 0) == :icy
  expect kind_of(19 * earth, 0, earth - 1) == :rocky and kind_of(19 * earth, 0, earth) == :gas_dwarf
  expect kind_of(earth, 0, earth) == :gas_dwarf and kind_of(earth, 0, earth + 1) == :gas_giant
}

test "the icy quarter is of a planet's dust, and a dwarf's limit is on its whole mass" {
  expect kind_of(3 * earth, earth, 4 * earth) == :ice_giant
  expect kind_of(3 * earth + 1, earth, 4 * earth) == :gas_dwarf
  expect kind_of(3 * earth, earth, 1) == :icy
  expect kind_of(49_999, 0, 1) == :rocky and kind_of(0, 49_999, 0) == :dwarf
  expect kind_of(19, 0, 1) == :gas_dwarf and kind_of(1, 0, 2) == :gas_giant
}

test "Venus is hot, the Earth and Mars are temperate, and Ceres is cold" {
  planets =
    [723_000, au, 1_524_000, 2_770_000].map(radius => Planet { ..seed(), orbit: Orbit { radius } })

  expect planets.map(planet => planet.climate()) == [:hot, :temperate, :temperate, :cold]
  expect planets.map(planet => planet.year().to_fixed(2)) == ["0.61", "1.00", "1.88", "4.61"]
}

test "the Sun's temperate zone runs from 0.756 to 1.530 AU, to the unit" {
  // A black ball is 320 K at 756,356.3 units from the Sun, and 225 K at 1,529,894.1.
  planets = [756_356, 756_357, 1_529_894, 1_529_895].map(radius => Planet {
    ..seed(),
    orbit: Orbit { radius },
  })

  expect planets.map(planet => planet.climate()) == [:hot, :temperate, :temperate, :cold]
}

test "exactly 225 K and exactly 320 K are temperate" {
  kelvins = each(225.0, 320.0)
  planet = Planet { ..seed(), star: Star(1.0, (kelvins / 278.3).pow(4.0)) }
  expect planet.temperature() == kelvins and planet.climate() == :temperate
}

test "a dark star's planets are cold, however near" {
  expect Planet.from_seed(Star(1.0, 0.0), 0, Orbit { radius: 1 }).climate() == :cold
}
