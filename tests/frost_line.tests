// What the frost line does to a profile's dust and a planet's ice, as a game sees it. The steps
// that a game can't call are tested in src/star.tests, src/disk.tests and src/planet.tests.
import accrete { Profile, Star, System, au, earth }
import random
import ./helpers { only_planet, place, ring, system_of }

test "there's twice the dust beyond the frost line, and no more gas" {
  profile = Profile { inner: au, outer: 9 * au, dust: 30, gas: 30, falloff: 2.0, ring_count: 2 }
  rings = profile.spread(Star(1.0, 1.0)).rings
  expect rings.map(each => (each.dust, each.gas)) == [(10, 15), (20, 15)]
}

test "a ring gets twice the dust if it starts on the frost line, and not if it starts just inside" {
  (edge, dust) = each((2_700_000, [10, 20]), (2_699_998, [15, 15]))
  profile = Profile {
    inner: edge / 2,
    outer: edge * 2,
    dust: 30,
    gas: 0,
    falloff: 2.0,
    ring_count: 2,
  }

  expect profile.spread(Star(1.0, 1.0)).rings.map(each => each.dust) == dust
}

test "a planet beyond the frost line is icy, however thinly its dust was spread" {
  star = Star(1.0, 1.0)
  ring_count = each(200_000, 1000)
  profile = Profile { inner: 38 * au, outer: 42 * au, dust: earth / 10, gas: 0, ring_count }
  var system = System(star, profile.spread(star))
  dusty = system.disk.rings[ring_count / 2..].first_where(each => each.dust > 0) else panic("dust")
  place(edit system, dusty.inner)
  expect system.planets.map(world => (world.kind(), world.rock, world.ice))
    == [(:icy, earth / 20, earth / 20)]
}

test "a wide ring that's mostly beyond the frost line makes an icy planet" {
  world = only_planet(system_of([ring(2 * au, 40 * au, earth)], seeds_at: [30 * au]))
  expect (world.kind(), world.rock, world.ice) == (:icy, 509_211, 490_789)
}

test "a ring across the frost line gives rock, ice and gas in one sweep" {
  system = system_of([ring(2 * au, 3 * au, 8_000_005, gas: 20 * earth)], seeds_at: [2 * au])
  giant = only_planet(system)
  expect giant.kind() == :gas_giant
  expect (giant.rock, giant.ice, giant.gas) == (6_800_005, 1_200_000, 9_000_031)
  expect system.disk.rings == [ring(2 * au, 3 * au, 0, gas: 10_999_969)]
  expect system.belts().is_empty()
}

test "a ring is shared at the frost line rounded up to a whole unit" {
  // The line is at 63,320.6.
  star = Star(0.09, 0.00055)
  world = only_planet(system_of([ring(63_000, 64_000, earth)], seeds_at: [63_000], star: star))
  expect (world.rock, world.ice) == (660_500, 339_500)
}

test "rings that meet on the frost line aren't shared" {
  rings = [ring(2_600_000, 2_700_000, earth), ring(2_700_000, 2_800_000, earth)]
  world = only_planet(system_of(rings, seeds_at: [2_700_000]))
  expect (world.rock, world.ice) == (1_500_000, 500_000)
}

// A ring that's one unit wide can't cross the line, so those say what a wide one should give.
test "cutting a ring into narrow ones changes neither rock nor ice" (seed: Int) {
  var rng = random.new(seed)
  star = Star(1.0, rng.float() * 2e-7)
  inner = rng.between(500, 1000)
  width = rng.between(1, 200)
  density = rng.between(1, 10.pow(rng.below(13)))

  narrow = List.filled_by(width, at => ring(inner + at, inner + at + 1, density))
  var whole = system_of([ring(inner, inner + width, density * width)], star: star)
  var cut = system_of(narrow, star: star)

  // This orbit's reach takes in every ring at once.
  place(edit whole, inner, eccentricity: 400)
  place(edit cut, inner, eccentricity: 400)
  expect only_planet(whole).rock == only_planet(cut).rock
  expect only_planet(whole).ice == only_planet(cut).ice
}
