// The disk that `Profile.typical` picks for a star.
import accrete { Orbit, Profile, Star, StarMass, System, au, earth }
import random
import /src/units { sun }
import ./helpers { anchor, only_planet }

test "a typical disk's distances go with the star's mass, and its masses with the cube root" {
  (suns, inner, outer, dust, gas) = each(
    (0.125, 37_500, 5_625_000, 27_500_000, 1000 * earth),
    (1.0, 300_000, 45 * au, 55 * earth, 2000 * earth),
    (8.0, 2_400_000, 360 * au, 110 * earth, 4000 * earth),
  )

  // The star is bright enough that its light doesn't bring the inner edge in.
  expect Profile.typical(Star(suns, 100.0))
    == Profile { inner, outer, dust, gas, falloff: 1.8, ring_count: 1000 }
}

test "a dim star's typical disk starts nearer, but a dark star's doesn't" {
  (suns, brightness, inner, outer) = each(
    (0.09, 0.00055, 17_589, 4_050_000),
    (0.08, 0.0003, 12_990, 3_600_000),
    (1.0, 1.0, 300_000, 45 * au),
    (0.8, 0.4, 240_000, 36 * au),
    (1.0, 0.0, 300_000, 45 * au),
    (1.0, 1e-20, 1, 45 * au),
  )

  profile = Profile.typical(Star(suns, brightness))
  expect (profile.inner, profile.outer) == (inner, outer)
}

test "a red dwarf's typical disk has dust for a home at the Earth's warmth" {
  star = Star(0.09, 0.00055)
  var system = System(star, Profile.typical(star).spread(star))
  anchor(edit system, 23_452)
  expect (only_planet(system).climate(), only_planet(system).kind()) == (:temperate, :rocky)
}

// The brightness is drawn apart from the mass, and both are spread over their orders of magnitude.
test "no shining star's typical disk starts beyond a temperate orbit" (seed: Int) {
  var rng = random.new(seed)
  star = Star(10.0.pow(rng.float() * 6.0 - 3.0), 10.0.pow(rng.float() * 20.0 - 14.0))
  profile = Profile.typical(star)
  expect profile.inner == 1 or star.temperature_at(profile.inner - 1) > 320.0

  // So a home at the Earth's warmth finds dust, unless that's beyond the disk.
  radius = (F64(au) * star.brightness.sqrt()).ceil().to_int() else panic("a finite distance")
  var system = System(star, profile.spread(star))
  expect system.drop_seed(Orbit { radius }, is_anchored: true)
    == if radius < profile.outer { :took_root } else { :no_dust }
}

test "a tiny star's typical disk still has room for its rings" {
  star = Star(1e-9, 1.0)
  expect star.mass == 333
  expect Profile.typical(star) == Profile { inner: 1, outer: 2000, dust: 55_003, gas: 2_000_108 }
}

test "every star has a typical disk" {
  star = Star(each(3.1e-12, 0.08, 1.0, 150.0, 3003.0), each(0.0, 1.0, 1e300))
  expect Profile.typical(star).spread(star).rings.size == 1000
}

test "a star of any mass has a typical disk" (mass: StarMass) {
  star = Star(F64(mass) / F64(sun), 1.0)
  expect Profile.typical(star).spread(star).dust > 0
}
