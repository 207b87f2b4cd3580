import ./star { StarMass }
import ./units { sun }

const dark = Star(1.0, 0.0) catch _ { panic("a valid star") }

test "rings widen by a steady factor, and a falloff of 2 fills them equally" {
  profile = Profile { inner: 100, outer: 800, dust: 30, gas: 300, falloff: 2.0, ring_count: 3 }
  expect profile.spread(dark).rings == [
    Ring { inner: 100, outer: 200, dust: 10, gas: 100 },
    Ring { inner: 200, outer: 400, dust: 10, gas: 100 },
    Ring { inner: 400, outer: 800, dust: 10, gas: 100 },
  ]
}

test "a falloff of 0 fills rings by their area" {
  profile = Profile { inner: 100, outer: 400, dust: 15, gas: 0, falloff: 0.0, ring_count: 2 }
  expect profile.spread(dark).rings.map(ring => ring.dust) == [3, 12]
}

test "a negative falloff makes the outer rings denser" {
  // The areas are as 1 to 4, and the densities as 1 to 2.
  profile = Profile { inner: 100, outer: 400, dust: 90, gas: 900, falloff: -1.0, ring_count: 2 }
  expect profile.spread(dark).rings.map(ring => (ring.dust, ring.gas)) == [(10, 100), (80, 800)]
}

test "there's twice the dust beyond the frost line, and no more gas" {
  profile = Profile { inner: au, outer: 9 * au, dust: 30, gas: 30, falloff: 2.0, ring_count: 2 }
  rings = profile.spread(Star(1.0, 1.0)).rings
  expect rings.map(ring => (ring.dust, ring.gas)) == [(10, 15), (20, 15)]
}

test "a ring gets twice the dust if it starts on the frost line, and not if it starts just inside" {
  (edge, dust) = each((2_700_000, [10, 20]), (2_699_998, [15, 15]))
  profile = Profile {
    inner: edge / 2,
    outer: edge * 2,
    dust: 30,
    gas: 0,
    falloff: 2.0,
    ring_count: 2,
  }

  expect profile.spread(Star(1.0, 1.0)).rings.map(ring => ring.dust) == dust
}

test "impossible profiles are refused" {
  good = Profile { inner: 10, outer: 1010, dust: 1, gas: 1 }
  expect good.spread(dark).rings.all(ring => ring.outer == ring.inner + 1)
  expect Profile { ..good, outer: each(1, 10, 1009) }.spread(dark) fails :too_narrow
  expect Profile { ..good, gas: max_mass }.spread(dark) fails :too_heavy
  expect Profile { ..good, falloff: each(F64.nan(), F64.infinity()) }.spread(
    dark
  ) fails :bad_falloff(_)
}

test "an extreme falloff puts everything at one edge" {
  profile = Profile { inner: 1, outer: 1_000_000 * au, dust: max_mass, gas: 0 }
  expect Profile { ..profile, falloff: 1e308 }.spread(dark).rings[0].dust == max_mass
  expect Profile { ..profile, falloff: -1e308 }.spread(dark).rings[999].dust == max_mass
}

test "a typical disk's distances go with the star's mass, and its masses with the cube root" {
  (suns, inner, outer, dust, gas) = each(
    (0.125, 37_500, 5_625_000, 27_500_000, 1000 * earth),
    (1.0, 300_000, 45 * au, 55 * earth, 2000 * earth),
    (8.0, 2_400_000, 360 * au, 110 * earth, 4000 * earth),
  )

  // The star is bright enough that its light doesn't bring the inner edge in.
  expect Profile.typical(Star(suns, 100.0))
    == Profile { inner, outer, dust, gas, falloff: 1.8, ring_count: 1000 }
}

test "a dim star's typical disk starts nearer, but a dark star's doesn't" {
  (suns, brightness, inner, outer) = each(
    (0.09, 0.00055, 17_589, 4_050_000),
    (0.08, 0.0003, 12_990, 3_600_000),
    (1.0, 1.0, 300_000, 45 * au),
    (0.8, 0.4, 240_000, 36 * au),
    (1.0, 0.0, 300_000, 45 * au),
    (1.0, 1e-20, 1, 45 * au),
  )

  profile = Profile.typical(Star(suns, brightness))
  expect (profile.inner, profile.outer) == (inner, outer)
}

test "any finite falloff spreads the heaviest disk, however wide or narrow" (falloff: F64) {
  if not falloff.is_finite() { return }
  (inner, outer) = each((1, 101), (1, max_distance), (max_distance - 100, max_distance))
  profile = Profile { inner, outer, dust: max_mass, gas: 0, falloff, ring_count: 100 }
  expect profile.spread(Star(1.0, 1.0)).dust == max_mass
}

test "every star has a typical disk" {
  star = Star(each(3.1e-12, 0.08, 1.0, 150.0, 3003.0), each(0.0, 1.0, 1e300))
  expect Profile.typical(star).spread(star).rings.size == 1000
}

test "a star of any mass has a typical disk" (mass: StarMass) {
  star = Star(F64(mass) / F64(sun), 1.0)
  expect Profile.typical(star).spread(star).dust > 0
}

test "any profile is refused, or covered edge to edge" (profile: Profile, extra_rings: u8) {
  ring_count = 1 + Int(extra_rings)
  disk = Profile { ..profile, ring_count }.spread(Star(1.0, 1.0)) catch _ { return }
  expect disk.rings.size == ring_count
  expect disk.rings[0].inner == profile.inner and disk.rings[ring_count - 1].outer == profile.outer
  for at in 1..ring_count { expect disk.rings[at].inner == disk.rings[at - 1].outer }
}
