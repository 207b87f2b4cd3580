const dark = Star(1.0, 0.0) catch _ { panic("a valid star") }

// The message that the profile is refused with, or none if it isn't.
fn profile_refusal(profile: Profile) -> Text? {
  _ = profile.spread(Star(1.0, 1.0)) catch e { return "{e}" }
  none
}

test "rings widen by a steady factor, and a falloff of 2 fills them equally" {
  profile = Profile { inner: 100, outer: 800, dust: 30, gas: 300, falloff: 2.0, ring_count: 3 }
  expect profile.spread(dark).rings == [
    Ring { inner: 100, outer: 200, dust: 10, gas: 100 },
    Ring { inner: 200, outer: 400, dust: 10, gas: 100 },
    Ring { inner: 400, outer: 800, dust: 10, gas: 100 },
  ]
}

test "a falloff of 0 fills rings by their area" {
  profile = Profile { inner: 100, outer: 400, dust: 15, gas: 0, falloff: 0.0, ring_count: 2 }
  expect profile.spread(dark).rings.map(ring => ring.dust) == [3, 12]
}

test "a negative falloff makes the outer rings denser" {
  // The areas are as 1 to 4, and the densities as 1 to 2.
  profile = Profile { inner: 100, outer: 400, dust: 90, gas: 900, falloff: -1.0, ring_count: 2 }
  expect profile.spread(dark).rings.map(ring => (ring.dust, ring.gas)) == [(10, 100), (80, 800)]
}

test "impossible profiles are refused" {
  good = Profile { inner: 10, outer: 1010, dust: 1, gas: 1 }
  expect good.spread(dark).rings.all(ring => ring.outer == ring.inner + 1)
  expect Profile { ..good, outer: each(1, 10, 1009) }.spread(dark) fails :too_narrow
  expect Profile { ..good, gas: max_mass }.spread(dark) fails :too_heavy
  expect Profile { ..good, falloff: each(F64.nan(), F64.infinity()) }.spread(
    dark
  ) fails :bad_falloff(_)
}

test "a profile's refusal names its width, then its mass, and then its falloff" {
  worst = Profile { inner: 10, outer: 20, dust: max_mass, gas: 1, falloff: F64.infinity() }
  expect profile_refusal(worst)
    == "a profile's outer edge must be at least ring_count units past its inner edge"
  expect profile_refusal(Profile { ..worst, outer: 2000 })
    == "a profile's dust and gas can't add up to more than 1000000000000000 units"
  expect profile_refusal(Profile { ..worst, outer: 2000, gas: 0 })
    == "a profile's falloff must be finite, not Infinity"
}

test "an extreme falloff puts everything at one edge" {
  profile = Profile { inner: 1, outer: 1_000_000 * au, dust: max_mass, gas: 0 }
  expect Profile { ..profile, falloff: 1e308 }.spread(dark).rings[0].dust == max_mass
  expect Profile { ..profile, falloff: -1e308 }.spread(dark).rings[999].dust == max_mass
}

test "any finite falloff spreads the heaviest disk, however wide or narrow" (falloff: F64) {
  if not falloff.is_finite() { return }
  (inner, outer) = each((1, 101), (1, max_distance), (max_distance - 100, max_distance))
  profile = Profile { inner, outer, dust: max_mass, gas: 0, falloff, ring_count: 100 }
  expect profile.spread(Star(1.0, 1.0)).dust == max_mass
}

test "any profile is refused, or covered edge to edge" (profile: Profile, extra_rings: u8) {
  ring_count = 1 + Int(extra_rings)
  disk = Profile { ..profile, ring_count }.spread(Star(1.0, 1.0)) catch _ { return }
  expect disk.rings.size == ring_count
  expect disk.rings[0].inner == profile.inner and disk.rings[ring_count - 1].outer == profile.outer
  for at in 1..ring_count { expect disk.rings[at].inner == disk.rings[at - 1].outer }
}
