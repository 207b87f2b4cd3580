// The message that the star is refused with, or none if it isn't.
fn star_refusal(mass: F64, brightness: F64) -> Text? {
  _ = Star(mass, brightness) catch e { return "{e}" }
  none
}

test "the Sun gives the years that the planets have" {
  star = Star(1.0, 1.0)
  expect star.year_at(au) == 1.0
  expect (star.year_at(387_098) - 0.2408).abs() < 0.001
  expect (star.year_at(5_203_000) - 11.86).abs() < 0.01
}

test "a Sun is 332,946 Earths, and warms a black ball at 1 AU to 278.3 K" {
  expect Star(1.0, 1.0).mass == 332_946_000_000
  expect Star(1.0, 1.0).temperature_at(au) == 278.3
}

test "TRAPPIST-1 gives its planet e the measured year and temperature" {
  star = Star(0.0898, 0.000553)
  expect (star.year_at(29_250) * 365.25 - 6.10).abs() < 0.01
  expect (star.temperature_at(29_250) - 249.7).abs() < 0.5
}

test "four times the light moves the frost line twice as far out" {
  expect Star(1.0, 1.0).frost_line() == 2_700_000.0
  expect Star(1.0, 4.0).frost_line() == 5_400_000.0
  expect Star(1.0, 0.0).frost_line() == 0.0
}

test "the whole frost line is rounded up, and no ring reaches past a blinding star's" {
  (brightness, line) =
    each((0.0, 0), (1e-20, 1), (0.00055, 63_321), (1.0, 2_700_000), (1e308, max_distance))

  expect Star(1.0, brightness).whole_frost_line() == line
}

// No ring starts at max_distance, since it has to end farther out.
test "both frost lines agree about where any ring starts" (brightness: F64, inner: Distance) {
  star = Star(1.0, brightness) catch _ { return }
  line = star.whole_frost_line()
  start = each(line - 1, line, inner).clamp(1, max_distance - 1)
  expect (start >= line) == (F64(start) >= star.frost_line())
}

test "impossible stars are refused" {
  expect Star(each(0.0, -1.0, 1e-13, 3004.0, F64.nan(), F64.infinity()), 1.0) fails :bad_mass(_)
  expect Star(1.0, each(-0.1, F64.nan(), F64.infinity())) fails :bad_brightness(_)
}

test "a star's refusal names its mass before its brightness" {
  expect star_refusal(0.0, -1.0) == "a star must weigh from one unit to 3003 Suns, not 0 Suns"
  expect star_refusal(1.0, -1.0) == "a star's brightness must be finite and at least 0, not -1"
}

test "any star has finite years and temperatures" (mass: F64, brightness: F64, radius: Distance) {
  star = Star(mass, brightness) catch _ { return }
  expect star.year_at(radius).is_finite() and star.year_at(radius) > 0.0
  expect star.temperature_at(radius).is_finite()
}
