test "the chart has a mark for each planet, belt, moon and ring" {
  star = Star(1.0, 1.0)
  var rng = random.new(7)
  system = accrete.grow(star, Profile.typical(star).spread(star), edit rng)
  svg = chart([system]).text()
  expect svg.count("<circle") == 8 + 15 and svg.count(`stroke-width="30"`) == 2
  expect svg.count(moon_color) == 15 and svg.count("<ellipse") == 1

  // The inner giant has the ring, and the middle one of its seven moons is right above it.
  x = x_of(system.planets[6].orbit.radius)
  expect svg.contains("<ellipse transform=\"translate({x} 0)")
  expect svg.count("<circle cx=\"{x}\" cy=") == 1
}

expect x_of(10 * au) - x_of(au) == x_of(au) - x_of(au / 10)
