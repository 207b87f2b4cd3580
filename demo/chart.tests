test "the chart has a circle for each planet and a band for each belt" {
  star = Star(1.0, 1.0)
  var rng = random.new(7)
  system = accrete.grow(star, Profile.typical(star).spread(star), edit rng)
  svg = chart([system]).text()
  expect svg.count("<circle") == 8 and svg.count(`stroke-width="30"`) == 2
}

expect x_of(10 * au) - x_of(au) == x_of(au) - x_of(au / 10)
