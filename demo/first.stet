// Grows one system around a star like the Sun, and lists its planets.
import accrete { Profile, Star, in_au, in_earths }
import random

fn main() {
  star = Star(1.0, 1.0)  // Its mass and brightness, as multiples of the Sun's.
  disk = Profile.typical(star).spread(star)
  var rng = random.new(7)
  system = accrete.grow(star, disk, edit rng)

  for planet in system.planets {
    distance = in_au(planet.orbit.radius).to_fixed(2)
    mass = in_earths(planet.mass()).to_fixed(1)
    Console.print("{planet.kind().name} at {distance} AU: {mass} Earths")
  }
}
