// Grows one system and describes it. The arguments are a random seed, and optionally the star's
// mass and brightness as multiples of the Sun's.
import accrete { Moon, Planet, Profile, Satellites, Star, in_au, in_earths }
import random
import unicode

fn main() -> u8 {
  (seed, mass, brightness) = read_args() else {
    Log.line("usage: demo [SEED [MASS BRIGHTNESS]]")
    return 2
  }

  star = Star(mass, brightness)
  var rng = random.new(seed)
  system = accrete.grow(star, Profile.typical(star).spread(star), edit rng)
  satellites = system.satellites()

  Console.print(planet_table(system.planets, satellites))
  if system.belts().is_empty() { Console.print("No belts are left.") }
  for belt in system.belts() {
    Console.print(
      "A belt from {distance(belt.inner)} to {distance(belt.outer)} AU holds {earths(belt.dust)} Earths."
    )
  }

  if system.planets.max_by(planet => planet.collisions.size) is some(planet) {
    print_history(planet)
  }

  if satellites.find_max_by(each => each.moons.size) is some(at) {
    print_moons(system.planets[at], satellites[at].moons)
  }

  0
}

fn read_args() -> (Int, F64, F64)? {
  match Env.args() {
    [] => (1, 1.0, 1.0)
    [seed] => (try seed.to_int(), 1.0, 1.0)
    [seed, mass, brightness] => (try seed.to_int(), try mass.to_float(), try brightness.to_float())
    else => none
  }
}

fn planet_table(planets: [Planet], satellites: [Satellites]) -> Text {
  var rows: List<List<Text>> = [
    ["Seed", "AU", "Earths", "Years", "Kind", "Climate", "Collisions", "Moons", "Ring"],
  ]

  for at, planet in planets {
    rows.push([
      "{planet.seed}",
      distance(planet.orbit.radius),
      earths(planet.mass()),
      planet.year().to_fixed(2),
      planet.kind().name.replace("_", " "),
      planet.climate().name,
      "{planet.collisions.size}",
      "{satellites[at].moons.size}",
      if satellites[at].ring is none { "no" } else { "yes" },
    ])
  }

  unicode.format_table(rows, [:right, :right, :right, :right, :left, :left, :right, :right, :right])
}

fn print_history(planet: Planet) {
  if planet.collisions.is_empty() { return }
  Console.print("\nHow the planet at {distance(planet.orbit.radius)} AU was built:")
  for collision in planet.collisions {
    Console.print("  {describe(collision.survivor)} absorbed {describe(collision.absorbed)}")
  }
}

// Moons are small and near their planet, so these numbers are given to the unit.
fn print_moons(planet: Planet, moons: [Moon]) {
  if moons.is_empty() { return }
  var rows: List<List<Text>> = [["AU", "Earths", "Days", "From"]]
  for moon in moons {
    rows.push([
      in_au(moon.distance).to_fixed(6),
      in_earths(moon.mass()).to_fixed(6),
      moon.month.to_fixed(2),
      if moon.seed is some(seed) { "seed {seed}" } else { "the planet" },
    ])
  }

  Console.print("\nThe moons of the planet at {distance(planet.orbit.radius)} AU:")
  Console.print(unicode.format_table(rows, [:right, :right, :right, :left]).trim_end())
}

fn describe(body: accrete.Body) -> Text {
  "seed {body.seed} ({earths(body.mass)} Earths at {distance(body.orbit.radius)} AU)"
}

fn distance(units: Int) -> Text { in_au(units).to_fixed(3) }
fn earths(units: Int) -> Text { in_earths(units).to_fixed(3) }
