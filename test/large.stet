// Grows a galaxy's worth of ordinary systems, and one from the widest and heaviest disk there can
// be. Then it asks for their moons.
import accrete { Profile, Rules, Star, System, au, earth }
import random

fn main() {
  star = Star(1.0, 1.0)
  var rng = random.new(1)

  started = Clock.monotonic()
  typical = Profile.typical(star).spread(star)
  var planets = 0
  for _ in 0..20_000 {
    planets += accrete.grow(star, typical, edit rng).planets.size
  }

  Console.print("20,000 systems have {planets} planets, and took {Clock.monotonic() - started}")
  if planets < 20_000 { panic("too few planets") }

  moons_started = Clock.monotonic()
  var moons = 0
  for _ in 0..20_000 { moons += count_moons(accrete.grow(star, typical, edit rng)) }
  Console.print("20,000 more have {moons} moons, and took {Clock.monotonic() - moons_started}")
  if moons < 20_000 { panic("too few moons") }

  for dust in [earth, 500_000_000 * earth] {
    begun = Clock.monotonic()
    profile = Profile {
      inner: 1,
      outer: 1_000_000 * au,
      dust,
      gas: dust,
      falloff: 2.0,
      ring_count: 1_000_000,
    }

    rules = Rules { spacing: :gap(1), seeds: 1_000_000, max_eccentricity: 0 }
    system = accrete.grow(star, profile.spread(star), edit rng, rules)
    Console.print(
      "A million rings and seeds gave {system.planets.size} planets in {Clock.monotonic() - begun}"
    )

    total = system.planets.sum(planet => planet.mass())
      + system.disk.rings.sum(ring => ring.dust + ring.gas)
    if total != 2 * dust or system.planets.is_empty() { panic("the mass wasn't swept up exactly") }

    asked = Clock.monotonic()
    Console.print("They have {count_moons(system)} moons, found in {Clock.monotonic() - asked}")
  }
}

// It also checks that each planet's parts add up.
fn count_moons(system: System) -> Int {
  satellites = system.satellites()
  for at, each in satellites {
    total = each.globe.mass() + each.moons.sum(moon => moon.mass()) + (each.ring?.mass() else 0)
    if total != system.planets[at].mass() { panic("a planet wasn't divided exactly") }
  }

  satellites.sum(each => each.moons.size)
}
