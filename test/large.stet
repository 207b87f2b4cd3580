// Grows a galaxy's worth of ordinary systems, and one from the widest and heaviest disk there can
// be.
import accrete { Profile, Rules, Star, au, earth }
import random

fn main() {
  star = Star(1.0, 1.0)
  var rng = random.new(1)

  started = Clock.monotonic()
  typical = Profile.typical(star).spread(star)
  var planets = 0
  for _ in 0..20_000 {
    planets += accrete.grow(star, typical, edit rng).planets.size
  }

  Console.print("20,000 systems have {planets} planets, and took {Clock.monotonic() - started}")
  if planets < 20_000 { panic("too few planets") }

  for dust in [earth, 500_000_000 * earth] {
    begun = Clock.monotonic()
    profile = Profile {
      inner: 1,
      outer: 1_000_000 * au,
      dust,
      gas: dust,
      falloff: 2.0,
      ring_count: 1_000_000,
    }

    rules = Rules { spacing: :gap(1), seeds: 1_000_000, max_eccentricity: 0 }
    system = accrete.grow(star, profile.spread(star), edit rng, rules)
    Console.print(
      "A million rings and seeds gave {system.planets.size} planets in {Clock.monotonic() - begun}"
    )

    total = system.planets.sum(planet => planet.mass())
      + system.disk.rings.sum(ring => ring.dust + ring.gas)
    if total != 2 * dust or system.planets.is_empty() { panic("the mass wasn't swept up exactly") }
  }
}
