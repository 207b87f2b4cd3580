// Grows a galaxy's worth of ordinary systems, and one from the widest and heaviest disk there can
// be, with and without anchors. Then it asks for their moons.
//
// This is a program, and not a .tests file. It's in test/ because that's the folder whose programs
// `stet test --scripts` builds and runs. The ordinary tests are in tests/ and beside the code.
import accrete { DustDisk, Mass, Orbit, Profile, Rules, Star, System, au, earth }
import random { Rng }

fn main() {
  star = Star(1.0, 1.0)
  var rng = random.new(1)
  grow_galaxy(star, edit rng)
  grow_galaxy_with_moons(star, edit rng)
  for dust in [earth, 500_000_000 * earth] {
    grow_widest(star, dust, edit rng)
    grow_anchored(star, widest_disk(star, dust))
  }
}

fn grow_galaxy(star: Star, edit rng: Rng) {
  begun = Clock.monotonic()
  typical = Profile.typical(star).spread(star)
  var planets = 0
  for _ in 0..20_000 {
    planets += accrete.grow(star, typical, edit rng).planets.size
  }

  Console.print("20,000 systems have {planets} planets, and took {Clock.monotonic() - begun}")
  if planets < 20_000 { panic("too few planets") }
}

fn grow_galaxy_with_moons(star: Star, edit rng: Rng) {
  begun = Clock.monotonic()
  typical = Profile.typical(star).spread(star)
  var moons = 0
  for _ in 0..20_000 { moons += count_moons(accrete.grow(star, typical, edit rng)) }
  Console.print("20,000 more have {moons} moons, and took {Clock.monotonic() - begun}")
  if moons < 20_000 { panic("too few moons") }
}

// A million rings that cover every distance, with as much gas as dust.
fn widest_disk(star: Star, dust: Mass) -> DustDisk {
  profile = Profile {
    inner: 1,
    outer: 1_000_000 * au,
    dust,
    gas: dust,
    falloff: 2.0,
    ring_count: 1_000_000,
  }

  profile.spread(star)
}

// Drops a million random seeds, under the loosest spacing.
fn grow_widest(star: Star, dust: Mass, edit rng: Rng) {
  begun = Clock.monotonic()
  rules = Rules { spacing: :gap(1), seeds: 1_000_000, max_eccentricity: 0 }
  system = accrete.grow(star, widest_disk(star, dust), edit rng, rules)
  Console.print(
    "A million rings and seeds gave {system.planets.size} planets in {Clock.monotonic() - begun}"
  )

  total = system.planets.sum(planet => planet.mass())
    + system.disk.rings.sum(ring => ring.dust + ring.gas)
  if total != 2 * dust or system.planets.is_empty() { panic("the mass wasn't swept up exactly") }

  asked = Clock.monotonic()
  Console.print("They have {count_moons(system)} moons, found in {Clock.monotonic() - asked}")
}

// Drops a million seeds, of which every other one is anchored.
fn grow_anchored(star: Star, take disk: DustDisk) {
  begun = Clock.monotonic()
  var rng = random.new(2)
  var system = System(star, disk, Rules { spacing: :percent(50) }), homes = Map<Int, Orbit>()
  var losses = 0
  for _ in 0..500_000 {
    seed = system.seeds_dropped
    orbit = Orbit { radius: system.disk.rings[rng.below(system.disk.rings.size)].inner }
    landing = system.drop_seed(orbit, is_anchored: true)
    if landing is not :no_dust { homes[seed] = orbit }
    if landing is :anchor_lost { losses += 1 }
    if system.drop_random_seed(edit rng) is :anchor_lost { losses += 1 }
  }

  left = system.planets.filter(planet => planet.is_anchored)
  Console.print("{left.size} of {homes.size} anchors are left, after {Clock.monotonic() - begun}")
  if not left.any(home => home.seed == homes.keys().min()) { panic("the first anchor is gone") }
  if left.any(home => homes.get(home.seed) != home.orbit) { panic("an anchored planet moved") }

  collisions = system.planets.flat_map(planet => planet.collisions)
  lost_during = collisions.filter(each => each.absorbed.is_anchored).map(each => each.during_seed)
  if losses != Set.of(lost_during).size { panic("the drops didn't report each loss") }
  Console.print("That system has {count_moons(system)} moons")
}

// It also checks that each planet's parts add up.
fn count_moons(system: System) -> Int {
  satellites = system.satellites()
  for at, each in satellites {
    total = each.globe.mass() + each.moons.sum(moon => moon.mass()) + (each.ring?.mass() else 0)
    if total != system.planets[at].mass() { panic("a planet wasn't divided exactly") }
  }

  satellites.sum(each => each.moons.size)
}
