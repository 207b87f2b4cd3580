# accrete
This Stet package grows fictional planetary systems, for space games whose planets should seem to
have formed together. You give it a star, a disk of dust and gas, and random numbers. It drops seeds
into orbits, lets each one sweep up the rings within its widening reach, and merges the bodies that
crowd each other. You get planets with masses, years and rough kinds, their moons and rings, the
belts that are left, and the collisions that built each world.

It follows the outline of Dole's 1970 model, and is tuned for games, not for science. A system takes
about 30 microseconds to grow, and its disk about 60 to make.

## Growing a system
Add the package to your project with `stet add DIR games/accrete`, where DIR is this folder. Then
make a star, spread a disk around it, and call `grow`.

```stet
// Grows one system around a star like the Sun, and lists its planets.
import games/accrete { Profile, Star, in_au, in_earths }
import random

fn main() {
  star = Star(1.0, 1.0)  // Its mass and brightness, as multiples of the Sun's.
  disk = Profile.typical(star).spread(star)
  var rng = random.new(7)
  system = accrete.grow(star, disk, edit rng)

  for planet in system.planets {
    distance = in_au(planet.orbit.radius).to_fixed(2)
    mass = in_earths(planet.mass()).to_fixed(1)
    Console.print("{planet.kind().name} at {distance} AU: {mass} Earths")
  }
}
```

That prints:

```text
rocky at 0.50 AU: 2.4 Earths
rocky at 0.71 AU: 2.1 Earths
rocky at 1.08 AU: 1.7 Earths
rocky at 1.40 AU: 0.9 Earths
rocky at 2.26 AU: 4.6 Earths
icy at 3.06 AU: 2.5 Earths
gas_giant at 10.41 AU: 386.4 Earths
gas_giant at 34.58 AU: 89.9 Earths
```

The same star, disk, rules and random numbers always grow the same system, so change the 7 to get
another. Masses and distances are whole numbers: millionths of the Earth's mass, and millionths of
an AU. Write them as `5 * earth` or `au / 4`, and read them with `in_earths` and `in_au`.

You can run this example and the other demos from this folder:

    stet run demo/first.stet                     # the example above
    stet run demo/main.stet -- 7                 # one system as a table, with a history and moons
    stet run demo/main.stet -- 2 0.09 0.00055    # the same for a red dwarf
    stet run demo/chart.stet > chart.svg         # a picture of sixteen systems and their moons
    stet run demo/save.stet                      # a game that's saved, loaded and grown further

## What a system holds
| From a `System` | |
|-|-|
| `planets` | The planets, from the star outward |
| `belts()` | The runs of rings that still have dust, each with `inner`, `outer` and `dust` |
| `satellites()` | Each planet's moons and ring, in the order of `planets` |
| `disk` | The remaining `rings`, with their total `dust` and `gas` |
| `starting_mass` | What the disk weighed at first |

| From a `Planet` | |
|-|-|
| `orbit` | Its `radius`, its `eccentricity` in thousandths, `nearest()` and `farthest()` |
| `mass()` | The sum of its `rock`, `ice` and `gas` |
| `year()` | In Earth years |
| `kind()` | `dwarf`, `rocky`, `icy`, `gas_dwarf`, `ice_giant` or `gas_giant` |
| `temperature()`, `climate()` | Kelvins without air, and `hot`, `temperate` or `cold` |
| `seed` | The number of the seed that it grew from, which no other planet in the system has |
| `is_anchored` | Whether that seed was anchored |
| `collisions` | Oldest first. Each has the `survivor` and the `absorbed` body as they were just before, with its `seed`, `orbit`, `mass`, `dust` and `is_anchored` |

## What you can rely on
Three rules are proved for every star, disk and set of rules, after every seed:
1. **No mass appears or vanishes.** The planets and the remaining rings add up to the disk's
   starting mass, to the unit.
2. **Only a body above the critical mass collects gas.** By default, that's 5 Earths of dust.
3. **No two planets are closer than your spacing rule allows,** and no two orbits touch or cross.

What the planets turn out like is only tested. That includes how far each one reaches, its year, its
kind and how many moons it has. The full lists of [what's proved](#what-else-is-proved) and
[what's only tested](#whats-only-tested) are near the end.

There are also three things to watch for:
- The package [trusts its input](#input-from-outside), so a stranger's disk can hang your game.
- If you anchor several [home worlds](#a-home-world), one can absorb another.
- A system can't be stored, so [a saved game](#saving-a-game) keeps its inputs and regrows it.

## A home world
Later seeds often move or absorb a planet that you've placed. To keep it where you put it, anchor
its seed.

```stet
import games/accrete { Orbit, Profile, Star, System, au, in_au, in_earths }
import random

fn main() {
  star = Star(1.0, 1.0)
  var system = System(star, Profile.typical(star).spread(star)), rng = random.new(7)
  if system.drop_seed(Orbit { radius: au, eccentricity: 17 }, is_anchored: true) is :no_dust {
    Console.print("There's no dust there to make a home from")
    return
  }

  for _ in 0..80 { _ = system.drop_random_seed(edit rng) }

  for planet in system.planets {
    name = if planet.is_anchored { "Home" } else { "Seed {planet.seed}" }
    distance = in_au(planet.orbit.radius).to_fixed(2)
    mass = in_earths(planet.mass()).to_fixed(1)
    Console.print("{name}: {planet.kind().name} at {distance} AU, {mass} Earths")
  }
}
```

An anchored seed is numbered, takes root and sweeps like any other. Its planet keeps that seed's
number, radius and eccentricity, and absorbs any ordinary body that crowds it, however heavy. So a
home world can still grow, and change its kind. You can drop one at any point in the growth, but it
needs dust to land on, so first is safest. It can't anchor a planet that's already there.

You can anchor several, but **two anchored planets that crowd each other still merge**, since the
spacing rule always holds. The older seed survives on its own orbit, whatever they weigh, and the
other becomes an `absorbed` body that `is_anchored`. So the first anchored seed that takes root
keeps its place for good.

Under `:percent` or `:gap` spacing, two that have room at first always will. Under the default Hill
rule they need more room as they grow, so a later seed can bring them to merge. In 2,000 typical Sun
systems, anchors at 1 and 1.5 AU never merged, but those at 1 and 1.2 AU did in 5%, and those at 5
and 10 AU, where giants form, in 15%. So with several anchors, check the answer of every drop,
whether its seed is anchored, ordinary or random.

| A drop's answer | |
|-|-|
| `:took_root` | The seed landed on dust, and no anchored body was absorbed |
| `:anchor_lost` | It took root too, but at least one anchored body was absorbed during the drop, perhaps its own. Each is in a collision whose `during_seed` is this seed |
| `:no_dust` | Nothing came of it |

A real system may need closer spacing. By default, Jupiter absorbs Saturn, but `:hill_radii(7)`
keeps both.

## Moons and rings
Ask for them after any seed. They use no random numbers, and take no time unless you ask. They're
worked out on each call from the system as it stands, so a later seed can change them.

```stet
import games/accrete { Profile, Star, in_au, in_earths }
import random

fn main() {
  star = Star(1.0, 1.0)
  var rng = random.new(7)
  system = accrete.grow(star, Profile.typical(star).spread(star), edit rng)

  for at, satellites in system.satellites() {
    planet = system.planets[at]
    Console.print("{planet.kind().name} at {in_au(planet.orbit.radius).to_fixed(2)} AU")
    if satellites.ring is some(ring) {
      Console.print("  a ring of {in_earths(ring.mass())} Earths")
    }

    for moon in satellites.moons {
      Console.print("  a moon of {in_earths(moon.mass())} Earths, every {moon.month.round()} days")
    }
  }
}
```

| From a planet's `Satellites` | |
|-|-|
| `moons` | From the planet outward. Each has its `distance` from the planet, `rock`, `ice`, `mass()`, its `month` in days, and the absorbed `seed` that made it, or none |
| `ring` | A `PlanetaryRing` with `inner`, `outer`, `rock`, `ice` and `mass()`, or none |
| `globe` | The rest of the planet, with `rock`, `ice`, `gas` and `mass()` |
| `roche_limit` | 200 units times the cube root of the planet's mass in Earths, rounded up |
| `hold` | The greatest distance that's at most a third of the Hill radius, and less than half the gap on either side |

A planet's own `mass()`, `rock`, `ice` and `gas` still mean the whole, with its moons and ring.
[How moons are made](#how-moons-are-made) has the rules.

## Saving a game
**A `System` can't be stored, or compared with another.** Nor can a `Planet`. But the same inputs
always grow the same system, so a game keeps these, and regrows it:
- The two numbers that it gave `Star`, its profile or its first list of rings, and its rules.
- The seed of its random numbers. Give each system a generator that's used for nothing else.
- Every drop in order, with the orbit of each placed seed and whether it was anchored.

```stet
// Saves a system that's partly grown, loads it again, and goes on growing it.
import games/accrete { Landing, Orbit, Profile, Rules, Star, System, au }
import json { Json }
import random { Rng }

type Drop = random | placed(Orbit) | anchored(Orbit)

data Save is Json {
  suns: F64,
  brightness: F64,
  profile: Profile,
  rules: Rules,
  rng_seed: Int,
  drops: List<Drop> = [],
}

type Game { save: Save, system: System, rng: Rng }

// Regrows the system, which also brings the random numbers back to where they were.
fn load(save: Save) -> Game {
  star = Star(save.suns, save.brightness)
  system = System(star, save.profile.spread(star), save.rules)
  var game = Game { save: Save { ..save, drops: [] }, system, rng: random.new(save.rng_seed) }
  for drop in save.drops { _ = game.drop(drop) }
  game
}

// Every drop is kept, since even one that finds no dust uses up a seed's number.
fn Game.drop(edit self, drop: Drop) -> Landing {
  @save.drops.push(drop)
  match drop {
    :random => @system.drop_random_seed(edit @rng)
    :placed(orbit) => @system.drop_seed(orbit)
    :anchored(orbit) => @system.drop_seed(orbit, is_anchored: true)
  }
}

fn main() {
  profile = Profile.typical(Star(1.0, 1.0))
  var game = load(Save { suns: 1.0, brightness: 1.0, profile, rules: Rules {}, rng_seed: 7 })
  _ = game.drop(:anchored(Orbit { radius: au }))
  _ = game.drop(:placed(Orbit { radius: 5 * au }))
  for _ in 0..10 { _ = game.drop(:random) }

  text = json.encode(game.save)  // This is all that has to be stored.
  var loaded = load(json.decode<Save>(text))

  // Both go on growing, and print the same planets.
  for _ in 0..70 {
    _ = game.drop(:random)
    _ = loaded.drop(:random)
  }

  for system in [game.system, loaded.system] {
    Console.print("{system.planets.map(each => (each.seed, each.mass(), each.is_anchored))}")
  }
}
```

Two equal saves give the same system, so you can compare those. Another version of this package may
grow a different system from the same save, and may have another typical profile, which is why this
one keeps its own. A save is trusted, like the inputs in it.

## Your own disks and rules
You can describe a disk with a `Profile`, or list its rings, and you can change any of the rules.

```stet
import games/accrete { DustDisk, Orbit, Profile, Ring, Rules, Star, System, au, earth }
import random

fn main() {
  star = Star(0.8, 0.4)

  // Describe a disk, and choose the rules.
  profile = Profile { inner: au / 10, outer: 20 * au, dust: 90 * earth, gas: 900 * earth }
  rules = Rules { spacing: :percent(60), seeds: 20 }
  var rng = random.new(1)
  sparse = accrete.grow(star, profile.spread(star), edit rng, rules)
  Console.print("{sparse.planets.size} planets and {sparse.belts().size} belts")

  // Or list the rings, and drop seeds one at a time. That lets you place a home world, animate the
  // growth or use your own random numbers.
  rings = [Ring { inner: au / 2, outer: au, dust: earth, gas: 0 }]
  var system = System(star, DustDisk(rings))
  if system.drop_seed(Orbit { radius: au * 2 / 3 }) is :took_root {
    Console.print("Home is {system.planets[0].climate().name}")
  }
}
```

| Rule | Default | What it means |
|-|-|-|
| `spacing` | `:hill_radii(11)` | The least difference between two orbits' radii: so many mutual Hill radii, a `:percent` of the inner radius, or a fixed `:gap` |
| `critical_mass` | `5 * earth` | A body collects gas only if its dust weighs more than this, at any distance |
| `seeds` | 80 | How many seeds `grow` drops. Fewer leave more belts |
| `max_eccentricity` | 350 | The most eccentric that a random seed can be, in thousandths |

Two orbits never touch or cross under any spacing. But every rule is measured between their radii,
so eccentric orbits can pass much closer than it says.

A typical disk's distances go with the star's mass, and the Sun's runs from 0.3 to 45 AU. But it
starts at 0.75 AU times the square root of the brightness if that's nearer, so that a dim star has
dust in its temperate orbits. That doesn't apply to a star of brightness 0. The outer edge and the
masses ignore brightness, so a very bright star's temperate orbits can lie beyond its disk.

## Input from outside
A disk or a star can weigh up to a billion Earths, and a distance runs from one unit to a million
AU. A number that doesn't fit its field, such as an inner edge of 0, causes a panic. So check one
from outside with `Distance.of(n)`, `Mass.of(n)` and the like. `Star`, `spread` and `DustDisk` fail
with a reason if their input is impossible in any other way.

**Stars, profiles, lists of rings, and counts of rings and seeds are all trusted,** so don't take
them from someone hostile. `Distance.of`, `RingCount.of` and the other checks only refuse what's
impossible, and don't limit time or memory.
- A sweep looks at every ring in reach on each pass. If rings are reached one at a time, the time
  goes with the square of their number: about a second for a list of 40,000, and most of a minute
  for 160,000.
- A profile can be as bad. Take `Star(0.000003, 1.0)`, and a profile from 1 to 100 AU with
  98,171,000 Earths of dust, no gas, a falloff of -2.1 and a million rings. One seed at 1,000,010
  units can take over 20 seconds.
- Every ring takes memory, and `grow` drops every seed even when no dust is left.

## How a seed grows
1. A seed has no mass. If it lands where there's no dust, nothing comes of it.
2. It reaches past both ends of its orbit by its radius times `0.08 + (its mass / the star's)^¼`,
   and takes all the dust of every ring that this touches. So a few wide rings give a few large
   planets. Half the dust from beyond the frost line is ice, and all other dust is rock. The line is
   rounded up to a whole unit, and a ring that crosses it is shared by its width, with the part
   beyond rounded down.
3. If its dust is x Earths above the critical mass, it takes gas from those rings until it has x²
   Earths of it.
4. It repeats those two steps until it gains nothing.
5. If a planet is too close, or their orbits cross, it merges with the nearest such planet and goes
   back to step 2. Their new orbit is the mean of the two, by mass, unless the survivor is anchored
   and so keeps its own.

## How moons are made
The Hill radius is measured at the orbit's `nearest()`. A gap runs from one planet's `farthest()` to
the next one's `nearest()`, and the first starts at the star. Gaps are measured in whole units, so
if you draw the exact ellipses, the paths of two neighbors' moons can overlap by less than one unit.

If the hold isn't beyond the Roche limit, the planet is all globe. Otherwise it's divided as
follows.
1. It offers a twentieth of the dust of each body that its own seed absorbed, oldest first. Then it
   offers dust that weighs a ten-thousandth of its gas, half that, and so on.
2. A piece is skipped if it's under 100 units, if it would bring those taken over a tenth of the
   planet's dust, or if it would leave a globe with gas at or below the critical mass. Each piece
   has the planet's share of ice, rounded down.
3. The first piece taken circles at the hold, and each later one at half the previous distance.
   Those beyond the Roche limit are moons. The others make one ring, from half that limit to the
   limit.

## What else is proved
Like the [three main rules](#what-you-can-rely-on), these hold for every input, after every seed.
The proofs take the claims of Stet's own libraries as given, and suppose that memory doesn't run
out.

### Sweeping
- No ring ever gains dust or gas. A sweep changes only rings that the body reaches, or would reach
  if it were lighter.
- No dust is left within any planet's reach, which takes in its whole orbit.
- A sweep divides its dust into rock and ice as step 2 says, given where the frost line is.
- A planet whose dust is x Earths above the critical mass has at least x² Earths of gas, or there's
  none left in its reach. A sweep never fills it more than a unit past x².
- The belts cover exactly the distances that still have dust, and each holds the dust of its rings.
  No two touch, and no planet's orbit passes through one. With the planets and the remaining gas,
  they add up to the starting mass.

### Seeds and mergers
- A seed takes root exactly when it lands on dust. If it doesn't, no ring or planet changes.
- Each seed that took root is either one planet's `seed`, or the `absorbed` body of just one
  recorded collision. No other seed is either.
- Two bodies are merged only if they break the spacing rule, or their orbits touch or cross. The
  Hill rule is worked out to seven decimal places, and a pair that's in doubt is merged.
- A planet's `farthest()` is always less than the next one's `nearest()`.
- A random seed is never anchored. It lands inside a ring, and keeps to `max_eccentricity`, as do
  all of `grow`'s planets.
- `grow` drops as many seeds as the rules say, or none if the disk has no rings. It always comes to
  an end, and can't read a clock or anything else but its arguments.

### Anchors
- An anchored seed's planet keeps that seed's number, radius and eccentricity. Only an older
  anchored planet that crowds it can absorb it. No other planet is anchored.
- The first anchored seed that takes root keeps its number and orbit for good.
- A drop answers `:anchor_lost` exactly when an anchored body was absorbed during it.

### Moons
- The Roche limit and the hold are exactly as described above.
- Globe, moons and ring add up exactly to the planet's rock, ice and gas. The globe keeps at least
  nine tenths of the dust, and has gas only if its own dust is above the critical mass.
- Every moon is beyond the Roche limit and within the hold. The outermost is at the hold, and each
  other one is at half the next one's distance. A ring runs from half the Roche limit to the limit.
- In whole units, no moon meets another moon, a ring, another planet or a belt.

### Disks
- `DustDisk` accepts a list of rings exactly when they're in order, have width and aren't too heavy.
- `spread` refuses a profile only for the three reasons in `ProfileError`, and never a typical one.
  Its rings cover the profile from edge to edge, and have exactly its dust and gas.

### Panics
No index or arithmetic can fail, short of dropping 2^56 seeds. The prover can't follow two of Stet's
float functions, so their answers are checked on every call, and a wrong one would panic. The
package has no other panic.
- `Profile.typical` checks that `cbrt` of a number from 0 to 3,004 is from 0 to 15.
- `spread` checks that `pow` gives each ring a relative density from 0 to 1, and the densest ring 1.

## What's only tested
The package is compared with a slow, plain model after every seed, under all three spacing rules,
for placed seeds, anchored ones and random ones. That tests:
- How far a body reaches, where the frost line is, and which rings in reach give up their gas.
- Which crowding planet a body merges with first, where an ordinary one ends up, and the rest of
  what each collision records.
- Which pieces a planet offers and takes, and so how many moons it has and whether it has a ring.
- Each piece's rock and ice, and each moon's seed and month.

Other tests check:
- That a reach never shrinks as the body grows.
- How likely each ring, radius and eccentricity is, and which random numbers are drawn for them.
- Where a profile's rings meet, how it shares its mass among them, and a typical disk's numbers.
- That a shining star has no temperate orbit nearer than its typical disk.
- Years and temperatures, against real planets, and kinds and climates on both sides of each edge.
- Which reason is given for a star, a list of rings or a profile that has several faults.
- That a game that's saved as above, and loaded, goes on as if it hadn't been.
- That other random numbers grow other systems, and that the defaults give varied ones.

## Working on the package
accrete.stet lists all that a game can import, and the code is in src/. [NOTES.md](NOTES.md) has the
rules that a change has to keep. Run `stet test` as you work. Before you finish, run
`stet prove --thorough` and `stet test --thorough --scripts`.

| To test | Look in |
|-|-|
| What one module decides, such as spacing | The .tests file beside it, which can use its private names |
| Anchors, moons, the frost line or typical disks, as a game sees them | The file of that name in tests/ |
| Whole systems from `grow` | accrete.tests |
| Every step of the growth, against a slow model | tests/model.tests |
| The largest inputs | test/large.stet |

The two folders are Stet's own convention: tests/ is for .tests files, and test/ is for programs,
which run only under `stet test --scripts`.

The tests share the helpers in tests/helpers.tests, and tests/soundness.tests checks any system
against the rules. The slow model and the `spec` functions look like the code that they check. Keep
them apart from it, or one slip would change both.
