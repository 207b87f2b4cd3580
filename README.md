# accrete
A Stet package that grows fictional planetary systems. You give it a star, a disk of dust and gas,
and random numbers. It drops seeds into orbits, lets each one sweep up the rings within its widening
reach, and merges the bodies that crowd each other. You get planets with masses, years and rough
kinds, the belts that are left, and the collisions that built each world. It follows the outline of
Dole's 1970 model, and is tuned for games, not for science. A system takes about 30 microseconds,
and making its disk about 60.

## Getting started
Add it with `stet add DIR games/accrete`, where DIR is this folder.

```stet
import games/accrete { Profile, Star, in_au, in_earths }
import random

fn main() {
  star = Star(1.0, 1.0)  // Its mass and brightness, as multiples of the Sun's.
  disk = Profile.typical(star).spread(star)
  var rng = random.new(7)
  system = accrete.grow(star, disk, edit rng)

  for planet in system.planets {
    distance = in_au(planet.orbit.radius).to_fixed(2)
    mass = in_earths(planet.mass()).to_fixed(1)
    Console.print("{planet.kind().name} at {distance} AU: {mass} Earths")
  }
}
```

Masses and distances are whole numbers: millionths of the Earth's mass, and millionths of an AU.
Write them as `5 * earth` or `au / 4`. A disk or a star can weigh up to a billion Earths, and a
disk can reach a million AU. A distance is at least one unit. A number that doesn't fit its field,
such as an inner edge of 0, causes a panic, so check one from outside with `Distance.of(n)`,
`Mass.of(n)` and the like. `Star`, `spread` and `DustDisk` fail with a reason if their input is
impossible in any other way.

There are two demos:

    stet run demo/main.stet -- 7                 # one system as a table, with a world's history
    stet run demo/main.stet -- 2 0.09 0.00055    # the same for a red dwarf
    stet run demo/chart.stet > chart.svg         # a picture of sixteen systems

## What you get
| From a `System` | |
|-|-|
| `planets` | The planets, from the star outward |
| `belts()` | The runs of rings that still have dust, each with `inner`, `outer` and `dust` |
| `disk` | The remaining `rings`, with their total `dust` and `gas` |
| `starting_mass` | What the disk weighed at first |

| From a `Planet` | |
|-|-|
| `orbit` | Its `radius`, its `eccentricity` in thousandths, `nearest()` and `farthest()` |
| `mass()` | The sum of its `rock`, `ice` and `gas` |
| `year()` | In Earth years |
| `kind()` | `dwarf`, `rocky`, `icy`, `gas_dwarf`, `ice_giant` or `gas_giant` |
| `temperature()`, `climate()` | Kelvins without air, and `hot`, `temperate` or `cold` |
| `seed` | The number of the seed that it grew from, which no other planet in the system has |
| `collisions` | Oldest first. Each has the `survivor` and the `absorbed` body as they were just before |

## Making it your own
```stet
import games/accrete { DustDisk, Orbit, Profile, Ring, Rules, Star, System, au, earth }
import random

fn main() {
  star = Star(0.8, 0.4)

  // Describe a disk, and choose the rules.
  profile = Profile { inner: au / 10, outer: 20 * au, dust: 90 * earth, gas: 900 * earth }
  rules = Rules { spacing: :percent(60), seeds: 20 }
  var rng = random.new(1)
  grown = accrete.grow(star, profile.spread(star), edit rng, rules)
  Console.print("{grown.planets.size} planets and {grown.belts().size} belts")

  // Or list the rings, and drop seeds one at a time. That lets you place a home world, animate the
  // growth or use your own random numbers.
  rings = [Ring { inner: au / 2, outer: au, dust: earth, gas: 0 }]
  var system = System(star, DustDisk(rings))
  if system.drop_seed(Orbit { radius: au * 2 / 3 }) is :took_root {
    Console.print("Home is {system.planets[0].climate().name}")
  }
}
```

| Rule | Default | What it means |
|-|-|-|
| `spacing` | `:hill_radii(11)` | The least difference between two orbits' radii: so many mutual Hill radii, a `:percent` of the inner radius, or a fixed `:gap` |
| `critical_mass` | `5 * earth` | A body collects gas only if its dust weighs more than this |
| `seeds` | 80 | How many seeds `grow` drops. Fewer leave more belts |
| `max_eccentricity` | 350 | The most eccentric that a random seed can be, in thousandths |

## How a seed grows
1. A seed has no mass. If it lands where there's no dust, nothing comes of it.
2. It reaches past both ends of its orbit by its radius times `0.08 + (its mass / the star's)^¼`,
   and takes all the dust of every ring that this touches.
3. If its dust is x Earths above the critical mass, it takes gas from those rings until it has x²
   Earths of it.
4. It repeats those two steps until it gains nothing.
5. If a planet is too close, or their orbits cross, it merges with the nearest such planet and goes
   back to step 2. Their new orbit is the mean of the two, by mass.

## What's proved
These hold for every star, disk and set of rules, after every seed:
- The planets and the remaining rings add up to the disk's starting mass exactly. So do the
  planets, the belts and the remaining gas.
- A planet has gas only if its dust is above the critical mass. If it's x Earths above, it has at
  least x² Earths of gas, or there's none left in its reach. A sweep stops within a unit of that.
- No ring ever gains dust or gas.
- Half the dust that a sweep takes from beyond the frost line is ice, and the rest is rock.
- Every pair of planets is at least as far apart as the spacing rule says, in exact arithmetic, and
  no two orbits touch or cross. A planet's `farthest()` is always less than the next one's
  `nearest()`.
- Two bodies are merged only if they break that rule. Under the Hill rule that includes a pair that
  would break it if a Hill radius were wider by a ten-millionth of their mean distance from the star.
- A sweep changes only rings that the body reaches, or would reach if it were lighter. No dust is
  left within any planet's reach, which takes in its whole orbit. How much farther it goes is only
  tested.
- The belts cover exactly the distances that still have dust, each holds the dust of its rings, and
  no two touch. No planet's orbit passes through one.
- A seed takes root exactly when it lands on dust. If it doesn't, no ring or planet changes.
- Each seed that took root is either one planet's `seed`, or the `absorbed` body of just one recorded
  collision. No other seed is either.
- A random seed lands inside a ring, and keeps to `max_eccentricity`, as do all of `grow`'s planets.
- `grow` drops as many seeds as the rules say, or none if the disk has no rings. It always comes to
  an end, and can't read a clock or anything else but its arguments.

And of making a disk:
- `DustDisk` accepts a list of rings exactly when they're in order, have width and aren't too heavy.
- `spread` refuses a profile only for the three reasons in `ProfileError`, and never a typical one.
  Its rings cover the profile from edge to edge, and have exactly its dust and gas.

No index or arithmetic can fail, short of dropping 2^56 seeds. The proofs take the claims of Stet's
own libraries as given, and suppose that memory doesn't run out.

## What's checked at run time
The prover can't follow two of Stet's float functions, so their answers are checked on every call,
and a wrong one would panic. The package has no other panic.
- In `Profile.typical`, that `cbrt` of a number from 0 to 3,004 is from 0 to 15.
- In `spread`, that `pow` gives each ring a relative density from 0 to 1, and the densest ring 1.

## What's only tested
- How far a body reaches, where the frost line is, which rings in reach give up their gas, which
  crowding planet a body merges with first, where it ends up, and the rest of what each collision
  records. These are compared with a plain model after every seed, under all three spacing rules,
  for placed seeds and for random ones.
- That a reach never shrinks as the body grows.
- How likely each ring, radius and eccentricity is, and which random numbers are drawn for them.
- Where a profile's rings meet, how it shares its mass among them, and a typical disk's numbers.
- Years and temperatures, against real planets, and kinds and climates on both sides of each edge.
- That other random numbers grow other systems, and that the defaults give varied ones.
