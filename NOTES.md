# Notes

## Rules that must always hold
1. No mass appears or vanishes. After every seed, the planets and the remaining rings add up to the
   disk's starting mass, to the unit. A planet's globe, moons and ring add up exactly to its rock,
   ice and gas.
2. Only a body above the critical mass collects gas, and only a globe whose dust is above it has any.
3. No two planets are closer than the chosen spacing rule allows, and no two orbits cross.
4. A body gathers only the rings within its reach, and leaves no dust there. The belts are exactly
   the dust that's left, so no planet orbits inside one.
5. Every seed that took root is either a planet or was absorbed in one recorded collision.
6. The same star, disk, rules and random numbers always grow the same system.
7. Every moon is beyond its planet's Roche limit and within its hold. In whole units, it can never
   meet another moon, a planetary ring, another planet or a belt.
8. An anchored planet keeps its seed's number, radius and eccentricity, unless it and an older
   anchored planet break rule 3. So no ordinary body ever moves or absorbs one, and the first
   anchored seed that takes root keeps its place for good.
9. A drop answers that an anchor was lost exactly when one was absorbed during it.

## Other rules that a user would notice
These are the ones that neither SPEC.md nor README.md gives.

- A profile's rings widen by a steady factor. It has 1,000 of them and a falloff of 1.8, unless the
  caller says otherwise.
- Dust comes in whole units, so where a profile's rings would get less than one each, some get none.
  That part of the disk then shows as many small belts, even before a seed is dropped.
- The Sun's typical disk has 55 Earths of dust and 2,000 of gas, and both go with the cube root of a
  star's mass. A typical disk's inner edge is rounded to the nearest unit, and is at least one.
- The frost line is at 2.7 AU times the square root of the star's brightness. A profile gives twice
  the dust to the rings that start at or beyond it.
- When a sweep halves the dust from beyond the frost line, an odd unit is rock.
- Seeds are numbered from 0. A disk with no rings has nowhere for a random seed to land, so that
  seed uses up no number.
- A random seed is equally likely to land in each ring, whatever its width or dust, and then
  anywhere across it. Its eccentricity is the lesser of two even draws up to `max_eccentricity`.
- A body that can't hold all the gas in reach takes the innermost first. Gas that's left stays in
  the rings, and isn't part of any belt.
- When two ordinary bodies merge, the heavier keeps its seed number, or the older one if they weigh
  the same. If two crowding planets are equally near, the inner one is merged first.
- An orbit's `nearest()` is rounded up to a whole unit, and its `farthest()` is rounded down.
- A gas giant has more gas than dust. Otherwise a planet that's at least 5% gas is an ice giant if
  at least a quarter of its dust is ice, and a gas dwarf if not. Of the rest, one under 0.05 Earths
  is a dwarf, and the others are icy or rocky by the same quarter.
- A planet is temperate from 225 K to 320 K. Its year leaves out its own mass.
- A month follows the law of a year, with the planet's whole mass and 365.25 days to a year.
