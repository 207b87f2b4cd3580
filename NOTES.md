# Notes

## Open questions
- SPEC.md speaks of "the critical mass", and gives no formula. Here it's one number that the caller
  chooses, the same at every distance, and it's compared with a body's dust alone.
- SPEC.md doesn't list the spacing rules. Here there are three: mutual Hill radii, a ratio of orbits
  and a fixed gap. Orbits that cross are merged under all of them. All three compare the orbits'
  radii, so two eccentric orbits can pass far closer than the rule's distance. Should a rule measure
  from one orbit's farthest point to the next one's nearest? That would change most systems.
- Can a list of rings come from someone hostile? Here it's assumed not. A sweep looks at every ring
  in reach on each pass, so rings that are laid out to be reached one at a time take time that goes
  with the square of their number: about a second for 40,000, and most of a minute for 160,000.
  Remembering which rings are empty would cure that.

## Rules that must always hold
1. No mass appears or vanishes. After every seed, the planets and the remaining rings add up to the
   disk's starting mass, to the unit.
2. Only a body above the critical mass collects gas.
3. No two planets are closer than the chosen spacing rule allows, and no two orbits cross.
4. A body gathers only the rings within its reach, and leaves no dust there.
5. The belts are exactly the dust that's left, and no planet orbits inside one.
6. Every seed that took root is either a planet or was absorbed in one recorded collision.
7. The same star, disk, rules and random numbers always grow the same system.

## Other rules that a user would notice
- A ring is swept whole, so a few wide rings give a few large planets.
- A random seed is equally likely to land in each ring, whatever its width or dust, and then
  anywhere across it. Its eccentricity is the lesser of two even draws up to `max_eccentricity`.
- Seeds are numbered from 0, and those that come to nothing use up a number too. A disk with no
  rings has nowhere for a random seed to land, so none is dropped or counted.
- In a merger the heavier body keeps its seed number, or the older one if they weigh the same. If
  two crowding planets are equally near, the inner one is merged first.
- A body that can't hold all the gas in reach takes the innermost first. Gas that's left stays in
  the rings, and isn't part of any belt.
- An orbit's `nearest()` is rounded up to a whole unit, and its `farthest()` is rounded down.
- The Hill rule is worked out to seven decimal places, and a pair that's in doubt is merged.
- The frost line is at 2.7 AU times the square root of the star's brightness. A profile gives twice
  the dust to the rings that start at or beyond it, and half the dust that a sweep gathers from
  them is ice. An odd unit is rock.
- Dust comes in whole units, so where a profile's rings would get less than one each, some get none.
  That part of the disk then shows as many small belts, even before a seed is dropped.
- A profile's rings widen by a steady factor. It has 1,000 of them and a falloff of 1.8, unless the
  caller says otherwise.
- The Sun's typical disk runs from 0.3 to 45 AU, with 55 Earths of dust and 2,000 of gas. For other
  stars the distances go with the star's mass, and the masses with its cube root.
- A gas giant has more gas than dust. Otherwise a planet that's at least 5% gas is an ice giant if
  at least a quarter of its dust is ice, and a gas dwarf if not. Of the rest, one under 0.05 Earths
  is a dwarf, and the others are icy or rocky by the same quarter.
- A planet is temperate from 225 K to 320 K. Its year leaves out its own mass.
