# Notes

## Open questions
None.

## Rules that must always hold
1. No mass appears or vanishes. After every seed, the planets and the remaining rings add up to the
   disk's starting mass, to the unit.
2. Only a body above the critical mass collects gas.
3. No two planets are closer than the chosen spacing rule allows, and no two orbits cross.
4. A body gathers only the rings within its reach, and leaves no dust there.
5. The belts are exactly the dust that's left, and no planet orbits inside one.
6. Every seed that took root is either a planet or was absorbed in one recorded collision.
7. The same star, disk, rules and random numbers always grow the same system.
8. A planet's globe, moons and ring add up exactly to its rock, ice and gas. Only a globe whose dust
   is above the critical mass has gas.
9. Every moon is beyond its planet's Roche limit and within its hold. In whole units, it can never
   meet another moon, a planetary ring, another planet or a belt.
10. Moons change no planet, belt or collision, and cost no time in a game that never asks for them.
11. No ordinary body ever moves or absorbs an anchored planet. It keeps its seed's number, radius
    and eccentricity, unless it and an older anchored planet break rule 3.
12. Anchors change nothing, and cost no time, in a system that has no anchored seed.
13. A drop answers that an anchor was lost exactly when one was absorbed during it.
14. The first anchored seed that takes root keeps its number and orbit for good.

## Other rules that a user would notice
- The critical mass is one number at every distance, and it's compared with a body's dust alone.
- There are three spacing rules, and all are measured between radii. So two eccentric orbits can
  pass far closer than the rule's distance.
- Stars, profiles, lists of rings, and counts of rings and seeds are trusted, so nothing limits the
  time or memory that they take.
- A ring is swept whole, so a few wide rings give a few large planets.
- A random seed is equally likely to land in each ring, whatever its width or dust, and then
  anywhere across it. Its eccentricity is the lesser of two even draws up to `max_eccentricity`.
- Seeds are numbered from 0, and those that come to nothing use up a number too. A disk with no
  rings has nowhere for a random seed to land, so none is dropped or counted.
- Any placed seed can be anchored, and a random one never is. An anchored seed that lands where
  there's no dust comes to nothing, and doesn't anchor a planet that's already there.
- In a merger an anchored body survives an ordinary one, gains all that it had, and sweeps again
  from its own orbit. Of two ordinary bodies the heavier keeps its seed number, or the older one if
  they weigh the same. If two crowding planets are equally near, the inner one is merged first.
- A body that can't hold all the gas in reach takes the innermost first. Gas that's left stays in
  the rings, and isn't part of any belt.
- An orbit's `nearest()` is rounded up to a whole unit, and its `farthest()` is rounded down.
- The Hill rule is worked out to seven decimal places, and a pair that's in doubt is merged.
- The frost line is at 2.7 AU times the square root of the star's brightness. A profile gives twice
  the dust to the rings that start at or beyond it.
- Half the dust that a sweep gathers from beyond the frost line is ice, and an odd unit is rock.
  With the line rounded up to a whole unit, a ring's dust beyond it is its dust, times its width
  beyond the line, over its whole width, rounded down.
- Dust comes in whole units, so where a profile's rings would get less than one each, some get none.
  That part of the disk then shows as many small belts, even before a seed is dropped.
- A profile's rings widen by a steady factor. It has 1,000 of them and a falloff of 1.8, unless the
  caller says otherwise.
- The Sun's typical disk runs from 0.3 to 45 AU, with 55 Earths of dust and 2,000 of gas. For other
  stars the distances go with the star's mass, and the masses with its cube root. The inner edge is
  brought in to 0.75 AU times the square root of the brightness if that's nearer, unless the
  brightness is 0. It's rounded to the nearest unit, and is at least one.
- A gas giant has more gas than dust. Otherwise a planet that's at least 5% gas is an ice giant if
  at least a quarter of its dust is ice, and a gas dwarf if not. Of the rest, one under 0.05 Earths
  is a dwarf, and the others are icy or rocky by the same quarter.
- A planet is temperate from 225 K to 320 K. Its year leaves out its own mass.
- The Roche limit is 200 units times the cube root of the planet's mass in Earths, rounded up. The
  hold is the greatest distance that's at most a third of the Hill radius, and less than half the
  gap on either side. If the hold isn't beyond the Roche limit, the planet is all globe.
- A planet offers a twentieth of the dust of each body that its own seed absorbed, oldest first, and
  then dust that weighs a ten-thousandth of its gas, half that, and so on. It skips a piece that's
  under 100 units, would bring those taken over a tenth of its dust, or would leave a globe with gas
  at or below the critical mass. A piece has the planet's share of ice, rounded down.
- The first piece taken circles at the hold, and each later one at half the previous distance. Those
  beyond the Roche limit are moons, and the others make one ring, from half that limit to the limit.
- A month follows the law of a year, with the planet's whole mass and 365.25 days to a year.
- Moons and rings follow the system as it stands, so a later seed can change them.
