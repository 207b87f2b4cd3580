# Notes

## Open questions
- SPEC.md speaks of "the critical mass", and gives no formula. Here it's one number that the caller
  chooses, the same at every distance, and it's compared with a body's dust alone.
- SPEC.md doesn't list the spacing rules. Here there are three: mutual Hill radii, a ratio of orbits
  and a fixed gap. Orbits that cross are merged under all of them.

## Rules that must always hold
1. No mass appears or vanishes. After every seed, the planets and the remaining rings add up to the
   disk's starting mass, to the unit.
2. Only a body above the critical mass collects gas.
3. No two planets are closer than the chosen spacing rule allows, and no two orbits cross.
4. A body gathers only the rings within its reach, and leaves no dust there.
5. The belts are exactly the dust that's left, and no planet orbits inside one.
6. Every seed that took root is either a planet or was absorbed in one recorded collision.
7. The same star, disk, rules and random numbers always grow the same system.
