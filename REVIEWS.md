# Reviews

## 2027-01-09, at 6d407b7
No bug was found.

### What was tried
- 12,000 systems were compared after every seed with a separate model, written outside the project.
  They had stars, rings and distances from the least to near the greatest, all three spacing rules
  up to the largest Int, seeds on the edges of rings, equal masses, and from none to all of the seeds
  anchored. Planets, collisions, belts, moons, rings, kinds, years and temperatures all agreed.
- 9,000 systems with no anchors came out the same as they did before anchors were added.
- 100,000 odd profiles, with falloffs from -1e308 to 1e308, were spread and grown without a panic.
  The slowest of 400 with a million rings took a tenth of a second.
- README.md's four examples ran from a separate project, and its figures for two anchors held. Both
  demos ran, and the table demo was given the extreme stars and bad arguments.

### For the owner to decide
1. **One player's home world can absorb another's.** This is the open question in NOTES.md, and it
   reaches further than README.md's figures suggest. The ticket says that each keeps its place "for
   good". Here the anchors are on circles, and are dropped first into a typical disk, under the
   default rules.
   - It happens to temperate, rocky homes, and not only where giants form. With the Sun and anchors
     at 1 and 1.2 AU, one is lost in 93 of 2,000 systems. With `Star(0.09, 0.00055)` and anchors at
     0.029 and 0.038 AU, one is lost in 167.
   - A random seed is enough to cause it. In that Sun system with `random.new(8)`, the home at 1 AU
     absorbs random seed 5, and is then so heavy that it absorbs the home at 1.2 AU.
   - `drop_seed` gives no sign of it. With the rings and rules of the ticket's case 1, anchor seeds
     at 1 and 1.2 AU. Both calls return `:took_root`, but the second home is already gone. Should
     that have an answer of its own?
   - A tiny newcomer can take an older home. Space planets by 50 percent, and use rings 0.1 AU wide
     with 1 Earth of dust at 1 AU, 0.001 at 1.4 AU and 3 at 1.7 AU. Anchor a seed at 1 AU, drop an
     ordinary one at 1.7, and anchor one at 1.4. The last absorbs the ordinary planet, and so
     outweighs the first home and absorbs that too.
2. **A wide ring that crosses the frost line gives no ice.** With the Sun and one ring from 2 to
   40 AU with 1 Earth of dust, a seed at 30 AU makes a `rocky` planet at 51 K. That's the rule in
   NOTES.md, but it could surprise someone who lists a few wide rings. Should such a ring be shared
   between rock and ice?

### Gaps that the owner has already settled
- Spacing is measured between radii. Under `:gap(au / 2)`, two orbits pass within 0.05 AU in 132 of
  2,000 typical Sun systems, and within 0.001 AU for `random.new(1844)`.
- Rings laid out to be reached one at a time are as slow as README.md says: 2 seconds for 40,000,
  and 30 for 160,000.
