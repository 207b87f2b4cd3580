# Reviews

## 2027-01-09, at 6d407b7
No bug was found.

### What was tried
- 12,000 systems were compared after every seed with a separate model, written outside the project.
  They had stars, rings and distances from the least to near the greatest, all three spacing rules
  up to the largest Int, seeds on the edges of rings, equal masses, and from none to all of the seeds
  anchored. Planets, collisions, belts, moons, rings, kinds, years and temperatures all agreed.
- 9,000 systems with no anchors came out the same as they did before anchors were added.
- 100,000 odd profiles, with falloffs from -1e308 to 1e308, were spread and grown without a panic.
  The slowest of 400 with a million rings took a tenth of a second.
- README.md's four examples ran from a separate project, and its figures for two anchors held. Both
  demos ran, and the table demo was given the extreme stars and bad arguments.

### For the owner to decide
1. **One player's home world can absorb another's.** This is the open question in NOTES.md, and it
   reaches further than README.md's figures suggest. The ticket says that each keeps its place "for
   good". Here the anchors are on circles, and are dropped first into a typical disk, under the
   default rules.
   - It happens to temperate, rocky homes, and not only where giants form. With the Sun and anchors
     at 1 and 1.2 AU, one is lost in 93 of 2,000 systems. With `Star(0.09, 0.00055)` and anchors at
     0.029 and 0.038 AU, one is lost in 167.
   - A random seed is enough to cause it. In that Sun system with `random.new(8)`, the home at 1 AU
     absorbs random seed 5, and is then so heavy that it absorbs the home at 1.2 AU.
   - `drop_seed` gives no sign of it. With the rings and rules of the ticket's case 1, anchor seeds
     at 1 and 1.2 AU. Both calls return `:took_root`, but the second home is already gone. Should
     that have an answer of its own?
   - A tiny newcomer can take an older home. Space planets by 50 percent, and use rings 0.1 AU wide
     with 1 Earth of dust at 1 AU, 0.001 at 1.4 AU and 3 at 1.7 AU. Anchor a seed at 1 AU, drop an
     ordinary one at 1.7, and anchor one at 1.4. The last absorbs the ordinary planet, and so
     outweighs the first home and absorbs that too.
2. **A wide ring that crosses the frost line gives no ice.** With the Sun and one ring from 2 to
   40 AU with 1 Earth of dust, a seed at 30 AU makes a `rocky` planet at 51 K. That's the rule in
   NOTES.md, but it could surprise someone who lists a few wide rings. Should such a ring be shared
   between rock and ice?

### Gaps that the owner has already settled
- Spacing is measured between radii. Under `:gap(au / 2)`, two orbits pass within 0.05 AU in 132 of
  2,000 typical Sun systems, and within 0.001 AU for `random.new(1844)`.
- Rings laid out to be reached one at a time are as slow as README.md says: 2 seconds for 40,000,
  and 30 for 160,000.

## 2027-01-09, at 7240e54
No bug was found. This review looked where the one above didn't, mostly from a separate project.

### What was tried
- **Known answers.** Rings built from our eight planets and from TRAPPIST-1's seven gave those
  planets back, with their masses and years, under `:hill_radii(7)` and `:hill_radii(6)`. In 32
  profiles, the share of the gas inside each edge was within 0.0002 of the density's integral.
- **One change at a time,** in 5,000 systems. Brightness changed no planet's orbit, dust or gas. A
  seed dropped again on a planet came to nothing, and a second system grown from the leftover disk
  still added up. With every distance 1,000 times greater, all but 3 were the same, and in those a
  reach ended within a unit of a ring's edge.
- **The same system every time.** `grow` agreed with dropping seeds one by one, even when copies
  were grown on the side and moons were asked for in between. 2,000 systems around random stars were
  the same in `stet run`, `stet build`, parallel tasks and a web page's test, and 10 were the same
  when grown at build time. A real browser wasn't tried, since there was none.
- **Each rule and star in turn.** 41 settings of the ring count, seeds, eccentricity, critical mass,
  spacing and star grew 2,000 systems each. Results settle as rings are added. No moon outweighed
  its globe, or had a month as long as its planet's year.
- **Time.** With no anchors, growing takes 0.3% more instructions than before moons and anchors were
  added. README.md's times for a system and a disk hold.
- **Misuse and shipping.** A caller can't forge a `Star` or a `DustDisk`, or edit a `System`'s
  planets, rings or rules. `stet release` passes, and the chart is well-formed and fits its frame.

### For the owner to decide
1. **A game can't save a system, or compare two.** `System`, `Planet`, `Star` and `DustDisk` are
   refused in a caller's `Json` or `Bytes` record, and `==` on a `System` or a `Planet` doesn't
   compile outside the package. To go on growing after a load, a game has to keep its inputs and
   drop every seed again. README.md doesn't say so. Should they be savable?
2. **The default spacing can't hold some real systems, even with every planet anchored.** This adds
   to the open question in NOTES.md. Give each planet a ring one unit wide with its real mass, and
   anchor them from the star outward. Jupiter absorbs Saturn, and TRAPPIST-1's seven planets become
   four. A writer who copies a real system has to lower `:hill_radii`.
3. **A typical disk ignores brightness, so it can miss the place for a home.** With
   `Star(0.09, 0.00055)`, the demo's red dwarf, the Earth's warmth is at 0.0235 AU, but the disk
   starts at 0.027, so an anchor there gets `:no_dust`. With `Star(0.08, 0.0003)`, 695 of 2,000
   systems have a temperate, rocky planet, against 1,950 for the Sun.
4. **A profile from someone hostile is as unsafe as a list of rings,** and README.md warns only of
   the list. No honest game would give these numbers.
   - With `Star(0.000003, 1.0)`, spread `Profile { inner: au, outer: 100 * au, dust: 98_171_000 *
     earth, gas: 0, falloff: -2.1, ring_count: 1_000_000 }`. One seed at `au + 10` takes 20 seconds,
     and a lighter star gave 74. With a real star's mass, the slowest found was 0.8 seconds.
   - The checks that README.md suggests don't limit the work. `RingCount.of` accepts a trillion, and
     ten million rings take 540 MB. `grow` drops every seed even when no dust is left, at 3 seconds
     for each hundred million.

### Gaps that the owner has already settled
- A home that's anchored late seldom takes root. At 1 AU from the Sun, it finds no dust in 38% of
  systems after 5 random seeds, and in 78% after 20.
- Thin dust shows as many belts. A tenth of an Earth in a million rings, from 1 to 40 AU, is 100,000
  belts before any seed is dropped.
