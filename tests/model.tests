// Compares the package with a slow, plain version of the rules in README.md, after every seed. The
// model looks at every ring and every planet each time, and calls none of the package's code.
import accrete {
  Body, Collision, DustDisk, Eccentricity, Globe, Orbit, PlanetaryRing, Profile, Ring, Rules,
  Landing, Satellites, Spacing, Star, StarMass, System, au, earth,
}
import big { Integer }
import random { Rng }

data World {
  seed: Int,
  radius: Int,
  eccentricity: Int,
  is_anchored: Bool,
  rock: Int = 0,
  ice: Int = 0,
  gas: Int = 0,
  // Where its collisions are in the model's log.
  hits: List<Int> = [],
}

fn World.mass(self) -> Int { @rock + @ice + @gas }

fn World.nearest(self) -> Int { @radius - @radius * @eccentricity / 1000 }
fn World.farthest(self) -> Int { @radius + @radius * @eccentricity / 1000 }

fn World.snapshot(self) -> Body {
  orbit = Orbit { radius: @radius, eccentricity: @eccentricity }
  Body { seed: @seed, orbit, mass: @mass(), dust: @rock + @ice, is_anchored: @is_anchored }
}

data Model {
  star: Star,
  rules: Rules,
  rings: List<Ring>,
  worlds: List<World> = [],
  seeds_dropped: Int = 0,
  // Every collision in the system, as it happened.
  log: List<Collision> = [],
}

// Games keep their random seeds, so the order of the draws matters too.
fn Model.drop_random(edit self, edit rng: Rng) -> Landing {
  if @rings.is_empty() { return :no_dust }
  ring = @rings[rng.between(0, @rings.size - 1)]
  radius = rng.between(ring.inner, ring.outer - 1)
  tries = List.filled_by(2, _ => rng.between(0, @rules.max_eccentricity))
  @drop(Orbit { radius, eccentricity: tries.sorted()[0] })
}

fn Model.drop(edit self, orbit: Orbit, is_anchored: Bool = false) -> Landing {
  seed = @seeds_dropped
  @seeds_dropped += 1
  if not @rings.any(ring => ring.inner <= orbit.radius < ring.outer and ring.dust > 0) {
    return :no_dust
  }

  var world = World { seed, radius: orbit.radius, eccentricity: orbit.eccentricity, is_anchored }
  loop {
    @sweep(edit world)
    crowding = @worlds.filter(other => @are_crowded(world, other))
    other = crowding.min_by(each => (each.radius - world.radius).abs()) else break
    @worlds.retain(each => each.seed != other.seed)
    world = @collide(world, other, seed)
  }

  @worlds.push(world)
  @worlds.sort_by(each => each.radius)
  is_anchor_lost = @log.any(each => each.during_seed == seed and each.absorbed.is_anchored)
  if is_anchor_lost { :anchor_lost } else { :took_root }
}

// All the dust is gathered as rock, and then half of what came from beyond the frost line is ice.
fn Model.sweep(edit self, edit world: World) {
  before = @dust_beyond_frost_line()
  while @gather(edit world) {}
  ice = (before - @dust_beyond_frost_line()) / 2
  world.rock -= ice
  world.ice += ice
}

fn Model.dust_beyond_frost_line(self) -> Int {
  line = (2.7e6 * @star.brightness.sqrt()).ceil().to_int() else panic("a frost line that fits")
  @rings.sum(ring => {
    width_beyond = max(ring.outer, line) - max(ring.inner, line)
    Int(i128(ring.dust) * width_beyond / (ring.outer - ring.inner))
  })
}

// Makes one pass over the rings, and says whether the world gained anything.
fn Model.gather(edit self, edit world: World) -> Bool {
  before = world.mass()
  pull = (F64(before) / F64(@star.mass)).sqrt().sqrt()
  margin = (F64(world.radius) * (0.08 + pull)).floor().to_int() else panic("a finite reach")
  swing = (world.radius * world.eccentricity).ceil_div(1000) + margin
  low = world.radius - swing
  high = world.radius + swing

  for edit ring in @rings {
    if ring.outer <= low or ring.inner > high { continue }
    world.rock += ring.dust
    ring.dust = 0
  }

  excess: i128 = world.rock + world.ice - @rules.critical_mass
  for edit ring in @rings {
    if excess <= 0 or ring.outer <= low or ring.inner > high { continue }

    // Rounding can leave a merged world a unit over its limit, and it never gives gas back.
    room = max(excess * excess / 1_000_000 + 1 - world.gas, 0)
    gas = Int(min(ring.gas, room))
    world.gas += gas
    ring.gas -= gas
  }

  world.mass() > before
}

fn Model.are_crowded(self, a: World, b: World) -> Bool {
  gap = (a.radius - b.radius).abs()
  if gap * 1000 <= a.radius * a.eccentricity + b.radius * b.eccentricity { return true }
  match @rules.spacing {
    :gap(least) => gap < least
    :percent(percent) => gap * 100 < i128(percent) * min(a.radius, b.radius)
    :hill_radii(count) => {
      root = hill_root(a.mass() + b.mass(), @star.mass)
      i128(gap) * 2 * 10_000_000 / count < root * (a.radius + b.radius)
    }
  }
}

// The cube root of the masses over three times the star's, in ten-millionths and rounded up.
fn hill_root(masses: i128, star_mass: i128) -> i128 {
  estimate = (F64(masses) / (3.0 * F64(star_mass))).cbrt() * 1e7
  var root: i128 = (estimate.to_int() else panic("a finite root")) - 1
  while root * root * root * 3 * star_mass < masses * 10_000_000 * 10_000_000 * 10_000_000 {
    root += 1
  }

  root
}

fn Model.collide(edit self, a: World, b: World, during_seed: Int) -> World {
  by_rank = [a, b].sorted_by(world => {
    if world.is_anchored { (0, 0, world.seed) } else { (1, -world.mass(), world.seed) }
  })

  (survivor, absorbed) = (by_rank[0], by_rank[1])
  @log.push(Collision { during_seed, survivor: survivor.snapshot(), absorbed: absorbed.snapshot() })

  // Nothing pulls an anchored world off its orbit.
  pull = if survivor.is_anchored { 0 } else { absorbed.mass() }
  World {
    seed: survivor.seed,
    radius: mean(survivor.radius, survivor.mass(), absorbed.radius, pull),
    eccentricity: mean(survivor.eccentricity, survivor.mass(), absorbed.eccentricity, pull),
    is_anchored: a.is_anchored or b.is_anchored,
    rock: a.rock + b.rock,
    ice: a.ice + b.ice,
    gas: a.gas + b.gas,
    hits: (a.hits + b.hits + [@log.size - 1]).sorted(),
  }
}

fn mean(a: i128, a_mass: i128, b: i128, b_mass: i128) -> Int {
  Int((a * a_mass + b * b_mass) / (a_mass + b_mass))
}

fn World.roche_limit(self) -> Int {
  estimate = 200.0 * (F64(@mass()) / 1e6).cbrt()
  var limit: i128 = (estimate.to_int() else panic("a finite limit")) - 1
  while limit * limit * limit * earth < i128(200 * 200 * 200) * @mass() { limit += 1 }
  Int(limit)
}

fn Model.hold(self, at: Int) -> Int {
  world = @worlds[at]
  var gaps: List<Int> = [world.nearest() - if at == 0 { 0 } else { @worlds[at - 1].farthest() }]
  if @worlds.get(at + 1) is some(next) { gaps.push(next.nearest() - world.farthest()) }

  // It starts a little too far out, and steps in.
  hill = F64(world.nearest()) * (F64(world.mass()) / (3.0 * F64(@star.mass))).cbrt()
  var hold = (hill / 3.0 + 2.0).to_int() else panic("a finite Hill radius")
  for gap in gaps { hold = min(hold, gap / 2) }
  while gaps.any(gap => 2 * hold >= gap) or @is_beyond_hill(world, 3 * hold) { hold -= 1 }
  hold
}

fn Model.is_beyond_hill(self, world: World, distance: Int) -> Bool {
  left = Integer.from_int(distance).pow(3).mul_int(3 * @star.mass)
  left.compare(Integer.from_int(world.nearest()).pow(3).mul_int(world.mass())) > 0
}

data Piece { seed: Int?, rock: Int, ice: Int }

// The pieces that are taken, in order.
fn Model.pieces(self, world: World) -> List<Piece> {
  var offers = List<(Int?, Int)>()
  for collision in @log.filter(each => each.survivor.seed == world.seed) {
    offers.push((collision.absorbed.seed, collision.absorbed.dust / 20))
  }

  for halvings in 0..40 { offers.push((none, world.gas / 10_000 / 2.pow(halvings))) }

  dust = world.rock + world.ice
  var pieces = List<Piece>()
  for (seed, mass) in offers {
    total = pieces.sum(piece => piece.rock + piece.ice) + mass
    if mass < 100 or total * 10 > dust { continue }
    if world.gas > 0 and dust - total <= @rules.critical_mass { continue }
    ice = Int(i128(mass) * world.ice / dust)
    pieces.push(Piece { seed, rock: mass - ice, ice })
  }

  pieces
}

fn Model.expect_same_satellites(self, at: Int, satellites: Satellites) {
  world = @worlds[at]
  roche_limit = world.roche_limit()
  hold = @hold(at)
  expect (satellites.roche_limit, satellites.hold) == (roche_limit, hold)

  pieces: List<Piece> = if hold > roche_limit { @pieces(world) } else { [] }
  rock = world.rock - pieces.sum(piece => piece.rock)
  ice = world.ice - pieces.sum(piece => piece.ice)
  expect satellites.globe == Globe { rock, ice, gas: world.gas }

  places = List.filled_by(40, halvings => hold / 2.pow(halvings))
  count = min(pieces.size, places.count(distance => distance > roche_limit))
  expect satellites.moons.size == count
  for order, moon in satellites.moons.reversed() {
    expect Piece { seed: moon.seed, rock: moon.rock, ice: moon.ice } == pieces[order]
    expect moon.distance == places[order]
    days = 365.25 * ((F64(moon.distance) / 1e6).powi(3) * 332_946e6 / F64(world.mass())).sqrt()
    expect (moon.month / days - 1.0).abs() < 1e-14
  }

  rest = pieces[count..]
  expect satellites.ring
    == if rest.is_empty() {
      none
    } else {
      PlanetaryRing {
        inner: roche_limit / 2,
        outer: roche_limit,
        rock: rest.sum(piece => piece.rock),
        ice: rest.sum(piece => piece.ice),
      }
    }
}

fn Model.expect_same(self, system: System) {
  expect system.seeds_dropped == @seeds_dropped
  expect system.disk.rings == @rings
  expect system.planets.size == @worlds.size
  for at, planet in system.planets {
    world = @worlds[at]
    body = Body {
      seed: planet.seed,
      orbit: planet.orbit,
      mass: planet.mass(),
      dust: planet.dust(),
      is_anchored: planet.is_anchored,
    }

    expect body == world.snapshot()
    expect (planet.rock, planet.ice, planet.gas) == (world.rock, world.ice, world.gas)
    expect planet.collisions == world.hits.map(hit => @log[hit])
  }

  all_satellites = system.satellites()
  expect all_satellites.size == @worlds.size
  for at, satellites in all_satellites { @expect_same_satellites(at, satellites) }
}

// `anchored` has the numbers of the seeds to anchor.
fn expect_agreement(
  star: Star,
  disk: DustDisk,
  rules: Rules,
  orbits: [Orbit],
  anchored: [Int] = [],
) {
  var system = System(star, disk, rules), model = Model { star, rules, rings: disk.rings }
  for seed, orbit in orbits {
    is_anchored = anchored.has(seed)
    expect system.drop_seed(orbit, is_anchored) == model.drop(orbit, is_anchored)
    model.expect_same(system)
  }
}

// Drops the random seeds one at a time, and then all at once. Each way has its own generator.
fn expect_random_agreement(star: Star, disk: DustDisk, rules: Rules, rng_seed: Int) {
  var system = System(star, disk, rules), model = Model { star, rules, rings: disk.rings }
  var system_rng = random.new(rng_seed), model_rng = random.new(rng_seed)
  for _ in 0..rules.seeds {
    expect system.drop_random_seed(edit system_rng) == model.drop_random(edit model_rng)
    model.expect_same(system)
  }

  var grow_rng = random.new(rng_seed)
  model.expect_same(accrete.grow(star, disk, edit grow_rng, rules))

  // The caller's next system starts from the same numbers.
  next = model_rng.next()
  expect system_rng.next() == next and grow_rng.next() == next
}

test "it agrees with the model on a typical disk" {
  spacing = each(Spacing.hill_radii(11), Spacing.percent(45), Spacing.gap(au / 2))
  star = each(Star(0.3, 0.012), Star(1.0, 1.0))
  disk = Profile { ..Profile.typical(star), ring_count: 200 }.spread(star)
  var rng = random.new(1)
  for _ in 0..15 {
    orbits = List.filled_by(50, _ => {
      Orbit { radius: disk.rings[rng.below(200)].inner, eccentricity: rng.below(300) }
    })

    expect_agreement(star, disk, Rules { spacing }, orbits)
    expect_agreement(star, disk, Rules { spacing }, orbits, anchored: [0, 3, 6, 9, 12, 24, 48])
  }
}

test "random seeds agree with the model on a typical disk" (
  rng_seed: Int,
  most: Eccentricity,
  count: Near,
) {
  star = Star(1.0, 1.0)
  disk = Profile { ..Profile.typical(star), ring_count: 100 }.spread(star)
  rules = Rules { spacing: :hill_radii(count), seeds: 40, max_eccentricity: most }
  expect_random_agreement(star, disk, rules, rng_seed)
}

// The disk is so light that seeds are still taking root at the end.
test "hundreds of random seeds agree with the model" {
  star = Star(1.0, 1.0)
  profile = Profile { inner: 1000, outer: 1_000_000 * au, dust: earth, gas: 0, ring_count: 500 }
  rules = Rules { seeds: 700, max_eccentricity: each(0, 999), spacing: :percent(20) }
  expect_random_agreement(star, profile.spread(star), rules, 1)
}

// The distances and masses are spread over all their orders of magnitude.
test "it agrees with the model on any star, disk and rules" (
  rules: Rules,
  star_mass: StarMass,
  rng_seed: Int,
) {
  var rng = random.new(rng_seed)
  inner = 1 + rng.below(10.pow(rng.below(12)))
  profile = Profile {
    inner,
    outer: min(inner * rng.between(2, 100) + 30, 1_000_000 * au),
    dust: rng.below(5 * 10.pow(rng.below(15))),
    gas: rng.below(5 * 10.pow(rng.below(15))),
    ring_count: 30,
  }

  star = Star(F64(star_mass) / 332_946e6, rng.float())
  expect_random_agreement(star, profile.spread(star), Rules { ..rules, seeds: 20 }, rng_seed)
}

// These are small, so that ties, exact fits and empty rings are common.
type Few = Int where 0 <= it <= 5
type Near = Int where 1 <= it <= 30
type SmallRing { gap: Few, extra_width: Few, dust: Few, gas: Few }
type SmallSeed { radius: Near, tenths: Few, is_anchored: Bool }

test "it agrees with the model on tiny disks" (
  shapes: List<SmallRing>,
  seeds: List<SmallSeed>,
  critical_mass: Few,
  least: Near,
  rng_seed: Int,
) {
  var rings = List<Ring>(), edge = 1
  for shape in shapes {
    inner = edge + shape.gap / 4
    edge = inner + 1 + shape.extra_width
    rings.push(Ring { inner, outer: edge, dust: shape.dust, gas: shape.gas })
  }

  spacing = each(Spacing.gap(least), Spacing.percent(least * 10), Spacing.hill_radii(least))
  rules = Rules { spacing, critical_mass }
  orbits = seeds.map(seed => Orbit { radius: seed.radius, eccentricity: seed.tenths * 100 })

  // This star weighs 3,329 units, and its frost line is at 8.5.
  star = Star(1e-8, 1e-11)
  anchored = List.filled_by(seeds.size, at => at).filter(at => seeds[at].is_anchored)
  expect_agreement(star, DustDisk(rings), rules, orbits)
  expect_agreement(star, DustDisk(rings), rules, orbits, anchored)
  expect_random_agreement(star, DustDisk(rings), Rules { ..rules, seeds: seeds.size }, rng_seed)
}

test "a merged world that's over its gas limit keeps its gas" {
  rings = [
    Ring { inner: 6, outer: 7, dust: 1, gas: 1 },
    Ring { inner: 8, outer: 9, dust: 1, gas: 1 },
  ]
  orbits = [Orbit { radius: 6 }, Orbit { radius: 8 }]
  rules = Rules { spacing: :gap(3), critical_mass: 0 }
  expect_agreement(Star(1e-8, 1e-11), DustDisk(rings), rules, orbits)
}
