// The rings of dust and gas around a young star.
import ./units { Band, Distance, Mass, max_mass }

// A ring covers the distances from `inner` up to, but not including, `outer`.
pub data Ring { inner: Distance, outer: Distance, dust: Mass, gas: Mass }

// A run of rings that still have dust, with no gap between them.
pub data Belt { inner: Distance, outer: Distance, dust: Mass }

// Dust that was gathered from inside the frost line, and from beyond it.
pub data Haul { inside: Mass, beyond: Mass }

pub type DustDisk {
  pub readonly rings: List<Ring>,
  pub readonly dust: Mass,
  pub readonly gas: Mass,
}
  claim @dust == @rings.sum(ring => ring.dust) and @gas == @rings.sum(ring => ring.gas)
  claim @dust + @gas <= max_mass
  claim are_rings_in_order(@rings)

// A number is a ring's position in the list that was given.
pub type DiskError = no_width(Int) | out_of_order(Int) | too_heavy

pub DiskError is Shown {
  fn text(self) -> Text {
    match self {
      :no_width(at) => "ring {at} doesn't end farther out than it starts"
      :out_of_order(at) => "ring {at} starts before the previous ring ends"
      :too_heavy => "a disk's dust and gas can't add up to more than {max_mass} units"
    }
  }
}

// Makes a disk from rings that are listed from the star outward. There may be gaps between them.
pub fn DustDisk.new(take rings: List<Ring>) -> DustDisk fails DiskError {
  claim succeeds
    == (are_rings_in_order(old rings)
      and (old rings).sum(ring => ring.dust) + (old rings).sum(ring => ring.gas) <= max_mass)
  claim if succeeds { result.rings == old rings }

  var dust = 0, gas = 0
  for at, ring in rings {
    // A search from scratch doesn't find these.
    invariant dust == rings[..at].sum(each => each.dust)
      and gas == rings[..at].sum(each => each.gas)
    invariant dust + gas <= max_mass and are_rings_in_order(rings[..at])

    if ring.outer <= ring.inner { fail :no_width(at) }
    if at > 0 and ring.inner < rings[at - 1].outer { fail :out_of_order(at) }
    dust += ring.dust
    gas += ring.gas
    if dust + gas > max_mass { fail :too_heavy }
  }

  DustDisk { rings, dust, gas }
}

pub fn DustDisk.mass(self) -> Mass {
  claim result == @rings.sum(ring => ring.dust) + @rings.sum(ring => ring.gas)

  @dust + @gas
}

pub fn DustDisk.has_dust_at(self, radius: Distance) -> Bool {
  claim result == any ring in @rings { ring.inner <= radius < ring.outer and ring.dust > 0 }

  (first, end) = @touched_by(Band { inner: radius, outer: radius })
  first < end and @rings[first].dust > 0
}

// Lists the belts from the star outward.
pub fn DustDisk.belts(self) -> List<Belt> {
  claim result.sum(belt => belt.dust) == @dust
  claim are_belts_of(result, @rings)

  var belts = List<Belt>()
  for at, ring in @rings {
    invariant belts.sum(belt => belt.dust) == @rings[..at].sum(each => each.dust)
    invariant are_belts_of(belts, @rings[..at])

    if ring.dust == 0 { continue }
    if edit belts.last() is some(belt) and belt.outer == ring.inner {
      belt.outer = ring.outer
      belt.dust += ring.dust
    } else {
      belts.push(Belt { inner: ring.inner, outer: ring.outer, dust: ring.dust })
    }
  }

  belts
}

// Empties the dust from each ring that the band touches.
internal fn DustDisk.take_dust(edit self, band: Band, frost_line: Int) -> Haul {
  claim @dust + result.inside + result.beyond == old @dust
  claim dust_beyond(frost_line, @rings) + result.beyond == dust_beyond(frost_line, old @rings)
  claim @gas == old @gas
  claim @rings.size == old @rings.size
  claim every at, ring in old @rings {
    @rings[at] == if touches(band, ring) { Ring { ..ring, dust: 0 } } else { ring }
  }

  var inside = 0, beyond = 0
  (first, end) = @touched_by(band)
  for at in first..end {
    // What has left the rings is in the haul, and the disk's total still counts it.
    invariant @rings.sum(ring => ring.dust) + inside + beyond == @dust
    invariant dust_beyond(frost_line, @rings) + beyond == dust_beyond(frost_line, old @rings)

    part_beyond = @rings[at].dust_beyond_frost_line(frost_line)
    beyond += part_beyond
    inside += @rings[at].dust - part_beyond
    @rings[at].dust = 0
  }

  @dust -= inside + beyond
  Haul { inside, beyond }
}

// The part of a ring's dust that counts as beyond the frost line.
fn Ring.dust_beyond_frost_line(self, frost_line: Int) -> Mass {
  claim result <= @dust

  if @inner >= frost_line { return @dust }
  if @outer <= frost_line { return 0 }
  Int(i128(@dust) * (@outer - frost_line) / (@outer - @inner))
}

// Takes up to `limit` of gas from the rings that the band touches, from the innermost outward.
internal fn DustDisk.take_gas(edit self, band: Band, limit: Mass) -> Mass {
  claim @gas + result == old @gas and result <= limit
  claim result == limit or has_no_gas_in(band, @rings)
  claim @dust == old @dust
  claim has_gained_nothing(old @rings, @rings)
  claim every at, ring in old @rings {
    @rings[at] == if touches(band, ring) { Ring { ..ring, gas: @rings[at].gas } } else { ring }
  }

  var taken = 0
  (first, end) = @touched_by(band)
  for at in first..end {
    // The disk's total is only brought up to date after the loop.
    invariant @rings.sum(ring => ring.gas) + taken == @gas

    share = min(@rings[at].gas, limit - taken)
    @rings[at].gas -= share
    taken += share
  }

  @gas -= taken
  taken
}

// Returns the position of the first ring that the band touches, and the position after the last.
fn DustDisk.touched_by(self, band: Band) -> (Size, Size) {
  claim result.1 <= @rings.size
  claim every at, ring in @rings { touches(band, ring) == (result.0 <= at < result.1) }

  first = @rings.partition_point(ring => ring.outer <= band.inner)
  end = @rings.partition_point(ring => ring.inner <= band.outer)
  (first, end)
}

pub spec fn touches(band: Band, ring: Ring) -> Bool {
  ring.inner <= band.outer and band.inner < ring.outer
}

// The dust beyond a distance. Each ring is shared by its width, and its part is rounded down.
pub spec fn dust_beyond(distance: Int, rings: [Ring]) -> Int {
  rings.sum(ring => share_beyond(distance, ring))
}

spec fn share_beyond(distance: Int, ring: Ring) -> Int {
  width = ring.outer - ring.inner
  if width <= 0 {
    0
  } else {
    ring.dust * min(max(ring.outer - distance, 0), width) / width
  }
}

pub spec fn has_no_dust_in(band: Band, rings: [Ring]) -> Bool {
  every ring in rings { ring.dust == 0 or not touches(band, ring) }
}

pub spec fn has_no_gas_in(band: Band, rings: [Ring]) -> Bool {
  every ring in rings { ring.gas == 0 or not touches(band, ring) }
}

// The rings lie where they did, and none has more dust or gas than it had.
pub spec fn has_gained_nothing(before: [Ring], after: [Ring]) -> Bool {
  after.size == before.size and every at, ring in after {
    ring.inner == before[at].inner
      and ring.outer == before[at].outer
      and ring.dust <= before[at].dust
      and ring.gas <= before[at].gas
  }
}

// The belts cover just the distances that have dust, and each holds the dust of its rings. They're
// in order with gaps between them, so none could be longer.
pub spec fn are_belts_of(belts: [Belt], rings: [Ring]) -> Bool {
  cover_just_the_dust = every radius: Distance {
    belts.any(belt => belt.inner <= radius < belt.outer)
      == rings.any(ring => ring.inner <= radius < ring.outer and ring.dust > 0)
  }

  hold_their_dust = every belt in belts { belt.dust == dust_between(belt.inner, belt.outer, rings) }
  have_gaps = every i, belt in belts {
    belt.inner < belt.outer and every j in 0..i { belts[j].outer < belt.inner }
  }

  cover_just_the_dust and hold_their_dust and have_gaps
}

spec fn dust_between(inner: Int, outer: Int, rings: [Ring]) -> Int {
  rings.sum(ring => if inner <= ring.inner and ring.outer <= outer { ring.dust } else { 0 })
}

spec fn are_rings_in_order(rings: [Ring]) -> Bool {
  every i, ring in rings {
    ring.inner < ring.outer and every j in 0..i { rings[j].outer <= ring.inner }
  }
}
