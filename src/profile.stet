// Spreads dust and gas over rings, from a short description of a disk.

part typical_disk

import ./disk { DustDisk, Ring }
import ./shares { share_out }
import ./star { Star }
import ./units { Distance, Mass, au, earth, max_distance, max_mass }

const default_ring_count = 1000

pub type RingCount = Size where it >= 1

pub data Profile {
  inner: Distance,
  outer: Distance,
  // These are the totals for the whole disk.
  dust: Mass,
  gas: Mass,
  // The mass on each unit of area goes as the distance to the power of minus this.
  falloff: F64 = 1.8,
  // More rings give belts finer edges, and take longer to sweep.
  ring_count: RingCount = default_ring_count,
}

pub type ProfileError = too_narrow | too_heavy | bad_falloff(F64)

pub ProfileError is Shown {
  fn text(self) -> Text {
    match self {
      :too_narrow => "a profile's outer edge must be at least ring_count units past its inner edge"
      :too_heavy => "a profile's dust and gas can't add up to more than {max_mass} units"
      :bad_falloff(falloff) => "a profile's falloff must be finite, not {falloff}"
    }
  }
}

// Makes the disk. Each ring is wider than the last by the same factor, and beyond the star's frost
// line a ring gets twice the dust, since ice adds to the rock there.
pub fn Profile.spread(self, star: Star) -> DustDisk fails ProfileError {
  claim never panics except [density]
  claim fails
    == (@outer - @inner < @ring_count or @dust + @gas > max_mass or not @falloff.is_finite())

  claim if succeeds { result.dust == @dust and result.gas == @gas }

  // The rings cover the profile from edge to edge.
  claim if succeeds {
    result.rings.size == @ring_count
      and result.rings[0].inner == @inner
      and result.rings[@ring_count - 1].outer == @outer
      and every at in 1..@ring_count { result.rings[at].inner == result.rings[at - 1].outer }
  }

  if @outer - @inner < @ring_count { fail :too_narrow }
  if @dust + @gas > max_mass { fail :too_heavy }
  if not @falloff.is_finite() { fail :bad_falloff(@falloff) }

  edges = ring_edges(@inner, @outer, @ring_count)
  spec densest = if @falloff >= 0.0 { 0 } else { @ring_count - 1 }

  // This is a loop because, with a closure, `stet prove` wrongly remarks that the claim above
  // doesn't need to let `density` panic.
  var gas_weights = List<F64>()
  gas_weights.reserve(@ring_count)
  for at in 0..@ring_count {
    invariant gas_weights.size == at and every weight in gas_weights { 0.0 <= weight <= 3e24 }
    invariant if at > densest { gas_weights[densest] >= 1.0 }

    gas_weights.push(@weight(edges[at], edges[at + 1]))
  }

  frost_line = star.whole_frost_line()
  dust_weights =
    List.filled_by(@ring_count, at => dust_weight(gas_weights[at], edges[at], frost_line))

  dust = share_out(@dust, dust_weights)
  gas = share_out(@gas, gas_weights)
  rings = List.filled_by(@ring_count, at => {
    Ring { inner: edges[at], outer: edges[at + 1], dust: dust[at], gas: gas[at] }
  })

  DustDisk(rings) catch _ { never }
}

// Returns the count + 1 distances at which rings begin and end.
fn ring_edges(inner: Distance, outer: Distance, count: RingCount) -> List<Distance> {
  require outer - inner >= count
  claim result.size == count + 1 and result[0] == inner and result[count] == outer
  claim are_rising(result)

  ratio = F64(outer) / F64(inner)
  var edges: List<Distance> = [inner], edge: Int = inner
  for at in 1..count {
    invariant edges.size == at and edges[at - 1] == edge and edge <= outer - (count - at) - 1

    // The clamp puts each edge past the last, whatever the floats give.
    invariant are_rising(edges)

    // Where the ideal rings would be thinner than a unit, each one still gets a unit.
    ideal = F64(inner) * ratio.pow(F64(at) / F64(count))
    edge = ideal.round().to_int_clamped(edge + 1, outer - (count - at))
    edges.push(edge)
  }

  edges.push(outer)
  edges
}

// Returns a ring's area times its density. The density is relative to that of the densest ring, so
// that no falloff can make it overflow, or make it vanish from all the rings.
fn Profile.weight(self, inner: Distance, outer: Distance) -> F64 {
  proved require @inner <= inner < outer <= @outer and @falloff.is_finite()
  claim 0.0 <= result <= 3e24
  claim if (if @falloff >= 0.0 { inner == @inner } else { outer == @outer }) { result >= 1.0 }

  area = F64(outer - inner) * F64(outer + inner)
  relative = if @falloff >= 0.0 { F64(inner) / F64(@inner) } else { F64(outer) / F64(@outer) }
  prove 1.0 <= area <= 3e24
  prove if (if @falloff >= 0.0 { inner == @inner } else { outer == @outer }) { relative == 1.0 }
  area * density(relative, @falloff)
}

fn dust_weight(gas_weight: F64, inner: Distance, frost_line: Int) -> F64 {
  proved require 0.0 <= gas_weight <= 3e24
  claim 0.0 <= result <= 7e24
  claim if gas_weight >= 1.0 { result >= 1.0 }

  if inner >= frost_line { 2.0 * gas_weight } else { gas_weight }
}

// The density at a multiple of the densest ring's distance. The prover can't follow `pow`, so this
// checks what's needed of it.
fn density(relative: F64, falloff: F64) -> F64 {
  proved require if falloff >= 0.0 {
    relative >= 1.0
  } else {
    falloff < 0.0 and 0.0 <= relative <= 1.0
  }

  claim 0.0 <= result <= 1.0
  claim if relative == 1.0 { result == 1.0 }

  power = relative.pow(-falloff)
  if not (0.0 <= power <= 1.0) or (relative == 1.0 and power != 1.0) {
    panic("a density is from 0 to 1, and is 1 in the densest ring")
  }

  power
}

spec fn are_rising(edges: [Distance]) -> Bool {
  every i, edge in edges {
    every j in 0..i { edges[j] < edge }
  }
}
