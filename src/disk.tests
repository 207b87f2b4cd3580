import ./units { max_distance }
import /tests/helpers { ring }

// Each has 11 dust and 100 gas, and there's a gap before the last.
fn four_rings() -> DustDisk {
  DustDisk([10, 20, 30, 50].map(inner => ring(inner, inner + 10, 11, gas: 100)))
}

// The message that the rings are refused with, or none if they aren't.
fn disk_refusal(rings: [Ring]) -> Text? {
  _ = DustDisk(rings) catch e { return "{e}" }
  none
}

test "a disk adds up its rings" {
  disk = four_rings()
  expect disk.dust == 44 and disk.gas == 400 and disk.mass() == 444
  expect DustDisk([]).mass() == 0
}

test "rings that are empty, overlap or weigh too much are refused" {
  expect DustDisk([ring(10, 20, 11, 100), ring(30, each(29, 30), 11, 100)]) fails :no_width(1)
  expect DustDisk([ring(10, 20, 11, 100), ring(each(1, 19), 30, 11, 100)]) fails :out_of_order(1)

  heaviest = ring(1, 2, max_mass - 1, gas: 1)
  expect DustDisk([heaviest]).mass() == max_mass
  expect DustDisk([heaviest, ring(2, 3, 0, gas: 1)]) fails :too_heavy
}

test "a disk's refusal says what's wrong, and names a ring's width before its place" {
  expect disk_refusal([ring(10, 20, 1), ring(15, 15, 1)])
    == "ring 1 doesn't end farther out than it starts"
  expect disk_refusal([ring(10, 20, 1), ring(15, 30, 1)])
    == "ring 1 starts before the previous ring ends"
  expect disk_refusal([ring(10, 20, max_mass), ring(20, 30, 1)])
    == "a disk's dust and gas can't add up to more than 1000000000000000 units"
}

test "a band takes the dust of the rings that it touches, and no others" {
  var disk = four_rings()
  expect disk.take_dust(Band { inner: 20, outer: 30 }, 99) == Haul { inside: 22, beyond: 0 }
  expect disk.rings.map(each => each.dust) == [11, 0, 0, 11]
  expect disk.take_dust(Band { inner: 40, outer: 49 }, 99) == Haul { inside: 0, beyond: 0 }
  expect disk.gas == 400
}

test "all a ring's dust is beyond the frost line if the ring starts at or beyond it" {
  var disk = four_rings()
  expect disk.take_dust(Band { inner: 0, outer: 99 }, 30) == Haul { inside: 22, beyond: 22 }
}

test "a ring that crosses the frost line is shared by its width, and the part beyond rounds down" {
  (line, inside, beyond) = each((21, 13, 31), (25, 17, 27), (29, 21, 23))
  var disk = four_rings()
  expect disk.take_dust(Band { inner: 0, outer: 99 }, line) == Haul { inside, beyond }
}

test "the heaviest and widest ring is shared exactly" {
  var disk = DustDisk([ring(1, max_distance, max_mass)])
  expect disk.take_dust(Band { inner: 1, outer: 1 }, 2)
    == Haul { inside: 1001, beyond: max_mass - 1001 }
}

test "gas is taken up to a limit" {
  var disk = four_rings()
  band = Band { inner: 25, outer: 35 }
  expect disk.take_gas(band, 130) == 130
  expect disk.rings.map(each => each.gas) == [100, 0, 70, 100]
  expect disk.take_gas(band, 130) == 70
  expect disk.dust == 44
}

test "a gap of one unit ends a belt" {
  expect DustDisk([ring(10, 20, 11, 100), ring(21, 30, 11, 100)]).belts().size == 2
}

test "a belt ends at a gap between rings, or at a ring that has only gas" {
  var disk = four_rings()
  expect disk.belts()
    == [Belt { inner: 10, outer: 40, dust: 33 }, Belt { inner: 50, outer: 60, dust: 11 }]

  _ = disk.take_dust(Band { inner: 25, outer: 25 }, 99)
  expect disk.belts().map(belt => (belt.inner, belt.outer)) == [(10, 20), (30, 40), (50, 60)]
  _ = disk.take_dust(Band { inner: 0, outer: 99 }, 99)
  expect disk.belts().is_empty()
}
