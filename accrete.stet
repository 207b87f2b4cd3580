// Grows fictional planetary systems, by letting seeds sweep bands from a disk of dust and gas.

pub module

must only panic explicitly

import random { Rng }
import ./src/disk
import ./src/growth
import ./src/orbit
import ./src/planet
import ./src/profile
import ./src/satellites
import ./src/spacing
import ./src/star
import ./src/units

// Masses and distances are whole millionths of these, as in `5 * earth` or `au / 4`.
pub const earth = units.earth
pub const au = units.au

pub type Mass = units.Mass
pub type Distance = units.Distance

pub type Star = star.Star
pub type StarMass = star.StarMass
pub type StarError = star.StarError

pub type Ring = disk.Ring
pub type Belt = disk.Belt
pub type DustDisk = disk.DustDisk
pub type DiskError = disk.DiskError

pub type Profile = profile.Profile
pub type RingCount = profile.RingCount
pub type ProfileError = profile.ProfileError

pub type Planet = planet.Planet
pub type Kind = planet.Kind
pub type Climate = planet.Climate
pub type Body = planet.Body
pub type Collision = planet.Collision
pub type Orbit = orbit.Orbit
pub type Eccentricity = orbit.Eccentricity

pub type Satellites = satellites.Satellites
pub type Globe = satellites.Globe
pub type Moon = satellites.Moon
pub type PlanetaryRing = satellites.PlanetaryRing

pub type Spacing = spacing.Spacing
pub type HillRadii = spacing.HillRadii
pub type Percent = spacing.Percent

pub type System = growth.System
pub type Rules = growth.Rules
pub type Landing = growth.Landing

// Grows a system by dropping `rules.seeds` random seeds into the disk. It uses no port, such as the
// clock, so the same arguments always grow the same system.
pub fn grow(star: Star, take disk: DustDisk, edit rng: Rng, rules: Rules = Rules {}) -> System
    uses nothing {
  claim terminates
  claim result.planets.sum(each => each.mass()) + result.disk.mass() == (old disk).mass()
  claim result.rules == rules and identical(result.star, star)
  claim result.seeds_dropped == if (old disk).rings.is_empty() { 0 } else { rules.seeds }
  claim result.keeps_max_eccentricity()

  var system = System(star, disk, rules)
  for _ in 0..rules.seeds { _ = system.drop_random_seed(edit rng) }
  system
}

// Converts a mass in whole units to Earth masses.
pub fn in_earths(mass: Int) -> F64 { units.in_earths(mass) }

// Converts a distance in whole units to AU.
pub fn in_au(distance: Int) -> F64 { units.in_au(distance) }
