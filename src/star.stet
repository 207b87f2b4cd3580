// A star, and what its mass and light mean at a distance from it.
import ./units { Distance, Mass, au, in_au, max_distance, max_mass, sun }

// In the Sun's light, water stays frozen beyond this many AU.
const solar_frost_line = 2.7

// The kelvins of a black ball at 1 AU from the Sun.
const solar_temperature = 278.3

pub type StarMass = Int where 1 <= it <= max_mass

// The mass is in whole units, and the brightness is a multiple of the Sun's.
pub type Star { pub readonly mass: StarMass, pub readonly brightness: F64 }

pub type StarError = bad_mass(F64) | bad_brightness(F64)

pub StarError is Shown {
  fn text(self) -> Text {
    match self {
      :bad_mass(suns) => "a star must weigh from one unit to {max_mass / sun} Suns, not {suns} Suns"
      :bad_brightness(suns) => "a star's brightness must be finite and at least 0, not {suns}"
    }
  }
}

// Both numbers are multiples of the Sun's.
pub fn Star.new(mass: F64, brightness: F64) -> Star fails StarError {
  whole_mass = (mass * F64(sun)).round().to_int(1, max_mass) else fail :bad_mass(mass)
  if not brightness.is_finite() or brightness < 0.0 { fail :bad_brightness(brightness) }
  Star { mass: whole_mass, brightness }
}

// The mass as a multiple of the Sun's.
pub fn Star.suns(self) -> F64 {
  claim 0.0 <= result <= 3004.0

  F64(@mass) / F64(sun)
}

// The distance, in whole units, from which dust is partly ice.
pub fn Star.frost_line(self) -> F64 { solar_frost_line * F64(au) * @brightness.sqrt() }

// The first whole distance that's at or beyond the frost line. Profiles and sweeps both judge rings
// by this. No ring ends past max_distance, so a line that's farther out is given as that.
internal fn Star.whole_frost_line(self) -> Int {
  @frost_line().ceil().to_int_clamped(0, max_distance)
}

// How many Earth years an orbit of this radius takes.
pub fn Star.year_at(self, radius: Distance) -> F64 { orbital_years(radius, @mass) }

// How many Earth years it takes to circle a star or a planet, by Kepler's third law.
internal fn orbital_years(radius: Distance, central_mass: Mass) -> F64 {
  suns = F64(central_mass) / F64(sun)
  in_au(radius) * (in_au(radius) / suns).sqrt()
}

// The kelvins of a black ball with no air at this distance.
pub fn Star.temperature_at(self, radius: Distance) -> F64 {
  solar_temperature * (@brightness.sqrt() / in_au(radius)).sqrt()
}
