// Prints an SVG picture of several systems, one to a row, with distance on a logarithmic scale.
import accrete { Planet, Profile, Satellites, Star, System, au, in_au, in_earths }
import markup
import random

const width = 1200
const row_height = 64
const moon_color = "#ffffff"

// Each star's mass and brightness.
const stars = [(0.3, 0.012), (0.7, 0.25), (1.0, 1.0), (1.8, 11.0)]
const systems_per_star = 4

fn main() {
  var systems = List<System>(), rng = random.new(1)
  for (mass, brightness) in stars {
    star = Star(mass, brightness)
    disk = Profile.typical(star).spread(star)
    for _ in 0..systems_per_star { systems.push(accrete.grow(star, disk, edit rng)) }
  }

  Console.print(chart(systems).text())
}

fn chart(systems: [System]) -> Html {
  height = (systems.size + 1) * row_height
  var parts = List<Html>()
  for mark in [au / 10, au, 10 * au, 100 * au] {
    parts.push("""
      <path d="M{x_of(mark)} 0v{height - 30}" stroke="#252b40"/>
      <text x="{x_of(mark)}" y="{height - 12}" text-anchor="middle">{in_au(mark)} AU</text>
      """)
  }

  for at, system in systems { parts.push(row(system, at * row_height + 48)) }

  """
    <svg xmlns="http://www.w3.org/2000/svg" viewBox="0 0 {width} {height}"
      font-family="sans-serif" font-size="13" fill="#aab2cc">
    <rect width="{width}" height="{height}" fill="#0b0e1a"/>{parts}</svg>
    """
}

fn row(system: System, y: Int) -> Html {
  var parts = List<Html>()
  for belt in system.belts() {
    parts.push("""
      <path d="M{x_of(belt.inner)} 0H{x_of(belt.outer)}" stroke="#4d4436" stroke-width="30"/>
      """)
  }

  satellites = system.satellites()
  for at, planet in system.planets {
    size = 1.5 + 3.6 * in_earths(planet.mass()).pow(0.28)
    parts.push("""
      <path d="M{x_of(planet.orbit.nearest())} 0H{x_of(planet.orbit.farthest())}" stroke="#667"/>
      <circle cx="{x_of(planet.orbit.radius)}" r="{size.to_fixed(1)}" fill="{color(planet)}"/>
      {satellite_marks(satellites[at], x_of(planet.orbit.radius), size)}
      """)
  }

  """
    <g transform="translate(0 {y})"><text x="12" y="4">{system.star.suns().to_fixed(1)} Suns</text>
    {parts}</g>
    """
}

// A ring is a tilted ellipse around its planet, and the moons are a row of dots above it. They'd be
// too small to see if they were to scale.
fn satellite_marks(satellites: Satellites, x: F64, size: F64) -> List<Html> {
  var marks = List<Html>()
  if satellites.ring is not none {
    marks.push("""
      <ellipse transform="translate({x} 0) rotate(-20)" rx="{(size * 1.6).to_fixed(1)}"
        ry="{(size * 0.4).to_fixed(1)}" fill="none" stroke="#fff3d6" stroke-width="1.5"/>
      """)
  }

  for at in 0..satellites.moons.size {
    moon_x = x + 2.0 * F64(2 * at + 1 - satellites.moons.size)
    marks.push("""
      <circle cx="{moon_x}" cy="{(-size - 4.0).to_fixed(1)}" r="1.3" fill="{moon_color}"/>
      """)
  }

  marks
}

fn x_of(distance: Int) -> F64 { (480.0 + 340.0 * in_au(distance).log10()).round() }

fn color(planet: Planet) -> Str {
  match planet.kind() {
    :dwarf => "#999999"
    :rocky => if planet.climate() is :temperate { "#55c27a" } else { "#c4764e" }
    :icy => "#d5ecf5"
    :gas_dwarf => "#b897d9"
    :ice_giant => "#4f8fe8"
    :gas_giant => "#e8bd78"
  }
}
