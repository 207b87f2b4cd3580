import accrete { Body, Collision, Ring }
import system { FakeStdout }

// All that a game can see of each planet, and of the disk.
fn visible_state(system: System) -> (List<(Body, Int, List<Collision>)>, List<Ring>, Int) {
  planets = system.planets.map(each => {
    body = Body {
      seed: each.seed,
      orbit: each.orbit,
      mass: each.mass(),
      dust: each.dust(),
      is_anchored: each.is_anchored,
    }

    (body, Int(each.ice), each.collisions)
  })

  (planets, system.disk.rings, system.seeds_dropped)
}

// Most of these land in the disk, and some beyond it.
fn draw_drop(edit rng: Rng, profile: Profile) -> Drop {
  orbit = Orbit { radius: rng.between(1, profile.outer * 5 / 4), eccentricity: rng.below(300) }
  match rng.below(4) {
    0 => :anchored(orbit)
    1 => :placed(orbit)
    else => :random
  }
}

test "a game that's saved and loaded goes on as if it hadn't been" (rng_seed: Int, rules: Rules) {
  var rng = random.new(rng_seed)
  (suns, brightness) = (0.1 + 2.0 * rng.float(), rng.float())
  profile = Profile { ..Profile.typical(Star(suns, brightness)), ring_count: 100 }
  var game = load(Save { suns, brightness, profile, rules, rng_seed })
  for _ in 0..rng.below(20) { _ = game.drop(draw_drop(edit rng, profile)) }

  var loaded = load(json.decode<Save>(json.encode(game.save)))
  expect visible_state(loaded.system) == visible_state(game.system)
  for _ in 0..20 {
    drop = draw_drop(edit rng, profile)
    expect loaded.drop(drop) == game.drop(drop)
  }

  expect visible_state(loaded.system) == visible_state(game.system) and loaded.save == game.save
}

test "the demo prints the same planets twice, with one home" {
  var stdout = FakeStdout.new()
  code = with Console = edit stdout { main() }
  expect code == 0
  lines = stdout.out.utf8_lossy().lines().map(line => "{line}")
  expect lines.size == 2 and lines[0] == lines[1] and lines[0].count("true") == 1
}

const readme: Str = embed "../README.md"
const source: Str = embed "save.stet"

test "README.md shows this demo as it is" {
  expect readme.contains(source.replace("import accrete", "import games/accrete"))
}
