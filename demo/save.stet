// Saves a system that's partly grown, loads it again, and goes on growing it.
import accrete { Landing, Orbit, Profile, Rules, Star, System, au }
import json { Json }
import random { Rng }

type Drop = random | placed(Orbit) | anchored(Orbit)

data Save is Json {
  suns: F64,
  brightness: F64,
  profile: Profile,
  rules: Rules,
  rng_seed: Int,
  drops: List<Drop> = [],
}

type Game { save: Save, system: System, rng: Rng }

// Regrows the system, which also brings the random numbers back to where they were.
fn load(save: Save) -> Game {
  star = Star(save.suns, save.brightness)
  system = System(star, save.profile.spread(star), save.rules)
  var game = Game { save: Save { ..save, drops: [] }, system, rng: random.new(save.rng_seed) }
  for drop in save.drops { _ = game.drop(drop) }
  game
}

// Every drop is kept, since even one that finds no dust uses up a seed's number.
fn Game.drop(edit self, drop: Drop) -> Landing {
  @save.drops.push(drop)
  match drop {
    :random => @system.drop_random_seed(edit @rng)
    :placed(orbit) => @system.drop_seed(orbit)
    :anchored(orbit) => @system.drop_seed(orbit, is_anchored: true)
  }
}

fn main() {
  profile = Profile.typical(Star(1.0, 1.0))
  var game = load(Save { suns: 1.0, brightness: 1.0, profile, rules: Rules {}, rng_seed: 7 })
  _ = game.drop(:anchored(Orbit { radius: au }))
  _ = game.drop(:placed(Orbit { radius: 5 * au }))
  for _ in 0..10 { _ = game.drop(:random) }

  text = json.encode(game.save)  // This is all that has to be stored.
  var loaded = load(json.decode<Save>(text))

  // Both go on growing, and print the same planets.
  for _ in 0..70 {
    _ = game.drop(:random)
    _ = loaded.drop(:random)
  }

  for system in [game.system, loaded.system] {
    Console.print("{system.planets.map(each => (each.seed, each.mass(), each.is_anchored))}")
  }
}
