// Sets up the ships for a duel or a practice. Nothing here depends on who else is in the lobby.
import random
import ./encounter
import ./exercise { Exercise }
import ./flags { Settings }
import ./game { Game }
import ./script { Script }
import ./ship { Ship }
import ./side { Both }

// All that decides how a practice starts, and what Bravo does in it.
pub type Practice = drawn(seed: Int) | set(Exercise)

pub fn new_duel(settings: Settings, seed: Int) -> Game {
  claim result.ending is none and follows(result, settings) and result.mode is :duel

  Game.duel(draw_ships(settings, seed), settings.turn_count, settings.resolution)
}

pub fn new_practice(settings: Settings, practice: Practice) -> Game {
  claim result.ending is none and follows(result, settings) and result.mode is :practice

  Settings { turn_count, turn_rate, resolution, .. } = settings
  match practice {
    :drawn(seed) => Game.practice(draw_ships(settings, seed), turn_count, resolution, Script {})
    :set(exercise) =>
      Game.practice(exercise.ships(turn_rate), turn_count, resolution, exercise.script)
  }
}

fn draw_ships(settings: Settings, seed: Int) -> Both<Ship> {
  var rng = random.new(seed)
  encounter.draw(edit rng, settings.turn_rate)
}

pub spec fn follows(game: Game, settings: Settings) -> Bool {
  game.turn_count == settings.turn_count
    and game.resolution == settings.resolution
    and game.known_to(:alpha).ship.turn_rate == settings.turn_rate
    and game.known_to(:bravo).ship.turn_rate == settings.turn_rate
}
